// Reads the entries on one line of the word lists, without its list marks and apart from their
// meanings.
import unicode
import ../course { Entry }
import ../pieces { is_stop, pieces_of, words_of }
import ../spelling { spelling_of }
import ./endings { is_fit_for_a_phrase }

const meaning_marks: List<Text> = ["=", "\t", "|", ":", "(", " - ", " – ", " — "]

pub fn names_on(line: Str) -> Str? {
  (label, names) = line.cut(':')
  if label.trim().equals_no_case_ascii("names") { names } else { none }
}

pub fn entries_on(line: Str, lesson: Int) -> List<Entry> {
  claim every entry in result { entry.lesson == lesson and entry.spellings.size > 0 }

  // An entry is spelled just as the same words would be in a sentence.
  claim every entry in result {
    entry.spellings == words_of(pieces_of(entry.written)).map(word => word.spelling)
  }

  item = without_list_marks(unicode.trim(line))
  names = names_on(item)
  var entries = List<Entry>()
  for (samoan, meaning) in split_meanings(names else item) {
    for part in unicode.split_where(samoan, c => c is ',' | '/' or is_stop(c)) {
      written = unicode.trim(part)
      spellings = words_of(pieces_of(written)).map(word => word.spelling)
      if spellings.is_empty() { continue }
      entries.push(Entry {
        kind: if names is not none { :name } else if spellings.size > 1 { :phrase } else { :word },
        spellings,
        written,
        meaning,
        lesson,
      })
    }
  }

  entries
}

// Splits a line into stretches of Samoan, each with its meaning.
pub fn split_meanings(line: Str) -> List<(Str, Str)> {
  var pairs = List<(Str, Str)>(), rest = line
  while split_bracketed(rest) is some((samoan, meaning, after)) {
    pairs.push((samoan, meaning))
    rest = after
  }

  pairs.push(split_meaning(rest))
  pairs
}

// Splits "tama (boy), teine" into its Samoan, its meaning and what follows the comma or
// semicolon.
fn split_bracketed(line: Str) -> (Str, Str, Str)? {
  samoan = line.cut('(').0
  if meaning_marks.any(mark => samoan.contains(mark)) { return none }

  var depth = 0
  for at in samoan.size..line.size {
    if line[at] == '(' { depth += 1 } else if line[at] == ')' { depth -= 1 }
    if depth == 0 {
      rest = unicode.trim(line[at + 1..])
      after = try (rest.strip_prefix(",") else rest.strip_prefix(";"))
      return (samoan, line[samoan.size..at + 1], unicode.trim(after))
    }
  }

  none
}

// Splits a line at the first mark that sets off a meaning.
pub fn split_meaning(line: Str) -> (Str, Str) {
  mark = meaning_marks.min_by(mark => line.cut_text(mark).0.size) else panic("there are marks")
  (samoan, some(meaning)) = line.cut_text(mark) else return (line, "")
  (samoan, if mark == "(" { line[samoan.size..] } else { meaning.trim() })
}

// An "=" vouches for a single word or a name. It doesn't for a set phrase with a word that can't be
// Samoan, which has likely taken in a note or a number.
pub fn odd_phrase_on(line: Str, entries: [Entry]) -> Text? {
  if not line.has('=') { return none }
  entries.first_where(
    entry => entry.kind == :phrase and not entry.spellings.all(it => is_fit_for_a_phrase(it))
  )?.written
}

// Numbering is a list mark only on a line with "=", since "2. Food" may be a heading.
pub fn without_list_marks(line: Str) -> Str {
  is_entry = line.has('=')
  var item = line
  loop {
    (mark, rest) = unicode.split_prefix_where(item, c => not c.is_space())
    if mark is "-" | "*" | "•" or (is_entry and is_numbered(item)) {
      item = unicode.trim(rest)
    } else if is_entry and after_touching_number(item) is some(after) {
      item = after
    } else {
      return item
    }
  }
}

// What follows the number in "1.fale" or "2)ʻai". In "1.5", the number is part of the entry.
fn after_touching_number(line: Str) -> Str? {
  (digits, rest) = unicode.split_prefix_where(line, c => c.is_digit())
  if digits.is_empty() { return none }
  after = try (rest.strip_prefix(".") else rest.strip_prefix(")"))
  pieces = pieces_of(after)
  first = try pieces.first()
  if first.position is none or is_numeral(first.text) { none } else { after }
}

fn is_numeral(word: Str) -> Bool {
  spelling_of(word)
    .char_list()
    .all(c => unicode.category(c) is :decimal_number | :letter_number | :other_number)
}

// Whether a line begins as in "12. fale", "e) fale" or "iii. fale".
pub fn is_numbered(line: Str) -> Bool {
  (mark, rest) = unicode.split_prefix_where(line, c => not c.is_space())
  (counter, closing) = unicode.split_prefix_where(mark, unicode.is_word_char)
  signs = counter.lower_ascii().char_list()
  is_counter =
    signs is ['a'..='z'] or signs.all(c => c.is_digit()) or signs.all(c => c is 'i' | 'v' | 'x')
  not signs.is_empty() and is_counter and closing is "." | ")" and not rest.is_empty()
}
