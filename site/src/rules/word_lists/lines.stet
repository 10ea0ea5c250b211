// Says what sort each line of the word lists is: a heading, a line of entries, or one that's
// unclear.
import unicode
import ../course { Lesson }
import ../pieces { is_soft_break, pieces_of, words_of }
import ./endings { suggests_a_heading }
import ./entries { is_numbered, names_on, split_meaning, split_meanings, without_list_marks }

pub type Line = blank | heading(Lesson) | unit(Lesson) | unclear | entries

const lesson_words: List<Text> = ["lesson", "lesona"]
const unit_words: List<Text> = ["unit", "week", "chapter"]
const decoration = ascii_set("#* ")

// Units, weeks and chapters head the lessons only in lists that have no other headings.
pub fn kinds_of(lines: [Str]) -> List<Line> {
  spec has_lessons = any line in lines { kind_of(unicode.trim(line)) is :heading(_) }
  claim result.size == lines.size
  claim every at, line in lines {
    kind = kind_of(unicode.trim(line))
    result[at]
      == if kind is :unit(lesson) and not has_lessons { Line.heading(lesson) } else { kind }
  }

  kinds = lines.map(line => kind_of(unicode.trim(line)))
  if kinds.any(kind => kind is :heading(_)) { return kinds }
  kinds.map(kind => if kind is :unit(lesson) { :heading(lesson) } else { kind })
}

fn kind_of(line: Str) -> Line {
  if not has_words(line) { return :blank }
  if has_soft_break(line) { return :unclear }

  item = without_list_marks(line)
  match label_on(item) {
    some(label) if label.has_number() => heading_on(line, label) else :unclear
    label => if may_be_heading(item, label) { :unclear } else { :entries }
  }
}

// A word such as "Lesson" or "Week" that a line begins with, and the rest of that line.
data Label { word: Str, rest: Str, is_unit: Bool }

fn label_on(item: Str) -> Label? {
  (_, worded) = unicode.split_prefix_where(item, c => not unicode.is_word_char(c))
  (word, rest) = unicode.split_prefix_where(worded, unicode.is_letter)
  is_unit = unit_words.has(word.lower_ascii())
  if is_unit or lesson_words.has(word.lower_ascii()) { Label { word, rest, is_unit } } else { none }
}

fn Label.has_number(self) -> Bool { unicode.trim(@rest).get(0) is some('0'..='9') }

// A course may teach the word "lesona" itself, and a label with nothing after it is just a word.
fn Label.may_be_taught(self) -> Bool { @word == "lesona" or @rest.is_empty() }

// A heading has no "=", and only decoration before its label, so "- Lesson 3" is none.
fn heading_on(line: Str, label: Label) -> Line? {
  if line.has('=') or not line.trim_start_chars(decoration).starts_with(label.word) { return none }
  lesson = try numbered(unicode.trim(label.rest))
  if label.is_unit { :unit(lesson) } else { :heading(lesson) }
}

// Reads "3: Family". None of "3a", "3.1" and "3–4" will do, since each would be merged with
// Lesson 3.
fn numbered(text: Str) -> Lesson? {
  (digits, rest) = unicode.split_prefix_where(text, c => c.is_digit())
  number = try digits.to_int()
  (joint, title) = unicode.split_prefix_where(rest, c => c.is_space() or ":.-–—*".contains("{c}"))
  runs_on =
    joint.is_empty() or (joint is "." | ":" | "-" | "–" | "—" and title.get(0) is some('0'..='9'))
  if runs_on and not title.is_empty() { return none }

  Lesson { number, title: title.trim_end_chars(decoration) }
}

// Whether a line that isn't written as a heading may still have been meant as one. An "=" says that
// a line is an entry, so it takes more to doubt one that has it.
fn may_be_heading(item: Str, label: Label?) -> Bool {
  if names_on(item) is not none { return false }

  if item.has('=') {
    (label is some(it) and it.begins_a_title()) or labels_an_entry(item)
  } else {
    (label is some(it) and not it.may_be_taught())
      or has_heading_mark(item)
      or split_meanings(item).any(((samoan, _)) => suggests_a_heading(samoan))
  }
}

// "Lesson Two = Food" has a title, but "Lesona = lesson" hasn't.
fn Label.begins_a_title(self) -> Bool { not @may_be_taught() and has_words(split_meaning(@rest).0) }

// In "Phrases: fale maʻi = hospital", the "=" doesn't make a word of "Phrases". It does in
// "DVD (n.) = disc", and in the lines that line_teaching writes with a "|".
fn labels_an_entry(item: Str) -> Bool {
  (start, _) = unicode.split_prefix_where(item, c => c is not '=' | '(' | '|')
  (label, entry) = split_meaning(start)
  has_words(entry) and suggests_a_heading(label)
}

// Whether a line begins as in "# Food" or "2. Food".
fn has_heading_mark(item: Str) -> Bool { item.starts_with("#") or is_numbered(item) }

fn has_words(text: Str) -> Bool { not words_of(pieces_of(text)).is_empty() }

// A heading may be hidden after a soft break.
pub fn has_soft_break(line: Str) -> Bool { unicode.trim(line).char_list().any(is_soft_break) }

// Where weeks or the like head the lessons, a heading such as "Lesson 3" would put an end to that.
pub fn heading_word(lines: [Str], kinds: [Line]) -> Text {
  first = kinds.find_where(kind => kind is :heading(_)) else return "Lesson"
  heading = unicode.trim(lines[first]).trim_start_chars(decoration).lower_ascii()
  word = unit_words.first_where(it => heading.starts_with(it)) else "lesson"
  word[..1].upper_ascii() + word[1..]
}
