// Says what sort each line of the word lists is: a heading, a line of entries, or one that's
// unclear.
import unicode
import ../course { Lesson }
import ../pieces { is_soft_break, pieces_of, words_of }
import ./endings { may_be_samoan }
import ./entries { is_numbered, names_on, split_meaning, split_meanings, without_list_marks }

pub type Line = blank | heading(Lesson) | unit(Lesson) | unclear | entries

const lesson_words: List<Text> = ["lesson", "lesona"]
const unit_words: List<Text> = ["unit", "week", "chapter"]
const decoration = ascii_set("#* ")

// Units, weeks and chapters head the lessons only in lists that have no other headings.
pub fn kinds_of(lines: [Str]) -> List<Line> {
  spec has_lessons = any line in lines { kind_of(unicode.trim(line)) is :heading(_) }
  claim result.size == lines.size
  claim every at, line in lines {
    kind = kind_of(unicode.trim(line))
    result[at]
      == if kind is :unit(lesson) and not has_lessons { Line.heading(lesson) } else { kind }
  }

  kinds = lines.map(line => kind_of(unicode.trim(line)))
  if kinds.any(kind => kind is :heading(_)) { return kinds }
  kinds.map(kind => if kind is :unit(lesson) { :heading(lesson) } else { kind })
}

fn kind_of(line: Str) -> Line {
  if not has_words(line) { return :blank }
  if has_soft_break(line) { return :unclear }

  item = without_list_marks(line)
  (_, worded) = unicode.split_prefix_where(item, c => not unicode.is_word_char(c))
  (label, rest) = unicode.split_prefix_where(worded, unicode.is_letter)
  is_unit = unit_words.has(label.lower_ascii())
  is_labeled = is_unit or lesson_words.has(label.lower_ascii())
  if is_labeled and unicode.trim(rest).get(0) is some('0'..='9') {
    lesson = numbered(unicode.trim(rest)) else return :unclear

    // Only decoration may come before a heading, so "- Lesson 3" is unclear.
    if line.has('=') or not line.trim_start_chars(decoration).starts_with(label) { return :unclear }
    return if is_unit { :unit(lesson) } else { :heading(lesson) }
  }

  if names_on(item) is not none { return :entries }

  // A course may teach the word "lesona" itself.
  has_label = is_labeled and label != "lesona" and not rest.is_empty()
  if item.has('=') {
    // "Lesson Two = Food" is a heading, but "Lesona = lesson" isn't.
    is_heading = has_label and has_words(split_meaning(rest).0)
    return if is_heading or labels_an_entry(item) { :unclear } else { :entries }
  }

  is_samoan = split_meanings(item).all(((samoan, _)) => may_be_samoan(samoan))
  has_mark = item.starts_with("#") or is_numbered(item)
  if has_label or has_mark or not is_samoan { :unclear } else { :entries }
}

// In "Phrases: fale maʻi = hospital", the "=" doesn't make a word of "Phrases". It does in
// "DVD (n.) = disc", and in the lines that line_teaching writes with a "|".
fn labels_an_entry(item: Str) -> Bool {
  (start, _) = unicode.split_prefix_where(item, c => c is not '=' | '(' | '|')
  (label, entry) = split_meaning(start)
  has_words(entry) and not may_be_samoan(label)
}

fn has_words(text: Str) -> Bool { not words_of(pieces_of(text)).is_empty() }

// A heading may be hidden after a soft break.
pub fn has_soft_break(line: Str) -> Bool { unicode.trim(line).char_list().any(is_soft_break) }

// Reads "3: Family". None of "3a", "3.1" and "3–4" will do, since each would be merged with
// Lesson 3.
fn numbered(text: Str) -> Lesson? {
  (digits, rest) = unicode.split_prefix_where(text, c => c.is_digit())
  number = try digits.to_int()
  (joint, title) = unicode.split_prefix_where(rest, c => c.is_space() or ":.-–—*".contains("{c}"))
  runs_on =
    joint.is_empty() or (joint is "." | ":" | "-" | "–" | "—" and title.get(0) is some('0'..='9'))
  if runs_on and not title.is_empty() { return none }

  Lesson { number, title: title.trim_end_chars(decoration) }
}

// Where weeks or the like head the lessons, a heading such as "Lesson 3" would put an end to that.
pub fn heading_word(lines: [Str], kinds: [Line]) -> Text {
  first = kinds.find_where(kind => kind is :heading(_)) else return "Lesson"
  heading = unicode.trim(lines[first]).trim_start_chars(decoration).lower_ascii()
  word = unit_words.first_where(it => heading.starts_with(it)) else "lesson"
  word[..1].upper_ascii() + word[1..]
}
