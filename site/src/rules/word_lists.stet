// Reads the course's word lists, as the reviewer pastes them:
//
//     Lesson 1: Greetings
//     tālofa = hello
//     ʻioe, leai
//     Names: Sina, Pita
import unicode
import ./course { Course, Entry, Lesson }
import ./pieces { is_stop, pieces_of, words_of }

pub type Trouble =
  | unclear_heading
  | repeated_number(first_line: Int)
  | no_lesson
  | no_word
  | repeated(written: Text, lesson: Int)

pub data Problem { line: Int, trouble: Trouble }

pub fn Problem.message(self) -> Text {
  match @trouble {
    :unclear_heading =>
      "This may be a heading. Write one as “Lesson 3”, or a word as “word = meaning”."
    :repeated_number(first_line) => "The heading on line {first_line} already has this number. Number the lessons straight through."
    :no_lesson => "These words are left out until a heading such as “Lesson 3” is above them."
    :no_word => "No word comes before the meaning, so this is left out."
    :repeated(written, lesson) => "“{written}” is listed twice. It counts from Lesson {lesson}."
  }
}

pub data WordLists { course: Course, problems: List<Problem> }

type Line = blank | heading(Lesson) | unit(Lesson) | unclear | entries

const lesson_words: List<Text> = ["lesson", "lesona"]
const unit_words: List<Text> = ["unit", "week", "chapter"]
const decoration = ascii_set("#* ")
const meaning_marks: List<Text> = ["=", "\t", "|", ":", "(", " - ", " – ", " — "]

pub fn read_word_lists(text: Str) -> WordLists {
  lines = text.lines()
  kinds = kinds_of(lines)
  owners = lessons_by_line(kinds)
  var lessons = List<Lesson>(), listed = List<(Int, Entry)>(), problems = List<Problem>()
  for index, kind in kinds {
    line = index + 1
    match (kind, owners[index]) {
      (:blank | :unit(_), _) => {}
      (:heading(lesson), some(_)) => lessons.push(lesson)
      (:heading(lesson), none) => {
        first = owners.find(lesson.number) else panic("an earlier heading has this number")
        problems.push(Problem { line, trouble: :repeated_number(first + 1) })
      }
      (:unclear, _) => problems.push(Problem { line, trouble: :unclear_heading })
      (:entries, none) => problems.push(Problem { line, trouble: :no_lesson })
      (:entries, some(lesson)) => {
        entries = entries_on(unicode.trim(lines[index]), lesson)
        if entries.is_empty() { problems.push(Problem { line, trouble: :no_word }) }
        for entry in entries { listed.push((line, entry)) }
      }
    }
  }

  course = gather(lessons, listed, edit problems)
  WordLists { course, problems: problems.sorted_by(problem => problem.line) }
}

// A lesson runs from the first heading with its number to the next line that may be a heading.
spec fn is_in_lesson(kinds: [Line], at: Int, lesson: Int) -> Bool {
  any top in 0..=at {
    heads(kinds[top], lesson)
      and (every above in 0..top { not heads(kinds[above], lesson) })
      and every below in top + 1..=at { kinds[below] is :blank | :entries }
  }
}

spec fn heads(kind: Line, lesson: Int) -> Bool { kind is :heading(it) and it.number == lesson }

// Says which lesson each line belongs to, if any.
fn lessons_by_line(kinds: [Line]) -> List<Int?> {
  claim result.size == kinds.size
  claim every at, owner in result {
    every lesson: Int { (owner == lesson) == is_in_lesson(kinds, at, lesson) }
  }

  var owners = List<Int?>(), numbers = Set<Int>(), current: Int? = none
  for done, kind in kinds {
    invariant every lesson: Int {
      numbers.has(lesson) == any above in 0..done { heads(kinds[above], lesson) }
    }

    invariant every lesson: Int { (current == lesson) == is_in_lesson(kinds, done - 1, lesson) }
    invariant owners.size == done and every at, owner in owners {
      every lesson: Int { (owner == lesson) == is_in_lesson(kinds, at, lesson) }
    }

    match kind {
      :blank | :entries => {}
      :heading(lesson) => current = if numbers.add(lesson.number) { lesson.number } else { none }
      // If an unclear line was meant as a heading, its words mustn't join the lesson above.
      :unit(_) | :unclear => current = none
    }

    owners.push(current)
  }

  owners
}

// An entry that's listed twice belongs to the earlier lesson, wherever that is in the text.
fn gather(lessons: [Lesson], listed: [(Int, Entry)], edit problems: List<Problem>) -> Course {
  var firsts = Map<Text, Entry>()
  for (line, entry) in listed.sorted_by(((_, entry)) => entry.lesson) {
    if firsts.get(entry.key()) is some(first) {
      problems.push(Problem { line, trouble: :repeated(entry.written, first.lesson) })
    } else {
      firsts[entry.key()] = entry
    }
  }

  Course {
    lessons: lessons.sorted_by(lesson => lesson.number),
    words: firsts.filter((_, entry) => entry.spellings.size == 1),
    phrases: firsts.values().filter(entry => entry.spellings.size > 1),
  }
}

// Units, weeks and chapters head the lessons only in lists that have no other headings.
fn kinds_of(lines: [Str]) -> List<Line> {
  kinds = lines.map(line => kind_of(unicode.trim(line)))
  if kinds.any(kind => kind is :heading(_)) { return kinds }
  kinds.map(kind => if kind is :unit(lesson) { :heading(lesson) } else { kind })
}

fn kind_of(line: Str) -> Line {
  if words_of(pieces_of(line)).is_empty() { return :blank }

  (label, rest) = unicode.split_prefix_where(line.trim_start_chars(decoration), unicode.is_letter)
  is_unit = unit_words.has(label.lower_ascii())
  is_labeled = is_unit or lesson_words.has(label.lower_ascii())
  if is_labeled and numbered(rest.trim()) is some(lesson) {
    return if line.has('=') { :unclear } else if is_unit { :unit(lesson) } else { :heading(lesson) }
  }

  if line.has('=') or names_on(line) is not none { return :entries }

  // A course may teach the word "lesona" itself.
  has_label = is_labeled and label != "lesona" and not rest.is_empty()
  is_samoan = may_be_samoan(split_meaning(line).0)
  if has_label or not is_samoan or line.starts_with("#") { :unclear } else { :entries }
}

// Samoan words have no digits, and end in a vowel. A glottal stop is a letter, but a mark isn't.
fn may_be_samoan(text: Str) -> Bool {
  not text.bytes.any(byte => byte.is_digit()) and words_of(pieces_of(text)).all(word => {
    last = unicode.nfd(word.spelling).char_list().last_where(unicode.is_letter)
    last is none | some('a' | 'e' | 'i' | 'o' | 'u')
  })
}

// Reads "3: Family". Neither "3a" nor "3.1" will do, since either would be merged with Lesson 3.
fn numbered(text: Str) -> Lesson? {
  (digits, rest) = unicode.split_prefix_where(text, c => c.is_digit())
  number = try digits.to_int()
  (joint, title) = unicode.split_prefix_where(rest, c => c.is_space() or ":.-–—*".contains("{c}"))
  runs_on = joint.is_empty() or (joint is "." | "-" and title.get(0) is some('0'..='9'))
  if runs_on and not title.is_empty() { return none }

  Lesson { number, title: title.trim_end_chars(decoration) }
}

fn names_on(line: Str) -> Str? {
  (label, names) = line.cut(':')
  if label.trim().equals_no_case_ascii("names") { names } else { none }
}

fn entries_on(line: Str, lesson: Int) -> List<Entry> {
  names = names_on(line)
  (samoan, meaning) = split_meaning(names else line)
  unicode.split_where(samoan, c => c is ',' | '/' or is_stop(c)).filter_map(written => {
    spellings = words_of(pieces_of(written)).map(word => word.spelling)
    if spellings.is_empty() { return none }
    Entry {
      kind: if names is not none { :name } else if spellings.size > 1 { :phrase } else { :word },
      spellings,
      written: unicode.trim(written),
      meaning,
      lesson,
    }
  })
}

// Splits a line at the first mark that sets off a meaning.
fn split_meaning(line: Str) -> (Str, Str) {
  mark = meaning_marks.min_by(mark => line.cut_text(mark).0.size) else panic("there are marks")
  (samoan, some(meaning)) = line.cut_text(mark) else return (line, "")
  (samoan, if mark == "(" { line[samoan.size..] } else { meaning.trim() })
}

// Adds a line at the end of a lesson's list, and leaves the other lines as they are.
pub fn with_line_added(text: Str, lesson: Int, added: Str) -> Text {
  var lines = text.split_text("\n")
  kinds = kinds_of(lines)
  var end: Int? = none
  for index, owner in lessons_by_line(kinds) {
    if owner == lesson and kinds[index] is not :blank { end = index + 1 }
  }

  lines.insert(end else return text, added)
  lines.join("\n")
}
