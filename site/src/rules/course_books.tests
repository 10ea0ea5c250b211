// Lays out generated word lists as course books do. What each row should teach is worked out from
// the values that it was made of, and never from its text.
import ./word_lists { read_word_lists, with_line_added }

table Label | text: Str   | is_lesson: Bool {
  lesson    | "Lesson"    | true
  lesona    | "## LESONA" | true
  unit      | "Unit"      | false
  week      | "week"      | false
  chapter   | "* Chapter" | false
}

table Unclear | text: Str {
  spelled_out | "Lesson Two"
  lettered    | "Unit 2b"
  numbered    | "2. Food"
}

type Number = Int where 1 <= it <= 3
type Row = heading(Label, Number, has_title: Bool) | unclear(Unclear) | blank | word
type Book = List<Row> where it.size <= 16

// No two rows have a word in common.
fn word_on(at: Int) -> Text { "ta" + "lo".repeat(at) }

fn text_of(book: Book) -> Text {
  List
    .filled_by(book.size, at => match book[at] {
      :heading(label, number, true) => "{label.text} {number}: Food"
      :heading(label, number, false) => "{label.text} {number}"
      :unclear(unclear) => "{unclear.text}"
      :blank => ""
      :word => "{word_on(at)} = taro"
    })
    .join("\n")
}

// The number that a row asks for, if it's of the sort that heads this book's lessons.
fn number_of(book: Book, row: Row) -> Int? {
  :heading(label, number, _) = row else return none
  has_lessons = book.any(other => other is :heading(its_label, _, _) and its_label.is_lesson)
  if label.is_lesson or not has_lessons { number } else { none }
}

// Looks up the page from a row, as a reader would.
fn lesson_of(book: Book, at: Int) -> Int? {
  top = try book[..at + 1].find_last_where(row => row is :heading(_, _, _) | :unclear(_))
  number = try number_of(book, book[top])
  if book[..top].any(row => number_of(book, row) == number) { none } else { number }
}

fn taught_by(text: Str) -> List<(Int, Text, Text)> {
  read_word_lists(text).course.entries().map(it => (it.lesson, it.written, it.meaning)).sorted()
}

test "a lesson teaches just what's under its own heading, and all else is flagged" (book: Book) {
  var lessons = List<Int>(), taught = List<(Int, Text, Text)>(), flagged = List<Int>()
  for at, row in book {
    match (row, lesson_of(book, at)) {
      (:blank, _) => {}
      (:heading(_, _, _), some(lesson)) => lessons.push(lesson)
      (:heading(_, _, _), none) => if number_of(book, row) is not none { flagged.push(at + 1) }
      (:word, some(lesson)) => taught.push((lesson, word_on(at), "taro"))
      else => flagged.push(at + 1)
    }
  }

  lists = read_word_lists(text_of(book))
  expect taught_by(text_of(book)) == taught.sorted()
  expect lists.course.lessons.map(lesson => lesson.number) == lessons.sorted()
  expect lists.problems.map(problem => problem.line) == flagged
}

test "a word that's added to a lesson is taught there, and nothing else changes" (book: Book) {
  text = text_of(book)
  for lesson in read_word_lists(text).course.lessons {
    after = with_line_added(text, lesson.number, "pusi = cat")
    expect taught_by(after) == (taught_by(text) + [(lesson.number, "pusi", "cat")]).sorted()
    expect after.replace("\npusi = cat", "") == text
  }
}
