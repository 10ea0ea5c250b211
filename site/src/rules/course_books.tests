// Lays out generated word lists as course books do. What each row should teach is worked out from
// the values that it was made of, and never from its text.
import ./helpers { desk_after, soft_breaks }
import ./pieces { Word }
import ./word_lists { read_word_lists }
import ./word_lists/editing { line_teaching, with_line_added }

table Label | text: Str   | is_lesson: Bool {
  lesson    | "Lesson"    | true
  lesona    | "## LESONA" | true
  unit      | "Unit"      | false
  week      | "week"      | false
  chapter   | "* Chapter" | false
}

table Unclear | text: Str {
  spelled_out | "Lesson Two"
  lettered    | "Unit 2b"
  numbered    | "2. Food"
}

table Ending   | text: Str   | is_samoan: Bool {
  a            | "a"         | true
  e            | "e"         | true
  i            | "ʻi"        | true
  o            | "o"         | true
  u            | "U"         | true
  long_a       | "ā"         | true
  long_e       | "Ē"         | true
  long_i       | "i\u{304}"  | true
  long_o       | "ō\u{200B}" | true
  long_u       | "’ū"        | true
  s            | "as"        | false
  y            | "Y"         | false
  glottal_stop | "a’"        | false
  digit        | "3a"        | false
}

// A meaning as it's typed after its words, and as the page should keep it.
table Meaning   | typed: Str             | kept: Str {
  missing       | ""                     | ""
  equals        | " = go, leave"         | "go, leave"
  tab           | "\tboy"                | "boy"
  bar           | " | 5"                 | "5"
  colon         | ": fish"               | "fish"
  dash          | " – sick"              | "sick"
  bracket       | " (girl, daughter)"    | "(girl, daughter)"
  note          | " (pl. ō) = go, leave" | "(pl. ō) = go, leave"
  late_bracket  | " - boy (young), son"  | "boy (young), son"
  unclosed      | " (boy, son"           | "(boy, son"
  second_equals | " = sea, vai = water"  | ""
}

// A word or a set phrase is given by how each of its words ends.
type Term = List<Ending> where 1 <= it.size <= 2
type Terms = List<Term> where 1 <= it.size <= 2

table Bracket | text: Str                    | separator: Str {
  plain       | "(boy)"                      | ", "
  with_marks  | "(pl. ō: girl, daughter)"    | ",\t"
  nested      | "(a (big) house, (or) hall)" | " ,"
  with_equals | "(= lē)"                     | ","
  semicolon   | "(is; by)"                   | "; "
}

table ListMark | text: Str | is_number: Bool {
  dash         | "-"       | false
  star         | "*"       | false
  bullet       | "  •"     | false
  dot          | "1."      | true
  bracket      | "12)"     | true
  vowel        | "e."      | true
  consonant    | "B)"      | true
  roman        | "iii."    | true
}

type ListMarks = List<ListMark> where it.size <= 2

table Gap | text: Str {
  space   | " "
  tab     | "\t"
  wide    | "\u{A0} \t"
}

// These come first on a line, each with its meaning in brackets and then a comma or a semicolon.
type Bracketed = List<(Term, Bracket)> where it.size <= 2

type Words {
  marks: ListMarks,
  gap: Gap,
  // Whether the last list mark has no gap after it, if it's in digits.
  is_tight: Bool,
  is_names: Bool,
  bracketed: Bracketed,
  terms: Terms,
  meaning: Meaning,
}

type Number = Int where 1 <= it <= 3
type Row = heading(Label, Number, has_title: Bool) | unclear(Unclear) | blank | words(Words)
type Book = List<Row> where it.size <= 16
type Headings = List<(Label, Number)> where it.size <= 8

// A term is spelled from its place in the book, so that none is listed twice.
fn spell(term: Term, at: Int, place: Int) -> Text {
  term.map(ending => "t{"al".repeat(at)}{"om".repeat(place)}{ending.text}").join(" ")
}

fn Words.all_terms(self) -> List<Term> { @bracketed.map(it => it.0) + @terms }

// Each entry as it's written, with its meaning.
fn Words.entries(self, at: Int) -> List<(Text, Text)> {
  terms = @all_terms()
  List.filled_by(terms.size, place => {
    (spell(terms[place], at, place), @bracketed.get(place)?.1.text else @meaning.kept)
  })
}

fn Words.text(self, at: Int) -> Text {
  written = @entries(at).map(entry => entry.0)
  var marks = @marks.map(mark => mark.text).join(@gap.text)
  if @marks.last() is some(last) and not (@is_tight and last is :dot | :bracket) {
    marks.add(@gap.text)
  }

  var text = "{@gap.text}{marks}{if @is_names { "Names: " } else { "" }}"
  for place, (_, bracket) in @bracketed {
    text.add("{written[place]} {bracket.text}{bracket.separator}")
  }

  text + written[@bracketed.size..].join(", ") + @meaning.typed
}

fn Words.equals_signs(self) -> Int {
  @bracketed.count(it => it.1 == :with_equals) + @meaning.typed.count("=")
}

fn Words.may_be_heading(self) -> Bool {
  is_samoan = @all_terms().all(term => term.all(ending => ending.is_samoan))
  @equals_signs() == 0 and (@marks.any(mark => mark.is_number) or not (is_samoan or @is_names))
}

fn Words.is_left_out(self) -> Bool {
  has_stray_word =
    @all_terms().any(term => term.size > 1 and term.any(ending => not ending.is_samoan))
  @equals_signs() > 1 or (@equals_signs() == 1 and has_stray_word and not @is_names)
}

fn Row.text(self, at: Int) -> Text {
  match self {
    :heading(label, number, true) => "{label.text} {number}: Food"
    :heading(label, number, false) => "{label.text} {number}"
    :unclear(unclear) => unclear.text
    :blank => ""
    :words(words) => words.text(at)
  }
}

fn Row.ends_lesson(self) -> Bool {
  if self is :words(words) { words.may_be_heading() } else { self is not :blank }
}

fn text_of(book: Book) -> Text {
  List.filled_by(book.size, at => book[at].text(at)).join("\n")
}

// The number that a row asks for, if it's of the sort that heads this book's lessons.
fn number_of(book: Book, row: Row) -> Int? {
  :heading(label, number, _) = row else return none
  has_lessons = book.any(other => other is :heading(its_label, _, _) and its_label.is_lesson)
  if label.is_lesson or not has_lessons { number } else { none }
}

// Looks up the page from a row, as a reader would.
fn lesson_of(book: Book, at: Int) -> Int? {
  top = try book[..at + 1].find_last_where(row => row.ends_lesson())
  number = try number_of(book, book[top])
  if book[..top].any(row => number_of(book, row) == number) { none } else { number }
}

fn taught_by(text: Str) -> List<(Int, Text, Text)> {
  read_word_lists(text).course
    .entries_in_order()
    .map(it => (it.lesson, it.written, it.meaning))
    .sorted()
}

fn expect_read_rightly(book: Book) {
  var lessons = List<Int>(), taught = List<(Int, Text, Text)>(), flagged = List<Int>()
  for at, row in book {
    match (row, lesson_of(book, at)) {
      (:blank, _) => {}
      (:heading(_, _, _), some(lesson)) => lessons.push(lesson)
      (:heading(_, _, _), none) => if number_of(book, row) is not none { flagged.push(at + 1) }
      (:words(words), some(lesson)) if not words.is_left_out() => {
        for (written, meaning) in words.entries(at) { taught.push((lesson, written, meaning)) }
      }
      else => flagged.push(at + 1)
    }
  }

  lists = read_word_lists(text_of(book))
  expect taught_by(text_of(book)) == taught.sorted()
  expect lists.course.lessons.map(lesson => lesson.number) == lessons.sorted()
  expect lists.problems.map(problem => problem.line) == flagged

  desk = desk_after("Le.", [:set_word_lists(text_of(book)), :decide(1, :accepted(1))])
  expect (desk.sentences[1].decision == :accepted(1)) == flagged.is_empty()
}

test "a lesson teaches just what's under its own heading, and all else is flagged" (book: Book) {
  expect_read_rightly(book)
}

// Many generated lines are flagged wherever they are, so this puts a good one under each heading.
test "a word is taught only if the heading above it begins a lesson" (headings: Headings) {
  word = Words {
    marks: [],
    gap: :space,
    is_tight: false,
    is_names: false,
    bracketed: [],
    terms: [[:a]],
    meaning: :missing,
  }

  expect_read_rightly(headings.flat_map(((label, number)) => [
    Row.heading(label, number, false),
    :words(word),
  ]))
}

test "a line in a lesson teaches just its own entries, or is flagged" (line: Words, next: Words) {
  expect_read_rightly([:heading(:lesson, 1, false), :words(line), :words(next)])
}

test "a label before any line is flagged, and never takes that line for its meaning" (line: Words) {
  label = each("Phrases: ", "New words - ", "7\t")
  lists = read_word_lists("Lesson 1\n{label}{line.text(0)}\ntalo")
  expect lists.course.entries_in_order() == []
    and lists.problems.map(problem => problem.line) == [2, 3]
}

test "a word that's added to a lesson is taught there, and nothing else changes" (
  book: Book,
  added: Meaning,
) {
  text = text_of(book)
  line = line_teaching("pusi", added.kept) else panic("no such meaning has a second =")
  for lesson in read_word_lists(text).course.lessons {
    after = with_line_added(text, lesson.number, line)
    expect taught_by(after) == (taught_by(text) + [(lesson.number, "pusi", added.kept)]).sorted()
    expect after.replace("\n{line}", "") == text
  }
}

// Each of these also sets off a meaning, or could be taken for a list mark.
table Sign | text: Str {
  equals   | "="
  bar      | "|"
  colon    | ":"
  open     | "("
  close    | ")"
  dash     | "-"
  bullet   | "•"
  space    | " "
  tab      | "\t"
}

test "whatever signs are round a heading, its words don't join the lesson above" (
  before: List<Sign>,
  label: Label,
  after: List<Sign>,
) {
  heading =
    "{before.map(it => "{it.text}").join("")}{label.text} 2{after.map(it => "{it.text}").join("")}"
  expect taught_by("Lesson 1\nfale\n{heading}\ntalo").filter(it => it.0 == 1) == [(1, "fale", "")]
}

table Joint | text: Str | is_space: Bool {
  space     | " "       | true
  no_break  | "\u{A0}"  | true
  hash      | " #"      | false
  dot       | ". "      | false
}

table Numeral | text: Str {
  digit       | "2"
  english     | "Two"
  samoan      | "Lua"
  roman       | "II"
  wide        | "２"
  hyphen      | "2-3"
  en_dash     | "2–3"
  em_dash     | "2—3"
  colon       | "2:1"
}

table Title | before: Str | after: Str     | has_equals: Bool {
  missing   | ""          | ""             | false
  colon     | ""          | ": Food"       | false
  equals    | ""          | " = Meaʻai"    | true
  both      | ""          | ": Food = Mea" | true
  framed    | "== "       | " =="          | true
}

test "however a heading is numbered, its words are in its own lesson or are flagged" (
  label: Label,
  joint: Joint,
  numeral: Numeral,
  title: Title,
) {
  line_break = each(["\n"].list() + soft_breaks)
  heading = "{title.before}{label.text}{joint.text}{numeral.text}{title.after}"
  text = "{label.text} 1\nle\nfale: house{line_break}{heading}\ntalo"
  is_clear = line_break == "\n" and joint.is_space and numeral == :digit and not title.has_equals
  lists = read_word_lists(text)
  expect lists.course.entry_for(["talo"], Word { spelling: "talo" })?.lesson
    == if is_clear { some(2) } else { none }
  expect lists.problems.is_empty() == is_clear and lists.course.phrases.is_empty()
}

test "a number that touches a word is a list mark, unless that word is a numeral" {
  mark = each("1.", "12)")
  word = each("fale", "Āiga", "ʻai", "'ai", "‘ai", "e", "DVD", "3D")
  expect taught_by("Lesson 1\n{mark}{word} = meaning") == [(1, word, "meaning")]
  for numeral in ["5", "50", "５", "½", "Ⅷ"] {
    // A full stop parts two entries, but "12)5" would be one set phrase.
    text = "Lesson 1\n{mark}{numeral} = meaning"
    expect taught_by(text).any(it => it.1.starts_with("1")) == (mark == "1.")
    expect read_word_lists(text).left_out.has(2) == (mark == "12)")
  }
}

table Note   | text: Str {
  noun       | "n"
  plural     | "PL."
  transitive | "v.t."
  number     | "12"
  wide       | "２"
  fraction   | "½"
}

table Frame | open: Str | close: Str {
  bare      | ""        | ""
  square    | "["       | "]"
  curly     | "\{"      | "}"
  angled    | "<"       | ">"
  starred   | "*"       | "*"
  round     | "("       | ")"
}

test "however a note is set off, its set phrase is taught whole or its line is flagged" (
  note: Note,
  frame: Frame,
) {
  text = "Lesson 1\nfale maʻi {frame.open}{note.text}{frame.close} = hospital\ntalo"
  is_read = frame == :round
  expect taught_by(text).map(it => it.1).join(", ")
    == if is_read { "fale maʻi, talo" } else { "talo" }
  expect read_word_lists(text).left_out == if is_read { List<Int>() } else { [2].list() }
}
