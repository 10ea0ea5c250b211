import ./board { Board }
import ./desk { Change, Desk, Target }
import ./submissions { read_paste }
import ./word_lists { read_word_lists }

pub const small_course = """
  Lesson 1: People
  le = the
  tama = boy
  teine = girl
  Names: Sina
  Lesson 2: Home
  tamā = father
  fale = house
  maʻi = sick
  Lesson 3: Town
  fale maʻi = hospital
  sami = sea
  """

// Word processors end a line with these, and a text field doesn't.
pub const soft_breaks: List<Text> = ["\u{B}", "\u{C}", "\u{85}", "\u{2028}", "\u{2029}"]

// A word as it's listed, and typed another way that has the same spelling.
pub table Term | typed: Str | retyped: Str {
  the          | "le"       | "LE"
  house        | "fale"     | "Fa\u{200B}le"
  sick         | "maʻi"     | "Ma’i"
}

pub fn Term.text(self, is_retyped: Bool) -> Str {
  if is_retyped { @retyped } else { @typed }
}

// What comes between two words.
pub table Gap | text: Str | is_stop: Bool {
  space       | " "       | false
  comma       | ", “"     | false
  stop        | "! "      | true
}

// The sentences get the ids 1, 2, 3 and so on.
pub fn desk_after(pasted: Str, changes: [Change]) -> Desk {
  var desk = Desk()
  desk.apply(:set_word_lists(small_course))
  desk.apply(:add(read_paste(pasted, "").submissions))
  for change in changes { desk.apply(change) }
  desk
}

// These sentences, with no word lists.
pub fn desk_with(pasted: Str) -> Desk {
  var desk = Desk()
  desk.apply(:add(read_paste(pasted, "").submissions))
  desk
}

pub fn board_after(pasted: Str, changes: [Change]) -> Board {
  desk = desk_after(pasted, changes)
  Board(read_word_lists(desk.word_lists).course, desk)
}

// Accepts the first sentences for these lessons. Lessons get their size last, so one may end up
// with too many.
pub fn filling(lists: Str, capacity: Target, lessons: [Int]) -> List<Change> {
  var changes: List<Change> = [:set_word_lists(lists)]
  for at, lesson in lessons { changes.push(:decide(at + 1, :accepted(lesson))) }
  changes + [:set_sentences_per_lesson(capacity)]
}
