import ./board { Board }
import ./desk { Change, Desk }
import ./submissions { read_paste }
import ./word_lists { read_word_lists }

pub const small_course = """
  Lesson 1: People
  le = the
  tama = boy
  teine = girl
  Names: Sina
  Lesson 2: Home
  tamā = father
  fale = house
  maʻi = sick
  Lesson 3: Town
  fale maʻi = hospital
  sami = sea
  """

// Word processors end a line with these, and a text field doesn't.
pub const soft_breaks: List<Text> = ["\u{B}", "\u{C}", "\u{85}", "\u{2028}", "\u{2029}"]

// The sentences get the ids 1, 2, 3 and so on.
pub fn desk_after(pasted: Str, changes: [Change]) -> Desk {
  var desk = Desk()
  desk.apply(:set_word_lists(small_course))
  desk.apply(:add(read_paste(pasted, "").submissions))
  for change in changes { desk.apply(change) }
  desk
}

pub fn board_after(pasted: Str, changes: [Change]) -> Board {
  desk = desk_after(pasted, changes)
  Board(read_word_lists(desk.word_lists).course, desk)
}
