// Counts how often learners meet each word and set phrase, and says what one more example is worth.
import ./board { Board, Card }
import ./course { Entry }
import ./desk { Target }

// Bringing a word back after its own lesson, for the first time, earns this many extra points.
pub const comeback_points = 2

pub type Coverage {
  // For each entry's key, this has the lesson of every placed sentence that uses it.
  met_in: Map<Text, List<Int>>,
  pub readonly examples_per_word: Target,
}

pub fn Coverage.new(board: Board, examples_per_word: Target) -> Coverage {
  var met_in = Map<Text, List<Int>>()
  for card in board.cards {
    :placed(lesson) = card.standing else continue
    for entry in card.reading.practiced() { met_in.get_or_insert(entry.key(), []).push(lesson) }
  }

  Coverage { met_in, examples_per_word }
}

pub data Tally { entry: Entry, met_in: List<Int>, wanted: Target }

pub fn Coverage.tally(self, entry: Entry) -> Tally {
  Tally { entry, met_in: @met_in.get(entry.key()) else [], wanted: @examples_per_word }
}

// Lists every word and set phrase, with the most neglected first.
pub fn Coverage.tallies(self, board: Board) -> List<Tally> {
  entries = board.course.entries().filter(entry => entry.kind != :name)
  entries.map(entry => @tally(entry)).sorted_by(tally => (-tally.missing(), tally.is_met_again()))
}

// The entries that would have no example if a placed sentence were taken out.
pub fn Coverage.resting_on(self, card: Card) -> List<Entry> {
  card.reading.practiced().filter(entry => @tally(entry).met_in.size == 1)
}

pub fn Tally.missing(self) -> Int { max(@wanted - @met_in.size, 0) }

pub fn Tally.is_met_again(self) -> Bool { @met_in.any(lesson => lesson > @entry.lesson) }

pub fn Tally.comes_back_in(self, lesson: Int) -> Bool {
  lesson > @entry.lesson and not @is_met_again()
}

// What a sentence earns by using this entry in a lesson.
pub fn Tally.points(self, lesson: Int) -> Int {
  claim result >= 0
  claim if @met_in.size < @wanted { result > 0 }
  claim if @met_in.size >= @wanted and @is_met_again() { result == 0 }

  @missing() + if @comes_back_in(lesson) { comeback_points } else { 0 }
}

// Another example of a word never makes the queue favor it more.
pub proof fn examples_lower_points(before: Tally, after: Tally, added: Int, lesson: Int) {
  require after.entry == before.entry and after.wanted == before.wanted
  require after.met_in == before.met_in + [added]
  claim after.points(lesson) <= before.points(lesson)
}

pub table Need  | label: Str {
  short         | "Needs examples"
  not_met_again | "Never met again"
  covered       | "Covered"
}

// Words from the last lesson have no later one to be met in.
pub fn Tally.need(self, board: Board) -> Need {
  if @missing() > 0 { return :short }
  if board.course.lessons.any(lesson => @comes_back_in(lesson.number)) {
    :not_met_again
  } else {
    :covered
  }
}
