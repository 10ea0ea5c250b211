// Counts how often learners meet each word and set phrase, and says what one more example is worth.
import ./board { Board, Card }
import ./course { Entry }
import ./desk { Target }

// Bringing a word back after its own lesson, for the first time, earns this many extra points.
pub const comeback_points = 2

pub type Coverage {
  // For each entry, this has the lesson of every placed sentence that uses it.
  met_in: Map<Entry, List<Int>>,
  pub readonly examples_per_word: Target,
}

// An example of an entry is a sentence in a lesson set that uses it. This gives each one's lesson.
spec fn examples_of(cards: [Card], entry: Entry) -> [Int] {
  cards.flat_map(card => example_in(card, entry))
}

spec fn example_in(card: Card, entry: Entry) -> [Int] {
  :placed(lesson) = card.standing else return []
  if card.reading.practices(entry) { [lesson] } else { [] }
}

spec fn lessons_in(met_in: Map<Entry, List<Int>>, entry: Entry) -> [Int] {
  if met_in.get(entry) is some(lessons) { lessons } else { [] }
}

pub spec fn Coverage.counts(self, board: Board) -> Bool {
  every entry: Entry {
    lessons_in(@met_in, entry) == examples_of(board.cards, entry)
  }
}

pub fn Coverage.new(board: Board, examples_per_word: Target) -> Coverage {
  claim result.counts(board) and result.examples_per_word == examples_per_word

  var met_in = Map<Entry, List<Int>>()
  for done, card in board.cards {
    invariant every entry: Entry {
      lessons_in(met_in, entry) == examples_of(board.cards[..done], entry)
    }

    :placed(lesson) = card.standing else continue
    add_example(edit met_in, card.reading.practiced(), lesson)
  }

  Coverage { met_in, examples_per_word }
}

fn add_example(edit met_in: Map<Entry, List<Int>>, entries: [Entry], lesson: Int) {
  proved require every entry: Entry { entries.count_of(entry) <= 1 }
  claim every entry: Entry {
    lessons_in(met_in, entry)
      == lessons_in(old met_in, entry) + if entries.has(entry) { [lesson] } else { [] }
  }

  for entry in entries { met_in.get_or_insert(entry, []).push(lesson) }
}

pub data Tally { entry: Entry, met_in: List<Int>, wanted: Target }

pub fn Coverage.tally(self, entry: Entry) -> Tally {
  claim result.entry == entry and result.wanted == @examples_per_word
  claim result.met_in == lessons_in(@met_in, entry)

  Tally { entry, met_in: @met_in.get(entry) else [], wanted: @examples_per_word }
}

// Lists every word and set phrase, with the most neglected first.
pub fn Coverage.tallies(self, board: Board) -> List<Tally> {
  claim is_permutation(
    result.map(tally => tally.entry),
    board.course.entries().filter(entry => entry.kind != :name),
  )
  claim every tally in result {
    tally.met_in == lessons_in(@met_in, tally.entry) and tally.wanted == @examples_per_word
  }

  entries = board.course.entries().filter(entry => entry.kind != :name)
  entries.map(entry => @tally(entry)).sorted_by(tally => (-tally.missing(), tally.is_met_again()))
}

// The entries that would have no example if a placed sentence were taken out.
pub fn Coverage.resting_on(self, card: Card) -> List<Entry> {
  card.reading.practiced().filter(entry => @tally(entry).met_in.size == 1)
}

pub fn Tally.missing(self) -> Int { max(@wanted - @met_in.size, 0) }

pub fn Tally.is_met_again(self) -> Bool { @met_in.any(lesson => lesson > @entry.lesson) }

pub fn Tally.comes_back_in(self, lesson: Int) -> Bool {
  lesson > @entry.lesson and not @is_met_again()
}

// An entry is worth a point for every example that it still needs, and 2 more if this would be the
// first time that it came back in a later lesson.
spec fn worth_with(examples: [Int], wanted: Int, entry: Entry, lesson: Int) -> Int {
  comes_back = lesson > entry.lesson and every met in examples { met <= entry.lesson }
  max(wanted - examples.size, 0) + if comes_back { 2 } else { 0 }
}

pub spec fn Coverage.worth(self, entry: Entry, lesson: Int) -> Int {
  worth_with(lessons_in(@met_in, entry), @examples_per_word, entry, lesson)
}

// What a sentence earns by using this entry in a lesson.
pub fn Tally.points(self, lesson: Int) -> Int {
  claim result == worth_with(@met_in, @wanted, @entry, lesson)
  claim result >= 0
  claim if @met_in.size < @wanted { result > 0 }
  claim if @met_in.size >= @wanted and @is_met_again() { result == 0 }

  @missing() + if @comes_back_in(lesson) { comeback_points } else { 0 }
}

// Another example of a word never makes the queue favor it more.
pub proof fn examples_lower_points(before: Tally, after: Tally, added: Int, lesson: Int) {
  require after.entry == before.entry and after.wanted == before.wanted
  require after.met_in == before.met_in + [added]
  claim after.points(lesson) <= before.points(lesson)
}

pub table Need  | label: Str {
  short         | "Needs examples"
  not_met_again | "Never met again"
  covered       | "Covered"
}

// Words from the last lesson have no later one to be met in.
pub fn Tally.need(self, board: Board) -> Need {
  claim (result == :short) == (@met_in.size < @wanted)

  // An entry is wanted for just as long as some lesson would give points for it.
  claim if not board.course.lessons.is_empty() {
    (result == :covered) == every lesson in board.course.lessons { @points(lesson.number) == 0 }
  }

  if @missing() > 0 { return :short }
  if board.course.lessons.any(lesson => @comes_back_in(lesson.number)) {
    :not_met_again
  } else {
    :covered
  }
}
