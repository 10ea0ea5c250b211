// Counts how often learners meet each word and set phrase, and says what one more example is worth.
import ./board { Board, Card }
import ./copies { Wording, are_copies, copies_share_a_wording, wording_of }
import ./course { Entry }
import ./desk { Target }

// Bringing a word back after its own lesson, for the first time, earns this many extra points.
pub const comeback_points = 2

// How many times the sets have a sentence, and the earliest lesson that has it.
data Copies { count: Int where it >= 1, first_lesson: Int }

pub type Coverage {
  // For each entry, this has the lesson of every placed sentence that uses it.
  met_in: Map<Entry, List<Int>>,
  examples: Map<Entry, Size>,
  copies: Map<Wording, Copies>,
  pub readonly examples_per_word: Target,
}

// An example of an entry is a sentence in a lesson set that uses it. Of several copies there, only
// the first counts.
spec fn is_example(cards: [Card], at: Int, entry: Entry) -> Bool {
  cards[at].standing is :placed(_)
    and cards[at].reading.practices(entry)
    and not any other in 0..at {
      cards[other].standing is :placed(_) and are_copies(cards[other], cards[at])
    }
}

pub spec fn examples_before(cards: [Card], end: Int, entry: Entry) -> Int {
  range_list(0, end).count(at => is_example(cards, at, entry))
}

// Learners meet an entry in every placed sentence that uses it, even a copy. This gives each one's
// lesson.
spec fn meetings_of(cards: [Card], entry: Entry) -> [Int] {
  cards.flat_map(card => meeting_in(card, entry))
}

spec fn meeting_in(card: Card, entry: Entry) -> [Int] {
  :placed(lesson) = card.standing else return []
  if card.reading.practices(entry) { [lesson] } else { [] }
}

pub spec fn comebacks_in(cards: [Card], entry: Entry) -> Int {
  cards.count(card => {
    card.standing is :placed(lesson) and lesson > entry.lesson and card.reading.practices(entry)
  })
}

pub spec fn copies_in(cards: [Card], card: Card) -> Int {
  cards.count(other => other.standing is :placed(_) and are_copies(other, card))
}

spec fn lessons_in(met_in: Map<Entry, List<Int>>, entry: Entry) -> [Int] {
  if met_in.get(entry) is some(lessons) { lessons } else { [] }
}

pub spec fn Coverage.counts(self, board: Board) -> Bool {
  counts_entries = every entry: Entry {
    lessons_in(@met_in, entry) == meetings_of(board.cards, entry)
      and (@examples.get(entry) else 0) == examples_before(board.cards, board.cards.size, entry)
  }

  counts_entries and every card in board.cards { @copies_of(card) == copies_in(board.cards, card) }
}

// Whether this is the earliest lesson whose set has a copy of a sentence, or none if no set does.
spec fn is_first_with_copy(cards: [Card], card: Card, found: Int?) -> Bool {
  (every other in cards {
    if other.standing is :placed(lesson) and are_copies(other, card) {
      found is some(first) and first <= lesson
    }
  })
    and if found is some(first) {
      any other in cards { other.standing == :placed(first) and are_copies(other, card) }
    }
}

pub fn Coverage.new(board: Board, examples_per_word: Target) -> Coverage {
  claim result.counts(board) and result.examples_per_word == examples_per_word
  claim every card in board.cards {
    is_first_with_copy(board.cards, card, result.lesson_with_copy(card))
  }

  var met_in = Map<Entry, List<Int>>(), examples = Map<Entry, Size>()
  var copies = Map<Wording, Copies>()
  for done, card in board.cards {
    invariant every entry: Entry {
      lessons_in(met_in, entry) == meetings_of(board.cards[..done], entry)
    }

    invariant every entry: Entry {
      (examples.get(entry) else 0) == examples_before(board.cards, done, entry)
    }

    invariant every other in board.cards {
      is_first_with_copy(board.cards[..done], other, copies.get(wording_of(other))?.first_lesson)
    }

    invariant every other in board.cards {
      (copies.get(wording_of(other))?.count else 0) == copies_in(board.cards[..done], other)
    }

    :placed(lesson) = card.standing else continue
    prove every other in board.cards {
      (wording_of(card) == wording_of(other)) == are_copies(card, other)
    } by {
      copies_share_a_wording(board, card, other)
    }

    prove copies.has(wording_of(card)) == any other in 0..done {
      board.cards[other].standing is :placed(_) and are_copies(board.cards[other], card)
    }

    entries = card.reading.practiced()
    add_meeting(edit met_in, entries, lesson)
    wording = wording_of(card)
    if copies.get(wording) is some(found) {
      copies[wording] = Copies {
        count: found.count + 1,
        first_lesson: min(found.first_lesson, lesson),
      }
    } else {
      copies[wording] = Copies { count: 1, first_lesson: lesson }
      add_example(edit examples, entries)
    }
  }

  Coverage { met_in, examples, copies, examples_per_word }
}

fn add_meeting(edit met_in: Map<Entry, List<Int>>, entries: [Entry], lesson: Int) {
  proved require every entry: Entry { entries.count_of(entry) <= 1 }
  claim every entry: Entry {
    lessons_in(met_in, entry)
      == lessons_in(old met_in, entry) + if entries.has(entry) { [lesson] } else { [] }
  }

  for entry in entries { met_in.get_or_insert(entry, []).push(lesson) }
}

fn add_example(edit examples: Map<Entry, Size>, entries: [Entry]) {
  claim every entry: Entry {
    (examples.get(entry) else 0) == ((old examples).get(entry) else 0) + entries.count_of(entry)
  }

  for entry in entries { examples.get_or_insert(entry, 0) += 1 }
}

// How many times the sets have a sentence, counting the sentence itself if it's in one.
pub fn Coverage.copies_of(self, card: Card) -> Int { @copies.get(wording_of(card))?.count else 0 }

// A waiting sentence that the sets have already earns no points, and is offered no swap.
pub fn Coverage.sets_have(self, card: Card) -> Bool {
  claim result == (@copies_of(card) > 0) and result == (@lesson_with_copy(card) is not none)

  @copies.has(wording_of(card))
}

pub fn Coverage.lesson_with_copy(self, card: Card) -> Int? {
  @copies.get(wording_of(card))?.first_lesson
}

pub data Tally { entry: Entry, met_in: List<Int>, examples: Size, wanted: Target }

pub fn Coverage.tally(self, entry: Entry) -> Tally {
  claim result.entry == entry and result.wanted == @examples_per_word
  claim result.met_in == lessons_in(@met_in, entry)
  claim result.examples == (@examples.get(entry) else 0)

  Tally {
    entry,
    met_in: @met_in.get(entry) else [],
    examples: @examples.get(entry) else 0,
    wanted: @examples_per_word,
  }
}

// Lists every word and set phrase, with the most neglected first.
pub fn Coverage.tallies(self, board: Board) -> List<Tally> {
  claim is_permutation(
    result.map(tally => tally.entry),
    board.course.entries_in_order().filter(entry => not entry.is_name()),
  )
  claim every tally in result {
    tally.met_in == lessons_in(@met_in, tally.entry)
      and tally.examples == (@examples.get(tally.entry) else 0)
      and tally.wanted == @examples_per_word
  }

  entries = board.course.entries_in_order().filter(entry => not entry.is_name())
  entries.map(entry => @tally(entry)).sorted_by(tally => (-tally.missing(), tally.is_met_again()))
}

// The entries that would have no example if a placed sentence and its copies were taken out.
pub fn Coverage.resting_on(self, card: Card) -> List<Entry> {
  card.reading.practiced().filter(entry => @tally(entry).examples == 1)
}

pub fn Tally.missing(self) -> Int { max(@wanted - @examples, 0) }

pub fn Tally.is_met_again(self) -> Bool { @met_in.any(lesson => lesson > @entry.lesson) }

// How many sentences use the entry in lessons after its own.
pub fn Tally.comebacks(self) -> Int { @met_in.count(lesson => lesson > @entry.lesson) }

pub fn Tally.comes_back_in(self, lesson: Int) -> Bool {
  lesson > @entry.lesson and not @is_met_again()
}

// An entry is worth a point for every example that it still needs, and 2 more if this would be the
// first time that it came back in a later lesson.
spec fn points_with(met_in: [Int], examples: Int, wanted: Int, entry: Entry, lesson: Int) -> Int {
  comes_back = lesson > entry.lesson and every met in met_in { met <= entry.lesson }
  max(wanted - examples, 0) + if comes_back { 2 } else { 0 }
}

pub spec fn Coverage.points(self, entry: Entry, lesson: Int) -> Int {
  points_with(
    lessons_in(@met_in, entry),
    @examples.get(entry) else 0,
    @examples_per_word,
    entry,
    lesson,
  )
}

// What a sentence earns by using this entry in a lesson.
pub fn Tally.points(self, lesson: Int) -> Int {
  claim result == points_with(@met_in, @examples, @wanted, @entry, lesson)
  claim result >= 0
  claim if @examples < @wanted { result > 0 }
  claim if @examples >= @wanted and @is_met_again() { result == 0 }

  @missing() + if @comes_back_in(lesson) { comeback_points } else { 0 }
}

pub proof fn tally_is_true(board: Board, coverage: Coverage, entry: Entry) {
  require coverage.counts(board)
  claim coverage.tally(entry).examples == examples_before(board.cards, board.cards.size, entry)
  claim coverage.tally(entry).comebacks() == comebacks_in(board.cards, entry)

  later_meetings_are_comebacks(board.cards, entry)
}

proof fn later_meetings_are_comebacks(cards: [Card], entry: Entry) {
  claim meetings_of(cards, entry).count(lesson => lesson > entry.lesson)
    == comebacks_in(cards, entry)

  if cards.size > 0 { later_meetings_are_comebacks(cards[..cards.size - 1], entry) }
}

// The harm to rule out: a word passing for covered, when learners get just one sentence with it.
pub proof fn one_sentence_is_one_example(
  board: Board,
  coverage: Coverage,
  card: Card,
  entry: Entry,
) {
  require coverage.counts(board)
  require is_only_sentence_with(board.cards, card, entry) and board.cards.has(card)
  require card.standing is :placed(_) and card.reading.practices(entry)
  claim coverage.tally(entry).missing() == coverage.examples_per_word - 1

  copies_count_once(board.cards, board.cards.size, card, entry)
}

spec fn is_only_sentence_with(cards: [Card], card: Card, entry: Entry) -> Bool {
  every other in cards {
    if other.standing is :placed(_) and other.reading.practices(entry) { are_copies(other, card) }
  }
}

proof fn copies_count_once(cards: [Card], end: Int, card: Card, entry: Entry) {
  require 0 <= end <= cards.size and is_only_sentence_with(cards, card, entry)
  claim examples_before(cards, end, entry)
    == if (any at in 0..end {
      cards[at].standing is :placed(_) and cards[at].reading.practices(entry)
    }) {
      1
    } else {
      0
    }

  if end > 0 { copies_count_once(cards, end - 1, card, entry) }
}

// Another example of a word never makes the queue favor it more.
pub proof fn examples_lower_points(before: Tally, after: Tally, added: Int, lesson: Int) {
  require after.entry == before.entry and after.wanted == before.wanted
  require after.met_in == before.met_in + [added] and after.examples >= before.examples
  claim after.points(lesson) <= before.points(lesson)
}

pub table Status | label: Str {
  short          | "Needs examples"
  not_met_again  | "Never met again"
  covered        | "Covered"
}

// Words from the last lesson have no later one to be met in.
pub fn Tally.status(self, board: Board) -> Status {
  claim (result == :short) == (@examples < @wanted)

  // An entry is wanted for just as long as some lesson would give points for it.
  claim if not board.course.lessons.is_empty() {
    (result == :covered) == every lesson in board.course.lessons { @points(lesson.number) == 0 }
  }

  if @missing() > 0 { return :short }
  if board.course.lessons.any(lesson => @comes_back_in(lesson.number)) {
    :not_met_again
  } else {
    :covered
  }
}
