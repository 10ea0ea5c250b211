// Says what a course's need is, and proves that a swap lowers it by exactly its gain. The page
// never works out the need itself, but only how it would change.
import ./board { Board, Card, is_board_of }
import ./copies { are_copies, copies_share_a_wording }
import ./course { Course, Entry }
import ./coverage { Coverage, comebacks_in, copies_in, examples_before, tally_is_true }
import ./desk { Desk }
import ./swap_gains { Place, is_place_in }
import ./swaps { Swap, is_swapped, swaps_are_allowed_as_shown }

// This is 1 for one example that's lacking, 1+2 for two, and so on.
spec fn need_for(lacking: Int) -> Int {
  claim result >= 0

  if lacking <= 0 { 0 } else { lacking + need_for(lacking - 1) }
}

pub spec fn need_of(course: Course, cards: [Card], wanted: Int, entry: Entry) -> Int {
  has_later_lesson = any lesson in course.lessons { lesson.number > entry.lesson }
  need_for(wanted - examples_before(cards, cards.size, entry))
    + if has_later_lesson and comebacks_in(cards, entry) == 0 { 2 } else { 0 }
}

// Whether these are the course's words and set phrases, each once, and no name.
pub spec fn are_entries_of(course: Course, entries: [Entry]) -> Bool {
  every entry: Entry {
    is_listed = any _, listed in course.entries { listed == entry }
    entries.count_of(entry) == if is_listed and not entry.is_name() { 1 } else { 0 }
  }
}

pub spec fn total_need(course: Course, cards: [Card], wanted: Int, entries: [Entry]) -> Int {
  claim result >= 0

  entries.sum(entry => need_of(course, cards, wanted, entry))
}

spec fn reads_alike(a: Card, b: Card) -> Bool { a.words == b.words and a.reading == b.reading }

// Whether `fuller` is `cards` with one more sentence in a lesson's set.
spec fn has_one_more(fuller: [Card], cards: [Card], at: Int, lesson: Int) -> Bool {
  fuller.size == cards.size
    and 0 <= at < cards.size
    and (every other, card in cards { other == at or identical(fuller[other], card) })
    and reads_alike(fuller[at], cards[at])
    and cards[at].standing == :waiting
    and fuller[at].standing == :placed(lesson)
}

proof fn placing_adds_an_example(
  fuller: [Card],
  cards: [Card],
  at: Int,
  lesson: Int,
  entry: Entry,
  end: Int,
) {
  require has_one_more(fuller, cards, at, lesson) and 0 <= end <= cards.size

  spec is_new = not any other in 0..end {
    cards[other].standing is :placed(_) and are_copies(cards[other], cards[at])
  }

  claim examples_before(fuller, end, entry)
    == examples_before(cards, end, entry)
      + if at < end and is_new and cards[at].reading.practices(entry) { 1 } else { 0 }

  if end > 0 {
    placing_adds_an_example(fuller, cards, at, lesson, entry, end - 1)
  }
}

proof fn placing_is_counted(fuller: [Card], cards: [Card], at: Int, lesson: Int, entry: Entry) {
  require has_one_more(fuller, cards, at, lesson)

  spec is_used = cards[at].reading.practices(entry)
  claim examples_before(fuller, fuller.size, entry)
    == examples_before(cards, cards.size, entry)
      + if is_used and copies_in(cards, cards[at]) == 0 { 1 } else { 0 }
  claim comebacks_in(fuller, entry)
    == comebacks_in(cards, entry) + if is_used and lesson > entry.lesson { 1 } else { 0 }

  placing_adds_an_example(fuller, cards, at, lesson, entry, cards.size)
  prove identical(fuller, cards.with_item_at(at, fuller[at]))
}

proof fn a_placed_entry_has_an_example(cards: [Card], entry: Entry, end: Int) {
  require 0 <= end <= cards.size
  claim (examples_before(cards, end, entry) > 0) == any at in 0..end {
    cards[at].standing is :placed(_) and cards[at].reading.practices(entry)
  }

  if end > 0 { a_placed_entry_has_an_example(cards, entry, end - 1) }
}

// Whether `after` is the board's cards with the one at `at` swapped into a place.
spec fn is_swap_of(after: [Card], board: Board, at: Int, place: Place) -> Bool {
  after.size == board.cards.size
    and 0 <= at < board.cards.size
    and board.cards[at].standing == :waiting
    and every other, card in board.cards {
      if other == at {
        reads_alike(after[other], card) and after[other].standing == :placed(place.lesson)
      } else if other == place.card_index {
        reads_alike(after[other], card) and after[other].standing == :waiting
      } else {
        identical(after[other], card)
      }
    }
}

// A swap changes an entry's need as its effect says, which also tells if its last example goes.
pub proof fn need_changes_as_shown(
  board: Board,
  coverage: Coverage,
  after: [Card],
  at: Int,
  place: Place,
  entry: Entry,
) {
  require coverage.counts(board) and is_place_in(board, coverage, place)
  require is_swap_of(after, board, at, place)

  spec effect = place.effect(coverage, board.cards[at], entry)
  spec wanted = coverage.examples_per_word
  claim effect.rise
    == need_of(board.course, after, wanted, entry)
      - need_of(board.course, board.cards, wanted, entry)
  claim effect.loses_last_example
    == (examples_before(board.cards, board.cards.size, entry) > 0
      and examples_before(after, after.size, entry) == 0)

  between = board.cards.with_item_at(place.card_index, after[place.card_index])
  incoming = board.cards[at]

  // A swap empties a place and then fills it, so both sides have one more sentence than in between.
  prove has_one_more(board.cards, between, place.card_index, place.lesson)
  prove has_one_more(after, between, at, place.lesson)
  tally_is_true(board, coverage, entry)
  placing_is_counted(board.cards, between, place.card_index, place.lesson, entry)
  placing_is_counted(after, between, at, place.lesson, entry)
  copies_share_a_wording(board, incoming, place.card)
  prove place.has_copy == (copies_in(between, between[place.card_index]) > 0)
  prove place.is_copied_elsewhere(coverage, incoming) == (copies_in(between, between[at]) > 0)
  prove board.course.has_lesson(place.lesson)
  a_placed_entry_has_an_example(after, entry, after.size)
  prove if incoming.reading.practices(entry) { examples_before(after, after.size, entry) > 0 }
}

proof fn sum_over_some(all: [Entry], chosen: [Entry], f: fn(Entry) -> Int) {
  require every entry in chosen { chosen.count_of(entry) == 1 and all.count_of(entry) == 1 }
  claim all.sum(entry => if chosen.has(entry) { f(entry) } else { 0 }) == chosen.sum(f)

  last = chosen.last() else return
  rest = chosen[..chosen.size - 1]
  sum_over_some(all, rest, f)
  sum_with_one_more(all, rest, last, f)
  sum_same(
    all,
    entry => if chosen.has(entry) { f(entry) } else { 0 },
    entry => if rest.has(entry) or entry == last { f(entry) } else { 0 },
  )
}

proof fn sum_with_one_more(all: [Entry], chosen: [Entry], added: Entry, f: fn(Entry) -> Int) {
  require not chosen.has(added) and all.count_of(added) <= 1
  claim all.sum(entry => if chosen.has(entry) or entry == added { f(entry) } else { 0 })
    == all.sum(entry => if chosen.has(entry) { f(entry) } else { 0 })
      + if all.has(added) { f(added) } else { 0 }

  if all.size > 0 { sum_with_one_more(all[..all.size - 1], chosen, added, f) }
}

// A sentence's relief in a place comes only from its own entries, which are the course's.
proof fn relief_is_over_all_entries(
  board: Board,
  coverage: Coverage,
  place: Place,
  card: Card,
  entries: [Entry],
) {
  require board.cards.has(card) and are_entries_of(board.course, entries)

  spec is_copy = place.is_copied_elsewhere(coverage, card)
  claim place.total_relief(coverage, card) == entries.sum(entry => {
    if card.reading.practiced().has(entry) {
      place.relief(coverage.tally(entry), is_copy)
    } else {
      0
    }
  })

  sum_over_some(
    entries,
    card.reading.practiced(),
    entry => place.relief(coverage.tally(entry), is_copy),
  )
}

proof fn total_falls_by_the_gain(
  board: Board,
  coverage: Coverage,
  after: [Card],
  at: Int,
  place: Place,
  entries: [Entry],
) {
  require coverage.counts(board) and is_place_in(board, coverage, place)
  require is_swap_of(after, board, at, place) and are_entries_of(board.course, entries)

  spec wanted = coverage.examples_per_word
  claim total_need(board.course, after, wanted, entries)
    == total_need(board.course, board.cards, wanted, entries)
      - place.gain(coverage, board.cards[at])

  prove every entry in entries {
    place.effect(coverage, board.cards[at], entry).rise
      == need_of(board.course, after, wanted, entry)
        - need_of(board.course, board.cards, wanted, entry)
  } by {
    need_changes_as_shown(board, coverage, after, at, place, entry)
  }

  relief_is_over_all_entries(board, coverage, place, board.cards[at], entries)
  relief_is_over_all_entries(board, coverage, place, place.card, entries)
}

// The need is never below 0, and an offer gains at least 1, so following the offers comes to an
// end.
pub proof fn a_swap_lowers_the_need_by_its_gain(
  desk: Desk,
  swap: Swap,
  swapped: Desk,
  board: Board,
  after: Board,
  coverage: Coverage,
  at: Int,
  place: Place,
  entries: [Entry],
) {
  require is_board_of(desk, board) and is_board_of(swapped, after) and 0 <= at < board.cards.size
  require coverage.counts(board) and is_place_in(board, coverage, place)
  require swap == Swap { incoming: board.cards[at].id, outgoing: place.card.id }
  require swap.is_allowed(desk) and is_swapped(desk, swapped, swap)
  require are_entries_of(board.course, entries)

  spec wanted = coverage.examples_per_word
  claim is_swap_of(after.cards, board, at, place)
  claim total_need(after.course, after.cards, wanted, entries)
    == total_need(board.course, board.cards, wanted, entries)
      - place.gain(coverage, board.cards[at])

  swaps_are_allowed_as_shown(desk, board, at, place.card_index)
  prove identical(after.course, board.course) and after.cards.size == board.cards.size
  prove every other, card in board.cards {
    (card.id == board.cards[at].id) == (other == at)
      and (card.id == place.card.id) == (other == place.card_index)
  }

  prove every other, card in board.cards { reads_alike(after.cards[other], card) }
  prove after.cards[at].standing == :placed(place.lesson)
  prove after.cards[place.card_index].standing == :waiting
  prove every other, card in board.cards {
    other == at or other == place.card_index or identical(after.cards[other], card)
  }

  total_falls_by_the_gain(board, coverage, after.cards, at, place, entries)
}
