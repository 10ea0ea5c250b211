// Puts the sentences that are waiting in the order that they're worth reviewing.
import ./board { Board, Card, Shelf, first_open_lesson }
import ./course { Entry }
import ./coverage { Coverage, Tally }
import ./placement { is_ready }
import ./spelling { bare_letters, spelling_of }
import ./swap_finder { OfferedSwap, SwapFinder, is_best_swap }
import ./swap_gains { Place, are_places_of }

// The queue has these groups, in this order.
pub type Group = slipped | ready | swap | no_room | untaught

pub data Offer {
  key id: Int,
  card: Card,
  group: Group,
  lesson: Int?,
  points: Int,
  swap: OfferedSwap?,
}

// The entries that a sentence would earn points for in a lesson, with the most valuable first.
pub fn earning_tallies(coverage: Coverage, card: Card, lesson: Int) -> List<Tally> {
  if coverage.sets_have(card) { return [] }
  tallies = card.reading.practiced().map(entry => coverage.tally(entry))
  tallies.filter(tally => tally.points(lesson) > 0).sorted_by(tally => -tally.points(lesson))
}

// A copy of a sentence that's in a set earns nothing.
spec fn points_due(coverage: Coverage, card: Card, lesson: Int) -> Int {
  if coverage.sets_have(card) { return 0 }
  card.reading.practiced().sum(entry => coverage.points(entry, lesson))
}

pub fn points_for(coverage: Coverage, card: Card, lesson: Int) -> Int {
  claim result == points_due(coverage, card, lesson)

  if coverage.sets_have(card) { return 0 }
  card.reading.practiced().sum(entry => coverage.tally(entry).points(lesson))
}

spec fn is_open(board: Board, card: Card, lesson: Int) -> Bool {
  board.course.has_lesson(lesson)
    and is_ready(board.course, card.words, lesson)
    and board.places_taken(lesson) < board.sentences_per_lesson
}

// A sentence is offered the earliest lesson that supports it and has room, and is scored there.
spec fn is_offered_rightly(board: Board, coverage: Coverage, offer: Offer) -> Bool {
  card = offer.card
  offer.id == card.id
    and if offer.lesson is some(lesson) {
      is_open(board, card, lesson)
        and (every other: Int {
          if is_open(board, card, other) { lesson <= other }
        })
        and offer.points == points_due(coverage, card, lesson)
    } else {
      offer.points == 0 and every other: Int { not is_open(board, card, other) }
    }
}

spec fn is_grouped_rightly(board: Board, offer: Offer) -> Bool {
  has_slipped = offer.card.standing is :slipped(_)
  is_taught = any lesson: Int { is_ready(board.course, offer.card.words, lesson) }
  (offer.swap is not none) == (offer.group == :swap) and match offer.group {
    :slipped => has_slipped
    :ready => not has_slipped and offer.lesson is not none
    :swap | :no_room => not has_slipped and offer.lesson is none and is_taught
    :untaught => not has_slipped and not is_taught
  }
}

// A sentence that has no room is offered its best swap, unless it's a copy of one in a set.
spec fn has_right_swap(places: [Place], coverage: Coverage, offer: Offer) -> Bool {
  if offer.group is :swap | :no_room and not coverage.sets_have(offer.card) {
    is_best_swap(offer.swap, places, coverage, offer.card)
  } else {
    offer.swap is none
  }
}

// What has slipped comes first, then what's ready, then what's offered a swap, then what has no
// room, and then the rest.
spec fn may_precede(earlier: Offer, later: Offer) -> Bool {
  match (earlier.group, later.group) {
    (:slipped, :ready | :swap | :no_room | :untaught)
      | (:ready, :swap | :no_room | :untaught)
      | (:swap, :no_room | :untaught)
      | (:no_room, :untaught) => true
    (:swap, :swap) =>
      earlier.swap is some(first) and later.swap is some(second) and first.gain >= second.gain
    else => earlier.group == later.group and earlier.points >= later.points
  }
}

fn offer_for(shelves: [Shelf], finder: SwapFinder, coverage: Coverage, card: Card) -> Offer {
  proved require finder.is_for(coverage) and card.is_in_queue()
  claim identical(result.card, card)
  claim has_right_swap(finder.places, coverage, result)

  lesson = first_open_lesson(shelves, card)
  has_no_room = card.standing == :waiting and lesson is none and card.reading.earliest is not none
  swap = if has_no_room { finder.offer_for(coverage, card) } else { none }
  group: Group = if card.standing is :slipped(_) {
    :slipped
  } else if lesson is not none {
    :ready
  } else if swap is not none {
    :swap
  } else if card.reading.earliest is not none {
    :no_room
  } else {
    :untaught
  }

  points = if lesson is some(number) { points_for(coverage, card, number) } else { 0 }
  Offer { id: card.id, card, group, lesson, points, swap }
}

pub fn rank(board: Board, coverage: Coverage) -> List<Offer> {
  // No waiting sentence is lost or repeated.
  claim is_permutation(
    result.map(offer => offer.card),
    board.cards.filter(card => card.is_in_queue()),
  )
  claim every offer in result {
    is_offered_rightly(board, coverage, offer) and is_grouped_rightly(board, offer)
  }

  spec places = SwapFinder(board, coverage).places
  claim are_places_of(board, coverage, places)
  claim every offer in result { has_right_swap(places, coverage, offer) }

  claim every later in 0..result.size {
    every earlier in 0..later { may_precede(result[earlier], result[later]) }
  }

  shelves = board.shelves()
  finder = SwapFinder(board, coverage)
  waiting = board.cards.filter(card => card.is_in_queue())
  var offers = List<Offer>()
  for card in waiting {
    offer = offer_for(shelves, finder, coverage, card)
    proof shelves_show_what_is_open(board, shelves, card)
    prove is_offered_rightly(board, coverage, offer)
    prove if card.reading.earliest is some(earliest) {
      is_ready(board.course, card.words, earliest)
    }

    prove is_grouped_rightly(board, offer)
    offers.push(offer)
  }

  offers.sort_by(offer => offer.order())
  offers
}

proof fn shelves_show_what_is_open(board: Board, shelves: [Shelf], card: Card) {
  require shelves == board.shelves() and board.cards.has(card)
  claim every lesson: Int {
    is_open(board, card, lesson)
      == any shelf in shelves { shelf.lesson == lesson and shelf.can_take(card) }
  }
}

// Where points or gains are equal, the sentence that's less work to review, and then to learn, goes
// first.
fn Offer.order(self) -> (Int, Int, Int, Int) {
  (Int(@group), -(@swap?.gain else @points), @card.reading.untaught.size, @card.words.size)
}

pub type Filter = all | untaught | lesson(Int) | using(Entry)

pub fn Offer.passes(self, filter: Filter) -> Bool {
  match filter {
    :all => true
    :untaught => not @card.reading.untaught.is_empty()
    :lesson(number) => @card.reading.earliest == number
    :using(entry) => @card.reading.uses.any(
      use => use.entry.spellings == entry.spellings and not use.entry.is_name()
    )
  }
}

// A search is forgiving about marks, since it only chooses what's listed.
pub fn searchable(text: Str) -> Text { bare_letters(spelling_of(text)) }

pub fn Offer.searched_text(self) -> Text {
  sentence = @card.sentence
  searchable("{sentence.samoan}\n{sentence.english}\n{sentence.volunteer}")
}

// How many sentences in the queue use each word or set phrase. No two of those are written alike,
// and a text is quicker to look up than an entry's key.
pub fn waiting_examples(offers: [Offer]) -> Map<Text, Int> {
  var counts = Map<Text, Int>()
  for offer in offers {
    for entry in offer.card.reading.practiced() { counts.increment(entry.written) }
  }

  counts
}
