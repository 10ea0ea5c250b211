// Puts the sentences that are waiting in the order that they're worth reviewing.
import ./board { Board, Card, Shelf, first_open_lesson }
import ./course { Entry }
import ./coverage { Coverage, Tally }
import ./spelling { bare_letters, spelling_of }

// The queue has these groups, in this order.
pub type Group = slipped | ready | no_room | untaught

pub data Offer { key id: Int, card: Card, group: Group, lesson: Int?, points: Int }

// The entries that a sentence would earn points for in a lesson, with the most valuable first.
pub fn gains(coverage: Coverage, card: Card, lesson: Int) -> List<Tally> {
  tallies = card.reading.practiced().map(entry => coverage.tally(entry))
  tallies.filter(tally => tally.points(lesson) > 0).sorted_by(tally => -tally.points(lesson))
}

pub fn points_for(coverage: Coverage, card: Card, lesson: Int) -> Int {
  card.reading.practiced().sum(entry => coverage.tally(entry).points(lesson))
}

fn offer_for(shelves: [Shelf], coverage: Coverage, card: Card) -> Offer {
  claim identical(result.card, card)

  lesson = first_open_lesson(shelves, card)
  group: Group = if card.standing is :slipped(_) {
    :slipped
  } else if lesson is not none {
    :ready
  } else if card.reading.earliest is not none {
    :no_room
  } else {
    :untaught
  }

  points = if lesson is some(number) { points_for(coverage, card, number) } else { 0 }
  Offer { id: card.id, card, group, lesson, points }
}

pub fn rank(board: Board, coverage: Coverage) -> List<Offer> {
  // No waiting sentence is lost or repeated.
  claim is_permutation(
    result.map(offer => offer.card),
    board.cards.filter(card => card.is_in_queue()),
  )
  claim every later in 0..result.size {
    every earlier in 0..later {
      if result[earlier].group == result[later].group {
        result[earlier].points >= result[later].points
      }
    }
  }

  shelves = board.shelves()
  waiting = board.cards.filter(card => card.is_in_queue())
  var offers = List<Offer>()
  for card in waiting { offers.push(offer_for(shelves, coverage, card)) }

  offers.sort_by(offer => offer.order())
  offers
}

// Where points are equal, the sentence that's less work to review, and then to learn, goes first.
fn Offer.order(self) -> (Int, Int, Int, Int) {
  (Int(@group), -@points, @card.reading.untaught.size, @card.words.size)
}

pub type Filter = all | untaught | lesson(Int) | using(Entry)

pub fn Offer.passes(self, filter: Filter) -> Bool {
  match filter {
    :all => true
    :untaught => not @card.reading.untaught.is_empty()
    :lesson(number) => @card.reading.earliest == number
    :using(entry) => @card.reading.uses.any(use => use.entry.spellings == entry.spellings)
  }
}

// A search is forgiving about marks, since it only chooses what's listed.
pub fn Offer.mentions(self, search: Str) -> Bool {
  if search.is_blank() { return true }
  sentence = @card.sentence
  text = "{sentence.samoan}\n{sentence.english}\n{sentence.volunteer}"
  bare_letters(spelling_of(text)).contains(bare_letters(spelling_of(search.trim())))
}

// How many sentences in the queue use each entry, by its key.
pub fn waiting_examples(offers: [Offer]) -> Map<Text, Int> {
  var counts = Map<Text, Int>()
  for offer in offers {
    for entry in offer.card.reading.practiced() { counts.increment(entry.key()) }
  }

  counts
}
