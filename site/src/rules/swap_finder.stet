// Finds a sentence's best swap. Thousands of sentences may each be tried in hundreds of places, so
// all that depends only on the place is worked out once.
import ./board { Board, Card }
import ./course { Entry }
import ./coverage { Coverage }
import ./swaps { Place, places_to_swap }

// `position` is that of the place that the swap would take.
pub data Swap { lesson: Int, position: Size, gain: Int }

// Ties go to the earliest lesson, and then to the sentence that's listed last in its set.
pub fn Swap.beats(self, other: Swap) -> Bool {
  if @gain != other.gain { return @gain > other.gain }
  if @lesson != other.lesson { @lesson < other.lesson } else { @position > other.position }
}

// A sentence that's no copy gains its points in a place's lesson, less what's lost by emptying that
// place, plus a refund for each entry that it shares with the sentence there.
pub type SwapFinder {
  places: List<Place>,
  losses: List<Int>,
  // For each entry, this has the refunds that aren't 0, by their place's index.
  refunds: Map<Entry, Map<Int, Int>>,
}

pub fn SwapFinder.new(board: Board, coverage: Coverage) -> SwapFinder {
  places = places_to_swap(board, coverage).sorted_by(place => place.lesson)
  var refunds = Map<Entry, Map<Int, Int>>()
  for index, place in places {
    for entry in place.card.reading.practiced() {
      tally = coverage.tally(entry)
      refund = place.relief(tally, false) - tally.points(place.lesson)
      if refund != 0 { refunds.get_or_insert(entry, Map())[index] = refund }
    }
  }

  losses = places.map(place => place.worth(coverage, place.card))
  SwapFinder { places, losses, refunds }
}

// What each place refunds for these entries.
fn SwapFinder.refunds_for(self, entries: [Entry]) -> List<Int> {
  var totals = List.filled(@places.size, 0)
  for entry in entries {
    by_place = @refunds.get(entry) else continue
    for index, refund in by_place { totals[index] += refund }
  }

  totals
}

// A sentence is offered its best swap if that gains anything, unless it's a copy of one in a set.
pub fn SwapFinder.offer_for(self, coverage: Coverage, card: Card) -> Swap? {
  if coverage.copies_of(card) > 0 { return none }
  entries = card.reading.practiced()
  tallies = entries.map(entry => coverage.tally(entry))
  refunds = @refunds_for(entries)
  var best: Swap? = none, scored_in: Int? = none, points = 0
  for index, place in @places {
    if not card.reading.allows(place.lesson) { continue }
    if scored_in != place.lesson {
      scored_in = place.lesson
      points = tallies.sum(tally => tally.points(place.lesson))
    }

    gain = points - @losses[index] + refunds[index]
    swap = Swap { lesson: place.lesson, position: place.position, gain }
    if gain >= 1 and not (best is some(other) and other.beats(swap)) { best = swap }
  }

  best
}
