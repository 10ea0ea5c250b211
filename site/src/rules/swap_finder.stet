// Finds a sentence's best swap. Thousands of sentences may each be tried in hundreds of places, so
// all that depends only on the place is worked out once.
import ./board { Board, Card }
import ./course { Entry }
import ./coverage { Coverage }
import ./swap_gains { Place, are_places_of, places_to_swap }

// `card_index` is that of the place that the swap would take.
pub data OfferedSwap { lesson: Int, card_index: Size, gain: Int }

// Ties go to the earliest lesson, and then to the sentence that's listed last in its set.
fn OfferedSwap.beats(self, other: OfferedSwap) -> Bool {
  if @gain != other.gain { return @gain > other.gain }
  if @lesson != other.lesson { @lesson < other.lesson } else { @card_index > other.card_index }
}

// A sentence that's no copy gains its points in a place's lesson, less what's lost by emptying that
// place, plus a refund for each entry that it shares with the sentence there.
pub type SwapFinder {
  pub readonly places: List<Place>,
  losses: List<Int>,
  // For each entry, this has the refunds that aren't 0, by their place's index.
  refunds: Map<Entry, Map<Int, Int>>,
}

spec fn refund_in(refunds: Map<Entry, Map<Int, Int>>, entry: Entry, index: Int) -> Int {
  if refunds.get(entry) is some(by_place) { by_place.get(index) else 0 } else { 0 }
}

spec fn refund_due(coverage: Coverage, place: Place, entry: Entry) -> Int {
  place.relief(coverage.tally(entry), false) - coverage.tally(entry).points(place.lesson)
}

pub spec fn SwapFinder.is_for(self, coverage: Coverage) -> Bool {
  @losses.size == @places.size and every index, place in @places {
    @losses[index] == place.exact_total_relief(coverage, place.card) and every entry: Entry {
      refund_in(@refunds, entry, index) == refund_due(coverage, place, entry)
    }
  }
}

pub fn SwapFinder.new(board: Board, coverage: Coverage) -> SwapFinder {
  claim result.is_for(coverage) and are_places_of(board, coverage, result.places)

  places = places_to_swap(board, coverage).sorted_by(place => place.lesson)
  var refunds = Map<Entry, Map<Int, Int>>()
  for index, place in places {
    invariant every other, it in places {
      every entry: Entry {
        refund_in(refunds, entry, other)
          == if other < index { refund_due(coverage, it, entry) } else { 0 }
      }
    }

    add_refunds(edit refunds, coverage, place, index)
  }

  losses = places.map(place => place.total_relief(coverage, place.card))
  SwapFinder { places, losses, refunds }
}

fn add_refunds(
  edit refunds: Map<Entry, Map<Int, Int>>,
  coverage: Coverage,
  place: Place,
  index: Int,
) {
  proved require every entry: Entry { refund_in(refunds, entry, index) == 0 }
  claim every entry: Entry {
    refund_in(refunds, entry, index) == refund_due(coverage, place, entry)
  }

  claim every entry: Entry {
    every other: Int {
      other == index or refund_in(refunds, entry, other) == refund_in(old refunds, entry, other)
    }
  }

  entries = place.card.reading.practiced()
  for done, shared in entries {
    invariant every entry: Entry {
      refund_in(refunds, entry, index)
        == if entries[..done].has(entry) { refund_due(coverage, place, entry) } else { 0 }
    }

    tally = coverage.tally(shared)
    refund = place.relief(tally, false) - tally.points(place.lesson)
    if refund != 0 { refunds.get_or_insert(shared, Map())[index] = refund }
  }
}

// What each place refunds for these entries.
fn SwapFinder.refunds_for(self, entries: [Entry]) -> List<Int> {
  claim result.size == @places.size
  claim every index, total in result {
    total == entries.sum(entry => refund_in(@refunds, entry, index))
  }

  var totals = List.filled(@places.size, 0)
  for entry in entries {
    if @refunds.get(entry) is some(by_place) { add_each(edit totals, by_place) }
  }

  totals
}

fn add_each(edit totals: List<Int>, amounts: Map<Int, Int>) {
  claim totals.size == old totals.size
  claim every index, total in totals { total == (old totals)[index] + (amounts.get(index) else 0) }

  for index, amount in amounts {
    invariant every at, total in totals {
      total == (old totals)[at] + if _rest.has(at) { 0 } else { amounts.get(at) else 0 }
    }

    totals[index] += amount
  }
}

spec fn is_swap_at(swap: OfferedSwap, place: Place, coverage: Coverage, card: Card) -> Bool {
  card.reading.allows(place.lesson)
    and swap.lesson == place.lesson
    and swap.card_index == place.card_index
    and swap.gain == place.exact_gain(coverage, card)
}

// Whether this is the best of a sentence's swaps in these places, or none if that gains nothing.
pub spec fn is_best_swap(
  found: OfferedSwap?,
  places: [Place],
  coverage: Coverage,
  card: Card,
) -> Bool {
  is_real = if found is some(swap) {
    swap.gain >= 1 and any place in places { is_swap_at(swap, place, coverage, card) }
  }

  is_real and every place in places {
    gain = place.exact_gain(coverage, card)
    if card.reading.allows(place.lesson) and gain >= 1 {
      found is some(swap)
        and (swap.gain > gain
          or (swap.gain == gain
            and (swap.lesson < place.lesson
              or (swap.lesson == place.lesson and swap.card_index >= place.card_index))))
    }
  }
}

// A sentence is offered its best swap if that gains anything, unless it's a copy of one in a set.
pub fn SwapFinder.offer_for(self, coverage: Coverage, card: Card) -> OfferedSwap? {
  proved require @is_for(coverage)
  claim if coverage.sets_have(card) { result is none }
  claim if not coverage.sets_have(card) { is_best_swap(result, @places, coverage, card) }

  if coverage.sets_have(card) { return none }
  entries = card.reading.practiced()
  tallies = entries.map(entry => coverage.tally(entry))
  refunds = @refunds_for(entries)
  var best: OfferedSwap? = none, scored_in: Int? = none, points = 0
  for index, place in @places {
    invariant if scored_in is some(lesson) { points == tallies.sum(tally => tally.points(lesson)) }
    invariant is_best_swap(best, @places[..index], coverage, card)

    if not card.reading.allows(place.lesson) { continue }
    if scored_in != place.lesson {
      scored_in = place.lesson
      points = tallies.sum(tally => tally.points(place.lesson))
    }

    gain = points - @losses[index] + refunds[index]
    prove gain == place.exact_gain(coverage, card)
    swap = OfferedSwap { lesson: place.lesson, card_index: place.card_index, gain }
    if gain >= 1 and not (best is some(other) and other.beats(swap)) { best = swap }
  }

  best
}
