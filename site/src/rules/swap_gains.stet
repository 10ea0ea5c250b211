// Works out what it would gain to put a waiting sentence in the place of one in a full lesson.
import ./board { Board, Card }
import ./copies { wording_of }
import ./course { Entry }
import ./coverage { Coverage, Tally, comeback_points }
import ./swaps { is_open_to_swaps }

// A place in a lesson set, and the sentence that has it now. `card_index` finds that among the
// board's cards, and a set lists its sentences in their order.
pub data Place { key card_index: Size, card: Card, lesson: Int, has_copy: Bool }

pub spec fn is_place_in(board: Board, coverage: Coverage, place: Place) -> Bool {
  place.card_index < board.cards.size
    and identical(place.card, board.cards[place.card_index])
    and place.card.standing == :placed(place.lesson)
    and is_open_to_swaps(board, place.card)
    and place.has_copy == (coverage.copies_of(place.card) > 1)
}

pub spec fn are_places_of(board: Board, coverage: Coverage, places: [Place]) -> Bool {
  (every place in places { is_place_in(board, coverage, place) })
    and every card_index, card in board.cards {
      if is_open_to_swaps(board, card) {
        any place in places { place.card_index == card_index }
      }
    }
}

pub fn places_to_swap(board: Board, coverage: Coverage) -> List<Place> {
  claim are_places_of(board, coverage, result)

  full = board.shelves().filter(shelf => shelf.free == 0).map(shelf => shelf.lesson)
  var places = List<Place>()
  for card_index, card in board.cards {
    invariant every done in 0..card_index {
      if is_open_to_swaps(board, board.cards[done]) {
        any place in places { place.card_index == done }
      }
    }

    :placed(lesson) = card.standing else continue
    if card.sentence.is_pinned or not full.has(lesson) { continue }
    places.push(Place { card_index, card, lesson, has_copy: coverage.copies_of(card) > 1 })
  }

  places
}

// How far an entry's need would fall if this place were empty, and a sentence with that entry then
// took it. A copy of a sentence elsewhere in the sets is no new example, but does bring words back.
pub fn Place.relief(self, tally: Tally, is_copy: Bool) -> Int {
  is_here = @card.reading.practiced().has(tally.entry)
  other_examples = tally.examples - if is_here and not @has_copy { 1 } else { 0 }
  is_comeback = @lesson > tally.entry.lesson and tally.comebacks() == if is_here { 1 } else { 0 }
  missing = if is_copy { 0 } else { max(tally.wanted - other_examples, 0) }
  missing + if is_comeback { comeback_points } else { 0 }
}

pub fn Place.is_copied_elsewhere(self, coverage: Coverage, card: Card) -> Bool {
  coverage.copies_of(card) > if wording_of(card) == wording_of(@card) { 1 } else { 0 }
}

// How far the total need would fall if this place were empty, and a sentence then took it.
pub fn Place.total_relief(self, coverage: Coverage, card: Card) -> Int {
  claim result == @exact_total_relief(coverage, card)

  is_copy = @is_copied_elsewhere(coverage, card)
  card.reading.practiced().sum(entry => @relief(coverage.tally(entry), is_copy))
}

// How far the total need would fall if a waiting sentence were swapped in here.
pub fn Place.gain(self, coverage: Coverage, incoming: Card) -> Int {
  claim result == @exact_gain(coverage, incoming)

  @total_relief(coverage, incoming) - @total_relief(coverage, @card)
}

// These two can't overflow, so a claim can compare every place by them. need.stet proves them
// right.
pub spec fn Place.exact_total_relief(self, coverage: Coverage, card: Card) -> Int {
  is_copy = @is_copied_elsewhere(coverage, card)
  card.reading.practiced().sum(entry => @relief(coverage.tally(entry), is_copy))
}

pub spec fn Place.exact_gain(self, coverage: Coverage, incoming: Card) -> Int {
  @exact_total_relief(coverage, incoming) - @exact_total_relief(coverage, @card)
}

// `rise` is negative if the entry's need would fall.
pub data Effect { entry: Entry, rise: Int, loses_last_example: Bool }

pub fn Place.effect(self, coverage: Coverage, incoming: Card, entry: Entry) -> Effect {
  claim result.entry == entry
  claim result.rise == 0 or incoming.reading.practices(entry) or @card.reading.practices(entry)

  tally = coverage.tally(entry)
  is_going = @card.reading.practiced().has(entry)
  is_coming = incoming.reading.practiced().has(entry)
  lost = if is_going { @relief(tally, @has_copy) } else { 0 }
  won = if is_coming { @relief(tally, @is_copied_elsewhere(coverage, incoming)) } else { 0 }
  loses_last_example = is_going and not is_coming and not @has_copy and tally.examples == 1
  Effect { entry, rise: lost - won, loses_last_example }
}

// Each entry whose need a swap would change. Those that would lose their last example come first,
// and the rest go from the greatest fall to the greatest rise.
pub fn Place.effects(self, coverage: Coverage, incoming: Card) -> List<Effect> {
  claim every effect in result {
    effect.rise != 0 and effect == @effect(coverage, incoming, effect.entry)
  }

  claim every entry: Entry {
    result.count(effect => effect.entry == entry)
      == if @effect(coverage, incoming, entry).rise != 0 { 1 } else { 0 }
  }

  coming = incoming.reading.practiced()
  entries = coming + @card.reading.practiced().filter(entry => not coming.has(entry))
  var effects = List<Effect>()
  for done, changed in entries {
    invariant every entry: Entry {
      effects.count(effect => effect.entry == entry)
        == if @effect(coverage, incoming, entry).rise != 0 {
          entries[..done].count_of(entry)
        } else {
          0
        }
    }

    effect = @effect(coverage, incoming, changed)
    if effect.rise != 0 { effects.push(effect) }
  }

  effects.sorted_by(effect => (not effect.loses_last_example, effect.rise))
}
