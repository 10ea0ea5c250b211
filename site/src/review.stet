// Where the reviewer is in the queue.
import ./rules/desk { Change }
import ./rules/queue { Filter, Offer, searchable }
import ./rules/swap_gains { Place }
import ./state

pub var filter: Filter = :all
pub var search = ""
var chosen_id: Int? = none

// A lesson that she has picked and a word that she has opened are each kept with their sentence's
// id, so that neither carries over to the next.
var picked: (Int, Int)? = none
var opened: (Int, Size)? = none

// `offered` is the lesson with room that the sentence had then, and the pick lapses if that
// changes.
data PickedSwap { id: Int, offered: Int?, lesson: Int, outgoing: Int? }
var picked_swap: PickedSwap? = none

// These are worked out at the first key of a search, and not again at each one.
live searched_texts = Map.of(state.offers, offer => (offer.id, offer.searched_text()))
live sought = searchable(@search.trim())

pub live shown = state.offers.filter(offer => {
  offer.passes(@filter) and (@sought.is_empty() or @searched_texts[offer.id].contains(@sought))
})

// A chosen sentence stays open even if a change moves it down the queue or out of the filter.
pub live current = state.offers.first_where(offer => offer.id == @chosen_id) else @shown.first()

// The lesson that Accept would put the current sentence in.
pub live lesson = if @current is some(offer) and @swap_lesson is none {
  lesson_for(offer)
} else {
  none
}

fn lesson_for(offer: Offer) -> Int? {
  shelf =
    state.shelves.first_where(it => @picked == (offer.id, it.lesson) and it.can_take(offer.card))
  shelf?.lesson else offer.lesson
}

live swap_pick = if @current is some(offer) { swap_picked_for(offer) } else { none }

pub live has_picked_swap = @swap_pick is not none

fn swap_picked_for(offer: Offer) -> PickedSwap? {
  pick = try @picked_swap
  is_open = state.shelves.any(it => it.lesson == pick.lesson and it.can_swap_in(offer.card))
  if pick.id == offer.id and pick.offered == offer.lesson and is_open { pick } else { none }
}

// The full lesson that she has picked or is offered, and the places there that she can choose from.
pub live swap_lesson = @swap_pick?.lesson else @current?.swap?.lesson
pub live swap_choices = state.places.filter(place => place.lesson == @swap_lesson)

// The place that Swap would give the current sentence.
pub live swap_place = if @current is some(offer) { place_for(offer) } else { none }

fn place_for(offer: Offer) -> Place? {
  pick =
    @swap_pick else return @swap_choices.first_where(it => it.card_index == offer.swap?.card_index)
  @swap_choices.first_where(it => it.card.id == pick.outgoing)
    else @swap_choices.max_by(it => (it.gain(state.coverage, offer.card), it.card_index))
}

// Until she opens a word, the first one that's untaught is open.
pub live open_word: Size? = if @opened is some((id, position)) and id == @current?.id {
  position
} else {
  @current?.card.reading.untaught.first()
}

pub fn toggle_word(id: Int, position: Size) {
  @opened = if @open_word == position { none } else { (id, position) }
}

// Changes the open sentence, which stays open wherever that moves it to.
pub fn amend(changes: [Change]) -> ignorable Bool {
  @chosen_id = @current?.id
  if not state.apply(changes) { return false }
  @opened = none
  true
}

pub fn choose(id: Int) {
  @chosen_id = id
  Window.scroll_into_view("sentence")
}

// Moves up or down the queue. From a sentence that the filter hides, that starts at the top.
pub fn step(distance: Int) {
  place = @shown.find_where(offer => offer.id == @current?.id)
  id = @shown.get(if place is some(at) { at + distance } else { 0 })?.id else return
  @chosen_id = id
  Window.reveal_row("queue", "{id}")
}

pub fn pick_lesson(id: Int, number: Int) {
  @picked = (id, number)
  @picked_swap = none
}

pub fn pick_swap(id: Int, number: Int, outgoing: Int? = none) {
  @picked_swap = PickedSwap { id, offered: @current?.lesson, lesson: number, outgoing }
}

pub fn forget_swap() { @picked_swap = none }

pub fn show(next: Filter, text: Str = "") {
  @filter = next
  @search = text
  @chosen_id = none
  @picked = none
  @picked_swap = none
  @opened = none
  Window.scroll("queue", 0, 0)
}

// Takes a sentence out of the queue, and opens whichever one then has its place.
pub fn settle(id: Int, change: Change) -> Bool {
  place = @shown.find_where(offer => offer.id == id) else 0
  if not state.apply([change]) { return false }
  @chosen_id = if place == 0 { none } else { (@shown.get(place) else @shown.last())?.id }
  true
}
