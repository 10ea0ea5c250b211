// Where the reviewer is in the queue: what it lists, and which sentence and word are open.
import ./destination
import ./rules/desk { Change }
import ./rules/queue { Filter, Offer, searchable }
import ./state

pub var filter: Filter = :all
pub var search = ""
var chosen_id: Int? = none

// A word that she has opened is kept with its sentence's id, so that it isn't open in the next.
data OpenedWord { id: Int, position: Size }
var opened: OpenedWord? = none

// These are worked out at the first key of a search, and not again at each one.
live searched_texts = Map.of(state.offers, offer => (offer.id, offer.searched_text()))
live sought = searchable(@search.trim())

pub live shown = state.offers.filter(offer => {
  offer.passes(@filter) and (@sought.is_empty() or @searched_texts[offer.id].contains(@sought))
})

// A chosen sentence stays open even if a change moves it down the queue or out of the filter.
pub live current = state.offers.first_where(offer => offer.id == @chosen_id) else @shown.first()

// Until she opens a word, the first one that's untaught is open.
pub live open_word: Size? = if @opened is some(word) and word.id == @current?.id {
  word.position
} else {
  @current?.card.reading.untaught.first()
}

pub fn toggle_word(id: Int, position: Size) {
  @opened = if @open_word == position { none } else { OpenedWord { id, position } }
}

// Changes the open sentence, which stays open wherever that moves it to.
pub fn amend(changes: [Change]) -> ignorable Bool {
  @chosen_id = @current?.id
  if not state.apply(changes) { return false }
  @opened = none
  true
}

pub fn choose(id: Int) {
  @chosen_id = id
  Window.scroll_into_view("sentence")
}

// Moves up or down the queue. From a sentence that the filter hides, that starts at the top.
pub fn step(distance: Int) {
  row = @shown.find_where(offer => offer.id == @current?.id)
  id = @shown.get(if row is some(at) { at + distance } else { 0 })?.id else return
  @chosen_id = id
  Window.reveal_row("queue", "{id}")
}

pub fn show(next: Filter, text: Str = "") {
  @filter = next
  @search = text
  @chosen_id = none
  @opened = none
  destination.forget_choices()
  Window.scroll("queue", 0, 0)
}

// Takes a sentence out of the queue, and opens whichever one then has its row.
pub fn settle(id: Int, change: Change) -> Bool {
  row = @shown.find_where(offer => offer.id == id) else 0
  if not state.apply([change]) { return false }
  @chosen_id = if row == 0 { none } else { (@shown.get(row) else @shown.last())?.id }
  true
}
