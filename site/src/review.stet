// Where the reviewer is in the queue.
import ./rules/queue { Filter }
import ./state

pub var filter: Filter = :all
pub var search = ""
var chosen_id: Int? = none

pub live shown = state.offers.filter(offer => offer.passes(@filter) and offer.mentions(@search))

// A chosen sentence stays open even if a change moves it down the queue or out of the filter.
pub live current = state.offers.first_where(offer => offer.id == @chosen_id) else @shown.first()

pub fn choose(id: Int) { @chosen_id = id }

pub fn show(next: Filter, text: Str = "") {
  @filter = next
  @search = text
  @chosen_id = none
}
