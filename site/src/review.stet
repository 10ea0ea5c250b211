// Where the reviewer is in the queue.
import widgets/toasts
import ./rules/desk { Change }
import ./rules/queue { Filter, Offer }
import ./state

pub var filter: Filter = :all
pub var search = ""
var chosen_id: Int? = none

// She may pick a later lesson than the one that's offered. That's kept with the sentence's id.
var picked: (Int, Int)? = none

pub live shown = state.offers.filter(offer => offer.passes(@filter) and offer.mentions(@search))

// A chosen sentence stays open even if a change moves it down the queue or out of the filter.
pub live current = state.offers.first_where(offer => offer.id == @chosen_id) else @shown.first()

// The lesson that Accept would put the current sentence in.
pub live lesson = if @current is some(offer) { lesson_for(offer) } else { none }

fn lesson_for(offer: Offer) -> Int? {
  shelf =
    state.shelves.first_where(it => @picked == (offer.id, it.lesson) and it.can_take(offer.card))
  shelf?.lesson else offer.lesson
}

pub fn choose(id: Int) {
  @chosen_id = id
  Window.scroll_into_view("sentence")
}

pub fn pick_lesson(id: Int, number: Int) { @picked = (id, number) }

pub fn show(next: Filter, text: Str = "") {
  @filter = next
  @search = text
  @chosen_id = none
}

pub fn accept() {
  id = @current?.id else return
  number = @lesson else return
  settle(id, :decide(id, :accepted(number)))
  toasts.show("Accepted for Lesson {number}.", kind: :success, duration: 2s)
}

// Takes a sentence out of the queue, and opens whichever one then has its place.
fn settle(id: Int, change: Change) {
  place = @shown.find_where(offer => offer.id == id) else 0
  state.apply(change)
  @chosen_id = if place == 0 { none } else { (@shown.get(place) else @shown.last())?.id }
}
