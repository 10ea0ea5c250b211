// Where Accept or Swap would put the open sentence: where it's offered, unless she has chosen
// another lesson.
import ./review
import ./rules/queue { Offer }
import ./rules/swap_gains { Place }
import ./state

data Choice {
  // A choice is for one sentence, and doesn't carry over to the next.
  id: Int,
  lesson: Int,
  // This is the lesson with room that the sentence was offered when she chose.
  offered: Int?,
  // In a full lesson, she may also choose the sentence to take out.
  outgoing: Int?,
}

// These are kept apart, since her choice of a lesson with room comes back if the other lapses.
var choice_with_room: Choice? = none
var choice_of_full: Choice? = none

pub fn choose_lesson_with_room(id: Int, lesson: Int) {
  @choice_with_room = Choice { id, lesson, offered: review.current?.lesson, outgoing: none }
  forget_full_lesson()
}

pub fn choose_full_lesson(id: Int, lesson: Int, outgoing: Int? = none) {
  @choice_of_full = Choice { id, lesson, offered: review.current?.lesson, outgoing }
}

pub fn forget_full_lesson() { @choice_of_full = none }

pub fn forget_choices() {
  @choice_with_room = none
  forget_full_lesson()
}

// A choice of a lesson with room holds while that lesson can take the sentence.
fn holds_for_accept(choice: Choice) -> Bool {
  offer = review.current else return false
  choice.id == offer.id
    and state.shelves.any(it => it.lesson == choice.lesson and it.can_take(offer.card))
}

// A choice of a full lesson also lapses if the sentence is then offered another with room.
fn holds_for_swap(choice: Choice) -> Bool {
  offer = review.current else return false
  choice.id == offer.id
    and choice.offered == offer.lesson
    and state.shelves.any(it => it.lesson == choice.lesson and it.can_swap_in(offer.card))
}

// The lesson that Accept would put the sentence in. There's none while Swap has one.
pub live accept_lesson: Int? = if @swap_lesson is not none {
  none
} else if @choice_with_room is some(choice) and holds_for_accept(choice) {
  choice.lesson
} else {
  review.current?.lesson
}

live choice_in_force: Choice? = if @choice_of_full is some(choice) and holds_for_swap(choice) {
  choice
} else {
  none
}

pub live has_chosen_full_lesson = @choice_in_force is not none

// The full lesson that she has chosen or is offered, and the places there that are open to a swap.
pub live swap_lesson = @choice_in_force?.lesson else review.current?.swap?.lesson
pub live open_places = state.places.filter(place => place.lesson == @swap_lesson)

// The place that Swap would give the sentence.
pub live swap_place = if review.current is some(offer) { place_for(offer) } else { none }

// Until she chooses a sentence to take out, that's the best one.
fn place_for(offer: Offer) -> Place? {
  choice = @choice_in_force
    else return @open_places.first_where(it => it.card_index == offer.swap?.card_index)

  @open_places.first_where(it => it.card.id == choice.outgoing)
    else @open_places.max_by(it => (it.gain(state.coverage, offer.card), it.card_index))
}
