// What the reviewer does to a sentence, and what she's told when it's done.
import widgets/toasts
import ./destination
import ./dialogs
import ./review
import ./rules/confirmations { spellings_in, unconfirmed_words }
import ./rules/moves { Move }
import ./rules/submissions { Submission }
import ./rules/swaps { Swap }
import ./screens
import ./state

pub fn accept() {
  if state.is_held_up { return }
  id = review.current?.id else return
  number = destination.accept_lesson else return
  if not review.settle(id, :decide(id, :accepted(number))) { return }
  toasts.show("Accepted for Lesson {number}.", kind: :success, duration: 2s)
}

pub fn swap() {
  if state.is_held_up { return }
  id = review.current?.id else return
  place = copy destination.swap_place else return
  if not review.settle(id, :swap(Swap { incoming: id, outgoing: place.card.id })) { return }
  destination.forget_full_lesson()
  toasts.show(
    "Swapped into Lesson {place.lesson}. The other is back in the queue.",
    kind: :success,
    duration: 2s,
  )
}

pub fn add(submissions: [Submission]) -> Bool {
  count = submissions.size
  if not state.apply([:add(submissions)]) { return false }
  dialogs.close()
  review.show(:all)
  screens.go_to(:queue)
  toasts.show("Added {count.with_noun("sentence", "sentences")}.", kind: :success, duration: 3s)
  true
}

pub fn correct(id: Int, samoan: Str, english: Str) {
  // Another tab may have changed the sentence since the dialog opened.
  before = copy state.desk.sentences.get(id) else return
  if not review.amend([:correct(id, samoan, english)]) { return }
  dialogs.close()

  words = unconfirmed_words(spellings_in(before.samoan), before.confirmed, spellings_in(samoan))
  if words.is_empty() { return }
  named = words.map(word => "“{word}”").join(", ")
  message = if words.size == 1 {
    "Your confirmation of {named} was dropped. Select the word to confirm it again."
  } else {
    "Your confirmations of {named} were dropped. Select each word to confirm it again."
  }

  toasts.show(message, kind: :warning, duration: 15s)
}

pub fn send_back(id: Int, note: Str) {
  if not review.settle(id, :decide(id, :returned(note))) { return }
  dialogs.close()
  toasts.show("Moved to Returned.", duration: 2s)
}

pub fn delete(id: Int) {
  if not review.settle(id, :remove(id)) { return }
  toasts.show("Deleted. Undo brings it back.", duration: 3s)
}

pub fn reopen(id: Int) {
  if not state.apply([:decide(id, :waiting)]) { return }
  toasts.show("It’s back in the queue.", duration: 2s)
}

pub fn move(chosen: Move) {
  if not state.apply([:move(chosen)]) { return }
  dialogs.close()
  done = if chosen.partner is none { "Moved to" } else { "Traded into" }
  toasts.show("{done} Lesson {chosen.lesson}.", kind: :success, duration: 2s)
}
