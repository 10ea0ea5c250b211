// Which dialog is open.
import ./review
import ./rules/board { Card }
import ./state

// A dialog keeps the card that it was opened for, whatever another tab does to the queue.
pub type Dialog = help | adding | returning(Card) | editing(Card) | moving(Card)
var asked: Dialog? = none

// If another tab has deleted or replaced that sentence, saving could change someone else's.
pub live open: Dialog? = match @asked {
  some(:returning(card)) | some(:editing(card)) | some(:moving(card)) if not is_still_here(card) =>
    none
  else => @asked
}

fn is_still_here(card: Card) -> Bool {
  state.desk.sentences.get(card.id)?.original == card.sentence.original
}

pub fn show_help() { @asked = :help }

pub fn start_adding() { @asked = :adding }

pub fn start_returning() {
  if review.current is some(offer) { @asked = :returning(offer.card) }
}

pub fn start_editing() {
  if review.current is some(offer) { @asked = :editing(offer.card) }
}

pub fn start_moving(card: Card) { @asked = :moving(card) }

pub fn close() { @asked = none }
