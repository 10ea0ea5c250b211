// Tells when two sentences are the same one to a learner.
import ./board { Board, Card }
import ./placement { Use, joined_words_are_used_alike }

// Copies are read as the same words, names and set phrases, in the same order.
pub spec fn are_copies(a: Card, b: Card) -> Bool {
  a.words.size == b.words.size
    and (every at, word in a.words { word.spelling == b.words[at].spelling })
    and every use: Use { a.reading.uses.has(use) == b.reading.uses.has(use) }
}

// This is what copies have in common: each word as it's read, whether a set phrase joins it to the
// word before, and whether it begins a name.
pub type Wording = List<(Text, Bool, Bool)>

pub fn wording_of(card: Card) -> Wording {
  List.filled_by(
    card.words.size,
    at => (card.words[at].spelling, card.reading.joins(at), card.reading.begins_name(at)),
  )
}

pub proof fn copies_share_a_wording(board: Board, a: Card, b: Card) {
  require board.cards.has(a) and board.cards.has(b)
  claim (wording_of(a) == wording_of(b)) == are_copies(a, b)

  if wording_of(a) == wording_of(b) {
    joined_words_are_used_alike(board.course, a.words, a.reading, b.words, b.reading)
  }
}
