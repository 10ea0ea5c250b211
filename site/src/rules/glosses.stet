// Lays a sentence out in stretches, so that each word or set phrase can have its meaning below it.
import ./board { Card }
import ./course { Entry }
import ./pieces { Piece }

// A stretch has no entry if it's untaught, and several if set phrases overlap in it.
pub data Stretch { pieces: List<Piece> = [], entries: List<Entry> = [] }

pub fn stretches_of(card: Card) -> List<Stretch> {
  var stretches = List<Stretch>(), current = Stretch {}
  for piece in card.pieces {
    if piece.position is some(at) {
      if at > 0 and not card.reading.joins(at) {
        opening = current.take_opening_marks()
        stretches.push(replace(edit current, Stretch { pieces: opening }))
      }

      for use in card.reading.uses {
        if use.start == at { current.entries.push(use.entry) }
      }
    }

    current.pieces.push(piece)
  }

  stretches.push(current)
  stretches
}

// What follows the last space, such as an opening quotation mark, belongs with the next word.
fn Stretch.take_opening_marks(edit self) -> List<Piece> {
  edit gap = @pieces.last() else return []
  (closing, some(opening)) = gap.text.cut_last(' ') else return []
  marks = Piece { text: opening, position: none }
  gap.text.truncate(closing.size + 1)
  [marks]
}

// The entries that keep a sentence from an earlier lesson.
pub fn deciding_entries(card: Card) -> List<Entry> {
  uses = card.reading.uses.filter(use => use.entry.lesson == card.reading.earliest)
  Set.of(uses.sorted_by(use => use.start).map(use => use.entry)).keys()
}

// The untaught words as they're written, each listed once.
pub fn untaught_words(card: Card) -> List<Text> {
  words = card.pieces.filter(piece => piece.position is some(at) and card.reading.untaught.has(at))
  Set.of(words.map(piece => piece.text)).keys()
}

// Each word that the reviewer has said to read as another, with that other spelling.
pub fn confirmed_spellings(card: Card) -> List<(Text, Text)> {
  card.pieces.filter_map(piece => {
    at = try piece.position
    if card.words[at] == card.written[at] { none } else { (piece.text, card.words[at].spelling) }
  })
}
