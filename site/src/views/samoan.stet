import ../rules/board { Card }

// Draws a sentence as it's written, with its untaught words marked.
pub view Samoan(card: Card) {
  <span class="samoan" lang="sm" translate="no">
    for index, piece in card.pieces key index {
      if piece.position is some(at) and card.reading.untaught.has(at) {
        <mark>{piece.text}</mark>
      } else {
        {piece.text}
      }
    }
  </span>
}
