import ../review
import ../rules/board { Card }
import ../rules/glosses { Stretch, stretches_of }
import ../state

// Draws a sentence with each word's meaning and lesson below it.
pub view Interlinear(card: Card) {
  <div id="sentence" class="interlinear">
    for index, stretch in stretches_of(card) key index {
      <div class="stretch" class.untaught={stretch.entries.is_empty()}>
        <span class="written" lang="sm" translate="no">
          for at, piece in stretch.pieces key at {
            if piece.position is some(position) {
              <WordButton card={card} position={position} text={piece.text}/>
            } else {
              {piece.text}
            }
          }
        </span>
        <Gloss card={card} stretch={stretch}/>
      </div>
    }
  </div>
}

view WordButton(card: Card, position: Size, text: Str) {
  <button
    class="word plain"
    class.alike={not state.look_alikes.suggest(card, position).is_empty()}
    aria-expanded={review.open_word == position}
    on.click={review.toggle_word(card.id, position)}
  >
    {text}
  </button>
}

view Gloss(card: Card, stretch: Stretch) {
  for index, piece in stretch.pieces key index {
    if piece.position is some(at) and card.words[at] != card.written[at] {
      <span class="read-as">"read as {card.words[at].spelling}"</span>
    }
  }
  for index, entry in stretch.entries key index {
    <span class="gloss">
      <span
        class="taught"
        class.deciding={entry.lesson == card.reading.earliest}
        data-tip="Taught in Lesson {entry.lesson}"
      >
        "{entry.lesson}"
      </span>
      " "
      if entry.is_name() { <i>"name"</i> } else { {entry.meaning} }
    </span>
  }
  if stretch.entries.is_empty() and not card.words.is_empty() {
    <span class="gloss">"untaught"</span>
  }
}
