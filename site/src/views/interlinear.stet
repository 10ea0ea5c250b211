import ../rules/board { Card }
import ../rules/glosses { Stretch, stretches_of }

// Draws a sentence with each word's meaning and lesson below it.
pub view Interlinear(card: Card) {
  <div id="sentence" class="interlinear">
    for index, stretch in stretches_of(card) key index {
      <div class="stretch" class.untaught={stretch.entries.is_empty()}>
        <span class="written" lang="sm" translate="no">
          for at, piece in stretch.pieces key at { {piece.text} }
        </span>
        <Gloss card={card} stretch={stretch}/>
      </div>
    }
  </div>
}

view Gloss(card: Card, stretch: Stretch) {
  for index, entry in stretch.entries key index {
    <span class="gloss">
      <span
        class="taught"
        class.deciding={entry.lesson == card.reading.earliest}
        data-tip="Taught in Lesson {entry.lesson}"
      >
        "{entry.lesson}"
      </span>
      " "
      if entry.kind == :name { <i>"name"</i> } else { {entry.meaning} }
    </span>
  }
  if stretch.entries.is_empty() and not card.words.is_empty() {
    <span class="gloss">"untaught"</span>
  }
}
