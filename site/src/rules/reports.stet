// The text that the reviewer takes away, to send to volunteers or put in the course.
import ./board { Board, Card }
import ./glosses { untaught_words }

pub fn suggested_note(card: Card) -> Text {
  words = untaught_words(card)
  if words.is_empty() { "" } else { "The course doesn’t teach: {words.join(", ")}" }
}

pub data Returned { key id: Int, samoan: Text, note: Text }
pub data Bundle { key volunteer: Text, sentences: List<Returned> }

// Volunteers get their sentences back as they wrote them.
pub fn returned_bundles(board: Board) -> List<Bundle> {
  var by_volunteer = Map<Text, List<Returned>>()
  for card in board.cards {
    :returned(note) = card.standing else continue
    returned = Returned { id: card.id, samoan: card.sentence.original, note }
    by_volunteer.get_or_insert(card.sentence.volunteer, []).push(returned)
  }

  by_volunteer.map((volunteer, sentences) => Bundle { volunteer, sentences })
}

pub fn Bundle.message(self) -> Text {
  @sentences
    .map(it => if it.note.is_empty() { it.samoan } else { "{it.samoan}\n→ {it.note}" })
    .join("\n\n")
}
