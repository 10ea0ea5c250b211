// The text that the reviewer takes away, to send to volunteers or put in the course.
import ./board { Board, Card }
import ./course { Lesson }
import ./glosses { untaught_words }

pub fn lesson_text(board: Board, lesson: Lesson) -> Text {
  var lines = [lesson.heading()].list()
  for index, card in board.set_for(lesson.number) {
    lines.push("{index + 1}. {card.sentence.samoan}")
    if not card.sentence.english.is_empty() { lines.push("   {card.sentence.english}") }
  }

  if lines.size == 1 { lines.push("(No sentences yet)") }
  lines.join("\n")
}

pub fn all_lessons_text(board: Board) -> Text {
  board.course.lessons.map(lesson => lesson_text(board, lesson)).join("\n\n") + "\n"
}

pub fn suggested_note(card: Card) -> Text {
  words = untaught_words(card)
  if words.is_empty() { "" } else { "The course doesn’t teach: {words.join(", ")}" }
}

pub data Returned { key id: Int, samoan: Text, note: Text }
pub data Bundle { key volunteer: Text, sentences: List<Returned> }

// Volunteers get their sentences back as they wrote them.
pub fn returned_bundles(board: Board) -> List<Bundle> {
  var by_volunteer = Map<Text, List<Returned>>()
  for card in board.cards {
    :returned(note) = card.standing else continue
    returned = Returned { id: card.id, samoan: card.sentence.original, note }
    by_volunteer.get_or_insert(card.sentence.volunteer, []).push(returned)
  }

  by_volunteer.map((volunteer, sentences) => Bundle { volunteer, sentences })
}

pub fn Bundle.message(self) -> Text {
  @sentences
    .map(it => if it.note.is_empty() { it.samoan } else { "{it.samoan}\n→ {it.note}" })
    .join("\n\n")
}
