// The text that the reviewer takes away, to send to volunteers or put in the course.
import ./board { Board, Card }
import ./course { Lesson }
import ./coverage { Tally }
import ./glosses { untaught_words }

pub fn lesson_text(board: Board, lesson: Lesson) -> Text {
  var lines = [lesson.heading()].list()
  for index, card in board.set_for(lesson.number) {
    lines.push("{index + 1}. {card.sentence.samoan}")
    if not card.sentence.english.is_empty() { lines.push("   {card.sentence.english}") }
  }

  if lines.size == 1 { lines.push("(No sentences yet)") }
  lines.join("\n")
}

pub fn all_lessons_text(board: Board) -> Text {
  board.course.lessons.map(lesson => lesson_text(board, lesson)).join("\n\n") + "\n"
}

// What to ask volunteers for next, lesson by lesson.
pub fn wanted_words_text(board: Board, tallies: [Tally]) -> Text {
  wanted = tallies.filter(tally => tally.status(board) != :covered)
  sections = board.course.lessons.filter_map(lesson => {
    lines = wanted.filter(tally => tally.entry.lesson == lesson.number).map(request_for)
    if lines.is_empty() { none } else { "{lesson.heading()}\n{lines.join("\n")}" }
  })

  "Words still needing examples\n\n{sections.join("\n\n")}\n"
}

fn request_for(tally: Tally) -> Text {
  entry = tally.entry
  word = if entry.meaning.is_empty() { entry.written } else { "{entry.written} = {entry.meaning}" }
  if tally.missing() > 0 {
    "{word} ({tally.missing()} more)"
  } else {
    "{word} (1 in a later lesson)"
  }
}

pub fn suggested_note(card: Card) -> Text {
  words = untaught_words(card)
  if words.is_empty() { "" } else { "The course doesn’t teach: {words.join(", ")}" }
}

pub data Returned { key id: Int, samoan: Text, note: Text }
pub data Bundle { key volunteer: Text, sentences: List<Returned> }

// Volunteers get their sentences back as they wrote them.
pub fn returned_bundles(board: Board) -> List<Bundle> {
  var by_volunteer = Map<Text, List<Returned>>()
  for card in board.cards {
    :returned(note) = card.standing else continue
    returned = Returned { id: card.id, samoan: card.sentence.original, note }
    by_volunteer.get_or_insert(card.sentence.volunteer, []).push(returned)
  }

  by_volunteer.map((volunteer, sentences) => Bundle { volunteer, sentences })
}

pub fn Bundle.message(self) -> Text {
  @sentences
    .map(it => if it.note.is_empty() { it.samoan } else { "{it.samoan}\n→ {it.note}" })
    .join("\n\n")
}
