// Adds a word to the word lists, when the reviewer does that from a sentence.
import ./lessons { lessons_by_line }
import ./lines { kinds_of }

// Writes a line that teaches a word, unless that would take more than one "=".
pub fn line_teaching(word: Str, meaning: Str) -> Text? {
  match meaning.count("=") {
    0 => "{word} = {meaning}"
    1 => "{word} | {meaning}"
    else => none
  }
}

// Adds a line at the end of a lesson's list, and leaves the other lines as they are.
pub fn with_line_added(text: Str, lesson: Int, added: Str) -> Text {
  var lines = text.split_text("\n")
  kinds = kinds_of(lines)
  var end: Int? = none
  for index, owner in lessons_by_line(kinds) {
    if owner == lesson and kinds[index] is not :blank { end = index + 1 }
  }

  lines.insert(end else return text, added)
  lines.join("\n")
}
