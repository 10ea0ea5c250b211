// Words the warnings that are shown beside the word lists.
import ../course { Entry }

pub type Trouble =
  | unclear_heading
  | soft_break
  | repeated_number(first_line: Int)
  | no_lesson
  | no_word
  | several_meanings
  | odd_phrase(written: Text)
  | repeated(written: Text, lesson: Int)
  | name_and_word(word: Entry, name_lesson: Int)

pub data Problem { line: Int, trouble: Trouble }

pub fn Problem.message(self, heading_word: Str) -> Text {
  match @trouble {
    :unclear_heading =>
      "This may be a heading. Write one as “{heading_word} 3”, or a word as “word = meaning”."
    :soft_break => "This has a hidden line break, so it’s left out. Type a new line in its place."
    :repeated_number(first_line) => "The heading on line {first_line} already has this number. Number the lessons straight through."
    :no_lesson =>
      "These words are left out until a heading such as “{heading_word} 3” is above them."
    :no_word => "No word comes before the meaning, so this is left out."
    :several_meanings =>
      "This has more than one “=”, so it’s left out. Give each word a line of its own."
    :odd_phrase(written) => "This is left out, since “{written}” would be a set phrase, and Samoan words have no digits and end in a vowel. "
      + "Put a note in round brackets and a full stop after a list’s number, as in “3. moe (v.) = sleep”, or list the words apart."
    :repeated(written, lesson) => "“{written}” is listed twice. It counts from Lesson {lesson}."
    :name_and_word(word, name_lesson) => {
      what = if word.kind == :phrase { "set phrase" } else { "word" }
      "“{word.written}” is listed both as a name and as a {what}. "
        + "Where it begins with a capital, it’s the name, which counts from Lesson {name_lesson} and is no example. "
        + "Otherwise it’s the {what}, from Lesson {word.lesson}. Sentences that differ in this way aren’t copies."
    }
  }
}
