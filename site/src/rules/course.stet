// The course as its word lists give it: the lessons, and the lesson that teaches each entry.

// A name has to be taught like any word, but needs no practice.
pub type Kind = word | name | phrase

pub data Entry { spellings: List<Text>, written: Text, meaning: Text = "", kind: Kind, lesson: Int }

// This tells one entry from another, since a course lists each only once.
pub fn Entry.key(self) -> Text { @spellings.join(" ") }

pub data Lesson { key number: Int, title: Text }

pub fn Lesson.heading(self) -> Text {
  if @title.is_empty() { "Lesson {@number}" } else { "Lesson {@number}: {@title}" }
}

pub data Course {
  // These are in the order of their numbers, which is the order that they're taught in.
  lessons: List<Lesson> = [],
  // Single words and names are found by their spelling.
  words: Map<Text, Entry> = Map(),
  phrases: List<Entry> = [],
} where words.all((_, word) => word.spellings.size == 1)

pub fn Course.has_lesson(self, number: Int) -> Bool {
  @lessons.any(lesson => lesson.number == number)
}

// Whether any entry has a word that's spelled this way, alone or in a set phrase.
pub fn Course.spells(self, spelling: Str) -> Bool {
  claim result
    == (@words.has(spelling) or any phrase in @phrases {
      any its in phrase.spellings { its == spelling }
    })

  @words.has(spelling) or @phrases.any(phrase => phrase.spellings.has(spelling))
}

// Lists the entries lesson by lesson, with each lesson's words before its phrases.
pub fn Course.entries(self) -> List<Entry> {
  claim is_permutation(result, @words.values() + @phrases)

  (@words.values() + @phrases).sorted_by(entry => entry.lesson)
}
