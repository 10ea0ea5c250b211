// The course as its word lists give it: the lessons, and the lesson that teaches each entry.
import ./pieces { Word }

// A name has to be taught like any word, but needs no practice.
pub type Kind = word | name | phrase

pub data Entry { spellings: List<Text>, written: Text, meaning: Text = "", kind: Kind, lesson: Int }

pub fn Entry.is_name(self) -> Bool { @kind == :name }

// This tells one word or set phrase from another, since a course lists each only once.
pub fn Entry.key(self) -> Text { @spellings.join(" ") }

pub data Lesson { key number: Int, title: Text }

pub fn Lesson.heading(self) -> Text {
  if @title.is_empty() { "Lesson {@number}" } else { "Lesson {@number}: {@title}" }
}

pub data Course {
  // These are in the order of their numbers, which is the order that they're taught in.
  lessons: List<Lesson> = [],
  // Single words and names are found by their spelling.
  words: Map<Text, Entry> = Map(),
  phrases: List<Entry> = [],
  // A name is here instead if it's spelled like one of the words or set phrases above. It counts
  // from the first lesson that lists either.
  namesakes: Map<List<Text>, Entry> = Map(),
}
  where words.all((spelling, word) => word.spellings.size == 1 and word.spellings[0] == spelling)
    and phrases.all(phrase => phrase.spellings.size > 1)
    and namesakes.all((spellings, name) => name.is_name() and name.spellings == spellings)
    and not words.any((_, word) => word.is_name() and namesakes.has(word.spellings))
    and not phrases.any(phrase => phrase.is_name() and namesakes.has(phrase.spellings))

// What a word or set phrase is where it begins with this word of a sentence: its namesake if it has
// one and a capital, and otherwise itself.
pub fn Course.read_as(self, entry: Entry, first: Word) -> Entry {
  claim result.spellings == entry.spellings

  if first.has_capital and @namesakes.get(entry.spellings) is some(name) { name } else { entry }
}

pub fn Course.has_lesson(self, number: Int) -> Bool {
  @lessons.any(lesson => lesson.number == number)
}

// Whether any entry has a word that's spelled this way, alone or in a set phrase.
pub fn Course.spells(self, spelling: Str) -> Bool {
  claim result
    == (@words.has(spelling) or any phrase in @phrases {
      any its in phrase.spellings { its == spelling }
    })

  @words.has(spelling) or @phrases.any(phrase => phrase.spellings.has(spelling))
}

// Lists the entries lesson by lesson, with each lesson's words before its phrases.
pub fn Course.entries(self) -> List<Entry> {
  claim is_permutation(result, @words.values() + @namesakes.values() + @phrases)
  claim every _, word in @words { result.has(word) }
  claim every phrase in @phrases { result.has(phrase) }

  (@words.values() + @namesakes.values() + @phrases).sorted_by(entry => entry.lesson)
}
