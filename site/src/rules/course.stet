// The course as its word lists give it: the lessons, and the lesson that teaches each entry.
import ./pieces { Word }

// A name has to be taught like any word, but needs no practice.
pub type Kind = word | name | phrase

pub data Entry { spellings: List<Text>, written: Text, meaning: Text = "", kind: Kind, lesson: Int }

pub fn Entry.is_name(self) -> Bool { @kind == :name }

// This tells one entry from another. A name may be spelled like a word or a set phrase.
pub data EntryKey { spellings: List<Text>, is_name: Bool }

pub fn Entry.key(self) -> EntryKey { EntryKey { spellings: @spellings, is_name: @is_name() } }

pub data Lesson { key number: Int, title: Text }

pub fn Lesson.heading(self) -> Text {
  if @title.is_empty() { "Lesson {@number}" } else { "Lesson {@number}: {@title}" }
}

pub type Entries = Map<EntryKey, Entry>

pub type Course {
  // These are in the order of their numbers, which is the order that they're taught in.
  pub readonly lessons: List<Lesson>,
  // Every word, name and set phrase is here once, in the order that they're taught in. A name
  // that's spelled like a word or a set phrase has the first lesson that lists either.
  pub readonly entries: Entries,
  // These are the runs of spellings to look for in a sentence. A name of several words is one too.
  pub readonly phrases: List<List<Text>>,
}
  claim every key, entry in @entries { key == entry.key() }
  claim every spellings: List<Text> {
    @phrases.has(spellings) == (spellings.size > 1 and is_listed_in(@entries, spellings))
  }

spec fn is_listed_in(entries: Entries, spellings: List<Text>) -> Bool {
  entries.has(EntryKey { spellings, is_name: false })
    or entries.has(EntryKey { spellings, is_name: true })
}

pub fn Course.new(take lessons: List<Lesson>, take entries: Entries) -> Course {
  proved require every key, entry in entries { key == entry.key() }
  claim result.lessons == lessons and identical(result.entries, entries)

  var phrases = Set<List<Text>>()
  for key, _ in entries {
    invariant every spellings in phrases { spellings.size > 1 and is_listed_in(entries, spellings) }
    invariant every done, _ in entries {
      _rest.has(done) or done.spellings.size <= 1 or phrases.has(done.spellings)
    }

    if key.spellings.size > 1 { phrases.add(key.spellings) }
  }

  Course { lessons, entries, phrases: phrases.keys() }
}

pub fn Course.has_lesson(self, number: Int) -> Bool {
  @lessons.any(lesson => lesson.number == number)
}

pub spec fn Course.lists(self, spellings: List<Text>) -> Bool { is_listed_in(@entries, spellings) }

// The entry that these spellings stand for, where they begin at this word of a sentence.
pub fn Course.entry_for(self, spellings: [Text], first: Word) -> Entry? {
  spec name = @entries.get(EntryKey { spellings, is_name: true })
  spec word = @entries.get(EntryKey { spellings, is_name: false })

  // A capital matters only if they're listed both as a name and as a word or set phrase.
  claim result == if word is none or (name is not none and first.has_capital) { name } else { word }

  @entries.get(EntryKey { spellings, is_name: first.has_capital })
    else @entries.get(EntryKey { spellings, is_name: not first.has_capital })
}

// Whether an entry is a name that's spelled like one of the words or set phrases.
pub fn Course.is_namesake(self, entry: Entry) -> Bool {
  entry.is_name() and @entries.has(EntryKey { spellings: entry.spellings, is_name: false })
}

// Whether any entry has a word that's spelled this way, alone or in a set phrase.
pub fn Course.spells(self, spelling: Str) -> Bool {
  claim result == any _, entry in @entries { entry.spellings.has(spelling) }

  @entries.has(EntryKey { spellings: [spelling], is_name: false })
    or @entries.has(EntryKey { spellings: [spelling], is_name: true })
    or @phrases.any(phrase => phrase.has(spelling))
}

// Lists the entries lesson by lesson. Each lesson has its single words, then its namesakes, and
// then its phrases.
pub fn Course.entries_in_order(self) -> List<Entry> {
  claim is_permutation(result, @entries.values())

  @entries.values().sorted_by(entry => {
    (entry.lesson, if @is_namesake(entry) { 1 } else if entry.spellings.size > 1 { 2 } else { 0 })
  })
}
