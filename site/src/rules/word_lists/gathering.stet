// Gathers the listed entries into a course, where one that's listed twice counts once.
import ../course { Course, Entries, Entry, EntryKey, Lesson }
import ./lessons { Listing, lists }
import ./problems { Problem, Trouble }

// Whether there's an entry like this one that's no later. A name with its spellings is no later
// either.
pub spec fn teaches(entries: Entries, entry: Entry) -> Bool {
  spellings = entry.spellings
  entries.get(EntryKey { spellings, is_name: entry.is_name() }) is some(first)
    and first.spellings == spellings
    and first.is_name() == entry.is_name()
    and first.lesson <= entry.lesson
    and if entries.get(EntryKey { spellings, is_name: true }) is some(name) {
      name.lesson <= entry.lesson
    }
}

// Whether an entry is this name, but from the first lesson that lists it or a word spelled like it.
pub spec fn is_brought_forward(entry: Entry, name: Entry, word: Entry) -> Bool {
  name.is_name()
    and not word.is_name()
    and name.spellings == word.spellings
    and entry == Entry { ..name, lesson: min(name.lesson, word.lesson) }
}

spec fn comes_from(listings: [Listing], entry: Entry) -> Bool {
  lists(listings, entry) or any name in listings {
    any word in listings { is_brought_forward(entry, name.entry, word.entry) }
  }
}

pub spec fn is_in_order(lessons: [Lesson]) -> Bool {
  every at in 1..lessons.size { lessons[at - 1].number <= lessons[at].number }
}

// `clashes` warns of each listing whose spellings are listed already.
pub data Gathered { course: Course, clashes: List<Problem> }

// An entry that's listed twice belongs to the earlier lesson, wherever that is in the text. The
// claims seem to repeat those of `read_word_lists`, whose proof is built on them.
pub fn gather(lessons: [Lesson], listings: [Listing]) -> Gathered {
  claim is_permutation(result.course.lessons, lessons) and is_in_order(result.course.lessons)
  claim every _, entry in result.course.entries { comes_from(listings, entry) }
  claim every it in listings { teaches(result.course.entries, it.entry) }

  by_lesson = listings.sorted_by(it => it.entry.lesson)
  var entries: Entries = Map(), clashes = List<Problem>()
  for done, listing in by_lesson {
    invariant every key, first in entries { key == first.key() and comes_from(by_lesson, first) }
    invariant every _, first in entries {
      every it in by_lesson[done..] { first.lesson <= it.entry.lesson }
    }

    invariant every it in by_lesson[..done] { teaches(entries, it.entry) }

    entry = listing.entry
    name: read Entry? = entries.get(EntryKey { spellings: entry.spellings, is_name: true })
    word: read Entry? = entries.get(EntryKey { spellings: entry.spellings, is_name: false })
    if clash_of(entry, name, word) is some(trouble) {
      clashes.push(Problem { line: listing.line, trouble })
    }

    // A name counts from its word's lesson, if that came first.
    lesson = word?.lesson else entry.lesson
    _ = entries.get_or_insert(entry.key(), Entry { ..entry, lesson })
  }

  Gathered { course: Course(lessons.sorted_by(lesson => lesson.number), entries), clashes }
}

// What to warn of, given the name and the word that have an entry's spellings so far.
fn clash_of(entry: Entry, name: read Entry?, word: read Entry?) -> Trouble? {
  match (entry.is_name(), name, word) {
    (_, none, none) => none
    (true, none, some(it)) => :name_and_word(it, it.lesson)
    (false, some(it), none) => :name_and_word(entry, it.lesson)
    (true, some(it), _) | (false, _, some(it)) => :repeated(entry.written, it.lesson)
  }
}
