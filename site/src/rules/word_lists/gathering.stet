// Gathers the listed entries into a course, where one that's listed twice counts once.
import ../course { Course, Entry, Lesson }
import ./lessons { Listing, lists }
import ./problems { Problem, Trouble }

// Whether the course has an entry like this one, and has none that's later. A name with its
// spellings is no later either.
pub spec fn teaches(course: Course, entry: Entry) -> Bool {
  name = course.namesakes.get(entry.spellings)
  (if name is some(it) { it.lesson <= entry.lesson })
    and if entry.is_name() and name is not none {
      true
    } else if entry.spellings is [spelling] {
      course.words.get(spelling) is some(word) and stands_for(word, entry)
    } else {
      (any phrase in course.phrases { phrase.spellings == entry.spellings })
        and every phrase in course.phrases {
          if phrase.spellings == entry.spellings { stands_for(phrase, entry) }
        }
    }
}

spec fn stands_for(first: Entry, entry: Entry) -> Bool {
  first.is_name() == entry.is_name() and first.lesson <= entry.lesson
}

pub spec fn is_namesake(namesake: Entry, name: Entry, word: Entry) -> Bool {
  name.is_name()
    and not word.is_name()
    and name.spellings == word.spellings
    and namesake == Entry { ..name, lesson: min(name.lesson, word.lesson) }
}

// `clashes` warns of each listing whose spellings are listed elsewhere too.
pub data Gathered { course: Course, clashes: List<Problem> }

pub fn gather(lessons: [Lesson], listings: [Listing]) -> Gathered {
  claim is_permutation(result.course.lessons, lessons) and is_in_order(result.course.lessons)
  claim every spelling, word in result.course.words {
    word.spellings == [spelling] and lists(listings, word)
  }

  claim every phrase in result.course.phrases {
    phrase.spellings.size > 1 and lists(listings, phrase)
  }

  claim every _, namesake in result.course.namesakes {
    any name in listings {
      any word in listings { is_namesake(namesake, name.entry, word.entry) }
    }
  }

  claim every it in listings {
    if it.entry.spellings.size > 0 { teaches(result.course, it.entry) }
  }

  var clashes = List<Problem>()
  firsts = earliest_entries(listings, edit clashes)
  var words = Map<Text, Entry>(), phrases = List<Entry>()
  var namesakes = Map<List<Text>, Entry>()
  for _, entry in firsts {
    invariant every spelling, word in words {
      word.spellings == [spelling] and is_plain(firsts, word)
    }

    invariant every phrase in phrases { phrase.spellings.size > 1 and is_plain(firsts, phrase) }
    invariant every spellings, namesake in namesakes {
      firsts.get((spellings, true)) is some(name)
        and firsts.get((spellings, false)) is some(word)
        and is_namesake(namesake, name, word)
    }

    invariant every done, first in firsts {
      _rest.has(done)
        or if is_plain(firsts, first) {
          (if done.0.size == 1 { words.get(done.0[0]) == first })
            and if done.0.size > 1 { phrases.has(first) }
        } else {
          namesakes.has(done.0)
        }
    }

    if entry.is_name() and firsts.get((copy entry.spellings, false)) is some(word) {
      namesakes[entry.spellings] = Entry { ..entry, lesson: min(entry.lesson, word.lesson) }
    } else if entry.spellings.size == 1 {
      words[entry.spellings[0]] = entry
    } else if entry.spellings.size > 1 {
      phrases.push(entry)
    }
  }

  course = Course { lessons: lessons.sorted_by(lesson => lesson.number), words, phrases, namesakes }
  Gathered { course, clashes }
}

// The first entry with each list of spellings, among the names if the Bool is true, and otherwise
// among the words and set phrases.
type Firsts = Map<(List<Text>, Bool), Entry>

// Whether an entry is the first of its sort, and isn't a name that's spelled like a word.
spec fn is_plain(firsts: Firsts, entry: Entry) -> Bool {
  firsts.get((entry.spellings, entry.is_name())) == entry
    and not (entry.is_name() and firsts.has((entry.spellings, false)))
}

pub spec fn is_in_order(lessons: [Lesson]) -> Bool {
  every at in 1..lessons.size { lessons[at - 1].number <= lessons[at].number }
}

// An entry that's listed twice belongs to the earlier lesson, wherever that is in the text.
fn earliest_entries(listings: [Listing], edit clashes: List<Problem>) -> Firsts {
  claim every key, first in result {
    key == (first.spellings, first.is_name()) and lists(listings, first)
  }

  claim every it in listings {
    result.get((it.entry.spellings, it.entry.is_name())) is some(first)
      and first.lesson <= it.entry.lesson
  }

  by_lesson = listings.sorted_by(it => it.entry.lesson)
  var firsts: Firsts = Map()
  for done, listing in by_lesson {
    invariant every key, first in firsts {
      key == (first.spellings, first.is_name()) and lists(by_lesson[..done], first)
    }

    invariant every it in by_lesson[..done] {
      firsts.get((it.entry.spellings, it.entry.is_name())) is some(first)
        and first.lesson <= it.entry.lesson
    }

    entry = listing.entry
    if clash_with(firsts, entry) is some(trouble) {
      clashes.push(Problem { line: listing.line, trouble })
    }

    _ = firsts.get_or_insert((entry.spellings, entry.is_name()), entry)
  }

  firsts
}

// What to warn of if an entry's spellings are listed already, in its own lesson or an earlier one.
fn clash_with(firsts: Firsts, entry: Entry) -> Trouble? {
  name: read Entry? = firsts.get((copy entry.spellings, true))
  word: read Entry? = firsts.get((copy entry.spellings, false))
  match (entry.is_name(), name, word) {
    (_, none, none) => none
    (true, none, some(it)) => :name_and_word(it, it.lesson)
    (false, some(it), none) => :name_and_word(entry, it.lesson)
    (true, some(it), _) => :repeated(entry.written, min(it.lesson, word?.lesson else it.lesson))
    (false, _, some(it)) => :repeated(entry.written, it.lesson)
  }
}
