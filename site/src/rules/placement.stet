// The page's main rule: a sentence is never placed before all its words and set phrases have been
// taught.
import ./course { Course, Entry }
import ./pieces { Word }

// The rule itself, which the code below is proved against. A word or a shorter phrase that's part
// of a set phrase is taught with that phrase. A set phrase has to be taught even if each of its
// words already has been.
pub spec fn is_ready(course: Course, words: [Word], lesson: Int) -> Bool {
  phrases_are_taught = every phrase in course.phrases {
    every start in 0..words.size {
      if stands_alone(course, phrase, words, start) {
        course.read_as(phrase, words[start]).lesson <= lesson
      }
    }
  }

  words_are_taught = every at in 0..words.size {
    is_in_phrase(course, words, at)
      or (course.words.get(words[at].spelling) is some(entry)
        and course.read_as(entry, words[at]).lesson <= lesson)
  }

  words.size > 0 and phrases_are_taught and words_are_taught
}

spec fn is_in_phrase(course: Course, words: [Word], at: Int) -> Bool {
  any phrase in course.phrases {
    any start in 0..words.size {
      occurs(phrase, words, start) and start <= at < start + phrase.spellings.size
    }
  }
}

// Whether a set phrase is here, and isn't wholly inside a longer one.
pub spec fn stands_alone(course: Course, phrase: Entry, words: [Word], start: Int) -> Bool {
  occurs(phrase, words, start) and not any outer in course.phrases {
    any from in 0..words.size {
      occurs(outer, words, from)
        and outer.spellings.size > phrase.spellings.size
        and lies_within(phrase, start, outer, from)
    }
  }
}

spec fn lies_within(phrase: Entry, start: Int, outer: Entry, from: Int) -> Bool {
  from <= start and start + phrase.spellings.size <= from + outer.spellings.size
}

pub spec fn occurs(phrase: Entry, words: [Word], start: Int) -> Bool {
  0 <= start
    and start + phrase.spellings.size <= words.size
    and every k in 0..phrase.spellings.size {
      words[start + k].spelling == phrase.spellings[k]
        and (k == 0 or not words[start + k].follows_stop)
    }
}

// A place where a sentence uses an entry of the word lists.
pub data Use { entry: Entry, start: Size }

pub fn Use.covers(self, at: Int) -> Bool { @start <= at and at - @start < @entry.spellings.size }

fn Use.is_inside(self, outer: Use) -> Bool {
  spare = outer.entry.spellings.size - @entry.spellings.size
  spare > 0 and 0 <= @start - outer.start <= spare
}

// A sentence spells each set phrase that stands alone in it, and each listed word that's outside
// those.
pub spec fn is_spelled(course: Course, words: [Word], use: Use) -> Bool {
  use.start < words.size
    and ((course.phrases.has(use.entry) and stands_alone(course, use.entry, words, use.start))
      or (not is_in_phrase(course, words, use.start)
        and course.words.get(words[use.start].spelling) == use.entry))
}

// It uses each of those, unless a capital makes a name of it.
pub spec fn is_used(course: Course, words: [Word], use: Use) -> Bool {
  any entry: Entry {
    is_spelled(course, words, Use { entry, start: use.start })
      and use.entry == course.read_as(entry, words[use.start])
  }
}

pub data Reading {
  uses: List<Use>,
  // These are the positions of the words that no lesson teaches.
  untaught: List<Size>,
  earliest: Int?,
}

pub fn Reading.allows(self, lesson: Int) -> Bool {
  @earliest is some(earliest) and earliest <= lesson
}

// Whether a word is in one set phrase with the word before it.
pub fn Reading.joins(self, at: Size) -> Bool {
  @uses.any(use => use.covers(at - 1) and use.covers(at))
}

pub fn Reading.begins_name(self, at: Size) -> Bool {
  @uses.any(use => use.start == at and use.entry.is_name())
}

pub spec fn Reading.practices(self, entry: Entry) -> Bool {
  entry.kind != :name and any use in @uses { use.entry == entry }
}

// The words and set phrases that a sentence gives practice in, each listed once.
pub fn Reading.practiced(self) -> List<Entry> {
  claim every entry: Entry {
    result.count_of(entry) == if @practices(entry) { 1 } else { 0 }
  }

  var entries = List<Entry>()
  for use in @uses.sorted_by(use => use.start) {
    if use.entry.kind != :name and not entries.has(use.entry) { entries.push(use.entry) }
  }

  entries
}

pub fn read_sentence(course: Course, words: [Word]) -> Reading {
  // A lesson is ready for the sentence exactly if it's the earliest or comes after it.
  claim every lesson: Int { is_ready(course, words, lesson) == result.allows(lesson) }

  claim every at in 0..words.size {
    result.untaught.has(at)
      == (not is_in_phrase(course, words, at) and not course.words.has(words[at].spelling))
  }

  claim every use: Use { result.uses.has(use) == is_used(course, words, use) }

  phrases = outermost_phrases(course, words)
  loose = outside_phrases(phrases, words.size)
  proof outermost_phrases_cover_the_rest(course, words)
  prove every at in 0..words.size { loose.has(at) == not is_in_phrase(course, words, at) }

  untaught = loose.filter(at => not course.words.has(words[at].spelling))
  spelled = phrases + listed_words(course, words, loose)
  prove every use: Use { spelled.has(use) == is_spelled(course, words, use) }
  prove every lesson: Int {
    is_ready(course, words, lesson)
      == (untaught.is_empty()
        and not spelled.is_empty()
        and every use in spelled { course.read_as(use.entry, words[use.start]).lesson <= lesson })
  }

  uses = with_names(course, words, spelled)
  earliest = if untaught.is_empty() { last_lesson(uses) } else { none }
  Reading { uses, untaught, earliest }
}

fn with_names(course: Course, words: [Word], spelled: [Use]) -> List<Use> {
  require spelled.all(use => use.start < words.size)
  claim every use in spelled {
    result.has(Use { ..use, entry: course.read_as(use.entry, words[use.start]) })
  }

  claim every named in result {
    any use in spelled {
      named.start == use.start and named.entry == course.read_as(use.entry, words[use.start])
    }
  }

  spelled.map(use => Use { ..use, entry: course.read_as(use.entry, words[use.start]) })
}

fn last_lesson(uses: [Use]) -> Int? {
  claim (result is none) == uses.is_empty()
  claim if result is some(last) {
    (every use in uses { use.entry.lesson <= last })
      and any use in uses { use.entry.lesson == last }
  }

  uses.map(use => use.entry.lesson).max()
}

fn outside_phrases(phrases: [Use], word_count: Size) -> List<Size> {
  claim every at in result { at < word_count }
  claim every at in 0..word_count {
    result.has(at) == not any use in phrases { use.covers(at) }
  }

  var loose = List<Size>()
  for at in 0..word_count {
    if not phrases.any(use => use.covers(at)) { loose.push(at) }
  }

  loose
}

fn listed_words(course: Course, words: [Word], positions: [Size]) -> List<Use> {
  require positions.all(at => at < words.size)
  claim every use in result {
    positions.has(use.start) and course.words.get(words[use.start].spelling) == use.entry
  }

  claim every at in positions {
    if course.words.get(words[at].spelling) is some(entry) { result.has(Use { entry, start: at }) }
  }

  var found = List<Use>()
  for at in positions {
    if course.words.get(words[at].spelling) is some(entry) { found.push(Use { entry, start: at }) }
  }

  found
}

fn outermost_phrases(course: Course, words: [Word]) -> List<Use> {
  claim every use in result {
    course.phrases.has(use.entry)
      and use.start < words.size
      and stands_alone(course, use.entry, words, use.start)
  }

  claim every start in 0..words.size {
    every entry in course.phrases {
      if stands_alone(course, entry, words, start) { result.has(Use { entry, start }) }
    }
  }

  phrases = phrases_in(course, words)
  phrases.filter(use => not phrases.any(outer => use.is_inside(outer)))
}

// Finds every set phrase in a sentence, including those that overlap or lie inside another.
fn phrases_in(course: Course, words: [Word]) -> List<Use> {
  claim every use in result {
    course.phrases.has(use.entry) and use.start < words.size and occurs(use.entry, words, use.start)
  }

  claim every start in 0..words.size {
    every entry in course.phrases {
      if occurs(entry, words, start) { result.has(Use { entry, start }) }
    }
  }

  var found = List<Use>()
  for start in 0..words.size {
    for entry in course.phrases {
      if starts_at(entry, words, start) { found.push(Use { entry, start }) }
    }
  }

  found
}

fn starts_at(phrase: Entry, words: [Word], start: Size) -> Bool {
  claim result == occurs(phrase, words, start)

  if phrase.spellings.size > words.size - start { return false }
  for k, spelling in phrase.spellings {
    word = words[start + k]
    if word.spelling != spelling or (k > 0 and word.follows_stop) { return false }
  }

  true
}

// Passing over the inner phrases leaves none of their words unaccounted for.
pub proof fn outermost_phrases_cover_the_rest(course: Course, words: [Word]) {
  claim every phrase in course.phrases {
    every start in 0..words.size {
      if occurs(phrase, words, start) { is_in_outermost(course, phrase, words, start) }
    }
  }

  prove every phrase in course.phrases {
    every start in 0..words.size {
      if occurs(phrase, words, start) { is_in_outermost(course, phrase, words, start) }
    }
  } by {
    go_outward(course, phrase, words, start)
  }
}

spec fn is_in_outermost(course: Course, phrase: Entry, words: [Word], start: Int) -> Bool {
  any outer in course.phrases {
    any from in 0..words.size {
      stands_alone(course, outer, words, from) and lies_within(phrase, start, outer, from)
    }
  }
}

proof fn go_outward(course: Course, phrase: Entry, words: [Word], start: Int) {
  decreases max(words.size - phrase.spellings.size, 0)
  require course.phrases.has(phrase) and 0 <= start < words.size
  claim if occurs(phrase, words, start) { is_in_outermost(course, phrase, words, start) }

  prove every outer in course.phrases {
    every from in 0..words.size {
      if occurs(outer, words, from) and outer.spellings.size > phrase.spellings.size {
        is_in_outermost(course, outer, words, from)
      }
    }
  } by {
    if occurs(outer, words, from) and outer.spellings.size > phrase.spellings.size {
      go_outward(course, outer, words, from)
    }
  }
}

// The harm to rule out, from a learner's side: opening a lesson and finding a word that's on none
// of the lists so far, either alone or in a phrase.
pub proof fn no_word_is_new(course: Course, words: [Word], lesson: Int) {
  require is_ready(course, words, lesson)
  claim every word in words {
    (course.words.get(word.spelling) is some(entry) and entry.lesson <= lesson)
      or (any phrase in course.phrases {
        phrase.lesson <= lesson and phrase.spellings.has(word.spelling)
      })
      or any _, name in course.namesakes {
        name.lesson <= lesson and name.spellings.has(word.spelling)
      }
  }

  outermost_phrases_cover_the_rest(course, words)
}

// The opposite harm: a lesson that can't have an example of its own set phrase, whatever else the
// course teaches.
pub proof fn a_phrase_is_ready_in_its_own_lesson(course: Course, words: [Word], phrase: Entry) {
  require course.phrases.has(phrase) and occurs(phrase, words, 0)
  require words.size > 0 and words.size == phrase.spellings.size
  require every other in course.phrases {
    if other.spellings == phrase.spellings { other.lesson <= phrase.lesson }
  }

  require if course.namesakes.get(phrase.spellings) is some(name) { name.lesson <= phrase.lesson }
  claim is_ready(course, words, phrase.lesson)
}
