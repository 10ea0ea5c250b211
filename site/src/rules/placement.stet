// The page's main rule: a sentence is never placed before all its words and set phrases have been
// taught.
import ./course { Course, Entry }
import ./pieces { Word }

// The rule itself, which the code below is proved against. A word or a shorter phrase that's part
// of a set phrase is taught with that phrase. A set phrase has to be taught even if each of its
// words already has been.
pub spec fn is_ready(course: Course, words: [Word], lesson: Int) -> Bool {
  phrases_are_taught = every phrase in course.phrases {
    every start in 0..words.size {
      if stands_alone(course, phrase, words, start) {
        is_taught(course, phrase, words[start], lesson)
      }
    }
  }

  words_are_taught = every at in 0..words.size {
    is_in_phrase(course, words, at) or is_taught(course, [words[at].spelling], words[at], lesson)
  }

  words.size > 0 and phrases_are_taught and words_are_taught
}

spec fn is_taught(course: Course, spellings: [Text], first: Word, lesson: Int) -> Bool {
  course.entry_for(spellings, first) is some(entry) and entry.lesson <= lesson
}

spec fn is_in_phrase(course: Course, words: [Word], at: Int) -> Bool {
  any phrase in course.phrases {
    any start in 0..words.size {
      occurs(phrase, words, start) and start <= at < start + phrase.size
    }
  }
}

// Whether a set phrase is here, and isn't wholly inside a longer one.
pub spec fn stands_alone(course: Course, phrase: [Text], words: [Word], start: Int) -> Bool {
  occurs(phrase, words, start) and not any outer in course.phrases {
    any from in 0..words.size {
      occurs(outer, words, from)
        and outer.size > phrase.size
        and lies_within(phrase, start, outer, from)
    }
  }
}

spec fn lies_within(phrase: [Text], start: Int, outer: [Text], from: Int) -> Bool {
  from <= start and start + phrase.size <= from + outer.size
}

pub spec fn occurs(phrase: [Text], words: [Word], start: Int) -> Bool {
  0 <= start and start + phrase.size <= words.size and every k in 0..phrase.size {
    words[start + k].spelling == phrase[k] and (k == 0 or not words[start + k].follows_stop)
  }
}

// A place where a sentence uses an entry of the word lists.
pub data Use { entry: Entry, start: Size }

pub fn Use.covers(self, at: Int) -> Bool { @start <= at and at - @start < @entry.spellings.size }

fn Use.is_inside(self, outer: Use) -> Bool {
  spare = outer.entry.spellings.size - @entry.spellings.size
  spare > 0 and 0 <= @start - outer.start <= spare
}

// A sentence uses the entry for each set phrase that stands alone in it, and for each word that's
// outside those.
pub spec fn is_used(course: Course, words: [Word], use: Use) -> Bool {
  spellings = use.entry.spellings
  use.start < words.size
    and course.entry_for(spellings, words[use.start]) == use.entry
    and is_spelled(course, spellings, words, use.start)
}

pub spec fn is_spelled(course: Course, spellings: List<Text>, words: [Word], start: Int) -> Bool {
  (course.phrases.has(spellings) and stands_alone(course, spellings, words, start))
    or (not is_in_phrase(course, words, start) and spellings == [words[start].spelling])
}

pub data Reading {
  uses: List<Use>,
  // These are the positions of the words that no lesson teaches.
  untaught: List<Size>,
  earliest: Int?,
}

pub fn Reading.allows(self, lesson: Int) -> Bool {
  @earliest is some(earliest) and earliest <= lesson
}

// Whether a word is in one set phrase with the word before it.
pub fn Reading.joins(self, at: Size) -> Bool {
  @uses.any(use => use.covers(at - 1) and use.covers(at))
}

pub fn Reading.begins_name(self, at: Size) -> Bool {
  @uses.any(use => use.start == at and use.entry.is_name())
}

pub spec fn Reading.practices(self, entry: Entry) -> Bool {
  not entry.is_name() and any use in @uses { use.entry == entry }
}

// The words and set phrases that a sentence gives practice in, each listed once.
pub fn Reading.practiced(self) -> List<Entry> {
  claim every entry: Entry {
    result.count_of(entry) == if @practices(entry) { 1 } else { 0 }
  }

  var entries = List<Entry>()
  for use in @uses.sorted_by(use => use.start) {
    if not use.entry.is_name() and not entries.has(use.entry) { entries.push(use.entry) }
  }

  entries
}

pub fn read_sentence(course: Course, words: [Word]) -> Reading {
  // A lesson is ready for the sentence exactly if it's the earliest or comes after it.
  claim every lesson: Int { is_ready(course, words, lesson) == result.allows(lesson) }

  claim every at in 0..words.size {
    result.untaught.has(at)
      == (not is_in_phrase(course, words, at) and not course.lists([words[at].spelling]))
  }

  claim every use: Use { result.uses.has(use) == is_used(course, words, use) }

  phrases = outermost_phrases(course, words)
  loose = outside_phrases(phrases, words.size)
  proof outermost_phrases_cover_the_rest(course, words)
  prove every at in 0..words.size { loose.has(at) == not is_in_phrase(course, words, at) }

  (listed, untaught) = look_up(course, words, loose)
  uses = phrases + listed
  prove every use: Use { uses.has(use) == is_used(course, words, use) }
  prove every at in 0..words.size {
    if not is_in_phrase(course, words, at) {
      if course.entry_for([words[at].spelling], words[at]) is some(entry) {
        uses.has(Use { entry, start: at })
      } else {
        untaught.has(at)
      }
    }
  }

  prove if untaught.first() is some(at) {
    untaught.has(at)
      and not is_in_phrase(course, words, at)
      and course.entry_for([words[at].spelling], words[at]) is none
  }

  prove every lesson: Int {
    is_ready(course, words, lesson)
      == (untaught.is_empty()
        and not uses.is_empty()
        and every use in uses { use.entry.lesson <= lesson })
  }

  earliest = if untaught.is_empty() { last_lesson(uses) } else { none }
  Reading { uses, untaught, earliest }
}

fn last_lesson(uses: [Use]) -> Int? {
  claim (result is none) == uses.is_empty()
  claim if result is some(last) {
    (every use in uses { use.entry.lesson <= last })
      and any use in uses { use.entry.lesson == last }
  }

  uses.map(use => use.entry.lesson).max()
}

fn outside_phrases(phrases: [Use], word_count: Size) -> List<Size> {
  claim every at in result { at < word_count }
  claim every at in 0..word_count {
    result.has(at) == not any use in phrases { use.covers(at) }
  }

  var loose = List<Size>()
  for at in 0..word_count {
    if not phrases.any(use => use.covers(at)) { loose.push(at) }
  }

  loose
}

// Returns the uses of the words at these positions, and the positions of those that have no entry.
fn look_up(course: Course, words: [Word], positions: [Size]) -> (List<Use>, List<Size>) {
  require positions.all(at => at < words.size)
  claim every use: Use {
    result.0.has(use)
      == (positions.has(use.start)
        and course.entry_for([words[use.start].spelling], words[use.start]) == use.entry)
  }

  claim every at: Size {
    result.1.has(at) == (positions.has(at) and not course.lists([words[at].spelling]))
  }

  var uses = List<Use>(), untaught = List<Size>()
  for at in positions {
    match course.entry_for([words[at].spelling], words[at]) {
      some(entry) => uses.push(Use { entry, start: at })
      none => untaught.push(at)
    }
  }

  (uses, untaught)
}

spec fn is_phrase_at(course: Course, words: [Word], use: Use) -> Bool {
  course.phrases.has(use.entry.spellings)
    and use.start < words.size
    and occurs(use.entry.spellings, words, use.start)
    and course.entry_for(use.entry.spellings, words[use.start]) == use.entry
}

fn outermost_phrases(course: Course, words: [Word]) -> List<Use> {
  claim every use in result {
    is_phrase_at(course, words, use) and stands_alone(course, use.entry.spellings, words, use.start)
  }

  claim every start in 0..words.size {
    every phrase in course.phrases {
      if stands_alone(course, phrase, words, start) {
        course.entry_for(phrase, words[start]) is some(entry) and result.has(Use { entry, start })
      }
    }
  }

  phrases = phrases_in(course, words)
  phrases.filter(use => not phrases.any(outer => use.is_inside(outer)))
}

// Finds every set phrase in a sentence, including those that overlap or lie inside another.
fn phrases_in(course: Course, words: [Word]) -> List<Use> {
  claim every use in result { is_phrase_at(course, words, use) }
  claim every start in 0..words.size {
    every phrase in course.phrases {
      if occurs(phrase, words, start) {
        course.entry_for(phrase, words[start]) is some(entry) and result.has(Use { entry, start })
      }
    }
  }

  var found = List<Use>()
  for start in 0..words.size {
    for phrase in course.phrases {
      if starts_at(phrase, words, start) and course.entry_for(phrase, words[start]) is some(entry) {
        found.push(Use { entry, start })
      }
    }
  }

  found
}

fn starts_at(phrase: [Text], words: [Word], start: Size) -> Bool {
  claim result == occurs(phrase, words, start)

  if phrase.size > words.size - start { return false }
  for k, spelling in phrase {
    word = words[start + k]
    if word.spelling != spelling or (k > 0 and word.follows_stop) { return false }
  }

  true
}

// Passing over the inner phrases leaves none of their words unaccounted for.
pub proof fn outermost_phrases_cover_the_rest(course: Course, words: [Word]) {
  claim every phrase in course.phrases {
    every start in 0..words.size {
      if occurs(phrase, words, start) { is_in_outermost(course, phrase, words, start) }
    }
  }

  prove every phrase in course.phrases {
    every start in 0..words.size {
      if occurs(phrase, words, start) { is_in_outermost(course, phrase, words, start) }
    }
  } by {
    go_outward(course, phrase, words, start)
  }
}

spec fn is_in_outermost(course: Course, phrase: [Text], words: [Word], start: Int) -> Bool {
  any outer in course.phrases {
    any from in 0..words.size {
      stands_alone(course, outer, words, from) and lies_within(phrase, start, outer, from)
    }
  }
}

proof fn go_outward(course: Course, phrase: List<Text>, words: [Word], start: Int) {
  decreases max(words.size - phrase.size, 0)
  require course.phrases.has(phrase) and 0 <= start < words.size
  claim if occurs(phrase, words, start) { is_in_outermost(course, phrase, words, start) }

  prove every outer in course.phrases {
    every from in 0..words.size {
      if occurs(outer, words, from) and outer.size > phrase.size {
        is_in_outermost(course, outer, words, from)
      }
    }
  } by {
    if occurs(outer, words, from) and outer.size > phrase.size {
      go_outward(course, outer, words, from)
    }
  }
}

// The harm to rule out, from a learner's side: opening a lesson and finding a word that's on none
// of the lists so far, either alone or in a phrase.
pub proof fn no_word_is_new(course: Course, words: [Word], lesson: Int) {
  require is_ready(course, words, lesson)
  claim every word in words {
    any _, entry in course.entries {
      entry.lesson <= lesson and entry.spellings.has(word.spelling)
    }
  }

  outermost_phrases_cover_the_rest(course, words)
}

// The opposite harm: a lesson that can't have an example of its own set phrase, whatever else the
// course teaches.
pub proof fn a_phrase_is_ready_in_its_own_lesson(course: Course, words: [Word], phrase: Entry) {
  require course.entries.get(phrase.key()) == phrase and not course.is_namesake(phrase)
  require words.size > 1 and words.size == phrase.spellings.size
  require occurs(phrase.spellings, words, 0)
  require every _, other in course.entries {
    if other.spellings == phrase.spellings { other.lesson <= phrase.lesson }
  }

  claim is_ready(course, words, phrase.lesson)
}
