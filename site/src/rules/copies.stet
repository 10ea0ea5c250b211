// Tells when two sentences are the same one to a learner.
import ./board { Board, Card }
import ./course { Course }
import ./pieces { Word }
import ./placement {
  Reading, Use, is_spelled, is_used, occurs, outermost_phrases_cover_the_rest, stands_alone,
}

// Copies are read as the same words, names and set phrases, in the same order.
pub spec fn are_copies(a: Card, b: Card) -> Bool {
  a.words.size == b.words.size
    and (every at, word in a.words { word.spelling == b.words[at].spelling })
    and every use: Use { a.reading.uses.has(use) == b.reading.uses.has(use) }
}

// `is_joined` says whether a set phrase joins this word to the one before.
pub data WordAsRead { spelling: Text, is_joined: Bool, begins_name: Bool }

// This is what copies have in common.
pub type Wording = List<WordAsRead>

pub fn wording_of(card: Card) -> Wording {
  List.filled_by(card.words.size, at => {
    WordAsRead {
      spelling: card.words[at].spelling,
      is_joined: card.reading.joins(at),
      begins_name: card.reading.begins_name(at),
    }
  })
}

pub proof fn copies_share_a_wording(board: Board, a: Card, b: Card) {
  require board.cards.has(a) and board.cards.has(b)
  claim (wording_of(a) == wording_of(b)) == are_copies(a, b)

  if wording_of(a) == wording_of(b) {
    joined_words_are_used_alike(board.course, a.words, a.reading, b.words, b.reading)
  }
}

// Stops change what a sentence uses only by breaking up its set phrases, and capitals only by
// making names.
proof fn joined_words_are_used_alike(
  course: Course,
  a: [Word],
  of_a: Reading,
  b: [Word],
  of_b: Reading,
) {
  require every use: Use { of_a.uses.has(use) == is_used(course, a, use) }
  require every use: Use { of_b.uses.has(use) == is_used(course, b, use) }
  require a.size == b.size and every at in 0..a.size {
    a[at].spelling == b[at].spelling
      and of_a.joins(at) == of_b.joins(at)
      and of_a.begins_name(at) == of_b.begins_name(at)
  }

  claim every use: Use { of_a.uses.has(use) == of_b.uses.has(use) }

  joins_are_in_phrases(course, a, of_a)
  joins_are_in_phrases(course, b, of_b)

  // Words that are joined have no stop between them, so a phrase in either sentence is in both.
  prove every phrase in course.phrases {
    every start in 0..a.size { occurs(phrase, a, start) == occurs(phrase, b, start) }
  }

  prove every use: Use {
    if use.start < a.size {
      is_spelled(course, use.entry.spellings, a, use.start)
        == is_spelled(course, use.entry.spellings, b, use.start)
    }
  }

  prove every use: Use { is_used(course, a, use) == is_used(course, b, use) } by {
    // Names begin in the same places, so each capital that matters is in both.
    a_capital_begins_a_name(course, a, of_a, use.entry.spellings, use.start)
    a_capital_begins_a_name(course, b, of_b, use.entry.spellings, use.start)
  }
}

proof fn joins_are_in_phrases(course: Course, words: [Word], reading: Reading) {
  require every use: Use { reading.uses.has(use) == is_used(course, words, use) }
  claim every at in 0..words.size {
    if reading.joins(at) { not words[at].follows_stop }
  }

  claim every phrase in course.phrases {
    every start in 0..words.size {
      if occurs(phrase, words, start) {
        every at in start + 1..start + phrase.size { reading.joins(at) }
      }
    }
  }

  outermost_phrases_cover_the_rest(course, words)
  prove every phrase in course.phrases {
    every start in 0..words.size {
      if stands_alone(course, phrase, words, start) {
        course.entry_for(phrase, words[start]) is some(entry)
          and reading.uses.has(Use { entry, start })
      }
    }
  }
}

proof fn a_capital_begins_a_name(
  course: Course,
  words: [Word],
  reading: Reading,
  spellings: List<Text>,
  start: Size,
) {
  require every it: Use { reading.uses.has(it) == is_used(course, words, it) }
  claim if start < words.size
      and is_spelled(course, spellings, words, start)
      and course.entry_for(spellings, words[start]) is some(entry) {
    reading.begins_name(start) == entry.is_name()
  }

  // Of two phrases that start together, one would lie inside the other.
  if start < words.size and is_spelled(course, spellings, words, start) {
    prove every other: List<Text> {
      if is_spelled(course, other, words, start) { other == spellings }
    }

    prove if course.entry_for(spellings, words[start]) is some(entry) {
      reading.uses.has(Use { entry, start })
    }
  }
}
