// Follows a sentence's words through a correction, so that what the reviewer has confirmed about
// one stays with it.
import ./pieces { pieces_of, words_of }

pub fn spellings_in(text: Str) -> List<Text> {
  words_of(pieces_of(text)).map(word => word.spelling)
}

// If a word occurs as often as it did, the first is still the first, and so on. Otherwise it's only
// known by its position, among as many words as before.
pub spec fn is_same_word(was: [Text], from: Int, now: [Text], to: Int) -> Bool {
  was.get(from) is some(word)
    and now.get(to) == word
    and if was.count_of(word) == now.count_of(word) {
      was[..from].count_of(word) == now[..to].count_of(word)
    } else {
      was.size == now.size and from == to
    }
}

// Whether each word has just the confirmation that it had before the correction, if any.
pub spec fn are_carried_over(
  was: [Text],
  before: Map<Int, Text>,
  now: [Text],
  after: Map<Int, Text>,
) -> Bool {
  (every to, taught in after {
    any from in 0..was.size {
      is_same_word(was, from, now, to) and before.get(from) == taught
    }
  })
    and every from, taught in before {
      every to in 0..now.size {
        if is_same_word(was, from, now, to) { after.get(to) == taught }
      }
    }
}

pub fn carried_over(was: [Text], confirmed: Map<Int, Text>, now: [Text]) -> Map<Int, Text> {
  claim are_carried_over(was, confirmed, now, result)

  var kept = Map<Int, Text>()
  for from, taught in confirmed {
    invariant every to, it in kept {
      any at in 0..was.size { is_same_word(was, at, now, to) and confirmed.get(at) == it }
    }

    invariant every at, it in confirmed {
      _rest.has(at) or every to in 0..now.size {
        if is_same_word(was, at, now, to) { kept.get(to) == it }
      }
    }

    to = position_after(was, from, now) else continue

    // No two words end up in one position, since each can be followed back from there.
    prove every at in 0..was.size {
      if is_same_word(was, at, now, to) { position_after(now, to, was) == at }
    }

    kept[to] = taught
  }

  kept
}

// The words that she has to be told about: each is still there, but has lost a confirmation.
pub fn unconfirmed_words(was: [Text], confirmed: Map<Int, Text>, now: [Text]) -> List<Text> {
  claim every word: Text {
    result.has(word)
      == (now.has(word) and any from in 0..was.size {
        was[from] == word
          and confirmed.has(from)
          and not any to in 0..now.size { is_same_word(was, from, now, to) }
      })
  }

  var words = List<Text>()
  for from, word in was {
    is_dropped = confirmed.has(from) and position_after(was, from, now) is none
    if is_dropped and now.has(word) and not words.has(word) { words.push(word) }
  }

  words
}

fn position_after(was: [Text], from: Int, now: [Text]) -> Int? {
  claim every to: Int { (result == to) == is_same_word(was, from, now, to) }

  word = try was.get(from)
  positions = positions_of(now, word)
  if positions.size == was.count(it => it == word) {
    return positions[was[..from].count(it => it == word)]
  }

  if was.size == now.size and now[from] == word { from } else { none }
}

fn positions_of(words: [Text], word: Text) -> List<Int> {
  claim result.size == words.count_of(word)
  claim every k, at in result { words.get(at) == word and words[..at].count_of(word) == k }
  claim every at, it in words {
    if it == word { result.get(words[..at].count_of(word)) == at }
  }

  var positions = List<Int>()
  for at, it in words {
    if it == word { positions.push(at) }
  }

  positions
}

// The harm to rule out: a word that she confirmed is read another way, and she isn't told.
pub proof fn no_confirmation_goes_untold(was: [Text], confirmed: Map<Int, Text>, now: [Text]) {
  spec kept = carried_over(was, confirmed, now)
  claim every from, word in was {
    if confirmed.get(from) is some(taught) and now.has(word) {
      unconfirmed_words(was, confirmed, now).has(word)
        or any to, it in now { it == word and kept.get(to) == taught }
    }
  }

  // Nor may a change of capitals or punctuation cost her one.
  claim if now == was {
    every at, taught in confirmed {
      if 0 <= at < was.size { kept.get(at) == taught }
    }
  }
}
