// Follows a sentence's words through a correction, so that what the reviewer has confirmed about
// one stays with it.
import ./pieces { pieces_of, words_of }

pub fn spellings_in(text: Str) -> List<Text> {
  words_of(pieces_of(text)).map(word => word.spelling)
}

// If a word occurs as often as it did, the first is still the first, and so on. Otherwise it's only
// known by its place, among as many words as before.
pub spec fn is_same_word(was: [Text], from: Int, now: [Text], to: Int) -> Bool {
  was.get(from) is some(word)
    and now.get(to) == word
    and if was.count_of(word) == now.count_of(word) {
      was[..from].count_of(word) == now[..to].count_of(word)
    } else {
      was.size == now.size and from == to
    }
}

// Whether each word has just the confirmation that it had before the correction, if any.
pub spec fn are_carried_over(
  was: [Text],
  before: Map<Int, Text>,
  now: [Text],
  after: Map<Int, Text>,
) -> Bool {
  (every to, taught in after {
    any from in 0..was.size {
      is_same_word(was, from, now, to) and before.get(from) == taught
    }
  })
    and every from, taught in before {
      every to in 0..now.size {
        if is_same_word(was, from, now, to) { after.get(to) == taught }
      }
    }
}
