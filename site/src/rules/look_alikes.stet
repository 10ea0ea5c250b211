// Finds the course's words and set phrases that differ from what's written only by long vowel marks
// and glottal stops. They're only ever offered, and it's for the reviewer to say if one was meant.
import ./board { Card }
import ./course { Course, Entry }
import ./desk { Change }
import ./pieces { Word }
import ./spelling { bare_letters, capitalized_like }

// These spellings might have been meant, from the word at `start` on. For a word that's only taught
// in a set phrase, the entry is that phrase.
pub data Suggestion { start: Int, spellings: List<Text>, entry: Entry }

pub type LookAlikes { words: Map<Text, Map<Text, Entry>>, phrases: List<(List<Text>, Entry)> }

pub fn LookAlikes.new(course: Course) -> LookAlikes {
  var words = Map<Text, Map<Text, Entry>>()
  for entry in course.words.values() + course.phrases {
    for spelling in entry.spellings {
      _ = words.get_or_insert(bare_letters(spelling), Map()).get_or_insert(spelling, entry)
    }
  }

  phrases = course.phrases.map(phrase => (phrase.spellings.map(it => bare_letters(it)), phrase))
  LookAlikes { words, phrases }
}

// What else the word at a position might be. Set phrases come first, since they're likelier, and a
// word isn't offered alone if its whole phrase is.
pub fn LookAlikes.suggest(self, card: Card, position: Size) -> List<Suggestion> {
  letters = card.written.map(word => bare_letters(word.spelling))
  var found = List<Suggestion>()
  for (phrase_letters, entry) in @phrases {
    for start in max(position + 1 - phrase_letters.size, 0)..=position {
      if letters[start..].starts_with(phrase_letters) {
        found.push(Suggestion { start, spellings: entry.spellings, entry })
      }
    }
  }

  if @words.get(letters[position]) is some(alikes) {
    for spelling, entry in alikes {
      if found.any(it => it.entry == entry and it.spellings.size > 1) { continue }
      found.push(Suggestion { start: position, spellings: [spelling], entry })
    }
  }

  found.filter(it => it.differs_from(card.written) and it.differs_from(card.words))
}

fn Suggestion.differs_from(self, words: [Word]) -> Bool {
  not words[@start..].map(word => word.spelling).starts_with(@spellings)
}

// The suggested spelling of a word, if that isn't how it's written.
fn Suggestion.spelling_at(self, card: Card, position: Int) -> Text? {
  spelling = try @spellings.get(position - @start)
  if spelling == card.written[position].spelling { none } else { spelling }
}

// Has the sentence read this way, and leaves its text alone.
pub fn Suggestion.confirmations(self, card: Card) -> List<Change> {
  List.filled_by(@spellings.size, k => {
    Change.confirm_here(card.id, @start + k, @spelling_at(card, @start + k))
  })
}

pub fn Suggestion.correction(self, card: Card) -> Change {
  texts = card.pieces.map(piece => {
    if piece.position is some(position) and @spelling_at(card, position) is some(spelling) {
      capitalized_like(piece.text, spelling)
    } else {
      piece.text
    }
  })

  :correct(card.id, texts.join(""), card.sentence.english)
}
