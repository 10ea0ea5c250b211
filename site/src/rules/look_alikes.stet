// Finds the course's words and set phrases that differ from what's written only by long vowel marks
// and glottal stops. They're only ever offered, and it's for the reviewer to say if one was meant.
import ./board { Card }
import ./course { Course, Entry }
import ./desk { Change }
import ./pieces { Word }
import ./spelling { bare_letters, capitalized_like }

// These spellings might have been meant, from the word at `start` on. For a word that's only taught
// in a set phrase, the entry is that phrase.
pub data Suggestion { start: Int, spellings: List<Text>, entry: Entry }

pub type LookAlikes { words: Map<Text, Map<Text, Entry>>, phrases: List<(List<Text>, Entry)> }
  claim is_filed_by_letters(@words)
  claim every it in @phrases { are_letters_of(it.0, it.1.spellings) }

spec fn is_filed_by_letters(words: Map<Text, Map<Text, Entry>>) -> Bool {
  every letters, alikes in words {
    every spelling, entry in alikes {
      bare_letters(spelling) == letters and entry.spellings.has(spelling)
    }
  }
}

spec fn are_letters_of(letters: [Text], spellings: [Text]) -> Bool {
  letters.size == spellings.size
    and every at, spelling in spellings { letters[at] == bare_letters(spelling) }
}

// Each suggested spelling is one of its entry's, and differs from the written word only by its
// marks.
spec fn Suggestion.looks_like(self, written: [Word]) -> Bool {
  0 <= @start and @start + @spellings.size <= written.size and every k, spelling in @spellings {
    @entry.spellings.has(spelling)
      and bare_letters(spelling) == bare_letters(written[@start + k].spelling)
      and (k == 0 or not written[@start + k].follows_stop)
  }
}

spec fn Suggestion.covers(self, position: Int) -> Bool {
  @start <= position < @start + @spellings.size
}

pub fn LookAlikes.new(course: Course) -> LookAlikes {
  // A namesake is offered through its word, and a word's own entry comes before its set phrases.
  entries = course.entries.values().filter(entry => not course.is_namesake(entry))
  longer = entries.filter(entry => entry.spellings.size > 1)
  var words = Map<Text, Map<Text, Entry>>()
  for entry in entries.filter(entry => entry.spellings.size == 1) + longer {
    for spelling in entry.spellings {
      _ = words.get_or_insert(bare_letters(spelling), Map()).get_or_insert(spelling, entry)
    }
  }

  phrases = longer.map(phrase => (phrase.spellings.map(it => bare_letters(it)), phrase))
  LookAlikes { words, phrases }
}

// What else the word at a position might be. Set phrases come first, since they're likelier, and a
// word isn't offered alone if its whole phrase is.
pub fn LookAlikes.suggest(self, card: Card, position: Size) -> List<Suggestion> {
  claim every it in result { it.covers(position) and it.looks_like(card.written) }

  letters = card.written.map(word => bare_letters(word.spelling))
  var found = List<Suggestion>()
  for (phrase_letters, entry) in @phrases {
    for start in max(position + 1 - phrase_letters.size, 0)..=position {
      if could_start_at(phrase_letters, letters, card.written, start) {
        found.push(Suggestion { start, spellings: entry.spellings, entry })
      }
    }
  }

  if @words.get(letters[position]) is some(alikes) {
    for spelling, entry in alikes {
      invariant every it in found { it.covers(position) and it.looks_like(card.written) }

      if found.any(it => it.entry == entry and it.spellings.size > 1) { continue }
      found.push(Suggestion { start: position, spellings: [spelling], entry })
    }
  }

  found.filter(it => it.differs_from(card.written) and it.differs_from(card.words))
}

// A set phrase can't run on past a full stop, so it isn't offered across one.
fn could_start_at(phrase: [Text], letters: [Text], written: [Word], start: Size) -> Bool {
  require letters.size == written.size
  claim result
    == (start + phrase.size <= written.size and every k, its in phrase {
      letters[start + k] == its and (k == 0 or not written[start + k].follows_stop)
    })

  if phrase.size > written.size - start { return false }
  for k, its in phrase {
    if letters[start + k] != its or (k > 0 and written[start + k].follows_stop) { return false }
  }

  true
}

fn Suggestion.differs_from(self, words: [Word]) -> Bool {
  not words[@start..].map(word => word.spelling).starts_with(@spellings)
}

// The entry that she'd be confirming, which a capital in the sentence may make a name.
pub fn Suggestion.meant_in(self, course: Course, card: Card) -> Entry {
  course.entry_for(@spellings, card.written[@start]) else @entry
}

// The suggested spelling of a word, if that isn't how it's written.
fn Suggestion.spelling_at(self, card: Card, position: Int) -> Text? {
  spelling = try @spellings.get(position - @start)
  if spelling == card.written[position].spelling { none } else { spelling }
}

// Has the sentence read this way, and leaves its text alone.
pub fn Suggestion.confirmations(self, card: Card) -> List<Change> {
  claim result.size == @spellings.size
  claim every k, spelling in @spellings {
    result[k] is :confirm_here(id, position, taught)
      and id == card.id
      and position == @start + k
      and (taught else card.written[position].spelling) == spelling
  }

  List.filled_by(@spellings.size, k => {
    Change.confirm_here(card.id, @start + k, @spelling_at(card, @start + k))
  })
}

// Corrects the text, and has the chosen words read as they're then written, whatever she had
// confirmed about them.
pub fn Suggestion.corrections(self, card: Card) -> List<Change> {
  claim result.size == @spellings.size + 1 and result[0] == @correction(card)
  claim every k in 0..@spellings.size {
    result[k + 1] is :confirm_here(id, position, none) and id == card.id and position == @start + k
  }

  withdrawals = List.filled_by(@spellings.size, k => Change.confirm_here(card.id, @start + k, none))
  [@correction(card)] + withdrawals
}

fn Suggestion.correction(self, card: Card) -> Change {
  claim result is :correct(id, samoan, english)
    and id == card.id
    and english == card.sentence.english
    and samoan.bytes == @corrected_pieces(card).flat_map(text => text.bytes)

  :correct(card.id, @corrected_pieces(card).join(""), card.sentence.english)
}

fn Suggestion.corrected_pieces(self, card: Card) -> List<Text> {
  // Only the chosen words change, and of those, only the ones that are spelled another way.
  claim result.size == card.pieces.size
  claim every at, piece in card.pieces {
    if piece.position is some(position)
        and @covers(position)
        and @spellings[position - @start] != card.written[position].spelling {
      result[at] == capitalized_like(piece.text, @spellings[position - @start])
    } else {
      result[at] == piece.text
    }
  }

  card.pieces.map(piece => {
    if piece.position is some(position) and @spelling_at(card, position) is some(spelling) {
      capitalized_like(piece.text, spelling)
    } else {
      piece.text
    }
  })
}
