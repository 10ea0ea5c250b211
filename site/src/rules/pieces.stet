// Cuts a sentence into its words and what lies between them, without losing a character.
import unicode
import ./spelling { Mark, begins_with_capital, is_glottal_stop, is_loose_mark, spelling_of }

// A piece that's a word has a position, which counts the words before it.
pub data Piece { text: Text, position: Size? }

// A word as it's compared with the word lists. A set phrase can't run on past a full stop, and a
// capital tells a name from a word that's spelled like it.
pub data Word { spelling: Text, follows_stop: Bool = false, has_capital: Bool = false }

// Whether all of a text's characters can be in a word, or none can.
spec fn is_run(text: Str, in_word: Bool) -> Bool {
  every c in text.chars.remaining() { can_be_in_word(c) == in_word }
}

spec fn begins_in_word(text: Str) -> Bool {
  text.chars.remaining().first() is some(c) and can_be_in_word(c)
}

// The text is cut wherever a word's characters meet others, and nowhere else.
spec fn are_whole_runs(pieces: [Piece]) -> Bool {
  (every piece in pieces {
    piece.text.size > 0 and is_run(piece.text, begins_in_word(piece.text))
  })
    and every at in 1..pieces.size {
      begins_in_word(pieces[at].text) != begins_in_word(pieces[at - 1].text)
    }
}

spec fn words_before(pieces: [Piece], at: Int) -> Int {
  pieces[..at].count(piece => piece.position is not none)
}

// Every piece with a character that makes a word is one, and the words are numbered in order.
spec fn are_numbered(pieces: [Piece]) -> Bool {
  every at, piece in pieces {
    if (any c in piece.text.chars.remaining() { makes_a_word(c) }) {
      piece.position is some(position) and position == words_before(pieces, at)
    } else {
      piece.position is none
    }
  }
}

// Every sentence on the page is drawn from these pieces.
pub fn pieces_of(text: Str) -> List<Piece> {
  claim result.flat_map(piece => piece.text.bytes) == text.bytes
  claim are_whole_runs(result)
  claim are_numbered(result)

  var pieces = List<Piece>(), word_count = 0
  var rest = text
  while not rest.is_empty() {
    invariant are_numbered(pieces) and word_count == words_before(pieces, pieces.size)
    invariant if rest.size > 0 and pieces.last() is some(last) {
      begins_in_word(last.text) != begins_in_word(rest)
    }

    (run, after) = first_run(rest)
    is_word = run.char_list().any(makes_a_word)
    pieces.push(Piece { text: run, position: if is_word { word_count } else { none } })
    if is_word { word_count += 1 }
    rest = after
  }

  pieces
}

// Splits the text where it first changes from a word's characters to others, or the other way.
fn first_run(text: Str) -> (Text, Str) {
  claim result.0.bytes + result.1.bytes == text.bytes
  claim if text.size > 0 { result.0.size > 0 }
  claim begins_in_word(result.0) == begins_in_word(text) and is_run(result.0, begins_in_word(text))
  claim if result.1.size > 0 { begins_in_word(result.1) != begins_in_word(text) }

  var run = "", rest = text, ahead = text
  first = text.chars.first() else return ("", text)
  in_word = can_be_in_word(first)
  while ahead.next_char() is some(c) and can_be_in_word(c) == in_word {
    invariant ahead == rest and run.bytes + rest.bytes == text.bytes
    invariant run.chars.remaining() + rest.chars.remaining() == text.chars.remaining()
    invariant is_run(run, in_word)

    run.push_char(c)
    rest = ahead
  }

  (run, rest)
}

// A wrong encoding leaves this where a glottal stop or a long vowel was.
const lost_character = '\u{FFFD}'

// A single quotation mark can't be told from a glottal stop, so one that touches a word counts as
// part of it. At worst, the reviewer is asked about that word.
fn can_be_in_word(c: Char) -> Bool {
  unicode.is_word_char(c)
    or is_glottal_stop(c)
    or is_loose_mark(c)
    or c is '¼'..='¾' | '⅐'..='⅟' | '↉'
    or c == lost_character
    or unicode.is_default_ignorable(c)
}

// A mark that has drifted from its word is a word by itself, so that the reviewer is asked about
// it. One that may only be closing a quotation isn't.
fn makes_a_word(c: Char) -> Bool {
  may_be_quote = is_glottal_stop(c) and not unicode.is_letter(c)
  can_be_in_word(c) and not may_be_quote and not unicode.is_default_ignorable(c)
}

pub fn is_stop(c: Char) -> Bool { c is '.' | '?' | '!' | ';' | '…' }

// Word processors end a line with these, and a text field doesn't.
pub fn is_soft_break(c: Char) -> Bool {
  c is '\u{B}' | '\u{C}' | '\u{85}' | '\u{2028}' | '\u{2029}'
}

// Whether a stop comes between a piece and the word before it.
spec fn is_after_stop(pieces: [Piece], at: Int) -> Bool {
  any gap in 0..at {
    (any c in pieces[gap].text.chars.remaining() { is_stop(c) })
      and every between in gap..at { pieces[between].position is none }
  }
}

spec fn is_among(words: [Word], pieces: [Piece], at: Int) -> Bool {
  if pieces[at].position is not none {
    words.get(words_before(pieces, at)) is some(word)
      and word.spelling == spelling_of(pieces[at].text)
      and word.follows_stop == is_after_stop(pieces, at)
      and word.has_capital == begins_with_capital(pieces[at].text)
  }
}

pub fn words_of(pieces: [Piece]) -> List<Word> {
  // No word is skipped, added or moved.
  claim result.size == words_before(pieces, pieces.size)
  claim every at in 0..pieces.size { is_among(result, pieces, at) }

  var words = List<Word>(), follows_stop = false
  for done, piece in pieces {
    invariant follows_stop == is_after_stop(pieces, done)

    if piece.position is not none {
      has_capital = begins_with_capital(piece.text)
      words.push(Word { spelling: spelling_of(piece.text), follows_stop, has_capital })
      follows_stop = false
    } else if piece.text.char_list().any(is_stop) {
      follows_stop = true
    }
  }

  words
}

// The harm to rule out: a word that's passed over, so that nobody asks whether it has been taught.
pub proof fn no_letter_is_skipped(text: Str, letter: Char) {
  require letter is 'a'..='z' | 'A'..='Z' | '0'..='9'
    or letter is 'ā' | 'ē' | 'ī' | 'ō' | 'ū' | 'Ā' | 'Ē' | 'Ī' | 'Ō' | 'Ū'
  claim every piece in pieces_of(text) {
    if piece.text.chars.remaining().has(letter) { piece.position is not none }
  }
}

// Nor may "ʻai" or "tamā" lose its mark to the punctuation beside it.
pub proof fn no_mark_is_cut_off(text: Str, mark: Mark) {
  spec pieces = pieces_of(text)
  claim every at in 1..pieces.size {
    (before, after) = (pieces[at - 1], pieces[at])
    (if before.position is not none { not after.text.chars.remaining().has(mark.marked) })
      and if after.position is not none { not before.text.chars.remaining().has(mark.marked) }
  }

  prove can_be_in_word(mark.marked)
}

// Nor may a mark that has drifted from its word be passed over, unless it could be a quotation
// mark.
pub proof fn no_stray_mark_is_skipped(text: Str, mark: Mark) {
  require mark is :okina | :modifier_apostrophe | :reversed_comma | :loose_macron
    | :combining_macron
  claim every piece in pieces_of(text) {
    if piece.text.chars.remaining().has(mark.marked) { piece.position is not none }
  }

  prove makes_a_word(mark.marked)
}
