// Cuts a sentence into its words and what lies between them, without losing a character.
import unicode
import ./spelling { is_glottal_stop, spelling_of }

// A piece that's a word has a position, which counts the words before it.
pub data Piece { text: Text, position: Size? }

// A word as it's compared with the word lists. A set phrase can't run on past a full stop.
pub data Word { spelling: Text, follows_stop: Bool = false }

// Every sentence on the page is drawn from these pieces.
pub fn pieces_of(text: Str) -> List<Piece> {
  claim result.flat_map(piece => piece.text.bytes) == text.bytes

  var pieces = List<Piece>(), word_count = 0
  var rest = text
  while not rest.is_empty() {
    (run, after) = first_run(rest)
    is_word = run.char_list().any(is_letter_or_digit)
    pieces.push(Piece { text: run, position: if is_word { word_count } else { none } })
    if is_word { word_count += 1 }
    rest = after
  }

  pieces
}

// Splits the text where it first changes from a word's characters to others, or the other way.
fn first_run(text: Str) -> (Str, Str) {
  claim result.0.bytes + result.1.bytes == text.bytes

  var rest = text
  first = rest.next_char() else return (text, "")
  unicode.split_prefix_where(text, c => can_be_in_word(c) == can_be_in_word(first))
}

// A single quotation mark can't be told from a glottal stop, so one that touches a word counts as
// part of it. At worst, the reviewer is asked about that word.
fn can_be_in_word(c: Char) -> Bool {
  unicode.is_word_char(c) or is_glottal_stop(c) or unicode.is_default_ignorable(c)
}

fn is_letter_or_digit(c: Char) -> Bool {
  unicode.is_word_char(c) and not is_glottal_stop(c) and not unicode.is_default_ignorable(c)
}

pub fn is_stop(c: Char) -> Bool { c is '.' | '?' | '!' | ';' | '…' }

pub fn words_of(pieces: [Piece]) -> List<Word> {
  var words = List<Word>(), follows_stop = false
  for piece in pieces {
    if piece.position is not none {
      words.push(Word { spelling: spelling_of(piece.text), follows_stop })
      follows_stop = false
    } else if piece.text.char_list().any(is_stop) {
      follows_stop = true
    }
  }

  words
}
