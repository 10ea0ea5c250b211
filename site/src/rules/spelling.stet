// What makes two written words the same word. A spelling is only ever compared, and never takes the
// place of what someone wrote.
import unicode

const glottal_stop = '\u{2BB}'

// Few keyboards have the glottal stop, so people type whatever looks like it.
pub fn is_glottal_stop(c: Char) -> Bool {
  c is '\u{2BB}' | '\u{2BC}' | '\u{2BD}' | '\'' | '\u{2018}' | '\u{2019}' | '`' | '\u{B4}'
}

// Capitals, invisible characters and the way that a mark was typed make no difference to a
// spelling. Whether the mark is there always does.
pub fn spelling_of(written: Str) -> Text {
  var spelling = ""
  for c in written.chars {
    if unicode.is_default_ignorable(c) { continue }
    spelling.push_char(if is_glottal_stop(c) { glottal_stop } else { unicode.lower_char(c) })
  }

  unicode.nfc(spelling)
}

// A spelling with no long vowel marks or glottal stops. It finds look-alikes to offer the reviewer,
// and plays no part in placing a sentence.
pub fn bare_letters(spelling: Str) -> Text {
  var letters = ""
  for c in unicode.nfd(spelling).chars {
    if not is_glottal_stop(c) and unicode.mark_category(c) is none { letters.push_char(c) }
  }

  letters
}

// Gives a spelling the capital that a written word has, which may come after a glottal stop.
pub fn capitalized_like(written: Str, spelling: Str) -> Text {
  first = written.char_list().first_where(c => not is_glottal_stop(c)) else return spelling
  if not unicode.is_upper(first) { return spelling }

  var letters = spelling.char_list()
  if letters.find_where(c => not is_glottal_stop(c)) is some(at) {
    letters[at] = unicode.upper_char(letters[at])
  }

  letters.map(c => "{c}").join("")
}
