// Samoan words have no digits, and end in a vowel. The two checks of that below differ over a
// numeral such as "½" or "２", which has neither a plain digit nor a last letter. It doesn't
// suggest a heading, but nor is it fit for a set phrase.
import unicode
import ../pieces { pieces_of, words_of }

// A glottal stop is a consonant, and a long mark isn't a letter.
type Ending = vowel | consonant | no_letter

fn ending_of(spelling: Str) -> Ending {
  match unicode.nfd(spelling).char_list().last_where(unicode.is_letter) {
    some('a' | 'e' | 'i' | 'o' | 'u') => :vowel
    some(_) => :consonant
    none => :no_letter
  }
}

// Whether a text has a digit from 0 to 9, or a word that ends in a consonant.
pub fn suggests_a_heading(text: Str) -> Bool {
  text.bytes.any(byte => byte.is_digit())
    or words_of(pieces_of(text)).any(word => ending_of(word.spelling) == :consonant)
}

// Whether a word has no digit of any script, and ends in a vowel.
pub fn is_fit_for_a_phrase(spelling: Str) -> Bool {
  not spelling.char_list().any(unicode.is_digit) and ending_of(spelling) == :vowel
}
