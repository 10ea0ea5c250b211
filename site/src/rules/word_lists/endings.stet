// Tells what can't be Samoan, whose words have no digits and end in a vowel.
import unicode
import ../pieces { pieces_of, words_of }

// Samoan words have no digits, and end in a vowel. A glottal stop is a letter, but a mark isn't.
pub fn may_be_samoan(text: Str) -> Bool {
  not text.bytes.any(byte => byte.is_digit()) and words_of(pieces_of(text)).all(word => {
    last_letter(word.spelling) is none | some('a' | 'e' | 'i' | 'o' | 'u')
  })
}

pub fn is_like_samoan(spelling: Str) -> Bool {
  not spelling.char_list().any(unicode.is_digit)
    and last_letter(spelling) is some('a' | 'e' | 'i' | 'o' | 'u')
}

fn last_letter(spelling: Str) -> Char? {
  unicode.nfd(spelling).char_list().last_where(unicode.is_letter)
}
