// What makes two written words the same word. A spelling is only ever compared, and never takes the
// place of what someone wrote.
import unicode
import unicode/forms { normalize_spec }

const glottal_stop = '\u{2BB}'

// An accent that takes up a space of its own. Text from a PDF may have "tama¯" or "tam¯a", and it's
// for the reviewer to say which vowel is long.
pub fn is_loose_mark(c: Char) -> Bool {
  if c is '¯' | '‾' | '‗' | '\u{2035}' | '\u{FE49}'..='\u{FE4C}' { return true }

  // Unicode puts "^" and the skin tones of emoji in this category too.
  c is '\u{80}'..='\u{FFFF}' and unicode.category(c) == :modifier_symbol
}

// Few keyboards have the glottal stop, so people type whatever looks like it.
pub fn is_glottal_stop(c: Char) -> Bool {
  c is '\u{2BB}' | '\u{2BC}' | '\u{2BD}' | '\'' | '\u{2018}' | '\u{2019}' | '`' | '\u{B4}'
    | '\u{201B}' | '\u{2032}' | '\u{FF07}'
}

// What a spelling keeps of a character: all but its case, and which glottal stop was typed.
spec fn kept_of(c: Char) -> [Int] {
  if unicode.is_default_ignorable_spec(Int(c)) { return [] }
  if is_glottal_stop(c) { [0x2BB] } else { utf8_chars(unicode.lower_simple_spec([Int(c)])) }
}

spec fn letters_in(written: Str) -> [Int] { written.chars.remaining().flat_map(c => kept_of(c)) }

// Capitals, invisible characters and the way that a mark was typed make no difference to a
// spelling. Whether the mark is there always does.
pub fn spelling_of(written: Str) -> Text {
  claim utf8_chars(result) == normalize_spec(:nfc, letters_in(written))

  // With no accent that's typed as a character of its own, a spelling is just its letters.
  claim if (every letter in letters_in(written) { letter < 0x300 }) {
    utf8_chars(result) == letters_in(written)
  }

  var spelling = ""
  for c in written.chars {
    invariant utf8_chars(spelling) + letters_in(_rest) == letters_in(written)
    invariant if (every letter in letters_in(written) { letter < 0x300 }) {
      every byte in spelling.bytes { byte < 0xCC }
    }

    if unicode.is_default_ignorable(c) { continue }
    letter = if is_glottal_stop(c) { glottal_stop } else { unicode.lower_char(c) }
    proof utf8_one(Int(letter))
    prove kept_of(c) == [Int(letter)]
    spelling.push_char(letter)
  }

  proof forms.form_matches_spec(:nfc, spelling)
  unicode.nfc(spelling)
}

// A glottal stop, a long mark or any other accent.
fn is_mark(c: Char) -> Bool {
  claim never panics
  claim if c is 'a'..='z' | 'A'..='Z' | '0'..='9' { not result }

  is_glottal_stop(c) or is_loose_mark(c) or unicode.mark_category(c) is not none
}

spec fn unmarked(text: Str) -> [Char] { text.chars.remaining().filter(c => not is_mark(c)) }

// A spelling with no long vowel marks or glottal stops. It finds look-alikes to offer the reviewer,
// and plays no part in placing a sentence.
pub fn bare_letters(spelling: Str) -> Text {
  claim result.chars.remaining() == unmarked(unicode.nfd(spelling))

  var letters = ""
  apart = unicode.nfd(spelling)
  for c in apart.chars {
    invariant letters.chars.remaining() + unmarked(_rest) == unmarked(apart)

    if not is_mark(c) { letters.push_char(c) }
  }

  letters
}

// A glottal stop has no capital, so "ʻAna" begins with one.
pub fn begins_with_capital(written: Str) -> Bool {
  for c in written.chars {
    if not is_mark(c) and not unicode.is_default_ignorable(c) { return unicode.is_upper(c) }
  }

  false
}

// Gives a spelling the capitals that a written word has, letter for letter.
pub fn capitalized_like(written: Str, spelling: Str) -> Text {
  claim is_recased(spelling.chars.remaining(), result.chars.remaining())

  models = written.char_list().filter(c => not is_mark(c) and not unicode.is_default_ignorable(c))
  letters = spelling.char_list()
  var recased = "", place = 0
  for letter in letters {
    is_capital =
      not is_mark(letter) and models.get(place) is some(model) and unicode.is_upper(model)
    recased.push_char(if is_capital { unicode.upper_char(letter) } else { letter })
    if not is_mark(letter) { place += 1 }
  }

  recased
}

spec fn is_recased(before: [Char], after: [Char]) -> Bool {
  after.size == before.size
    and every at, c in before { after[at] == c or after[at] == unicode.upper_char(c) }
}

// The letters with each accent set apart, so that "ā" is "a" and then a long mark.
spec fn taken_apart(letters: [Int]) -> [Int] { normalize_spec(:nfd, letters) }

// Two words have one spelling exactly if they have the same letters and marks, in the same order.
pub proof fn same_spelling_is_same_letters(a: Str, b: Str) {
  claim (spelling_of(a) == spelling_of(b))
    == (taken_apart(letters_in(a)) == taken_apart(letters_in(b)))

  // Unicode's lemma is about texts, so each word's letters are first written out as one.
  letters_are_text(a.chars.remaining())
  letters_are_text(b.chars.remaining())
  unicode.utf8_round_trips_chars(letters_in(a))
  unicode.utf8_round_trips_chars(letters_in(b))
  unicode.utf8_round_trips_text(spelling_of(a))
  unicode.utf8_round_trips_text(spelling_of(b))
  forms.same_form_iff_equivalent(
    :nfc,
    unicode.utf8_of_chars(letters_in(a)),
    unicode.utf8_of_chars(letters_in(b)),
  )
}

proof fn letters_are_text(written: [Char]) {
  claim every letter in written.flat_map(c => kept_of(c)) { unicode.is_scalar_value(letter) }

  prove every c in written {
    every letter in kept_of(c) { unicode.is_scalar_value(letter) }
  }
}

// Each way to put a mark in a word: in place of a short vowel, or as a character of its own. These
// are listed afresh, so that a slip in the code can't change them too.
pub table Mark        | plain: Char? | marked: Char {
  okina               | none         | 'ʻ'
  modifier_apostrophe | none         | 'ʼ'
  reversed_comma      | none         | 'ʽ'
  apostrophe          | none         | '\''
  opening_quote       | none         | '‘'
  closing_quote       | none         | '’'
  grave               | none         | '`'
  acute               | none         | '´'
  reversed_quote      | none         | '‛'
  prime               | none         | '′'
  wide_apostrophe     | none         | '＇'
  loose_macron        | none         | '¯'
  combining_macron    | none         | '\u{304}'
  long_a              | 'a'          | 'ā'
  long_e              | 'e'          | 'ē'
  long_i              | 'i'          | 'ī'
  long_o              | 'o'          | 'ō'
  long_u              | 'u'          | 'ū'
  capital_long_a      | 'A'          | 'Ā'
  capital_long_e      | 'E'          | 'Ē'
  capital_long_i      | 'I'          | 'Ī'
  capital_long_o      | 'O'          | 'Ō'
  capital_long_u      | 'U'          | 'Ū'
}

spec fn without(mark: Mark) -> [Char] {
  if mark.plain is some(vowel) { [vowel] } else { [] }
}

spec fn length_of(written: [Char]) -> Int { taken_apart(written.flat_map(c => kept_of(c))).size }

// The harm to rule out: "tamā" (father) passing for "tama" (boy), or "ʻai" (eat) for "ai". A long
// mark or a glottal stop makes another spelling, wherever it's put and whatever is around it.
pub proof fn a_mark_makes_another_word(a: Str, b: Str, before: [Char], mark: Mark, after: [Char]) {
  require a.chars.remaining() == before + without(mark) + after
  require b.chars.remaining() == before + [mark.marked] + after
  claim spelling_of(a) != spelling_of(b)

  same_spelling_is_same_letters(a, b)
  a_mark_adds_length(mark)
  lengths_add_up(before, without(mark))
  lengths_add_up(before + without(mark), after)
  lengths_add_up(before, [mark.marked])
  lengths_add_up(before + [mark.marked], after)
}

proof fn a_mark_adds_length(mark: Mark) {
  claim length_of([mark.marked]) == length_of(without(mark)) + 1

  prove [mark.marked].flat_map(c => kept_of(c)) == kept_of(mark.marked)

  if mark.plain is some(vowel) {
    prove without(mark).flat_map(c => kept_of(c)) == kept_of(vowel)
    prove kept_of(vowel) is [0x61 | 0x65 | 0x69 | 0x6F | 0x75] by { cases mark }
    prove kept_of(mark.marked) is [0x101 | 0x113 | 0x12B | 0x14D | 0x16B] by { cases mark }
    parts_of_letter(kept_of(vowel))
  } else {
    prove kept_of(mark.marked) is [0x2BB | 0x304 | 0xAF] by { cases mark }
  }

  parts_of_letter(kept_of(mark.marked))
}

proof fn parts_of_letter(kept: [Int]) {
  claim if kept is [0x61 | 0x65 | 0x69 | 0x6F | 0x75 | 0x2BB | 0x304 | 0xAF] {
    taken_apart(kept).size == 1
  }

  claim if kept is [0x101 | 0x113 | 0x12B | 0x14D | 0x16B] { taken_apart(kept).size == 2 }

  prove taken_apart([0x61]).size == 1 and taken_apart([0x101]).size == 2
  prove taken_apart([0x65]).size == 1 and taken_apart([0x113]).size == 2
  prove taken_apart([0x69]).size == 1 and taken_apart([0x12B]).size == 2
  prove taken_apart([0x6F]).size == 1 and taken_apart([0x14D]).size == 2
  prove taken_apart([0x75]).size == 1 and taken_apart([0x16B]).size == 2
  prove taken_apart([0x2BB]).size == 1 and taken_apart([0x304]).size == 1
  prove taken_apart([0xAF]).size == 1
}

proof fn lengths_add_up(a: [Char], b: [Char]) {
  claim length_of(a + b) == length_of(a) + length_of(b)

  sizes_add_up(a.flat_map(c => kept_of(c)), b.flat_map(c => kept_of(c)))
}

proof fn sizes_add_up(a: [Int], b: [Int]) {
  claim taken_apart(a + b).size == taken_apart(a).size + taken_apart(b).size
}
