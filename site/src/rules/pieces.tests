fn written_words(text: Str) -> List<Text> {
  pieces_of(text).filter(piece => piece.position is not none).map(piece => piece.text)
}

expect written_words("ʻO ā mai ʻoe, Sina?") == ["ʻO", "ā", "mai", "ʻoe", "Sina"]
expect written_words("“'O lo’u tama\u{304}.”") == ["'O", "lo’u", "tama\u{304}"]
expect written_words("‘Tālofa,’ 5 faʻa-Sāmoa") == ["‘Tālofa", "5", "faʻa", "Sāmoa"]
expect written_words(" ’ … ? 👍🏽") == []

test "a word knows whether a stop comes before it" {
  words = words_of(pieces_of("Le aso. ’ Sā alu, sau"))
  expect words.map(word => word.spelling) == ["le", "aso", "sā", "alu", "sau"]
  expect words.map(word => word.follows_stop) == [false, false, true, false, false]
}

test "only a mark that ends a sentence or a clause is a stop" {
  expect words_of(pieces_of("aso{each(".", "?", "!", ";", "…")} sā"))[1].follows_stop
  expect not words_of(pieces_of("aso{each(",", ":", "-", " —", "”")} sā"))[1].follows_stop
}

test "no punctuation but a single quotation mark joins a word" {
  for sign in "\"“”„«»()[]<>,.:;!?…-–—/\\*_&#@|~^+=\u{A0}\t".chars {
    expect written_words("{sign}ai{sign}tama{sign}") == ["ai", "tama"]
  }
}

test "an invisible character doesn't split a word, and isn't one" {
  expect written_words("ta\u{AD}ma\u{200B}\u{304} \u{FEFF} le")
    == ["ta\u{AD}ma\u{200B}\u{304}", "le"]
}

test "the pieces put back together are the text" (text: Text) {
  expect pieces_of(text).map(piece => piece.text).join("") == text
}

// This goes by what Unicode says that each character is a form of, and not by any list of ours.
test "no accent or fraction is passed over, in any of its forms" {
  for code in 0x80..=0xFFFF {
    sign = "{Char.of(code) else continue}"
    plain = unicode.nfkd(sign).char_list()
    is_accent = plain is [' ', second, ..] and unicode.mark_category(second) is not none
    is_fraction = plain.has('\u{2044}') and plain.size > 1
    if is_accent or is_fraction or plain is ['`'] {
      expect written_words("{sign}ai tama{sign}") == ["{sign}ai", "tama{sign}"]
    }

    if is_fraction or (is_accent and not is_glottal_stop(sign.char_list()[0])) {
      expect written_words("tama {sign}") == ["tama", sign]
    }
  }
}
