fn written_words(text: Str) -> List<Text> {
  pieces_of(text).filter(piece => piece.position is not none).map(piece => piece.text)
}

expect written_words("ʻO ā mai ʻoe, Sina?") == ["ʻO", "ā", "mai", "ʻoe", "Sina"]
expect written_words("“'O lo’u tama\u{304}.”") == ["'O", "lo’u", "tama\u{304}"]
expect written_words("‘Tālofa,’ 5 faʻa-Sāmoa") == ["‘Tālofa", "5", "faʻa", "Sāmoa"]
expect written_words(" ʻ … ?") == []

test "a word knows whether a stop comes before it" {
  words = words_of(pieces_of("Le aso. ’ Sā alu, sau"))
  expect words.map(word => word.spelling) == ["le", "aso", "sā", "alu", "sau"]
  expect words.map(word => word.follows_stop) == [false, false, true, false, false]
}

test "only a mark that ends a sentence or a clause is a stop" {
  expect words_of(pieces_of("aso{each(".", "?", "!", ";", "…")} sā"))[1].follows_stop
  expect not words_of(pieces_of("aso{each(",", ":", "-", " —", "”")} sā"))[1].follows_stop
}

test "no punctuation but a single quotation mark joins a word" {
  for sign in "\"“”„«»()[]<>,.:;!?…-–—/\\*_&#@|~^+=\u{A0}\t".chars {
    expect written_words("{sign}ai{sign}tama{sign}") == ["ai", "tama"]
  }
}

test "an invisible character doesn't split a word, and isn't one" {
  expect written_words("ta\u{AD}ma\u{200B}\u{304} \u{FEFF} le")
    == ["ta\u{AD}ma\u{200B}\u{304}", "le"]
}

test "the pieces put back together are the text" (text: Text) {
  expect pieces_of(text).map(piece => piece.text).join("") == text
}
