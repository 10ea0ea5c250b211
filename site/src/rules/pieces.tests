fn written_words(text: Str) -> List<Text> {
  pieces_of(text).filter(piece => piece.position is not none).map(piece => piece.text)
}

expect written_words("ʻO ā mai ʻoe, Sina?") == ["ʻO", "ā", "mai", "ʻoe", "Sina"]
expect written_words("“'O lo’u tama\u{304}.”") == ["'O", "lo’u", "tama\u{304}"]
expect written_words("‘Tālofa,’ 5 faʻa-Sāmoa") == ["‘Tālofa", "5", "faʻa", "Sāmoa"]
expect written_words(" ʻ … ?") == []

test "a word knows whether a stop comes before it" {
  words = words_of(pieces_of("Le aso. ’ Sā alu, sau"))
  expect words.map(word => word.spelling) == ["le", "aso", "sā", "alu", "sau"]
  expect words.map(word => word.follows_stop) == [false, false, true, false, false]
}

test "the pieces put back together are the text" (text: Text) {
  expect pieces_of(text).map(piece => piece.text).join("") == text
}
