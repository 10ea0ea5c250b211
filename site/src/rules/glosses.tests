import ./helpers { board_after }

fn texts(stretches: [Stretch]) -> List<Text> {
  stretches.map(stretch => stretch.pieces.map(piece => piece.text).join(""))
}

test "a set phrase is one stretch, and punctuation stays with its word" {
  card = board_after("(Le pusi, “fale maʻi” sami pusi?)", []).cards[0]
  stretches = stretches_of(card)
  expect texts(stretches) == ["(Le ", "pusi, ", "“fale maʻi” ", "sami ", "pusi?)"]
  expect stretches.map(it => it.entries.map(entry => entry.meaning).join("+"))
    == ["the", "", "hospital", "sea", ""]
  expect untaught_words(card) == ["pusi"]
}

test "the stretches together are the sentence" (parts: List<Text>) {
  for card in board_after(parts.join(" fale maʻi "), []).cards {
    expect texts(stretches_of(card)).join("") == card.sentence.samoan
  }
}

test "what decides a sentence's lesson is listed once" {
  card = board_after("Le sami, le fale maʻi, le sami.", []).cards[0]
  expect deciding_entries(card).map(entry => entry.written) == ["sami", "fale maʻi"]
}
