import ./helpers { board_after }

const lists = "Lesson 1\nai, ʻai, ʻo ā mai, maʻi, ʻāiga, ʻaiga, tama, tamā"

fn suggested(sentence: Str, position: Size) -> List<Text> {
  board = board_after(sentence, [:set_word_lists(lists)])
  LookAlikes(board.course).suggest(board.cards[0], position).map(it => it.spellings.join(" "))
}

expect suggested("aiga", 0) == ["ʻāiga", "ʻaiga"]
expect suggested("Ai", 0) == ["ʻai"]
expect suggested("aia", 0) == []
expect suggested("tama¯", 0) == ["tama", "tamā"]
expect suggested("tama o a mai", 3) == ["ʻo ā mai", "maʻi"]
expect suggested("tama o a mai", 0) == ["tamā"]
expect suggested("o a mai", 1) == ["ʻo ā mai"]
expect suggested("o a", 1) == ["ā"]
expect suggested("'O ā mai", 1) == []

test "taking a suggestion touches only the words that differ" {
  board = board_after("“O  a MAI, lo'u a!”", [:set_word_lists(lists)])
  card = board.cards[0]
  phrase = LookAlikes(board.course).suggest(card, 0)[0]
  expect phrase.correction(card) == :correct(1, "“ʻO  ā MAI, lo'u a!”", "")
  expect phrase.confirmations(card)
    == [:confirm_here(1, 0, "ʻo"), :confirm_here(1, 1, "ā"), :confirm_here(1, 2, none)]
}
