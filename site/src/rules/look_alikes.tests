import ./helpers { board_after }

const lists = "Lesson 1\nai, ʻai, ʻo ā mai, maʻi, ʻāiga, ʻaiga, tama, tamā"

fn suggested(sentence: Str, position: Size) -> List<Text> {
  board = board_after(sentence, [:set_word_lists(lists)])
  LookAlikes(board.course).suggest(board.cards[0], position).map(it => it.spellings.join(" "))
}

expect suggested("aiga", 0) == ["ʻāiga", "ʻaiga"]
expect suggested("Ai", 0) == ["ʻai"]
expect suggested("aia", 0) == []
expect suggested("tama¯", 0) == ["tama", "tamā"]
expect suggested("tama o a mai", 3) == ["ʻo ā mai", "maʻi"]
expect suggested("tama o a mai", 0) == ["tamā"]
expect suggested("o a mai", 1) == ["ʻo ā mai"]
expect suggested("o a", 1) == ["ā"]
expect suggested("'O ā mai", 1) == []

test "a set phrase isn't offered across a full stop, where it couldn't be read" {
  expect suggested("O a, mai", 2) == ["ʻo ā mai", "maʻi"]
  expect suggested("O a. Mai", 2) == ["maʻi"]
}

test "names are offered in the order of the lists, and once if they're spelled like a word" {
  named = "Lesson 1\nNames: Māna, Manā\nmānā, māna"
  board = board_after("mana", [:set_word_lists(named)])
  expect LookAlikes(board.course).suggest(board.cards[0], 0).map(it => it.entry.written)
    == ["Manā", "mānā", "māna"]
}

test "a correction keeps the capitals that were written" {
  board = board_after("AIGA!", [:set_word_lists(lists)])
  card = board.cards[0]
  expect LookAlikes(board.course).suggest(card, 0)[0].correction(card) == :correct(1, "ʻĀIGA!", "")
}

test "taking a suggestion touches only the words that differ" {
  board = board_after("“O  a MAI, lo'u a!”", [:set_word_lists(lists)])
  card = board.cards[0]
  phrase = LookAlikes(board.course).suggest(card, 0)[0]
  expect phrase.correction(card) == :correct(1, "“ʻO  ā MAI, lo'u a!”", "")
  expect phrase.confirmations(card)
    == [:confirm_here(1, 0, "ʻo"), :confirm_here(1, 1, "ā"), :confirm_here(1, 2, none)]
}

// Each word as a volunteer might type it, and as it's typed once it has the marks of "ʻo ā mai".
table Token | typed: Str | in_phrase: Str {
  o         | "O"        | "ʻO"
  marked_o  | "'o"       | "'o"
  a         | "a"        | "ā"
  marked_a  | "A\u{304}" | "A\u{304}"
  mai       | "MA’I"     | "MAI"
  tama      | "Tama"     | ""
}

table Gap | text: Str | is_stop: Bool {
  space   | " "       | false
  comma   | ",  “"    | false
  stop    | "?” "     | true
}

type Tokens = List<(Gap, Token)> where it.size <= 2
type Position = Int where 0 <= it <= 6

fn text_of(tokens: [(Gap, Token)]) -> Text {
  tokens.map(((gap, token)) => "{gap.text}{token.typed}").join("")
}

test "a phrase is offered wherever it could be, and confirming it reads as correcting it does" (
  before: Tokens,
  middle: (Gap, Gap, Gap),
  is_marked: (Bool, Bool),
  after: Tokens,
  confirmed_before: List<Position>,
) {
  phrase = [
    (middle.0, if is_marked.0 { Token.marked_o } else { Token.o }),
    (middle.1, if is_marked.1 { Token.marked_a } else { Token.a }),
    (middle.2, Token.mai),
  ]
  pasted = "({text_of(before)}{text_of(phrase)}{text_of(after)})"
  earlier =
    [Change.set_word_lists(lists)] + confirmed_before.map(at => Change.confirm_here(1, at, "tamā"))
  board = board_after(pasted, earlier)
  card = board.cards[0]
  offered =
    LookAlikes(board.course).suggest(card, before.size + 1).filter(it => it.spellings.size == 3)
  expect offered.size == if middle.1.is_stop or middle.2.is_stop { 0 } else { 1 }

  for suggestion in offered {
    mended = phrase.map(((gap, token)) => "{gap.text}{token.in_phrase}").join("")
    corrected = board_after(pasted, earlier + suggestion.corrections(card)).cards[0]
    expect corrected.sentence.samoan == "({text_of(before)}{mended}{text_of(after)})"

    confirmed = board_after(pasted, earlier + suggestion.confirmations(card)).cards[0]
    expect confirmed.sentence.samoan == pasted and confirmed.words == corrected.words
  }
}
