import ./pieces { pieces_of, words_of }
import ./word_lists { read_word_lists }

const lists = """
  Lesson 1
  ʻo ā mai ʻoe, le, tama, fale
  Lesson 2
  maʻi, aso, sā, mai
  Lesson 3
  tamā
  Lesson 4
  fale maʻi, aso sā
  Lesson 5
  le fale maʻi tele, maʻi suka
  """

fn reading(text: Str) -> Reading {
  read_sentence(read_word_lists(lists).course, words_of(pieces_of(text)))
}

test "the last word to be taught decides" {
  expect reading("Le tama.").earliest == 1
  expect reading("Le tamā, le aso.").earliest == 3
}

test "a set phrase holds a sentence back though its words are known" {
  expect reading("le maʻi fale").earliest == 2
  expect reading("le fale maʻi").earliest == 4
}

test "a set phrase teaches its words only as that phrase" {
  expect reading("'O ā mai 'oe?").earliest == 1
  expect reading("'O ā mai 'oe? Mai.").earliest == 2
  expect reading("ʻO le tama").untaught == [0]
}

test "a set phrase runs on past a comma, but not past a full stop" {
  expect reading("le aso, sā").earliest == 4
  expect reading("le aso. Sā").earliest == 2
}

test "set phrases that overlap all count" {
  expect reading("fale maʻi suka").earliest == 5
  expect reading("fale maʻi suka").uses.map(use => use.entry.written) == ["fale maʻi", "maʻi suka"]
}

test "a missing mark leaves a word untaught" {
  expect reading("le fāle, le sa").untaught == [1, 3]
  expect reading("le fāle, le sa").earliest is none
}

expect reading("?").earliest is none
