import ./desk { Change }
import ./helpers { board_after }

fn order(pasted: Str, changes: [Change]) -> List<Text> {
  board = board_after(pasted, changes)
  rank(board, Coverage(board, 2)).map(it => "{it.id} {it.group.name} {it.points}")
}

test "accepting a sentence lowers the others that share its words" {
  pasted = "Le tama, Sina.\nLe tama.\nLe teine, le teine."
  expect order(pasted, []) == ["2 ready 4", "1 ready 4", "3 ready 4"]
  expect order(pasted, [:decide(2, :accepted(1))]) == ["3 ready 3", "1 ready 2"]
}

test "bringing a word back in a later lesson earns extra, but only the first time" {
  pasted = "Tama fale.\nTamā fale.\nTama maʻi."
  expect order(pasted, []) == ["1 ready 6", "3 ready 6", "2 ready 4"]
  expect order(pasted, [:decide(3, :accepted(2))]) == ["2 ready 4", "1 ready 3"]
}

test "what has slipped comes first, and what can't be placed comes last" {
  pasted = "Pusi maile.\nLe pusi.\nLe sami.\nSina.\nLe fale.\nSami.\nTama.\n?\nSami!"
  changes: List<Change> = [
    :set_sentences_per_lesson(1),
    :decide(5, :accepted(1)),
    :decide(6, :accepted(3)),
    :decide(7, :returned("")),
  ]
  expect order(pasted, changes) == [
    "5 slipped 6", "4 ready 0", "3 swap 0", "9 no_room 0", "8 untaught 0", "2 untaught 0",
    "1 untaught 0",
  ]
}

test "swaps come between what's ready and what has no room, by gain and then the shorter first" {
  pasted = "Maʻi.\nPusi.\nFale maʻi.\nSina, sami, le.\nSami le.\nLe tama, sami.\nSina."
  board = board_after(pasted, [:set_sentences_per_lesson(1), :decide(1, :accepted(3))])
  expect rank(board, Coverage(board, 2)).map(it => "{it.id} {it.group.name} {it.swap?.gain else 0}")
    == ["7 ready 0", "6 swap 6", "5 swap 2", "4 swap 2", "3 no_room 0", "2 untaught 0"]
}
