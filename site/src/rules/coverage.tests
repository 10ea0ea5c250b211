import ./desk { Change }
import ./helpers { board_after }

fn needs(pasted: Str, changes: [Change]) -> List<Text> {
  board = board_after(pasted, changes)
  Coverage(board, 2)
    .tallies(board)
    .map(it => "{it.entry.written} {it.met_in.size} {it.need(board).name}")
}

test "a placed sentence counts once for each entry, and a phrase doesn't count for its words" {
  pasted =
    "Le tama, le tama, Sina.\nLe tama.\nLe fale maʻi.\nLe fale maʻi!\nLe sami.\nLe teine.\nLe tamā."
  changes: List<Change> = [
    :decide(1, :accepted(1)),
    :decide(2, :accepted(1)),
    :decide(3, :accepted(3)),
    :decide(4, :accepted(3)),
    :decide(5, :accepted(1)),
    :decide(6, :accepted(2)),
    :decide(7, :returned("")),
  ]
  expect needs(pasted, changes) == [
    "tamā 0 short",
    "fale 0 short",
    "maʻi 0 short",
    "sami 0 short",
    "teine 1 short",
    "tama 2 not_met_again",
    "fale maʻi 2 covered",
    "le 5 covered",
  ]
}
