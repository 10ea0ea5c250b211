import ./desk { Change }
import ./helpers { board_after, filling }

// Each place that the last sentence could take, with the gain and how each need would change.
fn outcomes(lists: Str, pasted: Str, lessons: [Int], changes: [Change] = []) -> List<Text> {
  board = board_after(pasted, filling(lists, 1, lessons) + changes)
  coverage = Coverage(board, 2)
  incoming = board.cards[board.cards.size - 1]
  places_to_swap(board, coverage).map(place => {
    effects = place.effects(coverage, incoming).map(effect => {
      ", {effect.entry.written} {effect.rise}{if effect.loses_last_example { " last" } else { "" }}"
    })

    "{place.card.sentence.samoan} gains {place.gain(coverage, incoming)}{effects.join("")}"
  })
}

const one_lesson = "Lesson 1\nle, fale, sami, vai\nNames: Sina"
const two_lessons = "Lesson 1\nle, fale, sami\nLesson 2\ntalo"

test "a gain is what the new sentence's words are spared, less what the old one's then lack" {
  expect outcomes(one_lesson, "Le fale.\nFale.\nLe sami, le vai, Sina.", [1, 1]) == [
    "Le fale. gains 3, sami -2, vai -2, fale 1",
    "Fale. gains 4, sami -2, vai -2, le -1, fale 1",
  ]
}

test "a later lesson brings words back, and a word can lose its last example" {
  lists = "{two_lessons}\nLesson 3\nvai"
  expect outcomes(lists, "Le fale.\nLe talo.\nLe vai.\nLe sami, le fale.", [1, 2, 3]) == [
    "Le fale. gains 2, sami -2",
    "Le talo. gains 5, talo 2 last, sami -4, fale -3",
    "Le vai. gains 5, vai 2 last, sami -4, fale -3",
  ]
}

test "a copy that goes takes no example with it, but its words may no longer be met again" {
  expect outcomes(two_lessons, "Le fale.\nLe fale!\nSami.", [1, 2])
    == ["Le fale. gains 2, sami -2", "Le fale! gains 0, sami -4, le 2, fale 2"]
}

test "a copy that comes is no new example, unless it replaces the only one, but brings words back" {
  expect outcomes(two_lessons, "Le fale.\nLe fale!\nle fale", [1, 2])
    == ["Le fale. gains 0", "Le fale! gains 0"]
  expect outcomes(two_lessons, "Le fale.\nTalo.\nle fale", [1, 2])
    == ["Le fale. gains 0", "Talo. gains 2, talo 2 last, le -2, fale -2"]
}

test "a need grows by one more for each example that's lacking" {
  board = board_after("Tama.\nTeine.", [:set_sentences_per_lesson(1), :decide(1, :accepted(1))])
  coverage = Coverage(board, 999)
  effects = places_to_swap(board, coverage)[0].effects(coverage, board.cards[1])
  expect effects.map(effect => effect.rise) == [999, -999]
}

test "no place is open to a swap if it's pinned, kept for what no longer fits, or in a lesson with room" {
  change = each(
    Change.pin(1, true),
    Change.set_word_lists("Lesson 1\nle, sami"),
    Change.set_sentences_per_lesson(2),
  )
  expect outcomes(one_lesson, "Le fale.\nSami.", [1], [change]) == []
}
