import ./desk { Change, Sentence }
import ./helpers { desk_after, small_course }

// Lesson 2 is full with "Le fāle.", which is confirmed and corrected, and "Le tama." is waiting.
fn desk_for_swaps(changes: [Change]) -> Desk {
  setting_up: List<Change> = [
    :set_sentences_per_lesson(1),
    :correct(1, "Le fāle.", "The house."),
    :confirm_here(1, 1, "fale"),
    :decide(1, :accepted(2)),
  ]
  desk_after("Le fālē.\nLe tama.", setting_up + changes)
}

const swap_in = Swap { incoming: 2, outgoing: 1 }

test "the sentence that's swapped out is waiting again, with its corrections and spellings" {
  before = desk_for_swaps([])
  expect desk_for_swaps([:swap(swap_in)]).sentences.values() == [
    Sentence { ..before.sentences[1], decision: :waiting },
    Sentence { ..before.sentences[2], decision: :accepted(2) },
  ]
  expect desk_for_swaps([:swap(swap_in), :swap(Swap { incoming: 1, outgoing: 2 })]) == before
}

test "a swap that's barred changes nothing" {
  bar = each(
    Change.pin(1, true),
    Change.set_sentences_per_lesson(2),
    Change.set_word_lists("{small_course}\nFood"),
    Change.set_word_lists("Lesson 1\nle, tama, fale"),
    Change.confirm_here(1, 1, none),
    Change.correct(2, "Le fale maʻi.", ""),
    Change.correct(2, "Le pusi.", ""),
    Change.decide(2, :accepted(1)),
    Change.decide(2, :returned("")),
    Change.decide(1, :waiting),
    Change.remove(1),
    Change.remove(2),
  )
  expect desk_for_swaps([bar, :swap(swap_in)]) == desk_for_swaps([bar])
}
