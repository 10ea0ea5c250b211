import ./desk { Change }
import ./helpers { board_after, small_course }

fn earliest_lessons(pasted: Str, changes: [Change]) -> List<Int?> {
  board_after(pasted, changes).cards.map(card => card.reading.earliest)
}

test "a spelling confirmed here changes that one word, and not the text" {
  board = board_after("Le tama, le tama.\nLe tama.", [:confirm_here(1, 3, "tamā")])
  expect board.cards[0].words.map(word => word.spelling) == ["le", "tama", "le", "tamā"]
  expect board.cards[0].sentence.samoan == "Le tama, le tama."
  expect board.cards.map(card => card.reading.earliest) == [2, 1]
}

test "a spelling confirmed everywhere can complete a set phrase, and can be withdrawn" {
  pasted = "Le tama mai.\nLe fale mai."
  confirm: Change = :confirm_everywhere("mai", "maʻi")
  expect earliest_lessons(pasted, []) == [none, none]
  expect earliest_lessons(pasted, [confirm]) == [2, 3]
  expect earliest_lessons(pasted, [confirm, :confirm_everywhere("mai", none)]) == [none, none]
}

test "a spelling confirmed everywhere lapses once the course teaches it" {
  changes: List<Change> = [
    :confirm_everywhere("mai", "maʻi"),
    :set_word_lists("{small_course}\nmai"),
  ]
  expect earliest_lessons("Le tama mai.", changes) == [3]
}

test "an accepted sentence slips when a word moves later, goes, or loses its lesson" {
  lists = each("Lesson 1\nle\nLesson 2\nLesson 3\nfale", "Lesson 2\nle", "Lesson 1\nle, fale")
  var changes: List<Change> = [:decide(1, :accepted(2)), :set_word_lists(lists)]
  expect board_after("Le fale.", changes).cards[0].standing == :slipped(2)
  expect board_after("Le fale.", changes).set_for(2).is_empty()

  changes.push(:set_word_lists(small_course))
  expect board_after("Le fale.", changes).set_for(2).map(card => card.id) == [1]
}

test "a full lesson passes a sentence on to the next that has room" {
  board = board_after("Le tama.\nLe sami.\nLe teine.\nLe fale maʻi.\nLe pusi.", [
    :set_sentences_per_lesson(1), :decide(1, :accepted(1)), :decide(2, :accepted(3)),
  ])
  expect board.cards[2..].map(card => first_open_lesson(board.shelves(), card)) == [2, none, none]
}
