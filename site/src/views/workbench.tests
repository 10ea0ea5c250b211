import test_tabs { css, open_tab }
import ../page_helpers { lesson_sizes, open_with, queued, save_unheard, under_review }
import ../rules/helpers { desk_after }

with test_tabs

test "a sentence shows its meanings, what decides its lesson, and what it's worth" {
  tab = open_with("Le tama, Sina, le fale maʻi, le teine, le tamā.\nLe tama.\nLe teine.", [
    :decide(2, :accepted(1)), :decide(3, :accepted(2)),
  ])
  expect tab.texts(css(".gloss"))
    == ["1 the", "1 boy", "1 name", "1 the", "3 hospital", "1 the", "1 girl", "1 the", "2 father"]
  expect tab.texts(css(".deciding")) == ["3"]
  expect tab.is_visible("Ready from Lesson 3, which teaches the set phrase fale maʻi.")
  expect tab.texts(css(".lessons button")) == ["1 too early", "2 too early", "3 10 free"]
  expect tab.is_disabled("Choose Lesson 2")
  expect tab.is_visible("Worth 10 points in Lesson 3")
  expect tab.texts(css(".points li")) == [
    "+4 tamā unused since Lesson 2",
    "+3 tama only met in Lesson 1",
    "+2 fale maʻi no examples yet",
    "+1 teine 1 of 2 examples",
  ]
}

test "accepting fills the lesson and ranks the rest again, and lasts through a reload" {
  tab = open_with("Le tama.\nTama le.\nLe teine.")
  tab.click("Accept for Lesson 1")
  expect queued(tab) == ["Le teine.", "Tama le."] and under_review(tab) == "Le teine."
  tab.reload()
  expect lesson_sizes(tab) == ["1/10", "0/10", "0/10"]
}

test "a double click accepts one sentence" {
  tab = open_with("Le tama.\nLe teine.")
  tab.double_click("Accept for Lesson 1")
  expect queued(tab) == ["Le teine."]
}

test "a later lesson that's picked for one sentence isn't kept for the next" {
  tab = open_with("Le tama.\nLe teine.")
  tab.click("Choose Lesson 3")
  expect tab.is_visible("Worth 8 points in Lesson 3")
  tab.click("Accept for Lesson 3")
  expect lesson_sizes(tab) == ["0/10", "0/10", "1/10"]
  expect tab.is_visible("Accept for Lesson 1")
}

test "she keeps her place when she works further down the queue" {
  tab = open_with("Le tamā fale.\nLe teine.\nTama.\nSina.")
  tab.click(css(".offer", showing: "Le teine."))
  tab.click("Accept for Lesson 1")
  expect under_review(tab) == "Tama."
}

test "full lessons are passed over, until there's none left" {
  tab = open_with("Le fale.\nLe tamā.\nLe maʻi.", [:set_sentences_per_lesson(1)])
  tab.click("Accept for Lesson 2")
  expect tab.texts(css(".lessons button")) == ["1 too early", "2 full", "3 1 free"]
  tab.click("Accept for Lesson 3")
  expect tab.is_disabled("Accept") and tab.is_visible("No room")
}

test "if two tabs go for a lesson's last place at once, the second is told that it's too late" {
  pasted = "Le tama.\nLe teine."
  tab = open_with(pasted, [:set_sentences_per_lesson(1)])
  others_desk = desk_after(pasted, [:set_sentences_per_lesson(1), :decide(2, :accepted(1))])
  save_unheard(tab, others_desk)
  tab.click("Accept for Lesson 1")
  expect lesson_sizes(tab) == ["1/1", "0/1", "0/1"] and queued(tab) == ["Le tama."]
  expect tab.is_visible("That wasn’t done, since another tab has just changed the course.")
  expect tab.is_disabled("Undo")
}

test "a sentence with an untaught word, or with no words, can't be accepted" {
  tab = open_with("Le pusi.\n?!")
  expect tab.is_visible("There are no words in this sentence.") and tab.is_disabled("Accept")
  tab.click(css(".offer", showing: "pusi"))
  expect tab.is_visible("Not ready for any lesson. Untaught: pusi.") and tab.is_disabled("Accept")
}

test "Undo and Redo go back and forth, but never over another tab's work" {
  tab = open_with("Le tama.\nLe teine.\nLe fale.")
  tab.click("Accept for Lesson 2")
  tab.click("Undo")
  expect queued(tab).size == 3 and tab.is_disabled("Undo")
  tab.click("Redo")
  expect lesson_sizes(tab) == ["0/10", "1/10", "0/10"]

  other = open_tab("/")
  other.click("Accept for Lesson 1")
  expect tab.is_disabled("Undo")
  tab.click("Accept for Lesson 1")
  expect lesson_sizes(other) == ["2/10", "1/10", "0/10"]
}

test "Undo doesn't erase a save that this tab hasn't heard of yet" {
  pasted = "Le tama.\nLe teine."
  tab = open_with(pasted)
  tab.click("Accept for Lesson 1")
  others_desk = desk_after(pasted, [:decide(1, :accepted(1)), :decide(2, :accepted(2))])
  save_unheard(tab, others_desk)
  tab.click("Undo")
  expect lesson_sizes(tab) == ["1/10", "1/10", "0/10"] and tab.is_disabled("Undo")
}

test "a picked lesson is dropped if a spelling then makes it too early" {
  tab = open_with("Le tama.\nTeine.", [:decide(2, :accepted(3))])
  expect tab.texts(css(".lessons button")) == ["1 10 free", "2 10 free", "3 9 free"]
  tab.click("Choose Lesson 1")
  tab.click("tama")
  tab.click("Yes, here")
  expect tab.is_visible("Accept for Lesson 2")
}

test "a sentence isn't accepted, by button or key, while its set phrase is on a left-out line" {
  lists = "Lesson 1\nle, fale, maʻi\nLesson 2\nsami = sea, fale maʻi = hospital"
  tab = open_with("Le fale maʻi.", [:set_word_lists(lists)])
  tab.press("a")
  expect lesson_sizes(tab) == ["0/10", "0/10"] and tab.count(css(".toast")) == 0
  expect tab.is_disabled("Accept for Lesson 1")
}

test "a set phrase inside a longer one holds nothing back, but one that only overlaps it does" {
  lists = "Lesson 1\nʻo ai lou igoa\nLesson 2\nʻo ai\nLesson 3\nlou igoa muamua"
  tab = open_with("ʻO ai lou igoa?\nʻO ai lou igoa? ʻO ai?\nʻO ai lou igoa muamua?", [
    :set_word_lists(lists),
  ])
  expect queued(tab) == ["ʻO ai lou igoa muamua?", "ʻO ai lou igoa? ʻO ai?", "ʻO ai lou igoa?"]
  expect tab.texts(css(".offer .verdict > *"))
    == ["Lesson 3", "6 points", "Lesson 2", "6 points", "Lesson 1", "2 points"]
}
