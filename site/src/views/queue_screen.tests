import test_tabs { css, open_tab }
import ../page_helpers { go_to, open_with, queued }

with test_tabs

const pasted = """
  Le pusi, le fāle.
  Le tama. | The boy. | Mele
  Le fale maʻi. | The hospital.
  Le teine, le tamā, le fale. | The girl, the father, the house.
  Le teine.
  """

test "the first visit shows a sample queue" {
  tab = open_tab("/")
  expect tab.texts(css(".tile .waiting")).first() == "22 waiting"
  expect tab.texts(css(".tile .fill")) == ["4/4", "2/4", "2/4", "1/4", "1/4", "0/4"]
}

test "each sentence is listed with its earliest lesson or its untaught words, best first" {
  tab = open_with(pasted, [:decide(5, :accepted(1))])
  expect queued(tab)
    == ["Le teine, le tamā, le fale.", "Le fale maʻi.", "Le tama.", "Le pusi, le fāle."]
  expect tab.texts(css(".offer .badge")) == ["Lesson 2", "Lesson 3", "Lesson 1", "2 untaught"]
  expect tab.texts(css(".verdict small")) == ["10 points", "5 points", "3 points"]
  expect tab.texts(css(".offer mark")) == ["pusi", "fāle"]
  expect tab.texts(css(".tile .fill")) == ["1/10", "0/10", "0/10"]
  expect tab.attribute(css(".tile:nth-of-type(3) .bar span"), "style")?.contains("10%") == true
}

test "the queue can be narrowed by lesson, and searched" {
  tab = open_with(pasted)
  expect tab.texts(css(".tile .waiting"))
    == ["5 waiting", "1 waiting", "2 waiting", "1 waiting", "1 waiting"]
  tab.click("Show Lesson 1")
  expect queued(tab) == ["Le tama.", "Le teine."]
  tab.type("Search the queue", "mele")
  expect queued(tab) == ["Le tama."]
  tab.click("Show No lesson")
  expect queued(tab) == ["Le pusi, le fāle."]
  tab.type("Search the queue", "hospital")
  expect tab.is_visible("No waiting sentence matches.")
  tab.click("Show All")
  tab.type("Search the queue", "fale mai")
  expect queued(tab) == ["Le fale maʻi."]
}

test "a long queue shows its best rows when she comes back to it" {
  set_time_limit(120s)
  tab = open_with(List.filled_by(600, n => "Le tama. | Number {n}").join("\n") + "\nLe tamā fale.")
  go_to(tab, "Returned")
  go_to(tab, "Queue")
  expect queued(tab).first_items(2) == ["Le tamā fale.", "Le tama."]
}

test "a sentence is listed under its earliest lesson even if that's full" {
  tab = open_with("Le tama.\nLe teine.", [:set_sentences_per_lesson(1), :decide(1, :accepted(1))])
  tab.click("Show Lesson 1")
  expect queued(tab) == ["Le teine."] and tab.texts(css(".offer .badge")) == ["Lesson 1"]
  expect tab.is_visible("Accept for Lesson 2")
}

const short_course = "Lesson 1\nle, fale, sami\nLesson 2\ntalo"

test "a copy of a sentence in a set earns nothing and says where that is, but can be accepted" {
  tab = open_with("Le fale. | The house.\nle fale! | A house.\nLe sami.", [
    :set_word_lists(short_course),
  ])
  expect tab.texts(css(".verdict small")) == ["4 points", "4 points", "4 points"]
  tab.click("Accept for Lesson 1")
  expect queued(tab) == ["Le sami.", "le fale!"]
  expect tab.texts(css(".verdict small")) == ["3 points", "0 points", "Lesson 1 has it"]

  tab.click(css(".offer", showing: "le fale!"))
  tab.click("Choose Lesson 2")
  expect tab.texts(css(".points :is(h2, p, li)")) == [
    "Worth 0 points in Lesson 2",
    "Lesson 1 already has this sentence, and a copy is no new example.",
  ]
  tab.click("Accept for Lesson 2")
  expect tab.texts(css(".tile .fill")) == ["1/10", "1/10"]
  expect tab.texts(css(".points li")) == ["+2 sami no examples yet", "+1 le 1 of 2 examples"]
}

test "the same words in another order are no copy" {
  tab = open_with("Le fale.\nFale le.", [:set_word_lists(short_course), :decide(1, :accepted(1))])
  expect queued(tab) == ["Fale le."] and tab.texts(css(".verdict small")) == ["2 points"]
}

test "a copy names the earliest lesson that has it, even if it has slipped or has no room" {
  tab = open_with("Le fale.\nLe fale!\nLe fāle.\nLe, fale.", [
    :set_sentences_per_lesson(1),
    :confirm_here(3, 1, "fale"),
    :decide(1, :accepted(3)),
    :decide(2, :accepted(2)),
    :decide(4, :accepted(1)),
  ])
  expect tab.texts(css(".verdict small"))
    == ["No longer fits", "Lesson 2 has it", "No room", "Lesson 2 has it"]
}

test "a search goes by a sentence's text as it is after a correction" {
  tab = open_with(pasted)
  tab.type("Search the queue", " boy ")
  tab.click("Correct")
  tab.type("English", "The child.")
  tab.click("Save")
  expect queued(tab) == []
  tab.type("Search the queue", "child")
  expect queued(tab) == ["Le tama."]
}
