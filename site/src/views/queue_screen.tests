import test_tabs { css, open_tab }
import ../page_helpers { go_to, open_with, queued }

with test_tabs

const pasted = """
  Le pusi, le fāle.
  Le tama. | The boy. | Mele
  Le fale maʻi. | The hospital.
  Le teine, le tamā, le fale. | The girl, the father, the house.
  Le teine.
  """

test "the first visit shows a sample queue" {
  tab = open_tab("/")
  expect tab.texts(css(".tile .waiting")).first() == "22 waiting"
  expect tab.texts(css(".tile .fill")) == ["4/4", "2/4", "2/4", "1/4", "1/4", "0/4"]
}

test "each sentence is listed with its earliest lesson or its untaught words, best first" {
  tab = open_with(pasted, [:decide(5, :accepted(1))])
  expect queued(tab)
    == ["Le teine, le tamā, le fale.", "Le fale maʻi.", "Le tama.", "Le pusi, le fāle."]
  expect tab.texts(css(".offer .badge")) == ["Lesson 2", "Lesson 3", "Lesson 1", "2 untaught"]
  expect tab.texts(css(".verdict small")) == ["10 points", "5 points", "3 points"]
  expect tab.texts(css(".offer mark")) == ["pusi", "fāle"]
  expect tab.texts(css(".tile .fill")) == ["1/10", "0/10", "0/10"]
  expect tab.attribute(css(".tile:nth-of-type(3) .bar span"), "style")?.contains("10%") == true
}

test "the queue can be narrowed by lesson, and searched" {
  tab = open_with(pasted)
  expect tab.texts(css(".tile .waiting"))
    == ["5 waiting", "1 waiting", "2 waiting", "1 waiting", "1 waiting"]
  tab.click("Show Lesson 1")
  expect queued(tab) == ["Le tama.", "Le teine."]
  tab.type("Search the queue", "mele")
  expect queued(tab) == ["Le tama."]
  tab.click("Show No lesson")
  expect queued(tab) == ["Le pusi, le fāle."]
  tab.type("Search the queue", "hospital")
  expect tab.is_visible("No waiting sentence matches.")
  tab.click("Show All")
  tab.type("Search the queue", "fale mai")
  expect queued(tab) == ["Le fale maʻi."]
}

test "a long queue shows its best rows when she comes back to it" {
  set_time_limit(120s)
  tab = open_with(List.filled_by(600, n => "Le tama. | Number {n}").join("\n") + "\nLe tamā fale.")
  go_to(tab, "Returned")
  go_to(tab, "Queue")
  expect queued(tab).first_items(2) == ["Le tamā fale.", "Le tama."]
}

test "a sentence is listed under its earliest lesson even if that's full" {
  tab = open_with("Le tama.\nLe teine.", [:set_sentences_per_lesson(1), :decide(1, :accepted(1))])
  tab.click("Show Lesson 1")
  expect queued(tab) == ["Le teine."] and tab.texts(css(".offer .badge")) == ["Lesson 1"]
  expect tab.is_visible("Accept for Lesson 2")
}
