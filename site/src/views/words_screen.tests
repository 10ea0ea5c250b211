import test_tabs { BrowserTab, css }
import ../page_helpers { go_to, open_with, queued, wanted }

with test_tabs

fn open_words() -> BrowserTab {
  tab = open_with(
    "Le tama, le tama.\nLe tama.\nLe teine, Sina.\nLe fale maʻi.\nLe fale.\nLe fale maʻi, sami.",
    [
      :decide(1, :accepted(1)), :decide(2, :accepted(1)), :decide(3, :accepted(2)),
      :decide(4, :accepted(3)),
    ],
  )
  go_to(tab, "Words")
  tab
}

fn column_of(tab: BrowserTab, number: Int) -> List<Text> {
  tab.texts(css("tbody tr > :nth-child({number})"))
}

test "each word shows its examples, with the most neglected first" {
  tab = open_words()
  expect tab.texts(css("tbody .samoan"))
    == ["tamā", "fale", "maʻi", "sami", "fale maʻi", "teine", "tama", "le"]
  expect column_of(tab, 3) == ["2", "2", "2", "3", "3", "1", "1", "1"]
  expect column_of(tab, 4)
    == ["0 of 2", "0 of 2", "0 of 2", "0 of 2", "1 of 2", "1 of 2", "2 of 2", "4 of 2"]
  expect tab.texts(css(".met")) == ["3", "2", "1", "1", "2", "3"]
  expect column_of(tab, 6)[5..] == ["Needs examples", "Never met again", "Covered"]
  expect column_of(tab, 7)
    == ["None", "Review 1", "None", "Review 1", "Review 1", "None", "None", "Review 2"]
  expect tab.texts(css(".stats dd")) == ["6", "1", "1"]
  expect tab.texts(css(".count")) == ["2", "4", "7"]
}

test "the list for volunteers follows the number of examples that's wanted" {
  tab = open_words()
  tab.type("Each word needs", "1")
  tab.press("enter")
  tab.click("Download what’s needed")
  tab.click("Copy for volunteers")
  expect tab.copied() == tab.downloads()[0].text()
  expect tab.copied() == """
    Words still needing examples

    Lesson 1: People
    tama = boy (1 in a later lesson)

    Lesson 2: Home
    tamā = father (1 more)
    fale = house (1 more)
    maʻi = sick (1 more)

    Lesson 3: Town
    sami = sea (1 more)

    """
}

test "a word is found without its marks, and leads to the sentences that use it" {
  tab = open_words()
  tab.type(css("input[type=search]"), "mai")
  expect tab.texts(css("tbody .samoan")) == ["maʻi", "fale maʻi"]
  tab.type(css("input[type=search]"), "")
  tab.click("Review sentences with fale")
  expect queued(tab) == ["Le fale."]
  tab.click("Show the whole queue")
  expect queued(tab).size == 2
}

test "volunteers aren't asked for examples of a list's bullets and numbers" {
  lists = "Lesson 1\n1. tālofa = hello\n2) leai = no\n• fale = house\n5 = lima"
  tab = open_with("Leai.", [:set_word_lists(lists)])
  go_to(tab, "Words")
  expect tab.texts(css("tbody .samoan")) == ["tālofa", "leai", "fale", "5"]
}

test "a sentence that's accepted twice is one example, which has been met again" {
  tab = open_with("Le fale. | The house.\nle fale! | A house.", [
    :set_word_lists("Lesson 1\nle, fale, sami\nLesson 2\ntalo"),
    :decide(1, :accepted(1)),
    :decide(2, :accepted(2)),
  ])
  go_to(tab, "Words")
  expect tab.texts(css("tbody .samoan")) == ["sami", "talo", "le", "fale"]
  expect column_of(tab, 4) == ["0 of 2", "0 of 2", "1 of 2", "1 of 2"]
  expect tab.texts(css(".met")) == ["1", "2", "1", "2"]
  tab.click("Copy for volunteers")
  expect tab.copied()?.contains("\nfale (1 more)\n") == true

  go_to(tab, "Lesson sets")
  expect tab.texts(css(".sheet .badge")) == ["1 of 10", "1 of 10"]
  expect tab.texts(css(".aside")) == ["Only example of le, fale", "Only example of le, fale"]
}

test "a set phrase gets no example from inside a longer one" {
  tab = open_with("ʻO ai lou igoa?", [:set_word_lists("Lesson 1\nʻo ai\nLesson 2\nʻo ai lou igoa")])
  expect tab.texts(css(".offer .verdict > *")) == ["Lesson 2", "2 points"]
  tab.click("Accept for Lesson 2")
  go_to(tab, "Words")
  tab.click("Copy for volunteers")
  expect tab.copied()
    == "Words still needing examples\n\nLesson 1\nʻo ai (2 more)\n\nLesson 2\nʻo ai lou igoa (1 more)\n"
}

test "a word that's spelled like a name is wanted until it has an example of its own" {
  tab = open_with("Tālofa, Manu!\nLe manu.", [
    :set_word_lists("Lesson 1\nle, tālofa\nNames: Manu\nLesson 2\nmanu = bird"),
    :set_examples_per_word(1),
  ])
  expect queued(tab) == ["Le manu.", "Tālofa, Manu!"]
  expect tab.texts(css(".offer .verdict > *")) == ["Lesson 2", "4 points", "Lesson 1", "1 point"]
  expect tab.texts(css(".gloss")) == ["1", "2 bird"]

  go_to(tab, "Words")
  tab.click("Review sentences with manu")
  expect queued(tab) == ["Le manu."]
  tab.click("Show the whole queue")

  tab.click(css(".offer", showing: "Tālofa"))
  expect tab.texts(css(".gloss")) == ["1", "1 name"]
  tab.click("Accept for Lesson 1")
  expect wanted(tab)
    == "Lesson 1\nle (1 more)\ntālofa (1 in a later lesson)\n\nLesson 2\nmanu = bird (1 more)\n"
  go_to(tab, "Queue")
  tab.click("Accept for Lesson 2")
  expect wanted(tab) == "Lesson 1\ntālofa (1 in a later lesson)\n"
}

test "a name counts from its word's lesson, and its sentence is no copy of the word's" {
  lists = each(
    "Lesson 1\nle\nmoana = ocean\nLesson 2\nNames: Moana",
    "Lesson 1\nle\nmoana = ocean\nNames: Moana\nLesson 2",
    "Lesson 1\nle\nNames: Moana\nmoana = ocean\nLesson 2",
  )
  tab = open_with("Le moana.\nLe Moana.", [:set_word_lists(lists)])
  expect queued(tab) == ["Le moana.", "Le Moana."]
  expect tab.texts(css(".offer .verdict > *")) == ["Lesson 1", "4 points", "Lesson 1", "2 points"]
  tab.click("Accept for Lesson 1")
  expect tab.texts(css(".offer .verdict > *")) == ["Lesson 1", "1 point"]

  go_to(tab, "Word lists")
  expect tab.texts(css(".entry")) == ["le", "moana", "Moana name"]
  expect tab.has_text(css(".problems li"), "“moana” is listed both as a name and as a word.")
}
