import test_tabs { css, open_tab, wait }
import ../page_helpers { go_to, open_with, pinned, queued, retype_lists }
import ../rules/desk { Change }

with test_tabs

const pasted = """
  Le tama. | The boy.
  Le  Fāle ma'i!
  Le teine, le tama. | The girl, the boy.
  Le sami. | This slipped.
  Le tamā. | This is waiting.
  """

const changes: List<Change> = [
  :confirm_here(2, 1, "fale"),
  :decide(1, :accepted(1)),
  :decide(2, :accepted(3)),
  :decide(3, :accepted(1)),
  :decide(4, :accepted(2)),
]

test "the sets show, copy and download the supported sentences, as they're written" {
  tab = open_with(pasted, changes)
  go_to(tab, "Lesson sets")
  expect tab.texts(css(".count")) == ["2", "3", "7"]
  expect tab.texts(css(".sheet .badge")) == ["2 of 10", "0 of 10", "1 of 10"]
  expect tab.texts(css(".sheet .samoan")) == ["Le tama.", "Le teine, le tama.", "Le Fāle ma'i!"]
  expect tab.texts(css(".aside")) == [
    "Only example of teine",
    "Written Fāle, where the course has fale",
    "Only example of fale maʻi",
  ]
  tab.click("Copy Lesson 3")
  expect tab.copied() == "Lesson 3: Town\n1. Le  Fāle ma'i!"
  tab.click("Download all")
  expect tab.downloads()[0].text() == """
    Lesson 1: People
    1. Le tama.
       The boy.
    2. Le teine, le tama.
       The girl, the boy.

    Lesson 2: Home
    (No sentences yet)

    Lesson 3: Town
    1. Le  Fāle ma'i!

    """
}

test "making lessons smaller loses nothing, and she chooses what to take out" {
  tab = open_with(pasted, changes)
  go_to(tab, "Lesson sets")
  for refused in ["0", "", "2.5"] {
    tab.type("Each lesson holds", refused)
    tab.press("enter")
    expect tab.texts(css(".sheet .badge")).first() == "2 of 10"
  }

  tab.type("Each lesson holds", "1")
  tab.press("enter")
  expect tab.texts(css(".sheet .badge")) == ["2 of 1, 1 too many", "0 of 1", "1 of 1"]
  tab.click("Take out Le tama.")
  expect tab.texts(css(".sheet .badge")).first() == "1 of 1"
  go_to(tab, "Queue")
  expect queued(tab).has("Le tama.")
}

test "a place that's kept for a sentence is shown, and is freed when she moves that sentence" {
  tab = open_with("Le sami.\nLe fale.", [:set_sentences_per_lesson(1), :decide(1, :accepted(2))])
  go_to(tab, "Lesson sets")
  expect tab.texts(css(".kept")) == ["1 place is kept for what’s back in the queue."]
  go_to(tab, "Queue")
  tab.click(css(".offer", showing: "Le fale."))
  expect tab.texts(css(".lessons button")) == ["1 too early", "2 full", "3 1 free"]
  tab.click(css(".offer", showing: "Le sami."))
  tab.click("Accept for Lesson 3")
  expect tab.texts(css(".lessons button")) == ["1 too early", "2 1 free", "3 full"]
  go_to(tab, "Lesson sets")
  expect tab.texts(css(".kept")) == []
}

test "Undo goes back 100 steps" {
  set_time_limit(240s)
  tab = open_with("")
  go_to(tab, "Lesson sets")
  for capacity in 11..=111 {
    tab.type("Each lesson holds", "{capacity}")
    tab.press("enter")
  }

  for _ in 0..100 { tab.click("Undo") }
  expect tab.texts(css(".sheet .badge")).first() == "0 of 11" and tab.is_disabled("Undo")
}

test "learners get the reviewer's correction" {
  tab = open_with("Le fāle.", [:correct(1, "Le fale.", ""), :decide(1, :accepted(2))])
  go_to(tab, "Lesson sets")
  tab.click("Copy Lesson 2")
  expect tab.copied() == "Lesson 2: Home\n1. Le fale."
}

test "she pins and unpins a sentence or a whole set, each as one step of Undo" {
  tab = open_with(pasted, changes)
  go_to(tab, "Lesson sets")
  expect pinned(tab) == [] and tab.is_disabled("Unpin all of Lesson 1")
  tab.click("Pin all of Lesson 1")
  expect pinned(tab) == ["Le tama.", "Le teine, le tama."]
  expect tab.texts(css(".pins small")) == ["2 pinned", "0 pinned"]
  tab.click("Undo")
  expect pinned(tab) == [] and tab.is_disabled("Undo")

  tab.click("Redo")
  tab.click("Pin Le tama.")
  tab.click(css("[aria-label*='Pin Le  Fāle']"))
  expect pinned(tab) == ["Le teine, le tama.", "Le Fāle ma'i!"]
  tab.click("Unpin all of Lesson 1")
  expect pinned(tab) == ["Le Fāle ma'i!"]
}

test "pins are saved, in backups too, and aren't printed, copied or downloaded" {
  tab = open_with(pasted, changes)
  go_to(tab, "Lesson sets")
  tab.click("Download all")
  tab.set_printing(true)
  printed = tab.screen()
  tab.set_printing(false)

  tab.click("Pin Le tama.")
  tab.reload()
  go_to(tab, "Lesson sets")
  expect pinned(tab) == ["Le tama."]
  tab.click("Copy Lesson 1")
  expect tab.copied()
    == "Lesson 1: People\n1. Le tama.\n   The boy.\n2. Le teine, le tama.\n   The girl, the boy."
  tab.click("Download all")
  expect tab.downloads()[1].text() == tab.downloads()[0].text()
  wait(10s)
  tab.set_printing(true)
  expect tab.screen() == printed and not tab.is_visible("Pin Le tama.")
  tab.set_printing(false)

  tab.click("Course")
  tab.click("Save a backup")
  other = open_tab("/", browser: "laptop")
  other.add_file("backup.json", "application/json", tab.downloads()[2].body)
  other.click("Course")
  other.type(css("input[type=file]"), "backup.json")
  other.click("Replace them")
  go_to(other, "Lesson sets")
  expect pinned(other) == ["Le tama."]
}

test "once no word is wanted a sentence earns nothing, and two that no longer fit are counted" {
  tab = open_with("Le fale.\nFale le.", [
    :set_word_lists("Lesson 1\nle, fale"), :set_examples_per_word(1),
  ])
  tab.click("Accept for Lesson 1")
  expect tab.is_visible("Worth 0 points in Lesson 1")
  expect tab.is_visible("Its words already have the examples that they need.")
  go_to(tab, "Words")
  expect tab.is_disabled("Copy for volunteers") and tab.is_disabled("Download what’s needed")

  go_to(tab, "Queue")
  tab.click("Accept for Lesson 1")
  retype_lists(tab, "Lesson 1\nle")
  go_to(tab, "Lesson sets")
  expect tab.texts(css(".slipped, .sheet .badge, .kept")) == [
    "2 accepted sentences no longer fit their lessons, and are back at the top of the queue.",
    "0 of 10",
    "2 places are kept for what’s back in the queue.",
  ]
}
