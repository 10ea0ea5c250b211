import json
import test_tabs { css, open_tab, role, wait }
import ./page_helpers { editor, go_to, lesson_sizes, open_with, queued, under_review }
import ./rules/desk { Desk }

with test_tabs

test "the keys review the queue, and a held key accepts only one sentence" {
  tab = open_with("Le tamā fale.\nLe teine.\nTama.\nSina.")
  for key in ["j", "j", "k"] { tab.press(key) }
  expect under_review(tab) == "Le teine."
  tab.key_down("a")
  tab.key_repeat("a")
  tab.key_up("a")
  expect queued(tab) == ["Le tamā fale.", "Tama.", "Sina."]
  tab.press("r")
  expect tab.value("Note for the volunteer") == ""
  tab.press("escape")
  tab.press("ctrl+z")
  expect queued(tab).size == 4
}

test "keys open the dialogs, undo and redo, and a new change leaves nothing to redo" {
  tab = open_with("Le.", [:set_word_lists("Lesson 1\nle")])
  for (key, title) in [("c", "Correct this sentence"), ("n", "Add sentences")] {
    tab.press(key)
    expect tab.texts(css("dialog h2")) == [title]
    tab.press("escape")
  }

  tab.click("Accept for Lesson 1")
  tab.press("ctrl+z")
  expect queued(tab) == ["Le."]
  tab.press("ctrl+shift+z")
  expect queued(tab) == [] and lesson_sizes(tab) == ["1/10"]
  tab.click("Undo")
  expect tab.is_enabled("Redo")
  tab.click("Delete")
  expect tab.is_disabled("Redo")
}

test "the key for Accept does nothing in a field, a dialog or another screen" {
  tab = open_with("Le tama.")
  tab.type("Search the queue", "a")
  tab.click("How it works")
  tab.press("a")
  tab.click("Close")
  go_to(tab, "Words")
  tab.press("a")
  go_to(tab, "Queue")
  expect queued(tab) == ["Le tama."]
}

test "a backup carries her work to another browser" {
  tab = open_with("Le fāle.\nLe tama.", [:confirm_here(1, 1, "fale"), :decide(1, :accepted(3))])
  tab.click("Course")
  tab.click("Save a backup")

  other = open_tab("/", browser: "laptop")
  other.add_file("backup.json", "application/json", tab.downloads()[0].body)
  other.add_file("other.json", "application/json", "\{}".bytes)
  other.click("Course")
  other.type(css("input[type=file]"), "other.json")
  expect other.is_visible("That file isn’t a backup from this page.")
  other.type(css("input[type=file]"), "backup.json")
  expect other.is_visible("Open this backup of 2 sentences?")
  other.click("Replace them")
  expect queued(other) == ["Le tama."] and lesson_sizes(other) == ["0/10", "0/10", "1/10"]
}

test "nothing is replaced if she says no" {
  tab = open_with("Le tama.")
  tab.click("Course")
  tab.click("Load the sample")
  tab.click("Cancel")
  expect queued(tab) == ["Le tama."]
}

test "she's told if what was saved can't be read" {
  tab = open_with("Le tama.")
  expect not tab.is_visible(role(:alert))
  tab.store(:unsent, "desk", "damaged")
  tab.reload()
  expect tab.has_text(role(:alert), "can’t be read")
}

test "every screen fits a phone" {
  set_time_limit(120s)
  tab = open_tab("/")
  tab.resize(360, 740)
  for screen in ["Lesson sets", "Words", "Returned", "Word lists", "Queue"] {
    go_to(tab, screen)
    expect not tab.overflows_horizontally(css("html"))
  }
}

test "random use never breaks the page" {
  set_time_limit(120s)
  open_tab("/").run_random_steps(120)
}

test "she's told if the browser has no room to save" {
  tab = open_with("Le tama.")
  tab.set_storage_full(true)
  tab.click("Accept for Lesson 1")
  expect tab.has_text(role(:alert), "save")
}

test "a save that failed isn't taken for another tab's, so she can go on and make a backup" {
  tab = open_with("Le tama.\nLe teine.")
  tab.set_storage_full(true)
  tab.press("a")
  tab.press("a")
  go_to(tab, "Word lists")
  for lists in ["Lesson 1\nle", "Lesson 1\nle, tama, teine"] {
    tab.type(editor, lists)
    wait(1s)
  }

  tab.click("Course")
  tab.click("Save a backup")
  backup = json.decode<Desk>(tab.downloads()[0].text())
  expect backup.word_lists == "Lesson 1\nle, tama, teine" and backup.places_taken(1) == 2
}

test "a lesson that she picked doesn't carry over to another course" {
  tab = open_tab("/")
  tab.click("Choose Lesson 6")
  tab.click("Course")
  tab.click("Load the sample")
  tab.click("Replace them")
  expect tab.is_visible("Accept for Lesson 5")
}
