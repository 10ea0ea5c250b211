// The reviewer may have the course open twice. Neither tab may undo the other's work unseen.
import json
import test_tabs { BrowserTab, css, open_tab, wait }
import ./page_helpers { go_to, open_with, queued }
import ./rules/desk { Desk }
import ./rules/helpers { desk_after, small_course }

with test_tabs

const editor = "The course’s word lists"

// A tab that the browser has frozen misses what the others save.
fn save_unheard(tab: BrowserTab, desk: Desk) {
  tab.store(:unsent, "desk", json.encode(desk), is_heard: false)
}

test "typing in a tab that's behind doesn't erase a lesson that another has added" {
  tab = open_with("Le tama.")
  go_to(tab, "Word lists")
  save_unheard(tab, desk_after("Le tama.", [:set_word_lists("{small_course}\nLesson 4\nlā")]))
  tab.type(editor, "{small_course}\nvai")
  wait(1s)
  expect tab.value(editor) == "{small_course}\nLesson 4\nlā"
}

test "Accept doesn't take a sentence that she hasn't seen" {
  tab = open_with("Le tama.")
  save_unheard(tab, desk_after("Le teine.", []))
  tab.click("Accept for Lesson 1")
  expect queued(tab) == ["Le teine."]
}

test "she's warned before a correction to the English puts back the old Samoan" {
  tab = open_with("Le tama.")
  tab.click("Correct")
  tab.type("English", "The father.")

  other = open_tab("/")
  other.click("Correct")
  other.type("Samoan", "Le tamā.")
  other.click("Save")
  expect tab.texts(css("dialog [role=alert] .samoan")) == ["Le tamā."]
  expect tab.value("English") == "The father."
}
