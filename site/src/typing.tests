// What the reviewer has typed mustn't be lost by accident.
import test_tabs { BrowserTab, css, open_tab }
import ./page_helpers { go_to, open_with }

with test_tabs

const editor = "The course’s word lists"

fn click_outside_dialog(tab: BrowserTab) {
  tab.point_at(css("dialog"), -20.0, -20.0)
  tab.pointer_down()
  tab.pointer_up()
}

test "word lists that were typed just before the tab closed are there next time" {
  tab = open_with("Le tama.")
  go_to(tab, "Word lists")
  tab.type(editor, "Lesson 7\nle")
  tab.close()

  next = open_tab("/")
  go_to(next, "Word lists")
  expect next.value(editor) == "Lesson 7\nle"
}

test "a click outside the dialog doesn't lose a note" {
  tab = open_with("Le tama.")
  tab.click("Return")
  tab.type("Note for the volunteer", "Did you mean tamā?")
  click_outside_dialog(tab)
  expect tab.is_visible("Return this sentence")
  expect tab.value("Note for the volunteer") == "Did you mean tamā?"
}
