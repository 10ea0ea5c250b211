// What the reviewer has typed mustn't be lost by accident.
import test_tabs { BrowserTab, css, open_tab }
import ./page_helpers { editor, go_to, open_with }

with test_tabs

fn click_outside_dialog(tab: BrowserTab) {
  tab.point_at(css("dialog"), -20.0, -20.0)
  tab.pointer_down()
  tab.pointer_up()
}

test "word lists that were typed just before the tab closed are there next time" {
  tab = open_with("Le tama.")
  go_to(tab, "Word lists")
  tab.type(editor, "Lesson 7\nle")
  tab.close()

  next = open_tab("/")
  go_to(next, "Word lists")
  expect next.value(editor) == "Lesson 7\nle"
}

test "a click outside the dialog doesn't lose a note" {
  tab = open_with("Le tama.")
  tab.click("Return")
  tab.type("Note for the volunteer", "Did you mean tamā?")
  click_outside_dialog(tab)
  expect tab.is_visible("Return this sentence")
  expect tab.value("Note for the volunteer") == "Did you mean tamā?"
}

// Each field that she writes at length in, and the control that shows it.
table Field | opener: Str     | label: Str {
  lists     | "Word lists"    | editor
  note      | "Return"        | "Note for the volunteer"
  samoan    | "Correct"       | "Samoan"
  english   | "Correct"       | "English"
  sentences | "Add sentences" | "Sentences"
}

fn Field.show(self, tab: BrowserTab) {
  if tab.count(css("dialog[open]")) > 0 { return }
  if self == :lists { go_to(tab, @opener) } else { tab.click(@opener) }
}

test "whatever she's typing, a reload keeps it or asks her first" {
  set_time_limit(180s)
  field = each(Field.all)
  tab = open_with("Le tama.")
  field.show(tab)
  tab.type(field.label, "Tālofa")
  tab.reload()
  field.show(tab)
  expect tab.value(field.label) == "Tālofa" or tab.browser_messages() == ["Leave site?"]
}

test "she isn't asked if she has typed nothing" {
  set_time_limit(180s)
  tab = open_with("Le pusi. | The cat.")
  each(Field.all).show(tab)
  tab.reload()
  expect tab.browser_messages() == []
}

test "whatever she's typing in a dialog, a click outside it loses nothing" {
  set_time_limit(180s)
  field = each(Field.all.filter(it => it != :lists))
  tab = open_with("Le tama.")
  field.show(tab)
  tab.type(field.label, "Tālofa")
  click_outside_dialog(tab)
  field.show(tab)
  expect tab.value(field.label) == "Tālofa"
}

// A phone may discard a hidden tab without running anything more.
test "the word lists are saved as soon as the tab is hidden" {
  tab = open_with("Le tama.")
  go_to(tab, "Word lists")
  tab.type(editor, "Lesson 7\nle")
  tab.hide()
  expect tab.stored(:unsent, "desk")?.contains("Lesson 7") == true
}
