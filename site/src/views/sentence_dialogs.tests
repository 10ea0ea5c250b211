import test_tabs { css }
import ../page_helpers { go_to, open_with, queued }

with test_tabs

test "returned sentences are gathered by volunteer, as they wrote them, and can be reopened" {
  tab = open_with("Le pusi. | | Mele\nLe tama. | | Pita\nLe fāle. | | Mele", [
    :decide(2, :returned("")), :correct(3, "Le fale.", ""), :decide(3, :returned("Too easy")),
  ])
  tab.click("Return")
  expect tab.value("Note for the volunteer") == "The course doesn’t teach: pusi"
  tab.click("Return it")
  expect queued(tab) == []

  expect tab.texts(css(".count")) == ["8", "3"]
  go_to(tab, "Returned")
  expect tab.texts(css(".sheet h2")) == ["Mele", "Pita"]
  tab.click("Copy notes for Mele")
  expect tab.copied() == "Le pusi.\n→ The course doesn’t teach: pusi\n\nLe fāle.\n→ Too easy"
  tab.double_click("Reopen Le pusi.")
  go_to(tab, "Queue")
  expect queued(tab) == ["Le pusi."]
}

test "a dialog that's left half filled changes nothing, and starts afresh" {
  tab = open_with("Le tama.")
  tab.click("Return")
  tab.type("Note for the volunteer", "No")
  tab.press("escape")
  tab.click("Correct")
  tab.type("Samoan", " ")
  expect tab.is_disabled("Save")
  tab.click("Cancel")
  expect queued(tab) == ["Le tama."] and tab.is_disabled("Undo")
  tab.click("Return")
  expect tab.value("Note for the volunteer") == ""
}

test "a correction is placed afresh, and a mark goes in at the caret" {
  tab = open_with("Le tama.")
  tab.click("Correct")
  tab.type("Samoan", "Le tamā mai")
  tab.press("left")
  tab.click("Insert ʻ")
  expect tab.value("Samoan") == "Le tamā maʻi"
  tab.type("English", "The sick father")
  tab.click("Save")
  expect queued(tab) == ["Le tamā maʻi"] and tab.is_visible("Accept for Lesson 2")
  expect tab.texts(css(".english")) == ["The sick father"]
}

test "correcting only the English leaves the Samoan as it was, byte for byte" {
  samoan = "LE  tama\u{304} ma’i."
  tab = open_with("Le tama mai.", [:correct(1, samoan, "")])
  tab.click("Correct")
  tab.type("English", "The sick father.")
  tab.click("Save")
  tab.click("Accept for Lesson 2")
  go_to(tab, "Lesson sets")
  tab.click("Copy Lesson 2")
  expect tab.copied() == "Lesson 2: Home\n1. {samoan}\n   The sick father."
}

test "deleting takes one sentence, and can be undone" {
  tab = open_with("Le tama.\nLe teine.")
  tab.double_click("Delete")
  expect queued(tab) == ["Le teine."]
  tab.click("Undo")
  expect queued(tab) == ["Le tama.", "Le teine."]
}

test "a dialog closes if another tab puts a different sentence in its sentence's place" {
  tab = open_with("Le tama.")
  tab.click("Correct")
  expect tab.is_visible("Correct this sentence")
  _ = open_with("Le teine.")
  expect not tab.is_visible("Correct this sentence") and queued(tab) == ["Le teine."]
}
