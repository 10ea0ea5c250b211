import test_tabs { css }
import ../page_helpers { open_with, queued }

with test_tabs

test "pasted lines are previewed, and those that she already has are left out" {
  tab = open_with("Le tama. | The boy.")
  tab.click("Add sentences")
  expect tab.is_disabled("Add 0 sentences")
  tab.paste("Sentences", "Le tama.\tThe boy.\nLe fale.\tThe house.\tPita\n\nle  TEINE\nSami\nPusi")
  tab.type("Volunteer, for lines that name nobody", "Mele")
  expect tab.texts(css(".preview li"))
    == ["Le fale. The house. from Pita", "le TEINE from Mele", "Sami from Mele", "and 1 more"]
  expect tab.is_visible("Leaving out 1 line that you already have.")
  tab.click("Add 4 sentences")
  expect tab.texts(css(".offer .badge"))
    == ["Lesson 2", "Lesson 1", "Lesson 1", "Lesson 3", "1 untaught"]
  expect tab.is_visible("From Pita") and tab.is_visible("Added 4 sentences.")
  expect tab.stored(:unsent, "desk")?.contains("le  TEINE") == true
}

test "a paste outlasts closing the dialog, until it's added" {
  tab = open_with("")
  tab.click("Paste sentences")
  tab.paste("Sentences", "Le tama.")
  tab.press("escape")
  expect queued(tab) == []
  tab.click("Add sentences")
  tab.click("Add 1 sentence")
  expect queued(tab) == ["Le tama."]
  tab.click("Add sentences")
  expect tab.value("Sentences") == ""
}

test "a line isn't added again after its English is corrected, even after a reload" {
  tab = open_with("Le fale. | The hose. | Mele")
  tab.click("Correct")
  tab.type("English", "The house.")
  tab.click("Save")
  tab.reload()
  tab.click("Add sentences")
  tab.paste("Sentences", "Le fale. | The hose. | Mele")
  expect tab.texts(css("dialog .alert")) == ["Leaving out 1 line that you already have."]
  expect tab.is_disabled("Add 0 sentences")

  tab.type("Sentences", "Le fale. | A house. | Pita")
  tab.click("Add 1 sentence")
  expect tab.texts(css(".offer .text small")) == ["The house.", "A house."]
}

test "a spreadsheet's cell of two lines is one sentence, and a row with no Samoan is left out" {
  tab = open_with("")
  tab.click("Add sentences")
  tab.paste(
    "Sentences",
    "\"Tālofa.\nFai mai Sina, \"\"Tōfā.\"\"\"\tHello\tPita\n\tHi\tMele\n\"Le fale.\"\tThe house",
  )
  expect tab.texts(css(".preview li"))
    == ["Tālofa. Fai mai Sina, \"Tōfā.\" Hello from Pita", "\"Le fale.\" The house"]
  expect tab.texts(css("dialog .alert"))
    == ["Leaving out line 3, which has no Samoan in its first cell."]
  tab.click("Add 2 sentences")
  expect queued(tab) == ["\"Le fale.\"", "Tālofa. Fai mai Sina, \"Tōfā.\""]
}

test "every line that has no Samoan is named" {
  tab = open_with("")
  tab.click("Add sentences")
  tab.paste("Sentences", "| Hello\nLe fale.\n\n\t\tMele")
  expect tab.texts(css("dialog .alert"))
    == ["Leaving out these lines, which have no Samoan in their first cell: 1, 4."]
}

test "sentences after a soft line break are added, and are the same lines with any other break" {
  lines = [
    "Le fale. | The house. | Mele",
    "Le sami. | The sea. | Mele",
    "Le vai. | The water. | Pita",
  ]
  tab = open_with("")
  tab.click("Add sentences")
  tab.paste("Sentences", lines.join("\u{2028}"))
  expect tab.texts(css(".preview li")) == [
    "Le fale. The house. from Mele",
    "Le sami. The sea. from Mele",
    "Le vai. The water. from Pita",
  ]
  tab.click("Add 3 sentences")
  expect queued(tab) == ["Le fale.", "Le sami.", "Le vai."]

  tab.click("Add sentences")
  for line_break in ["\u{B}", "\n"] {
    tab.type("Sentences", "")
    tab.paste("Sentences", lines.join(line_break))
    expect tab.texts(css("dialog .alert")) == ["Leaving out 3 lines that you already have."]
    expect tab.is_disabled("Add 0 sentences")
  }
}

test "a soft line break counts in a spreadsheet's cell, and in the numbers of lines" {
  tab = open_with("")
  tab.click("Add sentences")
  tab.paste("Sentences", "\"Le talo.\u{2028}Le iʻa.\"\tFood\tMele\u{2028}\tHi")
  expect tab.texts(css("dialog .alert"))
    == ["Leaving out line 3, which has no Samoan in its first cell."]
  tab.click("Add 1 sentence")
  expect queued(tab) == ["Le talo. Le iʻa."] and tab.is_visible("From Mele")
}
