import test_tabs { BrowserTab, css }
import ../page_helpers { go_to, open_with, queued }

with test_tabs

test "returned sentences are gathered by volunteer, as they wrote them, and can be reopened" {
  tab = open_with("Le pusi. | | Mele\nLe tama. | | Pita\nLe fāle. | | Mele", [
    :decide(2, :returned("")), :correct(3, "Le fale.", ""), :decide(3, :returned("Too easy")),
  ])
  tab.click("Return")
  expect tab.value("Note for the volunteer") == "The course doesn’t teach: pusi"
  tab.click("Return it")
  expect queued(tab) == []

  expect tab.texts(css(".count")) == ["8", "3"]
  go_to(tab, "Returned")
  expect tab.texts(css(".sheet h2")) == ["Mele", "Pita"]
  tab.click("Copy notes for Mele")
  expect tab.copied() == "Le pusi.\n→ The course doesn’t teach: pusi\n\nLe fāle.\n→ Too easy"
  tab.double_click("Reopen Le pusi.")
  go_to(tab, "Queue")
  expect queued(tab) == ["Le pusi."]
}

test "a dialog that's left half filled changes nothing, and starts afresh" {
  tab = open_with("Le tama.")
  tab.click("Return")
  tab.type("Note for the volunteer", "No")
  tab.press("escape")
  tab.click("Correct")
  tab.type("Samoan", " ")
  expect tab.is_disabled("Save")
  tab.click("Cancel")
  expect queued(tab) == ["Le tama."] and tab.is_disabled("Undo")
  tab.click("Return")
  expect tab.value("Note for the volunteer") == ""
}

test "a correction is placed afresh, and a mark goes in at the caret" {
  tab = open_with("Le tama.")
  tab.click("Correct")
  tab.type("Samoan", "Le tamā mai")
  tab.press("left")
  tab.click("Insert ʻ")
  expect tab.value("Samoan") == "Le tamā maʻi"
  tab.type("English", "The sick father")
  tab.click("Save")
  expect queued(tab) == ["Le tamā maʻi"] and tab.is_visible("Accept for Lesson 2")
  expect tab.texts(css(".english")) == ["The sick father"]
}

test "correcting only the English leaves the Samoan as it was, byte for byte" {
  samoan = "LE  tama\u{304} ma’i."
  tab = open_with("Le tama mai.", [:correct(1, samoan, "")])
  tab.click("Correct")
  tab.type("English", "The sick father.")
  tab.click("Save")
  tab.click("Accept for Lesson 2")
  go_to(tab, "Lesson sets")
  tab.click("Copy Lesson 2")
  expect tab.copied() == "Lesson 2: Home\n1. {samoan}\n   The sick father."
}

test "deleting takes one sentence, and can be undone" {
  tab = open_with("Le tama.\nLe teine.")
  tab.double_click("Delete")
  expect queued(tab) == ["Le teine."]
  tab.click("Undo")
  expect queued(tab) == ["Le tama.", "Le teine."]
}

test "a dialog closes if another tab puts a different sentence in its sentence's place" {
  tab = open_with("Le tama.")
  tab.click("Correct")
  expect tab.is_visible("Correct this sentence")
  _ = open_with("Le teine.")
  expect not tab.is_visible("Correct this sentence") and queued(tab) == ["Le teine."]
}

const boy_and_father = "Lesson 1\nle, ma, sau, lenei, tama, teine\nLesson 2\ntamā"

fn correct_to(tab: BrowserTab, samoan: Str) {
  tab.click("Correct")
  tab.type("Samoan", samoan)
  tab.click("Save")
}

// The open sentence's words that are read as another, counted from 1.
fn read_as_father(tab: BrowserTab) -> List<Int> {
  [1, 2, 3, 4, 5, 6].filter(number => {
    tab.texts(css(".stretch:nth-child({number}) .read-as")) == ["read as tamā"]
  })
}

fn messages(tab: BrowserTab) -> List<Text> {
  tab.texts(css(".toast")).map(it => it.replace(" ×", ""))
}

test "a confirmed spelling stays with its word when the rest of the sentence is corrected" {
  tab = open_with("Le tama lenei.", [:set_word_lists(boy_and_father)])
  tab.click("tama")
  tab.click("Yes, here")
  for samoan in ["Le tama.", "Sau, tama.", "Sau! Tama."] {
    correct_to(tab, samoan)
    expect queued(tab) == [samoan] and messages(tab) == []
    expect read_as_father(tab) == [2] and tab.is_visible("Ready from Lesson 2")
    tab.reload()
    expect read_as_father(tab) == [2] and tab.is_visible("Ready from Lesson 2")
  }
}

test "she's told when a correction drops a confirmation, and one Undo brings both back" {
  tab = open_with("Le tama ma le tama.", [
    :set_word_lists(boy_and_father),
    :confirm_here(1, 4, "tamā"),
  ])
  for samoan in ["Sau, le tama ma le tama.", "Sau, le teine ma le tama."] {
    correct_to(tab, samoan)
    expect read_as_father(tab) == [6] and tab.is_visible("Ready from Lesson 2")
    expect messages(tab) == []
  }

  correct_to(tab, "Le tama ma le tama.")
  expect read_as_father(tab) == [] and tab.is_visible("Ready from Lesson 1")
  expect messages(tab)
    == ["Your confirmation of “tama” was dropped. Select the word to confirm it again."]
  tab.click("Undo")
  expect queued(tab) == ["Sau, le teine ma le tama."] and read_as_father(tab) == [6]
}

test "one message names each word that loses a confirmation, but none that she took out" {
  tab = open_with("Tama, tama, le teine ma sau.", [
    :set_word_lists(boy_and_father),
    :confirm_here(1, 0, "tamā"),
    :confirm_here(1, 1, "tamā"),
    :confirm_here(1, 2, "lē"),
    :confirm_here(1, 5, "saū"),
  ])
  correct_to(tab, "Le tama, le teine.")
  expect messages(tab)
    == ["Your confirmations of “tama”, “le” were dropped. Select each word to confirm it again."]
}

test "correcting a word to a look-alike withdraws only its own confirmation, with no message" {
  tab = open_with("Tama, le tama.", [
    :set_word_lists("{boy_and_father}, tāma"),
    :confirm_here(1, 0, "tamā"),
    :confirm_here(1, 2, "tamā"),
  ])
  tab.click("Tama")
  tab.click("Yes, and correct it")
  expect queued(tab) == ["Tāma, le tama."] and read_as_father(tab) == [3] and messages(tab) == []
}

test "a correction's new capital makes a confirmed word a name, with no message" {
  lists = "Lesson 1\nsau, tama\nNames: Tamā\nLesson 2\ntamā = father"
  tab = open_with("Sau, tama.", [:set_word_lists(lists)])
  tab.click("tama")
  tab.click("Yes, here")
  expect tab.texts(css(".offer .verdict > *")) == ["Lesson 2", "6 points"]

  correct_to(tab, "Sau! Tama.")
  expect read_as_father(tab) == [2] and tab.texts(css(".gloss")) == ["1", "1 name"]
  expect tab.texts(css(".offer .verdict > *")) == ["Lesson 1", "2 points"] and messages(tab) == []

  correct_to(tab, "Sau, tama.")
  expect tab.texts(css(".offer .verdict > *")) == ["Lesson 2", "6 points"] and messages(tab) == []
}
