import test_tabs { css }
import ../page_helpers { editor, go_to, open_with, queued, under_review }

with test_tabs

test "a spelling that's confirmed here isn't changed, and isn't confirmed elsewhere" {
  tab = open_with("Le fāle.\nLe fāle tama.")
  expect tab.texts(css(".candidate p")) == ["Was fale meant? “house”, from Lesson 2"]
  tab.click("Yes, here")
  expect tab.texts(css(".offer .badge")) == ["Lesson 2", "1 untaught"]
  expect under_review(tab) == "Le fāle." and tab.is_visible("read as fale")

  tab.click("fāle")
  expect tab.has_text(css(".status-line"), "fāle is read as fale here, because you said so.")
  tab.click("Withdraw")
  expect tab.texts(css(".offer .badge")) == ["1 untaught", "1 untaught"]
}

test "a spelling can be confirmed everywhere, and the sentence stays open as it moves" {
  tab = open_with("Le fāle.\nLe fāle tama.")
  tab.click("Show No lesson")
  tab.click("Yes, everywhere")
  expect under_review(tab) == "Le fāle." and queued(tab) == []
  tab.click("Show All")
  expect queued(tab) == ["Le fāle tama.", "Le fāle."]
  tab.click("fāle")
  tab.click("Withdraw")
  expect tab.texts(css(".offer mark")) == ["fāle", "fāle"]
}

test "a taught word's look-alike is offered for that place only, and can be corrected" {
  tab = open_with("Tama, le tama. | Boy, the father.")
  expect tab.texts(css(".alike")) == ["Tama", "tama"] and tab.is_visible("Accept for Lesson 1")
  tab.click("tama")
  expect tab.is_visible("Yes, here") and not tab.is_visible("Yes, everywhere")
  tab.click("Yes, and correct it")
  expect queued(tab) == ["Tama, le tamā."] and tab.is_visible("Accept for Lesson 2")
  expect tab.is_visible("You corrected this from: Tama, le tama.")
  expect tab.is_visible("Boy, the father.")
}

test "a double click confirms one word" {
  tab = open_with("Fāle sāmi.")
  tab.double_click("Yes, here")
  expect tab.texts(css(".offer mark")) == ["sāmi"]
}

test "an untaught word or name can be added to a lesson" {
  tab = open_with("Pusi, Malia.")
  tab.click("Add it to the word lists")
  tab.type("Meaning", "cat")
  expect tab.is_disabled("Add")
  tab.type("Lesson that teaches it", "Lesson 2: Home")
  tab.click("Add")

  tab.click("Add it to the word lists")
  expect tab.value("Meaning") == ""
  tab.type("Lesson that teaches it", "Lesson 1: People")
  tab.click("It’s a name")
  tab.click("Add")
  expect tab.texts(css(".gloss")) == ["2 cat", "1 name"]
  expect tab.is_visible("Worth 2 points in Lesson 2")
}

test "a set phrase with no marks is confirmed in one step" {
  tab = open_with("Le fāle mai.")
  tab.click(css("[aria-label='fale maʻi'] button", text: "Yes, here"))
  expect tab.is_visible("Accept for Lesson 3") and queued(tab) == ["Le fāle mai."]
  tab.click("Undo")
  expect tab.texts(css(".offer mark")) == ["fāle", "mai"]
}

test "a set phrase, or a word that's confirmed here, can't be confirmed everywhere" {
  tab = open_with("Fāle mai.\nTāmā.", [:confirm_here(2, 0, "tama")])
  tab.click("Tāmā")
  expect tab.texts(css(".candidate button")) == ["Yes, here", "Yes, and correct it"]

  tab.click(css(".offer", showing: "mai"))
  expect tab.texts(css("[aria-label='fale maʻi'] button")) == ["Yes, here", "Yes, and correct it"]
  expect tab.texts(css("[aria-label='fale'] button")).has("Yes, everywhere")
}

test "a word that's open in one sentence isn't open in the next" {
  tab = open_with("Le tama.\nLe teine.")
  tab.click("tama")
  expect tab.texts(css(".status-line")) == ["tama is read as it’s spelled: “boy”, from Lesson 1."]
  tab.click("Accept for Lesson 1")
  expect tab.texts(css(".status-line")) == []
}

test "a word that's left out under a unit can be added to the lesson with that unit's number" {
  lists = "Unit 1\nLesson 1\nle\nLesson 2\nfale\nUnit 2: Food\ntalo\nLesson 3\nfaʻi"
  tab = open_with("Le talo.", [:set_word_lists(lists)])
  expect tab.texts(css(".offer mark")) == ["talo"]
  tab.click("Add it to the word lists")
  tab.type("Lesson that teaches it", "Lesson 2")
  tab.type("Meaning", "taro")
  tab.click("Add")
  expect tab.is_visible("Accept for Lesson 2")
  go_to(tab, "Word lists")
  expect tab.value(editor) == lists.replace("fale\n", "fale\ntalo = taro\n")
}

test "a meaning with = in it is added so that it counts, or she's told why it can't be" {
  tab = open_with("Le pusi.")
  tab.click("Add it to the word lists")
  tab.type("Lesson that teaches it", "Lesson 2: Home")
  tab.type("Meaning", "cat = box = chest")
  expect tab.is_disabled("Add") and tab.is_visible("A meaning can have only one “=”.")
  tab.type("Meaning", "cat (= feline)")
  tab.click("Add")
  expect tab.texts(css(".gloss")) == ["1 the", "2 cat (= feline)"]
}

test "a set phrase that she corrects to is read as that phrase, whatever she confirmed before" {
  lists = "Lesson 1\nfale, maʻi, mai\nLesson 2\nfale maʻi"
  tab = open_with("Fāle maʻi.", [:set_word_lists(lists), :confirm_here(1, 1, "mai")])
  tab.click(css("[aria-label='fale maʻi'] button", text: "Yes, and correct it"))
  expect queued(tab) == ["Fale maʻi."] and tab.is_visible("Accept for Lesson 2")
}

test "a look-alike that's both a name and a word is offered and read by the sentence's capital" {
  tab = open_with("Mānu, mānu.", [:set_word_lists("Lesson 1\nNames: Manu\nLesson 2\nmanu = bird")])
  expect tab.texts(css(".candidate p")) == ["Was manu meant? a name, from Lesson 1"]
  tab.click("Yes, here")
  expect tab.texts(css(".candidate p")) == ["Was manu meant? “bird”, from Lesson 2"]
  tab.click("Yes, everywhere")
  expect tab.texts(css(".gloss")) == ["1 name", "2 bird"]
}

test "she's told why each word is untaught, and the note for an unnamed volunteer names them" {
  tab = open_with("Le mai pusi.", [:set_word_lists("Lesson 1\nʻo ā mai ʻoe, le")])
  none_alike = "The course has no other spelling like it."
  expect tab.texts(css(".status-line"))
    == ["mai is only taught as part of a set phrase, which isn’t here. {none_alike}"]
  tab.click("pusi")
  expect tab.texts(css(".status-line")) == ["pusi isn’t in the word lists. {none_alike}"]

  tab.click("Return")
  tab.click("Return it")
  expect tab.is_visible("Mālō! Every sentence has been reviewed")
  go_to(tab, "Returned")
  expect tab.texts(css(".sheet :is(h2, .note)"))
    == ["Unnamed volunteers", "The course doesn’t teach: mai, pusi"]
}
