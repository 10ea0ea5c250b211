import test_tabs { BrowserTab, css, wait }
import ../page_helpers { editor, go_to, lesson_sizes, open_with, queued }

with test_tabs

const ending = "Until then, no sentence can be accepted. Go to the word lists"

fn notices(tab: BrowserTab) -> List<Text> {
  ["Lesson sets", "Queue"].flat_map(screen => {
    go_to(tab, screen)
    tab.texts(css(".mending"))
  })
}

test "she's led to the line that holds up Accept, and can accept once it's mended" {
  top = "Lesson 1\nle, fale, maʻi\nLesson 2\n"
  tab = open_with("Le fale maʻi.\nLe fale.", [
    :set_word_lists("{top}sami = sea, fale maʻi = hospital"),
  ])
  notice = "1 line of the word lists needs mending, line 4. {ending}"
  expect notices(tab) == [notice, notice]
  for _ in 0..2 {
    expect tab.is_disabled("Accept for Lesson 1")
    expect tab.has_text(css("#held-up"), "until the word lists are mended")
    tab.press("j")
  }

  tab.click("Go to the word lists")
  expect tab.is_focused(editor)
  tab.type(editor, "{top}sami = sea\nfale maʻi = hospital")
  expect notices(tab) == [] and tab.count(css("#held-up")) == 0
  tab.click(css(".offer", showing: "maʻi"))
  expect tab.is_visible("Ready from Lesson 2, which teaches the set phrase fale maʻi.")
  tab.click("Accept for Lesson 2")
  tab.press("a")
  expect lesson_sizes(tab) == ["1/10", "1/10"]
}

test "a word that's listed twice holds nothing up, and a left-out line holds up only Accept" {
  lists = "Lesson 1\nle, fale, sami\nLesson 2\nfale\ntalo"
  tab = open_with("Le fale.\nLe sami.", [:set_word_lists(lists)])
  expect notices(tab) == []
  tab.click("Accept for Lesson 1")
  go_to(tab, "Word lists")
  tab.type(editor, "{lists}\nFood")
  wait(1s)

  go_to(tab, "Lesson sets")
  expect tab.texts(css(".sheet .samoan")) == ["Le fale."]
  tab.click("Download all")
  expect tab.downloads()[0].text() == "Lesson 1\n1. Le fale.\n\nLesson 2\n(No sentences yet)\n"

  go_to(tab, "Queue")
  expect tab.texts(css(".offer .verdict > *")) == ["Lesson 1", "3 points"]
  expect tab.is_disabled("Accept for Lesson 1")
  tab.click("Return")
  tab.click("Return it")
  expect queued(tab) == [] and lesson_sizes(tab) == ["1/10", "0/10"]
}

test "the lines to mend are counted without those listed twice, even if there's no lesson" {
  lists = each("Lesson 1\nle, le\nFood\nfale", "\n\nle, le\nfale")
  tab = open_with("", [:set_word_lists(lists)])
  notice = "2 lines of the word lists need mending, starting with line 3. {ending}"
  expect notices(tab) == [notice, notice]
  tab.click("Go to the word lists")
  tab.press("!")
  expect tab.value(editor).lines()[2].ends_with("!")
}

test "a line whose note or number would join a set phrase is flagged, until it's mended" {
  top = "Lesson 1\nle, fale, maʻi\nLesson 2"
  bottom = "DVD = disc\n5 = lima\nNames: John Smith"
  tab = open_with("Le fale maʻi.", [
    :set_word_lists("{top}\nfale maʻi n. = hospital\nmoe [v.] = sleep\n3 sami = sea\n{bottom}"),
  ])
  expect tab.is_disabled("Accept for Lesson 1")
  tab.click("Go to the word lists")
  expect tab.texts(css(".problems button")) == ["Line 4", "Line 5", "Line 6"]
  expect tab.texts(css(".problems li"))[0]
    == "Line 4: This is left out, since “fale maʻi n” would be a set phrase, and Samoan words have no digits and end in a vowel. "
      + "Put a note in round brackets and a full stop after a list’s number, as in “3. moe (v.) = sleep”, or list the words apart."
  expect tab.texts(css(".sheet:last-child .entry")) == ["DVD", "5", "John Smith name"]

  tab.type(editor, "{top}\nfale maʻi (n.) = hospital\nmoe = sleep\n3. sami = sea\n{bottom}")
  wait(1s)
  expect tab.count(css(".problems li")) == 0 and notices(tab) == []
  tab.click("Accept for Lesson 2")
  expect lesson_sizes(tab) == ["0/10", "1/10"]
}

test "each warning gives its reason, and the tab counts them all" {
  tab = open_with("", [:set_word_lists("Lesson 1\nle, Le\n= house\nfale\u{2028}sami")])
  expect tab.texts(css(".mending"))
    == ["2 lines of the word lists need mending, starting with line 3. {ending}"]
  go_to(tab, "Word lists")
  expect tab.texts(css("[role=tab]")).last() == "Word lists 3"
  expect tab.texts(css(".problems li")) == [
    "Line 2: “Le” is listed twice. It counts from Lesson 1.",
    "Line 3: No word comes before the meaning, so this is left out.",
    "Line 4: This has a hidden line break, so it’s left out. Type a new line in its place.",
  ]
}
