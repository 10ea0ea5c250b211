import test_tabs { css, open_tab, wait }
import ../page_helpers { editor, go_to, lesson_sizes, open_with, queued }
import ../rules/helpers { small_course }
import ../rules/word_lists { read_word_lists }

with test_tabs

test "she clears the sample and types her own lists, which one Undo takes back" {
  tab = open_tab("/")
  tab.click("Start your own")
  tab.click("Replace them")
  expect not tab.is_visible("Start your own")
  tab.type(editor, "Lesson 1: Hi\nle, le fale\nNames: Sina\nLesson Two\nsami")
  wait(1s)
  expect tab.texts(css(".sheet h2")) == ["Lesson 1: Hi"] and tab.is_visible("3 entries")
  expect tab.texts(css(".entry")) == ["le", "Sina name", "le fale phrase"]
  expect tab.texts(css(".problems button")) == ["Line 4", "Line 5"]
  tab.click("Line 4")
  tab.press("!")
  expect tab.value(editor).contains("Lesson Two!\n")

  tab.click("Undo")
  tab.click("Undo")
  go_to(tab, "Queue")
  expect tab.is_visible("Begin with the course’s word lists")
  tab.click("Undo")
  expect tab.is_visible("Start your own")
}

test "moving a word to a later lesson takes its sentences out of the earlier one" {
  tab = open_with("Le teine.\nLe tama, le fale.", [:decide(1, :accepted(1))])
  go_to(tab, "Word lists")
  expect tab.count(css(".slipped")) == 0
  tab.type(editor, small_course.replace("teine = girl", "") + "\nteine")
  wait(1s)
  expect tab.has_text(css(".slipped"), "An accepted sentence no longer fits")

  go_to(tab, "Queue")
  expect lesson_sizes(tab) == ["0/10", "0/10", "0/10"]
  expect queued(tab) == ["Le teine.", "Le tama, le fale."]
  expect tab.is_visible("You accepted this for Lesson 1, but it no longer fits there.")
  tab.click("Accept for Lesson 3")
  expect lesson_sizes(tab) == ["0/10", "0/10", "1/10"]
}

test "spellings that were confirmed everywhere are listed, and can be withdrawn" {
  tab = open_with("Le fāle.", [
    :confirm_everywhere("fāle", "fale"), :confirm_everywhere("tama", "tamā"),
  ])
  go_to(tab, "Word lists")
  expect tab.texts(css(".confirmed p"))
    == ["fāle is read as fale", "tama is now in the course, so it’s no longer read as tamā"]
  tab.click("Withdraw fāle")
  go_to(tab, "Queue")
  expect tab.texts(css(".offer mark")) == ["fāle"]
}

test "typing is saved at each pause and on leaving, and is one step for Undo" {
  tab = open_with("Le sami.")
  go_to(tab, "Word lists")
  tab.type(editor, "Lesson 7\nle")
  wait(1s)
  expect tab.stored(:unsent, "desk")?.contains("Lesson 7") == true
  tab.type(editor, "Lesson 7\nle, sami")
  go_to(tab, "Queue")
  expect tab.texts(css(".offer .badge")) == ["Lesson 7"]
  tab.click("Undo")
  expect tab.texts(css(".offer .badge")) == ["Lesson 3"]
}

test "a saved course whose lesson numbers start again is flagged, and loses what was too early" {
  lists = "Unit 1\nLesson 1\nle\nLesson 2\nfale\nUnit 2\nLesson 1\ntalo\nLesson 2\nfaʻi"
  tab = open_with("Le talo.\nLe fale.", [:decide(1, :accepted(1)), :set_word_lists(lists)])
  expect lesson_sizes(tab) == ["0/10", "0/10"]
  expect tab.texts(css(".offer mark")) == ["talo"] and tab.is_visible("No longer fits")

  go_to(tab, "Word lists")
  expect tab.texts(css(".problems button")) == ["Line 7", "Line 8", "Line 9", "Line 10"]
  expect tab.texts(css(".problems li"))[0]
    == "Line 7: The heading on line 2 already has this number. Number the lessons straight through."
  expect tab.texts(css(".entry")) == ["le", "fale"] and tab.value(editor) == lists
}

test "every flagged line can be listed, however many come before it" {
  lists = "Lesson 1\n{"le\n".repeat(9)}sami = sea, vai = water\nFood"
  tab = open_with("Le sami.", [:set_word_lists(lists)])
  go_to(tab, "Word lists")
  expect tab.count(css(".problems li")) == 9
  tab.click("and 2 more")
  expect tab.texts(css(".problems button")) == List.filled_by(10, at => "Line {at + 3}")
}

test "a course of weeks isn't told to write a lesson's heading, which would undo every week" {
  tab = open_with("Le tama.", [:set_word_lists("Week 1\nle, tama\nWeek Two\nfale")])
  go_to(tab, "Word lists")
  expect tab.texts(css(".problems li")) == [
    "Line 3: This may be a heading. Write one as “Week 3”, or a word as “word = meaning”.",
    "Line 4: These words are left out until a heading such as “Week 3” is above them.",
  ]
}

test "every heading that the screen suggests adds a lesson, and leaves the others" {
  top = each("Lesson 1", "Lesona 1", "Unit 1", "## WEEK 1", "Chapter 1", "Unit 1\nLesson 1")
  tab = open_with("", [:set_word_lists("{top}\nle\nFood\nfale")])
  go_to(tab, "Word lists")
  advice = tab.texts(css(".lead, .problems li"))
  expect advice.size == 3
  for text in advice {
    heading = text.split_text("“")[1].cut_text("”").0
    course = read_word_lists("{top}\nle\n{heading}\nfale").course
    expect course.entries_in_order().map(it => (it.lesson, it.written)) == [(1, "le"), (3, "fale")]
  }
}
