import test_tabs { BrowserTab, css, wait }
import ../page_helpers {
  go_to, lesson_sizes, open_filled, open_with, pinned, queued, retype_lists, under_review,
}
import ../rules/desk { Change, Target }

with test_tabs

const one_lesson = "Lesson 1\nle, fale, sami, vai"

// Lesson 1 is full, and two of the three waiting sentences are offered a swap into it.
fn open_two_offers(capacity: Target = 2) -> BrowserTab {
  pasted = "Le fale.\nFale. | A house.\nLe vai.\nLe sami, le vai.\nLe."
  open_filled(one_lesson, capacity, pasted, [1, 1])
}

const two_offers: List<Text> = [
  "Le sami, le vai. Swap into Lesson 1, gain 4",
  "Le vai. Swap into Lesson 1, gain 2",
  "Le. No room",
]

fn rows(tab: BrowserTab) -> List<Text> {
  verdicts = tab.texts(css(".offer .verdict small:first-of-type"))
  sentences = queued(tab)
  List.filled_by(sentences.size, at => "{sentences[at]} {verdicts[at]}")
}

fn details(tab: BrowserTab) -> List<Text> {
  tab.texts(css(".swap h2")) + tab.texts(css(".outgoing .samoan, .effects li"))
}

fn choices(tab: BrowserTab) -> List<Text> { tab.texts(css(".choices button")) }

fn open_sentence(tab: BrowserTab, sentence: Str) {
  tab.click(css(".offer .samoan", text: sentence))
}

fn in_sets(tab: BrowserTab) -> List<Text> {
  go_to(tab, "Lesson sets")
  sentences = tab.texts(css(".sheet .samoan"))
  go_to(tab, "Queue")
  sentences
}

fn click_in_sets(tab: BrowserTab, button: Str) {
  go_to(tab, "Lesson sets")
  tab.click(button)
  go_to(tab, "Queue")
}

test "an offer shows what would go and each need, Accept's key leaves it, and Undo takes it back" {
  tab = open_two_offers()
  expect rows(tab) == two_offers
  expect details(tab) == [
    "Gain of 4 in Lesson 1",
    "Fale.",
    "sami need falls by 2",
    "vai need falls by 2",
    "le need falls by 1",
    "fale need rises by 1",
  ]
  expect tab.texts(css(".outgoing i")) == ["A house."] and tab.is_disabled("Accept")
  tab.press("j")
  expect details(tab).first_items(2) == ["Gain of 2 in Lesson 1", "Fale."]
  tab.press("k")
  tab.press("a")
  expect rows(tab) == two_offers and tab.is_disabled("Undo")

  tab.click("Swap into Lesson 1")
  expect in_sets(tab) == ["Le fale.", "Le sami, le vai."]
  expect rows(tab) == ["Fale. No room", "Le. No room", "Le vai. No room"]
  expect details(tab) == [] and tab.is_disabled("Swap")
  tab.click("Undo")
  expect in_sets(tab) == ["Le fale.", "Fale."] and rows(tab) == two_offers
  expect tab.is_disabled("Undo")
}

test "a double click or a held key swaps once" {
  tab = open_filled(one_lesson, 2, "Le.\nLe!\nFale sami.\nVai fale sami le.", [1, 1])
  if each(true, false) {
    tab.double_click("Swap into Lesson 1")
  } else {
    tab.key_down("s")
    tab.key_repeat("s")
    tab.key_up("s")
  }

  expect in_sets(tab) == ["Le.", "Vai fale sami le."]
  expect under_review(tab) == "Fale sami." and tab.is_enabled("Swap into Lesson 1")
}

test "the key for Swap doesn't accept, and does nothing in a field or on another screen" {
  tab = open_two_offers()
  tab.press_in("Search the queue", "s")
  go_to(tab, "Lesson sets")
  tab.press("s")
  expect tab.is_disabled("Undo")

  tab.click("Take out Fale.")
  go_to(tab, "Queue")
  tab.press("s")
  expect lesson_sizes(tab) == ["1/2"]
}

test "no offer takes out a pinned sentence, and taking it out ends the pin" {
  tab = open_two_offers()
  click_in_sets(tab, "Pin Fale.")
  tab.reload()
  expect details(tab).first_items(2) == ["Gain of 3 in Lesson 1", "Le fale."]
  open_sentence(tab, "Le vai.")
  expect details(tab).first_items(2) == ["Gain of 1 in Lesson 1", "Le fale."]

  click_in_sets(tab, "Pin all of Lesson 1")
  expect rows(tab) == ["Le. No room", "Le vai. No room", "Le sami, le vai. No room"]
  click_in_sets(tab, "Take out Fale.")
  open_sentence(tab, "Fale.")
  tab.click("Accept for Lesson 1")
  expect rows(tab) == two_offers
  go_to(tab, "Lesson sets")
  expect pinned(tab) == ["Le fale."]
}

test "a tie goes to the earliest lesson, a last example stands out, and room ends the offers" {
  lists = "Lesson 1\nle, fale, sami\nLesson 2\ntalo\nLesson 3\nvai"
  pasted = "Le fale.\nLe talo.\nLe vai.\nLe sami, le fale.\nLe talo, le vai."
  tab = open_filled(lists, 1, pasted, [1, 2, 3])
  expect rows(tab) == [
    "Le sami, le fale. Swap into Lesson 2, gain 5",
    "Le talo, le vai. Swap into Lesson 3, gain 3",
  ]
  expect tab.texts(css(".last")) == ["talo need rises by 2 would lose its last example"]
  for (lesson, gain) in [(3, 5), (1, 2)] {
    tab.click("Choose Lesson {lesson}")
    expect details(tab).first() == "Gain of {gain} in Lesson {lesson}"
  }

  click_in_sets(tab, "Take out Le vai.")
  expect rows(tab)
    == ["Le sami, le fale. 7 points", "Le talo, le vai. 5 points", "Le vai. 2 points"]
  for _ in 0..2 {
    expect details(tab) == [] and tab.is_enabled("Accept for Lesson 3")
    tab.press("j")
  }
}

test "a tie within a lesson goes to the sentence that's listed last" {
  tab = open_filled(one_lesson, 2, "Fale.\nSami.\nLe vai.", [1, 1])
  expect details(tab).first_items(2) == ["Gain of 2 in Lesson 1", "Sami."]
  tab.click("Choose Lesson 1")
  expect details(tab).first_items(2) == ["Gain of 2 in Lesson 1", "Sami."]
  expect choices(tab) == ["Fale. gain 2", "Sami. gain 2"]
}

test "a lesson with too many has swaps, and offers wait while the word lists need mending" {
  tab = open_two_offers(capacity: 1)
  expect rows(tab) == two_offers
  retype_lists(tab, "{one_lesson}\nFood")
  expect rows(tab) == two_offers and tab.is_disabled("Swap into Lesson 1")
  expect tab.has_text(css("#held-up"), "You can’t swap this in until the word lists are mended")
  tab.press("s")
  expect in_sets(tab) == ["Le fale.", "Fale."] and tab.count(css(".toast")) == 0

  retype_lists(tab, one_lesson)
  tab.press("s")
  expect in_sets(tab) == ["Le fale.", "Le sami, le vai."] and lesson_sizes(tab) == ["2/1"]
}

test "she can take out another sentence, and that choice is for one sentence and one swap" {
  tab = open_two_offers()
  tab.click("Take out another instead")
  expect choices(tab) == ["Le fale. gain 3", "Fale. gain 4"]
  tab.click(css(".choices button", showing: "Le fale."))
  expect details(tab).first_items(2) == ["Gain of 3 in Lesson 1", "Le fale."]
  tab.press("j")
  expect details(tab).first_items(2) == ["Gain of 2 in Lesson 1", "Fale."]
  tab.press("k")
  tab.press("s")
  expect in_sets(tab) == ["Fale.", "Le sami, le vai."]
  tab.click("Undo")
  open_sentence(tab, "Le sami, le vai.")
  expect details(tab).first_items(2) == ["Gain of 4 in Lesson 1", "Fale."]
}

test "a copy that goes takes no last example, and a waiting copy is swapped only by choice" {
  lists = "Lesson 1\nle, fale, sami\nLesson 2\ntalo"
  tab = open_filled(lists, 1, "Le fale.\nLe fale!\nSami.\nle fale", [1, 2])
  expect rows(tab) == ["Sami. Swap into Lesson 1, gain 2", "le fale No room"]
  expect details(tab) == ["Gain of 2 in Lesson 1", "Le fale.", "sami need falls by 2"]
  tab.click("Choose Lesson 2")
  expect details(tab) == [
    "Gain of 0 in Lesson 2",
    "Le fale!",
    "sami need falls by 4",
    "le need rises by 2",
    "fale need rises by 2",
  ]

  open_sentence(tab, "le fale")
  expect details(tab) == [] and tab.is_disabled("Swap")
  (lesson, going, after) = each((1, "Le fale.", "Le fale!"), (2, "Le fale!", "Le fale."))
  tab.click("Choose Lesson {lesson}")
  expect details(tab) == ["Gain of 0 in Lesson {lesson}", going]
  expect tab.is_visible("No word’s need would change.")
  tab.click("Swap into Lesson {lesson}")
  expect in_sets(tab).sorted() == [after, "le fale"]
}

test "she can swap at a loss, but not into a lesson that comes before a set phrase" {
  lists = "Lesson 1\nle, fale, maʻi, sami\nLesson 2\nfale maʻi"
  tab = open_filled(lists, 1, "Le.\nLe sami.\nLe fale maʻi.", [1, 2])
  expect rows(tab) == ["Le fale maʻi. No room"] and tab.is_disabled("Choose Lesson 1")
  tab.click("Choose Lesson 2")
  expect details(tab) == [
    "Gain of −2 in Lesson 2",
    "Le sami.",
    "sami need rises by 4 would lose its last example",
    "fale maʻi need falls by 2",
  ]
  tab.click("Swap into Lesson 2")
  expect rows(tab) == ["Le sami. Swap into Lesson 1, gain 2"]
  tab.click("Choose Lesson 2")
  expect details(tab).first() == "Gain of 2 in Lesson 2"
}

test "a sentence that has room can be swapped into a full lesson, and Accept is off meanwhile" {
  tab = open_filled("{one_lesson}\nLesson 2", 1, "Fale.\nLe sami.", [1])
  tab.click("Choose Lesson 1")
  tab.press("a")
  expect tab.is_disabled("Accept") and tab.is_disabled("Undo")
  tab.click("Choose Lesson 2")
  expect tab.is_enabled("Accept for Lesson 2") and tab.is_disabled("Swap")
  tab.click("Choose Lesson 1")
  tab.press("s")
  expect lesson_sizes(tab) == ["1/1", "0/1"] and queued(tab) == ["Fale."]
}

test "she's told if a lesson has nothing that can be swapped out" {
  tab = open_two_offers()
  click_in_sets(tab, "Pin all of Lesson 1")
  tab.click("Choose Lesson 1")
  expect tab.has_text(css(".placing"), "Nothing can be swapped out of Lesson 1")
  expect details(tab) == [] and tab.is_disabled("Swap")
}

test "a sentence that no longer fits takes no part in a swap, and goes back still pinned" {
  tab = open_filled(one_lesson, 2, "Le fale.\nLe.\nLe sami, le vai.", [1, 1])
  click_in_sets(tab, "Pin Le fale.")
  retype_lists(tab, "Lesson 1\nle, sami, vai")
  expect rows(tab) == ["Le fale. No longer fits", "Le sami, le vai. Swap into Lesson 1, gain 4"]
  expect tab.has_text(css(".workbench .alert"), "It’s pinned") and tab.is_disabled("Swap")
  open_sentence(tab, "Le sami, le vai.")
  expect details(tab).first_items(2) == ["Gain of 4 in Lesson 1", "Le."]
  tab.click("Choose Lesson 1")
  expect choices(tab) == [] and not tab.is_visible("Take out another instead")
  tab.click("Swap into Lesson 1")

  retype_lists(tab, one_lesson)
  go_to(tab, "Lesson sets")
  expect tab.texts(css(".sheet .samoan")) == ["Le fale.", "Le sami, le vai."]
  expect pinned(tab) == ["Le fale."]
}

test "a sentence that no longer fits can't be swapped into a later lesson that supports it" {
  tab = open_filled("Lesson 1\nle\nLesson 2\nfale", 1, "Le fale.\nLe.", [1, 2])
  expect rows(tab) == ["Le fale. No longer fits"] and tab.is_disabled("Choose Lesson 2")
}

test "an offer and its choices fit a phone" {
  tab = open_two_offers()
  tab.resize(360, 740)
  tab.click("Take out another instead")
  expect not tab.overflows_horizontally(css("html"))
}

// The nth of 600 made-up words. A lesson teaches 20 of them.
fn made_up(n: Int) -> Text {
  "{n}".bytes
    .map(digit => ["fa", "le", "mi", "no", "pu", "sa", "te", "vi", "go", "lu"][digit - '0'])
    .join("")
}

test "30 full lessons of ten, with 2,000 sentences waiting, take swaps" {
  set_time_limit(180s)
  lists = List.filled_by(30, at => {
    "Lesson {at + 1}\n{List.filled_by(20, n => made_up(at * 20 + n)).join(", ")}"
  })

  // The sets use only the first lesson's words, so two others gain 8 in any lesson after their own.
  placed = List.filled_by(300, n => "{made_up(n % 20)} {made_up(n / 20)}.")
  waiting = List.filled_by(2000, n => "{made_up(20 + n % 500)} {made_up(520 + n / 500)}.")
  lessons = List.filled_by(300, n => n / 10 + 1)
  tab = open_filled(lists.join("\n"), 10, (placed + waiting).join("\n"), lessons)
  expect rows(tab).first() == "mifa samifa. Swap into Lesson 28, gain 8"
  tab.press("s")
  expect rows(tab).first() == "mile samile. Swap into Lesson 28, gain 8"
  expect lesson_sizes(tab) == List.filled(30, "10/10")
}

test "the warning by the button names each word that would lose its last example, and no other" {
  tab = open_filled(one_lesson, 3, "Le fale.\nLe sami, le vai.\nLe.\nFale.", [1, 1, 1])
  tab.click("Choose Lesson 1")
  tab.click(css(".choices .samoan", text: "Le sami, le vai."))
  expect tab.texts(css(".outgoing .samoan, .losing"))
    == ["Le sami, le vai.", "sami, vai would lose their last examples"]
  tab.click(css(".choices .samoan", text: "Le fale."))
  expect tab.texts(css(".outgoing .samoan, .losing")) == ["Le fale."]
}

test "with 30 full lessons, what would go and the warning are in view with the Swap button" {
  lists = List.filled_by(30, at => "Lesson {at + 1}\n{made_up(at)}")
  placed = List.filled_by(30, at => "{made_up(at)}. | The only example of its word.")
  pasted = (placed + ["fa le mi. | {"A long translation. ".repeat(20)}"]).join("\n")
  tab = open_filled(lists.join("\n"), 1, pasted, List.filled_by(30, at => at + 1))
  tab.resize(1280, 800)
  expect tab.texts(css(".outgoing .samoan")) == ["no."]
  expect tab.texts(css(".losing")) == ["no would lose its last example"]

  button = "Swap into Lesson 4"
  below = tab.bounding_box(button).y + tab.bounding_box(button).height - 800.0
  tab.scroll_by(css(".interlinear"), 0.0, below)
  swap = tab.bounding_box(button)
  expect below > 0.0 and (swap.y + swap.height - 800.0).abs() <= 1.0
  for shown in [css(".outgoing"), css(".losing")] {
    box = tab.bounding_box(shown)
    expect box.y >= 0.0 and box.y + box.height <= swap.y
  }
}

test "a word and a name with one spelling are swapped and moved as different sentences" {
  lists = "Lesson 1\nle\nNames: Manu\nLesson 2\nmanu = bird"
  tab = open_filled(lists, 1, "Le Manu.\nLe manu.", [2])
  expect rows(tab) == ["Le manu. Swap into Lesson 2, gain 2"]
  expect details(tab) == ["Gain of 2 in Lesson 2", "Le Manu.", "manu need falls by 2"]
  tab.click("Swap into Lesson 2")

  go_to(tab, "Lesson sets")
  tab.click("Move Le manu.")
  tab.type("Lesson to move it to", "Lesson 1 (too early)")
  expect tab.is_visible("That lesson is too early. It’s ready from Lesson 2, which teaches manu.")
  expect tab.is_disabled("Move it")
  tab.click("Cancel")

  tab.click("Undo")
  tab.click("Move Le Manu.")
  tab.type("Lesson to move it to", "Lesson 1 (has room)")
  tab.click("Move it")
  go_to(tab, "Queue")
  expect tab.texts(css(".offer .verdict > *")) == ["Lesson 2", "5 points"]
}

test "a lesson with room that she chose comes back if her choice of a full lesson lapses" {
  tab = open_filled("{one_lesson}\nLesson 2\nLesson 3", 1, "Fale.\nLe sami.", [1])
  tab.click("Choose Lesson 3")
  tab.click("Choose Lesson 1")
  expect tab.is_disabled("Accept")
  click_in_sets(tab, "Take out Fale.")
  expect under_review(tab) == "Le sami." and tab.is_enabled("Accept for Lesson 3")
}

test "choosing a full lesson leaves another sentence's choice, but one with room ends any swap's" {
  tab = open_filled("{one_lesson}\nLesson 2\nLesson 3", 1, "Fale.\nLe sami.\nVai.", [1])
  tab.click("Choose Lesson 3")
  open_sentence(tab, "Vai.")
  tab.click("Choose Lesson 1")
  expect tab.is_enabled("Swap into Lesson 1")
  open_sentence(tab, "Le sami.")
  expect tab.is_enabled("Accept for Lesson 3")
  tab.click("Choose Lesson 2")
  open_sentence(tab, "Vai.")
  expect tab.is_enabled("Accept for Lesson 2") and tab.is_disabled("Swap")
}
