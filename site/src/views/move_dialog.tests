import test_tabs { BrowserTab, css, wait }
import ../page_helpers { go_to, open_filled, open_with, pinned, queued, wanted }
import ../rules/desk { Change, Target }

with test_tabs

const lists = "Lesson 1\nle, fale, sami, tamā\nLesson 2\ntalo\nLesson 3\nvai"
const picker = "Lesson to move it to"

fn open_sets(capacity: Target, pasted: Str, lessons: [Int], changes: [Change] = []) -> BrowserTab {
  tab = open_filled(lists, capacity, pasted, lessons, changes)
  go_to(tab, "Lesson sets")
  tab
}

fn sets(tab: BrowserTab) -> List<Text> {
  [
    tab.texts(css(".sheet:nth-child(1) .samoan")).join(" "),
    tab.texts(css(".sheet:nth-child(2) .samoan")).join(" "),
    tab.texts(css(".sheet:nth-child(3) .samoan")).join(" "),
  ]
}

fn start_move(tab: BrowserTab, sentence: Str, option: Str) {
  tab.click("Move {sentence}")
  tab.type(picker, option)
}

fn choose(tab: BrowserTab, partner: Str) { tab.click(css(".partner .samoan", text: partner)) }

fn partners(tab: BrowserTab) -> List<Text> { tab.texts(css(".partner")) }

fn why(tab: BrowserTab) -> List<Text> { tab.texts(css(".why p")) }

fn points(tab: BrowserTab) -> List<Text> {
  go_to(tab, "Queue")
  shown = tab.texts(css(".points h2"))
  go_to(tab, "Lesson sets")
  shown
}

test "a sentence moves to a lesson with room, the queue follows, and one Undo takes it back" {
  tab = open_sets(2, "Le fale.\nLe sami.\nLe talo.\nSami.", [1, 1, 2])
  expect points(tab) == ["Worth 3 points in Lesson 2"]
  start_move(tab, "Le sami.", "Lesson 2 (has room)")
  tab.click("Move it")
  expect sets(tab) == ["Le fale.", "Le sami. Le talo.", ""]
  expect tab.is_visible("Moved to Lesson 2.")
  expect points(tab) == ["Worth 1 point in Lesson 1"]
  tab.click("Undo")
  expect sets(tab) == ["Le fale. Le sami.", "Le talo.", ""] and tab.is_disabled("Undo")
  expect points(tab) == ["Worth 3 points in Lesson 2"]
}

test "a word is wanted again once its sentence moves back to the word's own lesson" {
  tab = open_sets(10, "Le talo.", [3], [:set_examples_per_word(1)])
  expect not wanted(tab).contains("talo")
  go_to(tab, "Lesson sets")
  start_move(tab, "Le talo.", "Lesson 2 (has room)")
  tab.click("Move it")
  expect wanted(tab).lines().has("talo (1 in a later lesson)")
}

test "a moved sentence keeps its text, English, volunteer and confirmed spelling" {
  tab = open_with("Le tama. | The father. | Mele", [:set_word_lists(lists)])
  tab.click("Yes, here")
  tab.click("Accept for Lesson 1")
  go_to(tab, "Lesson sets")
  start_move(tab, "Le tama.", "Lesson 3 (has room)")
  tab.click("Move it")
  expect sets(tab) == ["", "", "Le tama."] and tab.texts(css(".sheet i")) == ["The father."]
  expect tab.texts(css(".spelling")) == ["Written tama, where the course has tamā"]
  tab.click("Take out Le tama.")
  go_to(tab, "Queue")
  expect tab.is_visible("From Mele")
}

test "a lesson that's too early is refused, and she's told what it lacks" {
  tab = open_sets(1, "Le talo.\nLe vai.", [2, 3])
  start_move(tab, "Le talo.", "Lesson 1 (too early)")
  expect tab.texts(css("option"))[1..]
    == ["Lesson 1 (too early)", "Lesson 2 (where it is)", "Lesson 3 (full)"]
  expect why(tab) == ["That lesson is too early. It’s ready from Lesson 2, which teaches talo."]
  expect tab.is_disabled("Move it")
  tab.type(picker, "Lesson 2 (where it is)")
  expect why(tab) == ["Choose another lesson."] and tab.is_disabled("Move it")
  tab.click("Cancel")
  expect sets(tab) == ["", "Le talo.", "Le vai."] and tab.is_disabled("Undo")
}

test "nothing moves while the word lists need mending" {
  tab = open_sets(1, "Le fale.", [1], [:set_word_lists("{lists}\nFood")])
  tab.click("Move Le fale.")
  expect tab.has_text(css(".why"), "Nothing can move until the word lists are mended")
  expect tab.is_disabled("Move it") and not tab.is_visible(picker)
}

const one_each: List<Text> = ["Le fale.", "Le sami.", "Le vai."]
const traded: List<Text> = ["Le sami.", "Le fale.", "Le vai."]

fn open_one_each() -> BrowserTab { open_sets(1, one_each.join("\n"), [1, 2, 3]) }

test "backing out changes nothing, a double click trades once, and that's one step of Undo" {
  set_time_limit(120s)
  tab = open_one_each()
  start_move(tab, "Le sami.", "Lesson 1 (full)")
  choose(tab, "Le fale.")
  if each(true, false) { tab.click("Cancel") } else { tab.press("escape") }
  expect sets(tab) == one_each and tab.is_disabled("Undo")

  start_move(tab, "Le sami.", "Lesson 1 (full)")
  expect tab.is_disabled("Trade them")
  choose(tab, "Le fale.")
  tab.double_click("Trade them")
  expect sets(tab) == traded and tab.is_visible("Traded into Lesson 1.")
  go_to(tab, "Queue")
  expect queued(tab) == []
  go_to(tab, "Lesson sets")
  tab.click("Undo")
  expect sets(tab) == one_each and tab.is_disabled("Undo")
  tab.click("Redo")
  tab.reload()
  go_to(tab, "Lesson sets")
  expect sets(tab) == traded
}

test "a pinned sentence can't move or be traded until it's unpinned" {
  tab = open_one_each()
  tab.click("Pin Le fale.")
  tab.click("Move Le fale.")
  expect why(tab) == ["It’s pinned. Unpin it to move it."] and tab.is_disabled("Move it")
  tab.click("Cancel")
  start_move(tab, "Le sami.", "Lesson 1 (full)")
  expect partners(tab) == ["Le fale. It’s pinned. Unpin it to trade it."]
  expect tab.is_disabled(css(".partner input")) and tab.is_disabled("Trade them")
  tab.click("Cancel")
  expect sets(tab) == one_each and pinned(tab) == ["Le fale."]

  tab.click("Pin Le fale.")
  start_move(tab, "Le sami.", "Lesson 1 (full)")
  choose(tab, "Le fale.")
  tab.click("Trade them")
  expect sets(tab) == traded and pinned(tab) == []
}

test "a lesson with too many sentences can trade, and can give one up" {
  tab = open_sets(1, "Le fale.\nLe sami.\nLe.", [1, 1, 2])
  start_move(tab, "Le.", "Lesson 1 (full)")
  expect partners(tab) == ["Le fale.", "Le sami."]
  choose(tab, "Le sami.")
  tab.click("Trade them")
  expect sets(tab) == ["Le fale. Le.", "Le sami.", ""]
  expect tab.texts(css(".sheet .badge")).first() == "2 of 1, 1 too many"
  start_move(tab, "Le fale.", "Lesson 3 (has room)")
  tab.click("Move it")
  expect sets(tab) == ["Le.", "Le sami.", "Le fale."]
}

test "a trade can't bring the other sentence before its words are taught" {
  tab = open_one_each()
  start_move(tab, "Le fale.", "Lesson 3 (full)")
  expect partners(tab)
    == ["Le vai. It would come too early. It’s ready from Lesson 3, which teaches vai."]
  expect tab.is_disabled(css(".partner input")) and tab.is_disabled("Trade them")
}

test "a place that's kept for what no longer fits makes a lesson full, and can't be traded" {
  tab = open_sets(1, "Le fale.\nLe pusi.", [1, 2])
  start_move(tab, "Le fale.", "Lesson 2 (full)")
  expect partners(tab) == [] and tab.is_disabled("Trade them")
  expect tab.is_visible("1 place is kept for what’s back in the queue, and can’t be traded.")
}

test "a partner that she chose doesn't carry over to another lesson" {
  tab = open_sets(1, "Le fale.\nLe sami.\nLe.", [1, 2, 3], [:set_word_lists("{lists}\nLesson 4")])
  start_move(tab, "Le fale.", "Lesson 2 (full)")
  choose(tab, "Le sami.")
  tab.type(picker, "Lesson 3 (full)")
  expect not tab.is_checked(css(".partner input")) and tab.is_disabled("Trade them")
  tab.type(picker, "Lesson 4 (has room)")
  tab.click("Move it")
  expect tab.texts(css(".sheet .badge")) == ["0 of 1", "1 of 1", "1 of 1", "1 of 1"]
}

test "a double click on Move leaves it open, and one on its button presses nothing beneath" {
  tab = open_sets(3, "Le fale.\nLe sami.\nLe.\nFale.\nSami.", [1, 2, 2, 2, 3])
  tab.double_click("Move Le fale.")
  tab.type(picker, "Lesson 3 (has room)")
  tab.double_click("Move it")
  expect sets(tab) == ["", "Le sami. Le. Fale.", "Le fale. Sami."]
  expect pinned(tab) == [] and tab.count(css("dialog")) == 0
  tab.click("Undo")
  expect tab.is_disabled("Undo")
}

test "she can trade by keyboard, and the focus stays in the set that she was working on" {
  tab = open_one_each()
  tab.press_in("Move Le sami.", "enter")
  tab.press("escape")
  expect tab.is_focused("Move Le sami.")
  wait(1s)
  tab.press("enter")
  expect tab.is_focused(picker)
  wait(1s)
  for key in ["down", "tab", "space", "tab", "tab", "enter"] { tab.press(key) }
  expect sets(tab) == traded and tab.is_focused(css(".sheet:nth-child(2) ol"))
  tab.press("ctrl+z")
  expect sets(tab) == one_each
}

test "she can trade on a phone" {
  title = "Lesson 1: Family, and all the other people who live in the village"
  tab = open_sets(
    1,
    one_each.join("\n"),
    [1, 2, 3],
    [:set_word_lists(lists.replace("Lesson 1", title))],
  )
  tab.resize(360, 740)
  expect not tab.overflows_horizontally(css("html"))
  tab.tap("Move Le sami.")
  tab.type(picker, "{title} (full)")
  tab.tap(css(".partner"))
  box = tab.bounding_box(css("dialog"))
  expect box.x >= 0.0
    and box.x + box.width <= 360.0
    and not tab.overflows_horizontally(css("dialog"))
  tab.tap("Trade them")
  expect sets(tab) == traded
}

test "the sets print without Move, even if she was in the middle of one" {
  tab = open_one_each()
  tab.set_printing(true)
  printed = tab.screen()
  expect printed.contains("Le sami.") and not printed.contains("Move")
  tab.set_printing(false)
  start_move(tab, "Le sami.", "Lesson 1 (full)")
  tab.set_printing(true)
  expect tab.screen() == printed
  tab.set_printing(false)

  start_move(tab, "Le sami.", "Lesson 1 (full)")
  choose(tab, "Le fale.")
  tab.click("Trade them")
  tab.set_printing(true)
  expect sets(tab) == traded and not tab.screen().contains("Traded")
}

test "30 full lessons of ten, with 2,000 sentences waiting, take a trade" {
  set_time_limit(180s)
  headings = List.filled_by(27, at => "Lesson {at + 4}").join("\n")
  pasted = List.filled_by(2300, n => if n == 299 { "Le sami." } else { "Le fale. | {n}" })
  accepting = List.filled_by(300, n => Change.decide(n + 1, :accepted(n / 10 + 1)))
  tab = open_with(pasted.join("\n"), [Change.set_word_lists("{lists}\n{headings}")] + accepting)
  go_to(tab, "Lesson sets")
  start_move(tab, "Le sami.", "Lesson 1 (full)")
  tab.click(css(".partner i", text: "3"))
  tab.click("Trade them")
  expect tab.texts(css(".sheet:first-child .samoan")).last() == "Le sami."
  expect tab.texts(css(".sheet:last-child i")).first() == "3"
  expect tab.texts(css(".sheet .badge")) == List.filled(30, "10 of 10")
}
