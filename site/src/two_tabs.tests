// The reviewer may have the course open twice. Neither tab may undo the other's work unseen.
import json
import test_tabs { BrowserTab, css, open_tab, wait }
import ./page_helpers { editor, go_to, open_with, queued, save_unheard }
import ./rules/desk { Change, Desk }
import ./rules/helpers { desk_after, small_course }
import ./rules/moves { Move }
import ./rules/swaps { Swap }

with test_tabs

test "typing in a tab that's behind doesn't erase a lesson that another has added" {
  tab = open_with("Le tama.")
  go_to(tab, "Word lists")
  save_unheard(tab, desk_after("Le tama.", [:set_word_lists("{small_course}\nLesson 4\nlā")]))
  tab.type(editor, "{small_course}\nvai")
  wait(1s)
  expect tab.value(editor) == "{small_course}\nLesson 4\nlā"
}

test "Accept doesn't take a sentence that she hasn't seen" {
  tab = open_with("Le tama.")
  save_unheard(tab, desk_after("Le teine.", []))
  tab.click("Accept for Lesson 1")
  expect queued(tab) == ["Le teine."]
}

test "she's warned before a correction to the English puts back the old Samoan" {
  tab = open_with("Le tama.")
  tab.click("Correct")
  tab.type("English", "The father.")

  other = open_tab("/")
  other.click("Correct")
  other.type("Samoan", "Le tamā.")
  other.click("Save")
  expect tab.texts(css("dialog [role=alert] .samoan")) == ["Le tamā."]
  expect tab.value("English") == "The father."
}

// Each way to change the course from the page.
type Deed =
  | accept
  | delete
  | send_back
  | correct
  | confirm_here
  | confirm_everywhere
  | take_suggestion
  | teach
  | withdraw
  | add
  | take_out
  | move
  | pin
  | pin_all
  | reopen
  | resize
  | want_more
  | type_lists

const pasted = "Le fāle.\nLe tama.\nLe teine.\nSina."

const earlier_work: List<Change> = [
  :decide(3, :accepted(1)), :decide(4, :returned("")), :confirm_everywhere("sāmi", "sami"),
]

// Does all but the last step, and what's typed here has to outlast a refusal.
fn Deed.begin(self, tab: BrowserTab) {
  if self is :confirm_here | :confirm_everywhere | :take_suggestion | :teach {
    tab.click(css(".offer", showing: "fāle"))
  }

  match self {
    :send_back => {
      tab.click("Return")
      tab.type("Note for the volunteer", "Too easy")
    }
    :correct => {
      tab.click("Correct")
      tab.type("English", "The boy.")
    }
    :teach => {
      tab.click("Add it to the word lists")
      tab.type("Lesson that teaches it", "Lesson 2: Home")
    }
    :add => {
      tab.click("Add sentences")
      tab.paste("Sentences", "Le sami.")
    }
    :move => {
      go_to(tab, "Lesson sets")
      tab.click("Move Le teine.")
      tab.type("Lesson to move it to", "Lesson 2: Home (has room)")
    }
    :take_out | :pin | :pin_all | :resize => go_to(tab, "Lesson sets")
    :reopen => go_to(tab, "Returned")
    :want_more => go_to(tab, "Words")
    :withdraw | :type_lists => go_to(tab, "Word lists")
    else => {}
  }
}

fn Deed.finish(self, tab: BrowserTab) {
  match self {
    :accept => tab.click("Accept for Lesson 1")
    :delete => tab.click("Delete")
    :send_back => tab.click("Return it")
    :correct => tab.click("Save")
    :confirm_here => tab.click("Yes, here")
    :confirm_everywhere => tab.click("Yes, everywhere")
    :take_suggestion => tab.click("Yes, and correct it")
    :teach => tab.click("Add")
    :withdraw => tab.click("Withdraw sāmi")
    :add => tab.click("Add 1 sentence")
    :take_out => tab.click("Take out Le teine.")
    :move => tab.click("Move it")
    :pin => tab.click("Pin Le teine.")
    :pin_all => tab.click("Pin all of Lesson 1")
    :reopen => tab.click("Reopen Sina.")
    :resize | :want_more => {
      tab.type(css("input[type=number]"), "5")
      tab.press("enter")
    }
    :type_lists => tab.type(editor, "Lesson 1\nvai")
  }

  wait(1s)
}

test "nothing is changed from a view that's out of date, and she can then do it afresh" {
  set_time_limit(180s)
  deed = each(Deed.all)
  tab = open_with(pasted, earlier_work)
  deed.begin(tab)
  others = desk_after(pasted, earlier_work + [:set_word_lists("{small_course}\nLesson 4\nlā")])
  save_unheard(tab, others)
  deed.finish(tab)
  expect tab.stored(:unsent, "desk") == json.encode(others)
  expect tab.texts(css(".toast")).map(text => text.contains("another tab")) == [true]

  deed.finish(tab)
  expect tab.stored(:unsent, "desk") != json.encode(others)
}

test "a dialog warns her exactly if another tab has changed its own sentence" {
  set_time_limit(180s)
  tab = open_with(pasted, earlier_work)
  each(Deed.correct, Deed.send_back).begin(tab)
  id = each(1, 2)
  change = each(
    Change.correct(id, "Le tamā.", ""),
    Change.decide(id, :accepted(3)),
    Change.decide(id, :returned("Too hard")),
  )
  tab.store(:unsent, "desk", json.encode(desk_after(pasted, earlier_work + [change])))
  expect tab.count(css("dialog [role=alert]")) == if id == 2 { 1 } else { 0 }
}

test "a swap isn't made if another tab has just pinned its sentence, or swapped it out" {
  full: List<Change> = [:set_sentences_per_lesson(1), :decide(1, :accepted(3))]
  waiting = "Sami.\nLe sami.\nTama sami."
  tab = open_with(waiting, full)
  others = desk_after(
    waiting,
    full + [each(Change.pin(1, true), Change.swap(Swap { incoming: 3, outgoing: 1 }))],
  )
  save_unheard(tab, others)
  tab.click("Swap into Lesson 3")
  expect tab.stored(:unsent, "desk") == json.encode(others)
  expect tab.texts(css(".toast")).map(text => text.contains("another tab")) == [true]
}

test "a trade isn't made once another tab has pinned, moved or taken out either sentence" {
  set_time_limit(120s)
  full: List<Change> = [
    :set_sentences_per_lesson(1), :decide(1, :accepted(1)), :decide(2, :accepted(2)),
  ]
  tab = open_with("Tama.\nTeine.", full)
  go_to(tab, "Lesson sets")
  tab.click("Move Tama.")
  tab.type("Lesson to move it to", "Lesson 2: Home (full)")
  tab.click(css(".partner input"))
  id = each(1, 2)
  change =
    each(Change.pin(id, true), Change.move(Move { id, lesson: 3 }), Change.decide(id, :waiting))
  others = desk_after("Tama.\nTeine.", full + [change])
  save_unheard(tab, others)
  tab.click("Trade them")
  expect tab.stored(:unsent, "desk") == json.encode(others)
  expect tab.texts(css(".toast")).map(text => text.contains("another tab")) == [true]

  // The dialog stays, and shows what can be done now.
  (reason, can_go_on) = match (id, change) {
    (1, :pin(_, _)) => ("It’s pinned. Unpin it to move it.", false)
    (1, :move(_)) => ("Sentence to trade with", true)
    (1, _) => ("It’s no longer in a lesson set.", false)
    (_, :pin(_, _)) => ("It’s pinned. Unpin it to trade it.", false)
    else => ("Move it", true)
  }

  expect tab.is_visible(reason) and tab.is_enabled(css("dialog button.primary")) == can_go_on
}
