import json
import test_tabs { BrowserTab, css, open_blank_tab, wait }
import ./rules/desk { Change, Desk, Target }
import ./rules/helpers { desk_after, filling }

pub const editor = "The course’s word lists"

// Opens the page on the small course in rules/helpers.tests, with these sentences and changes.
pub fn open_with(pasted: Str, changes: [Change] = []) -> BrowserTab {
  tab = open_blank_tab()
  tab.visit("/")
  tab.store(:unsent, "desk", json.encode(desk_after(pasted, changes)))
  tab
}

// The first sentences have been accepted for these lessons, each of which holds `capacity`.
pub fn open_filled(
  lists: Str,
  capacity: Target,
  pasted: Str,
  lessons: [Int],
  changes: [Change] = [],
) -> BrowserTab {
  open_with(pasted, filling(lists, capacity, lessons) + changes)
}

// A tab that the browser has frozen misses what the others save.
pub fn save_unheard(tab: BrowserTab, desk: Desk) {
  tab.store(:unsent, "desk", json.encode(desk), is_heard: false)
}

pub fn queued(tab: BrowserTab) -> List<Text> { tab.texts(css(".offer .samoan")) }

// The sentence that's open, read from its stretches.
pub fn under_review(tab: BrowserTab) -> Text { tab.texts(css(".written")).join(" ") }

pub fn lesson_sizes(tab: BrowserTab) -> List<Text> { tab.texts(css(".tile .fill")) }

// The pinned sentences, on the screen of lesson sets.
pub fn pinned(tab: BrowserTab) -> List<Text> {
  tab.texts(css(".sheet li:has(.pin[aria-pressed=true]) .samoan"))
}

pub fn go_to(tab: BrowserTab, screen: Str) { tab.click(css("[role=tab]", showing: screen)) }

// Replaces the word lists, and comes back to the queue.
pub fn retype_lists(tab: BrowserTab, lists: Str) {
  go_to(tab, "Word lists")
  tab.type(editor, lists)
  wait(1s)
  go_to(tab, "Queue")
}

// Goes to Words wanted, and returns the list for volunteers without its title.
pub fn wanted(tab: BrowserTab) -> Text {
  go_to(tab, "Words")
  tab.click("Copy for volunteers")
  copied = tab.copied() else panic("the list was just copied")
  copied.replace("Words still needing examples\n\n", "")
}
