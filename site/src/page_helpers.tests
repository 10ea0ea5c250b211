import json
import test_tabs { BrowserTab, css, open_blank_tab }
import ./rules/desk { Change }
import ./rules/helpers { desk_after }

// Opens the page on the small course in rules/helpers.tests, with these sentences and changes.
pub fn open_with(pasted: Str, changes: [Change] = []) -> BrowserTab {
  tab = open_blank_tab()
  tab.visit("/")
  tab.store(:unsent, "desk", json.encode(desk_after(pasted, changes)))
  tab
}

pub fn queued(tab: BrowserTab) -> List<Text> { tab.texts(css(".offer .samoan")) }

// The sentence that's open, read from its stretches.
pub fn under_review(tab: BrowserTab) -> Text { tab.texts(css(".written")).join(" ") }

pub fn lesson_sizes(tab: BrowserTab) -> List<Text> { tab.texts(css(".tile .fill")) }

// The pinned sentences, on the screen of lesson sets.
pub fn pinned(tab: BrowserTab) -> List<Text> {
  tab.texts(css(".sheet li:has(.pin[aria-pressed=true]) .samoan"))
}

pub fn go_to(tab: BrowserTab, screen: Str) { tab.click(css("[role=tab]", showing: screen)) }
