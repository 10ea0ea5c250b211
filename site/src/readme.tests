import test_tabs { css, open_tab }
import ./page_helpers { editor, go_to, queued }

with test_tabs

const readme: Str = embed "../../README.md"

test "the example in README.md runs as it's shown" {
  [_, lists, _, sentences, between, sets, _, wanted, _] = readme.split_text("```\n") else {
    panic("README.md has the example's four blocks")
  }

  tab = open_tab("/")
  tab.click("Start your own")
  tab.click("Replace them")
  tab.type(editor, lists)
  tab.click("Add sentences")
  tab.paste("Sentences", sentences)
  tab.click("Add 4 sentences")

  rows = between.lines().filter(line => line.starts_with("| "))[1..].map(row => {
    row.split_text("|").map(cell => Text(cell.trim())).filter(cell => not cell.is_empty())
  })

  expect queued(tab) == rows.map(row => row[0])
  expect tab.texts(css(".offer .verdict > *")) == rows.flat_map(row => row[1..].list())

  for _ in 0..3 { tab.click(css(".placing .primary")) }
  tab.click("Yes, and correct it")
  tab.click("Accept for Lesson 2")
  go_to(tab, "Lesson sets")
  tab.click("Download all")
  expect tab.downloads()[0].text() == sets
  go_to(tab, "Words")
  tab.click("Copy for volunteers")
  expect tab.copied() == wanted
}
