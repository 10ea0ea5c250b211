test "a line is added at the end of its lesson" {
  text = "Lesson 1\nle\n\nLesson 2\nPart 3\nsami\nLesson 4"
  expect with_line_added(text, 1, "new") == text.replace("le\n", "le\nnew\n")
  expect with_line_added(text, 2, "new") == text.replace("Part", "new\nPart")
  expect with_line_added(text, 4, "new") == "{text}\nnew"
  expect with_line_added(text, 3, "new") == text
}

test "adding a line leaves the others as they were typed" {
  top = "\u{FEFF}Lesson 1\r\n  LO’U \r\n"
  bottom = "\r\nLesson 2\r\ntama\u{304}\t\r\n"
  expect with_line_added(top + bottom, 1, "ai") == "{top}ai\n{bottom}"
}
