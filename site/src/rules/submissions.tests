test "bars and a spreadsheet's tabs both set off the English and the volunteer" {
  text = "Tālofa. | Hello. | Mele\r\n\n \t \n\"Leai\" | no\t\tPita\n| Tōfā. |\n'O  le TAMA\u{304} "
  expect read_submissions(text, " Sina ") == [
    Submission { samoan: "Tālofa.", english: "Hello.", volunteer: "Mele" },
    Submission { samoan: "\"Leai\" | no", volunteer: "Pita" },
    Submission { samoan: "Tōfā.", volunteer: "Sina" },
    Submission { samoan: "'O  le TAMA\u{304}", volunteer: "Sina" },
  ]
}

test "the Samoan is always a stretch of what was pasted" (text: Text) {
  expect read_submissions(text, "").all(it => not it.samoan.is_empty() and text.contains(it.samoan))
}
