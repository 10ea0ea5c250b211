test "bars and a spreadsheet's tabs both set off the English and the volunteer" {
  text = "Tālofa. | Hello. | Mele\r\n\n \t \n\"Leai\" | no\t\tPita\n| Tōfā. |\n'O  le TAMA\u{304} "
  expect read_submissions(text, " Sina ") == [
    Submission { samoan: "Tālofa.", english: "Hello.", volunteer: "Mele" },
    Submission { samoan: "\"Leai\" | no", volunteer: "Pita" },
    Submission { samoan: "Tōfā.", volunteer: "Sina" },
    Submission { samoan: "'O  le TAMA\u{304}", volunteer: "Sina" },
  ]
}

test "the Samoan is always a stretch of what was pasted" (text: Text) {
  expect read_submissions(text, "").all(it => not it.samoan.is_empty() and text.contains(it.samoan))
}

table Line | text: Str {
  empty    | ""
  spaces   | "  "
  plain    | "Tālofa."
  quoted   | `"Le fale."`
  opening  | `"Leai," o ia`
  closing  | `5"`
  doubled  | `Fai mai ""ia""`
  bar      | "ʻioe | leai"
}

type Cell = List<Line> where 1 <= it.size <= 3
type Cells = List<Cell> where 2 <= it.size <= 4
type Sheet = List<Cells> where it.size <= 5
type Margin = Int where 0 <= it <= 2

// A spreadsheet puts a cell of several lines in quotation marks, and doubles those inside it.
fn copied(cell: Cell, line_end: Str) -> Text {
  text = cell.map(line => line.text).join(line_end)
  if cell.size == 1 { text } else { `"` + text.replace(`"`, `""`) + `"` }
}

fn shown(cell: Cell) -> Text { cell.map(line => line.text).join(" ").trim() }

test "what's copied from any spreadsheet is read back row for row" (sheet: Sheet, margin: Margin) {
  line_end = each("\n", "\r\n")
  first_column = [0, 1, 2, 3].first_where(column => {
    sheet.any(row => row.get(column) is some(cell) and shown(cell) != "")
  })

  var text = "", expected = List<Submission>()
  for row in sheet {
    cells = (row.map(shown) + List.filled(5, Text("")))[(first_column else 0)..]
    if cells[0] != "" {
      expected.push(Submission { samoan: cells[0], english: cells[1], volunteer: cells[2] })
    }

    text.add("\t".repeat(margin) + row.map(cell => copied(cell, line_end)).join("\t") + line_end)
  }

  expect read_submissions(text, "") == expected
}
