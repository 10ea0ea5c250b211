import ./helpers { soft_breaks }
import ./word_lists { read_word_lists }

test "bars and a spreadsheet's tabs both set off the English and the volunteer" {
  text = "Tālofa. | Hello. | Mele\r\n\n \t \n\"Leai\" | no\t\tPita\n| Tōfā. |\n'O  le TAMA\u{304} "
  expect read_paste(text, " Sina ").submissions == [
    Submission { samoan: "Tālofa.", english: "Hello.", volunteer: "Mele" },
    Submission { samoan: "\"Leai\" | no", volunteer: "Pita" },
    Submission { samoan: "'O  le TAMA\u{304}", volunteer: "Sina" },
  ]
  expect read_paste(text, "").without_samoan == [5]
}

fn samoan_in(text: Str) -> List<Text> { read_paste(text, "").submissions.map(it => it.samoan) }

test "if every line begins with an empty cell, that's skipped" {
  text = each("\tLe sami.\tThe sea\n\n\tLe vai.", "| Le sami. | The sea |\n| Le vai. |")
  expect read_paste(text, "") == Paste {
    submissions: [
      Submission { samoan: "Le sami.", english: "The sea" },
      Submission { samoan: "Le vai." },
    ],
  }
}

expect read_paste("\tLe sami.\n\t\tHello\tMele", "").without_samoan == [2]

test "quotation marks stay as written, unless they close a spreadsheet's cell of several lines" {
  expect samoan_in("\"Tālofa.\nLe fale.\"") == [`"Tālofa.`, `Le fale."`]
  expect samoan_in("\"Tālofa.\tHello\nLe fale.") == [`"Tālofa.`, "Le fale."]
  expect samoan_in("\"Tālofa.\tHello\n\"Le fale.\"\tHouse") == [`"Tālofa.`, `"Le fale."`]
  expect samoan_in("\"Tālofa.\nLe fale,\" o ia\tHouse") == [`"Tālofa.`, `Le fale," o ia`]
  expect samoan_in("\"Tālofa.\nLe \"\"fale\"\"\tHouse") == [`"Tālofa.`, `Le ""fale""`]
  expect samoan_in("\u{FEFF}\"Ioe |\nleai\"\nLe vai.\tWater") == ["Ioe | leai", "Le vai."]
}

test "the Samoan is always a stretch of what was pasted, or of a spreadsheet's cell" (text: Text) {
  var broken = copy text
  for soft_break in soft_breaks { broken = broken.replace(soft_break, "\n") }
  for samoan in samoan_in(text) {
    is_cell = text.has('\t') and broken.lines().join(" ").contains(samoan.replace(`"`, `""`))
    expect not samoan.is_empty() and (text.contains(samoan) or is_cell)
  }
}

table Line | text: Str {
  empty    | ""
  spaces   | "  "
  plain    | "Tālofa."
  quoted   | `"Le fale."`
  opening  | `"Leai," o ia`
  closing  | `5"`
  doubled  | `Fai mai ""ia""`
  bar      | "ʻioe | leai"
}

type Cell = List<Line> where 1 <= it.size <= 3
type Cells = List<Cell> where 2 <= it.size <= 4
type Sheet = List<Cells> where it.size <= 5
type Margin = Int where 0 <= it <= 2

// A spreadsheet puts a cell of several lines in quotation marks, and doubles those inside it.
fn copied(cell: Cell, line_end: Str) -> Text {
  text = cell.map(line => line.text).join(line_end)
  if cell.size == 1 { text } else { `"` + text.replace(`"`, `""`) + `"` }
}

fn shown(cell: Cell) -> Text { cell.map(line => line.text).join(" ").trim() }

test "what's copied from any spreadsheet is read back row for row" (sheet: Sheet, margin: Margin) {
  line_end = each(["\n", "\r\n"].list() + soft_breaks)
  first_column = [0, 1, 2, 3].first_where(column => {
    sheet.any(row => row.get(column) is some(cell) and shown(cell) != "")
  })

  var text = "", expected = Paste {}
  for row in sheet {
    cells = (row.map(shown) + List.filled(5, Text("")))[(first_column else 0)..]
    if cells[0] != "" {
      expected.submissions.push(Submission {
        samoan: cells[0],
        english: cells[1],
        volunteer: cells[2],
      })
    } else if cells.any(cell => cell != "") {
      expected.without_samoan.push(text.count(line_end) + 1)
    }

    text.add("\t".repeat(margin) + row.map(cell => copied(cell, line_end)).join("\t") + line_end)
  }

  expect read_paste(text, "") == expected
}

// This asks the word lists which characters they flag, so that the two can't drift apart.
test "a paste breaks its lines at just the characters that the word lists take for a break" {
  for code in List.filled_by(0x100, at => Int(at)) + List.filled_by(0x70, at => 0x2000 + at) {
    sign = "{Char.of(code) else continue}"
    problems = read_word_lists("Lesson 1\nle{sign}fale").problems
    is_break = sign == "\n" or problems.any(problem => problem.trouble == :soft_break)
    expect (samoan_in("Le fale.{sign}Le sami.") == ["Le fale.", "Le sami."]) == is_break
  }
}
