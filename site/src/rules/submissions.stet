// Reads pasted sentences. Each row has the Samoan, and may go on with the English and the
// volunteer's name, after a tab or a "|". A row is one line, unless a spreadsheet's cell has
// several.
import unicode
import ./pieces { is_soft_break }

pub data Submission { samoan: Text, english: Text = "", volunteer: Text = "" }

// `without_samoan` has the numbers of the lines that are left out for an empty first cell.
pub data Paste { submissions: List<Submission> = [], without_samoan: List<Int> = [] }

// A row's cells begin at the first that has text, which is in this column.
data Row { line: Int, column: Int, cells: List<Text> }

const cell_ends = ascii_set("\t\n")

// `usual_volunteer` is credited with the rows that name nobody.
pub fn read_paste(text: Str, usual_volunteer: Str) -> Paste {
  rows = rows_of(text)
  samoan_column = rows.map(row => row.column).min()
  var paste = Paste {}
  for row in rows {
    if row.column != samoan_column {
      paste.without_samoan.push(row.line)
      continue
    }

    volunteer = row.cells.get(2) else ""
    paste.submissions.push(Submission {
      samoan: row.cells[0],
      english: row.cells.get(1) else "",
      volunteer: if volunteer.is_empty() { unicode.trim(usual_volunteer) } else { volunteer },
    })
  }

  paste
}

// Returns the rows that have any text.
fn rows_of(text: Str) -> List<Row> {
  is_spreadsheet = text.has('\t')
  joined = unicode.split_where(text, is_soft_break).join("\n").lines().join("\n")
  var rows = List<Row>(), rest = joined[..], line = 1
  while not rest.is_empty() {
    (written, after) = first_row(rest, is_spreadsheet)
    cells = written.map(cell => Text(unicode.trim(cell)))
    if cells.find_where(cell => not cell.is_empty()) is some(column) {
      rows.push(Row { line, column, cells: cells[column..] })
    }

    line += rest[..rest.size - after.size].count("\n")
    rest = after
  }

  rows
}

// Returns the first row's cells, and the lines after it.
fn first_row(text: Str, is_spreadsheet: Bool) -> (List<Text>, Str) {
  var cells = List<Text>(), rest = text
  loop {
    if is_spreadsheet and split_tall_cell(rest) is some((cell, after)) {
      cells.push(cell)
      rest = after
    } else {
      cell = rest.cut_in(cell_ends).0
      rest = rest[cell.size..]
      is_whole_line = cells.is_empty() and not rest.starts_with("\t")
      if is_whole_line {
        cells = cell.split_text("|").map(it => Text(it))
      } else {
        cells.push(cell)
      }
    }

    rest = rest.strip_prefix("\t") else return (cells, rest.trim_prefix("\n"))
  }
}

// A spreadsheet puts a cell of several lines in quotation marks, and doubles those inside it. If
// the text begins with one, this returns it as one line, with what follows it.
fn split_tall_cell(text: Str) -> (Text, Str)? {
  var rest = try text.strip_prefix(`"`), cell = ""
  loop {
    (part, some(after)) = rest.cut('"') else return none
    cell.add(part)
    if not after.starts_with(`"`) {
      is_closed = after.cut_in(cell_ends).0.is_empty()
      return if is_closed and cell.has('\n') { (cell.replace("\n", " "), after) } else { none }
    }

    cell.push('"')
    rest = after[1..]
  }
}
