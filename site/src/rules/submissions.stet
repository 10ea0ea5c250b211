// Reads pasted sentences. Each line has the Samoan, and may go on with the English and the
// volunteer's name, after a tab or a "|".
import unicode

pub data Submission { samoan: Text, english: Text = "", volunteer: Text = "" }

// `volunteer` is credited with the lines that name nobody.
pub fn read_submissions(text: Str, volunteer: Str) -> List<Submission> {
  text.lines().filter_map(line => read_line(line, unicode.trim(volunteer)))
}

fn read_line(line: Str, usual_volunteer: Str) -> Submission? {
  separator: Ascii = if line.has('\t') { '\t' } else { '|' }
  cells = unicode.trim(line).split(separator).list().map(cell => unicode.trim(cell))
  samoan_at = try cells.find_where(cell => not cell.is_empty())
  volunteer = cells.get(samoan_at + 2) else ""
  Submission {
    samoan: cells[samoan_at],
    english: cells.get(samoan_at + 1) else "",
    volunteer: if volunteer.is_empty() { usual_volunteer } else { volunteer },
  }
}
