// Gives each line of the word lists to its lesson, or leaves it out.
import ../course { Entry, Lesson }
import ./entries { entries_on, odd_phrase_on }
import ./lines { Line, has_soft_break }
import ./problems { Problem }

// An entry, and the number of the line that it's on.
pub data Listing { line: Int, entry: Entry }

// `left_out` has the reason for each line that gives neither a lesson nor a listing.
pub data Contents { lessons: List<Lesson>, listings: List<Listing>, left_out: List<Problem> }

pub spec fn lists(listings: [Listing], entry: Entry) -> Bool {
  any it in listings { it.entry == entry }
}

pub spec fn is_listed(lines: [Str], kinds: [Line], entry: Entry) -> Bool {
  any at in 0..kinds.size { is_on_line(lines, kinds, at, entry) }
}

spec fn is_on_line(lines: [Str], kinds: [Line], at: Int, entry: Entry) -> Bool {
  kinds[at] == :entries
    and is_in_lesson(kinds, at, entry.lesson)
    and lines[at].count("=") <= 1
    and entries_on(lines[at], entry.lesson).has(entry)
    and odd_phrase_on(lines[at], entries_on(lines[at], entry.lesson)) is none
}

// A line is left out if it should begin a lesson or teach something, and doesn't.
pub spec fn is_left_out(lines: [Str], kinds: [Line], at: Int) -> Bool {
  match kinds[at] {
    :blank | :unit(_) => false
    :unclear => true
    :heading(lesson) => not is_in_lesson(kinds, at, lesson.number)
    :entries => not any entry: Entry { is_on_line(lines, kinds, at, entry) }
  }
}

// Whether these are the numbers of the lines that are left out above `end`, once each and in order.
pub spec fn are_left_out(lines: [Str], kinds: [Line], end: Int, numbers: [Int]) -> Bool {
  (every number in numbers { 1 <= number <= end })
    and (every at in 0..end { numbers.has(at + 1) == is_left_out(lines, kinds, at) })
    and every at in 1..numbers.size { numbers[at - 1] < numbers[at] }
}

pub fn read_lines(lines: [Str], kinds: [Line]) -> Contents {
  require lines.size == kinds.size
  claim are_left_out(lines, kinds, lines.size, result.left_out.map(problem => problem.line))
  claim every entry: Entry {
    lists(result.listings, entry) == is_listed(lines, kinds, entry)
  }

  claim every number: Int {
    (any lesson in result.lessons { lesson.number == number })
      == any kind in kinds { heads(kind, number) }
  }

  owners = lessons_by_line(kinds)
  var lessons = List<Lesson>(), listings = List<Listing>(), left_out = List<Problem>()
  for index, kind in kinds {
    invariant every entry: Entry {
      lists(listings, entry) == any at in 0..index { is_on_line(lines, kinds, at, entry) }
    }

    invariant are_left_out(lines, kinds, index, left_out.map(problem => problem.line))

    line = index + 1
    spec before = left_out.map(problem => problem.line)
    prove if kind is :heading(lesson) and owners[index] is some(owner) {
      is_in_lesson(kinds, index, owner) and owner == lesson.number
    }

    match (kind, owners[index]) {
      (:blank | :unit(_), _) => {}
      (:heading(lesson), some(_)) => lessons.push(lesson)
      (:heading(lesson), none) => {
        first = owners.find(lesson.number) else panic("an earlier heading has this number")
        left_out.push(Problem { line, trouble: :repeated_number(first + 1) })
      }
      (:unclear, _) if has_soft_break(lines[index]) =>
        left_out.push(Problem { line, trouble: :soft_break })
      (:unclear, _) => left_out.push(Problem { line, trouble: :unclear_heading })
      (:entries, _) if lines[index].count("=") > 1 =>
        left_out.push(Problem { line, trouble: :several_meanings })
      (:entries, none) => left_out.push(Problem { line, trouble: :no_lesson })
      (:entries, some(lesson)) => {
        entries = entries_on(lines[index], lesson)
        if odd_phrase_on(lines[index], entries) is some(written) {
          left_out.push(Problem { line, trouble: :odd_phrase(written) })
        } else if entries.is_empty() {
          left_out.push(Problem { line, trouble: :no_word })
        } else {
          add_entries(edit listings, line, entries)
          prove is_on_line(lines, kinds, index, entries[0])
        }
      }
    }

    prove left_out.map(problem => problem.line)
      == if is_left_out(lines, kinds, index) { before + [line] } else { before }
  }

  Contents { lessons, listings, left_out }
}

fn add_entries(edit listings: List<Listing>, line: Int, entries: [Entry]) {
  claim every entry: Entry {
    lists(listings, entry) == (lists(old listings, entry) or entries.has(entry))
  }

  for entry in entries { listings.push(Listing { line, entry }) }
}

// A lesson runs from the first heading with its number to the next line that may be a heading.
spec fn is_in_lesson(kinds: [Line], at: Int, lesson: Int) -> Bool {
  any top in 0..=at {
    heads(kinds[top], lesson)
      and (every above in 0..top { not heads(kinds[above], lesson) })
      and every below in top + 1..=at { kinds[below] is :blank | :entries }
  }
}

pub spec fn heads(kind: Line, lesson: Int) -> Bool { kind is :heading(it) and it.number == lesson }

// Says which lesson each line belongs to, if any.
pub fn lessons_by_line(kinds: [Line]) -> List<Int?> {
  claim result.size == kinds.size
  claim every at, owner in result {
    every lesson: Int { (owner == lesson) == is_in_lesson(kinds, at, lesson) }
  }

  var owners = List<Int?>(), numbers = Set<Int>(), current: Int? = none
  for done, kind in kinds {
    invariant every lesson: Int {
      numbers.has(lesson) == any above in 0..done { heads(kinds[above], lesson) }
    }

    invariant every lesson: Int { (current == lesson) == is_in_lesson(kinds, done - 1, lesson) }
    invariant owners.size == done and every at, owner in owners {
      every lesson: Int { (owner == lesson) == is_in_lesson(kinds, at, lesson) }
    }

    match kind {
      :blank | :entries => {}
      :heading(lesson) => current = if numbers.add(lesson.number) { lesson.number } else { none }
      // If an unclear line was meant as a heading, its words mustn't join the lesson above.
      :unit(_) | :unclear => current = none
    }

    owners.push(current)
  }

  owners
}
