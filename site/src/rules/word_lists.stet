// Reads the course's word lists, as the reviewer pastes them:
//
//     Lesson 1: Greetings
//     tālofa = hello
//     ʻioe, leai
//     Names: Sina, Pita
//
// The work is done in word_lists/. lines.stet says what sort each line is, and entries.stet what it
// teaches. lessons.stet gives the lines to lessons, and gathering.stet makes a course of those.
import ./course { Course, Entry }
import ./word_lists/gathering { Gathered, gather, is_brought_forward, is_in_order, teaches }
import ./word_lists/lessons { are_left_out, heads, is_left_out, is_listed, read_lines }
import ./word_lists/lines { heading_word, kinds_of }
import ./word_lists/problems { Problem }

pub data WordLists {
  course: Course,
  problems: List<Problem>,
  // These are the numbers of the lines that couldn't be read. Each has one of the problems above.
  left_out: List<Int>,
  // This is the one to suggest for a new heading.
  heading_word: Text,
}

pub fn read_word_lists(text: Str) -> WordLists {
  spec all_lines = text.lines()
  spec all_kinds = kinds_of(all_lines)

  // Every entry of the course is on a line of the lesson that it counts from. But a name that's
  // spelled like a word or a set phrase counts from the first lesson that lists either.
  claim every _, entry in result.course.entries {
    is_listed(all_lines, all_kinds, entry) or any name: Entry {
      any word: Entry {
        is_listed(all_lines, all_kinds, name)
          and is_listed(all_lines, all_kinds, word)
          and is_brought_forward(entry, name, word)
      }
    }
  }

  // No entry is lost, and one that's listed twice counts from the earlier lesson.
  claim every entry: Entry {
    if is_listed(all_lines, all_kinds, entry) { teaches(result.course.entries, entry) }
  }

  // The harm to rule out: a listed word that's never wanted, because it's taken for a name.
  claim every entry: Entry {
    if is_listed(all_lines, all_kinds, entry) and not entry.is_name() {
      any it in result.course.entries_in_order() {
        it.spellings == entry.spellings and not it.is_name()
      }
    }
  }

  claim is_in_order(result.course.lessons)
  claim every number: Int {
    result.course.has_lesson(number) == any kind in all_kinds { heads(kind, number) }
  }

  // Every line that's left out is reported, and no other is.
  claim are_left_out(all_lines, all_kinds, all_lines.size, result.left_out)

  // This follows from the claim above, but the proof of `Desk.apply` needs it in this form.
  claim result.left_out.is_empty() == not leaves_out_a_line(text)

  lines = text.lines()
  kinds = kinds_of(lines)
  contents = read_lines(lines, kinds)
  left_out = contents.left_out.map(problem => problem.line)
  prove if left_out.size > 0 {
    left_out.has(left_out[0]) and is_left_out(lines, kinds, left_out[0] - 1)
  }

  Gathered { course, clashes } = take gather(contents.lessons, contents.listings)
  WordLists {
    course,
    problems: (contents.left_out + clashes).sorted_by(problem => problem.line),
    left_out,
    heading_word: heading_word(lines, kinds),
  }
}

pub spec fn leaves_out_a_line(text: Str) -> Bool {
  lines = text.lines()
  any at in 0..lines.size { is_left_out(lines, kinds_of(lines), at) }
}
