// Reads the course's word lists, as the reviewer pastes them:
//
//     Lesson 1: Greetings
//     tālofa = hello
//     ʻioe, leai
//     Names: Sina, Pita
import unicode
import ./course { Course, Entry, Lesson }
import ./pieces { is_soft_break, is_stop, pieces_of, words_of }
import ./spelling { spelling_of }

pub type Trouble =
  | unclear_heading
  | soft_break
  | repeated_number(first_line: Int)
  | no_lesson
  | no_word
  | several_meanings
  | odd_phrase(written: Text)
  | repeated(written: Text, lesson: Int)
  | name_and_word(word: Entry, name_lesson: Int)

pub data Problem { line: Int, trouble: Trouble }

pub fn Problem.message(self, heading_word: Str) -> Text {
  match @trouble {
    :unclear_heading =>
      "This may be a heading. Write one as “{heading_word} 3”, or a word as “word = meaning”."
    :soft_break => "This has a hidden line break, so it’s left out. Type a new line in its place."
    :repeated_number(first_line) => "The heading on line {first_line} already has this number. Number the lessons straight through."
    :no_lesson =>
      "These words are left out until a heading such as “{heading_word} 3” is above them."
    :no_word => "No word comes before the meaning, so this is left out."
    :several_meanings =>
      "This has more than one “=”, so it’s left out. Give each word a line of its own."
    :odd_phrase(written) => "This is left out, since “{written}” would be a set phrase, and Samoan words have no digits and end in a vowel. "
      + "Put a note in round brackets and a full stop after a list’s number, as in “3. moe (v.) = sleep”, or list the words apart."
    :repeated(written, lesson) => "“{written}” is listed twice. It counts from Lesson {lesson}."
    :name_and_word(word, name_lesson) => {
      what = if word.kind == :phrase { "set phrase" } else { "word" }
      "“{word.written}” is listed both as a name and as a {what}. "
        + "Where it begins with a capital, it’s the name, which counts from Lesson {name_lesson} and is no example. "
        + "Otherwise it’s the {what}, from Lesson {word.lesson}. Sentences that differ in this way aren’t copies."
    }
  }
}

pub data WordLists {
  course: Course,
  problems: List<Problem>,
  // These are the numbers of the lines that have any problem but a spelling that's listed twice.
  left_out: List<Int>,
  // This is the one to suggest for a new heading.
  heading_word: Text,
}

type Line = blank | heading(Lesson) | unit(Lesson) | unclear | entries

const lesson_words: List<Text> = ["lesson", "lesona"]
const unit_words: List<Text> = ["unit", "week", "chapter"]
const decoration = ascii_set("#* ")
const meaning_marks: List<Text> = ["=", "\t", "|", ":", "(", " - ", " – ", " — "]

pub fn read_word_lists(text: Str) -> WordLists {
  spec all_lines = text.lines()
  spec all_kinds = kinds_of(all_lines)

  // Every entry of the course is on a line of the lesson that it counts from.
  claim every spelling, word in result.course.words {
    word.spellings == [spelling] and is_listed(all_lines, all_kinds, word)
  }

  claim every phrase in result.course.phrases { is_listed(all_lines, all_kinds, phrase) }

  // A name that's spelled like a word or a set phrase counts from the first lesson that lists
  // either.
  claim every _, name in result.course.namesakes {
    any listed_name: Entry {
      any word: Entry {
        is_listed(all_lines, all_kinds, listed_name)
          and is_listed(all_lines, all_kinds, word)
          and is_namesake(name, listed_name, word)
      }
    }
  }

  // No entry is lost, and one that's listed twice counts from the earlier lesson.
  claim every entry: Entry {
    if is_listed(all_lines, all_kinds, entry) { teaches(result.course, entry) }
  }

  // The harm to rule out: a listed word that's never wanted, because it's taken for a name.
  claim every entry: Entry {
    if is_listed(all_lines, all_kinds, entry) and not entry.is_name() {
      any it in result.course.entries() { it.spellings == entry.spellings and not it.is_name() }
    }
  }

  claim is_in_order(result.course.lessons)
  claim every number: Int {
    result.course.has_lesson(number) == any kind in all_kinds { heads(kind, number) }
  }

  // Every line that's left out is reported, and no other is.
  claim are_left_out(all_lines, all_kinds, all_lines.size, result.left_out)
  claim result.left_out.is_empty() == not leaves_out_a_line(text)

  lines = text.lines()
  var problems = List<Problem>()
  kinds = kinds_of(lines)
  (lessons, listed) = read_lines(lines, kinds, edit problems)
  left_out = problems.map(problem => problem.line)
  prove if left_out.size > 0 {
    left_out.has(left_out[0]) and is_left_out(lines, kinds, left_out[0] - 1)
  }

  course = gather(lessons, listed, edit problems)
  WordLists {
    course,
    problems: problems.sorted_by(problem => problem.line),
    left_out,
    heading_word: heading_word(lines, kinds),
  }
}

// Where weeks or the like head the lessons, a heading such as "Lesson 3" would put an end to that.
fn heading_word(lines: [Str], kinds: [Line]) -> Text {
  first = kinds.find_where(kind => kind is :heading(_)) else return "Lesson"
  heading = unicode.trim(lines[first]).trim_start_chars(decoration).lower_ascii()
  word = unit_words.first_where(it => heading.starts_with(it)) else "lesson"
  word[..1].upper_ascii() + word[1..]
}

spec fn is_listed(lines: [Str], kinds: [Line], entry: Entry) -> Bool {
  any at in 0..kinds.size { is_on_line(lines, kinds, at, entry) }
}

spec fn is_on_line(lines: [Str], kinds: [Line], at: Int, entry: Entry) -> Bool {
  kinds[at] == :entries
    and is_in_lesson(kinds, at, entry.lesson)
    and lines[at].count("=") <= 1
    and entries_on(lines[at], entry.lesson).has(entry)
    and odd_phrase_on(lines[at], entries_on(lines[at], entry.lesson)) is none
}

// A line is left out if it should begin a lesson or teach something, and doesn't.
spec fn is_left_out(lines: [Str], kinds: [Line], at: Int) -> Bool {
  match kinds[at] {
    :blank | :unit(_) => false
    :unclear => true
    :heading(lesson) => not is_in_lesson(kinds, at, lesson.number)
    :entries => not any entry: Entry { is_on_line(lines, kinds, at, entry) }
  }
}

// Whether these are the numbers of the lines that are left out above `end`, once each and in order.
spec fn are_left_out(lines: [Str], kinds: [Line], end: Int, numbers: [Int]) -> Bool {
  (every number in numbers { 1 <= number <= end })
    and (every at in 0..end { numbers.has(at + 1) == is_left_out(lines, kinds, at) })
    and every at in 1..numbers.size { numbers[at - 1] < numbers[at] }
}

pub spec fn leaves_out_a_line(text: Str) -> Bool {
  lines = text.lines()
  any at in 0..lines.size { is_left_out(lines, kinds_of(lines), at) }
}

// Returns the lessons, and each entry with the number of its line.
fn read_lines(
  lines: [Str],
  kinds: [Line],
  edit problems: List<Problem>,
) -> (List<Lesson>, List<(Int, Entry)>) {
  require lines.size == kinds.size and problems.is_empty()
  claim are_left_out(lines, kinds, lines.size, problems.map(problem => problem.line))
  claim every entry: Entry { lists(result.1, entry) == is_listed(lines, kinds, entry) }
  claim every number: Int {
    (any lesson in result.0 { lesson.number == number })
      == any kind in kinds { heads(kind, number) }
  }

  owners = lessons_by_line(kinds)
  var lessons = List<Lesson>(), listed = List<(Int, Entry)>()
  for index, kind in kinds {
    invariant every entry: Entry {
      lists(listed, entry) == any at in 0..index { is_on_line(lines, kinds, at, entry) }
    }

    invariant are_left_out(lines, kinds, index, problems.map(problem => problem.line))

    line = index + 1
    spec before = problems.map(problem => problem.line)
    prove if kind is :heading(lesson) and owners[index] is some(owner) {
      is_in_lesson(kinds, index, owner) and owner == lesson.number
    }

    match (kind, owners[index]) {
      (:blank | :unit(_), _) => {}
      (:heading(lesson), some(_)) => lessons.push(lesson)
      (:heading(lesson), none) => {
        first = owners.find(lesson.number) else panic("an earlier heading has this number")
        problems.push(Problem { line, trouble: :repeated_number(first + 1) })
      }
      (:unclear, _) if has_soft_break(lines[index]) =>
        problems.push(Problem { line, trouble: :soft_break })
      (:unclear, _) => problems.push(Problem { line, trouble: :unclear_heading })
      (:entries, _) if lines[index].count("=") > 1 =>
        problems.push(Problem { line, trouble: :several_meanings })
      (:entries, none) => problems.push(Problem { line, trouble: :no_lesson })
      (:entries, some(lesson)) => {
        entries = entries_on(lines[index], lesson)
        if odd_phrase_on(lines[index], entries) is some(written) {
          problems.push(Problem { line, trouble: :odd_phrase(written) })
        } else if entries.is_empty() {
          problems.push(Problem { line, trouble: :no_word })
        } else {
          add_entries(edit listed, line, entries)
          prove is_on_line(lines, kinds, index, entries[0])
        }
      }
    }

    prove problems.map(problem => problem.line)
      == if is_left_out(lines, kinds, index) { before + [line] } else { before }
  }

  (lessons, listed)
}

fn add_entries(edit listed: List<(Int, Entry)>, line: Int, entries: [Entry]) {
  claim every entry: Entry {
    lists(listed, entry) == (lists(old listed, entry) or entries.has(entry))
  }

  for entry in entries { listed.push((line, entry)) }
}

// A lesson runs from the first heading with its number to the next line that may be a heading.
spec fn is_in_lesson(kinds: [Line], at: Int, lesson: Int) -> Bool {
  any top in 0..=at {
    heads(kinds[top], lesson)
      and (every above in 0..top { not heads(kinds[above], lesson) })
      and every below in top + 1..=at { kinds[below] is :blank | :entries }
  }
}

spec fn heads(kind: Line, lesson: Int) -> Bool { kind is :heading(it) and it.number == lesson }

// Says which lesson each line belongs to, if any.
fn lessons_by_line(kinds: [Line]) -> List<Int?> {
  claim result.size == kinds.size
  claim every at, owner in result {
    every lesson: Int { (owner == lesson) == is_in_lesson(kinds, at, lesson) }
  }

  var owners = List<Int?>(), numbers = Set<Int>(), current: Int? = none
  for done, kind in kinds {
    invariant every lesson: Int {
      numbers.has(lesson) == any above in 0..done { heads(kinds[above], lesson) }
    }

    invariant every lesson: Int { (current == lesson) == is_in_lesson(kinds, done - 1, lesson) }
    invariant owners.size == done and every at, owner in owners {
      every lesson: Int { (owner == lesson) == is_in_lesson(kinds, at, lesson) }
    }

    match kind {
      :blank | :entries => {}
      :heading(lesson) => current = if numbers.add(lesson.number) { lesson.number } else { none }
      // If an unclear line was meant as a heading, its words mustn't join the lesson above.
      :unit(_) | :unclear => current = none
    }

    owners.push(current)
  }

  owners
}

// Whether the course has an entry like this one, and has none that's later. A name with its
// spellings is no later either.
spec fn teaches(course: Course, entry: Entry) -> Bool {
  name = course.namesakes.get(entry.spellings)
  (if name is some(it) { it.lesson <= entry.lesson })
    and if entry.is_name() and name is not none {
      true
    } else if entry.spellings is [spelling] {
      course.words.get(spelling) is some(word) and stands_for(word, entry)
    } else {
      (any phrase in course.phrases { phrase.spellings == entry.spellings })
        and every phrase in course.phrases {
          if phrase.spellings == entry.spellings { stands_for(phrase, entry) }
        }
    }
}

spec fn stands_for(first: Entry, entry: Entry) -> Bool {
  first.is_name() == entry.is_name() and first.lesson <= entry.lesson
}

spec fn is_namesake(namesake: Entry, name: Entry, word: Entry) -> Bool {
  name.is_name()
    and not word.is_name()
    and name.spellings == word.spellings
    and namesake == Entry { ..name, lesson: min(name.lesson, word.lesson) }
}

fn gather(lessons: [Lesson], listed: [(Int, Entry)], edit problems: List<Problem>) -> Course {
  claim is_permutation(result.lessons, lessons) and is_in_order(result.lessons)
  claim every spelling, word in result.words {
    word.spellings == [spelling] and lists(listed, word)
  }

  claim every phrase in result.phrases { phrase.spellings.size > 1 and lists(listed, phrase) }
  claim every _, namesake in result.namesakes {
    any name in listed {
      any word in listed { is_namesake(namesake, name.1, word.1) }
    }
  }

  claim every it in listed {
    if it.1.spellings.size > 0 { teaches(result, it.1) }
  }

  firsts = earliest_entries(listed, edit problems)
  var words = Map<Text, Entry>(), phrases = List<Entry>()
  var namesakes = Map<List<Text>, Entry>()
  for _, entry in firsts {
    invariant every spelling, word in words {
      word.spellings == [spelling] and is_plain(firsts, word)
    }

    invariant every phrase in phrases { phrase.spellings.size > 1 and is_plain(firsts, phrase) }
    invariant every spellings, namesake in namesakes {
      firsts.get((spellings, true)) is some(name)
        and firsts.get((spellings, false)) is some(word)
        and is_namesake(namesake, name, word)
    }

    invariant every done, first in firsts {
      _rest.has(done)
        or if is_plain(firsts, first) {
          (if done.0.size == 1 { words.get(done.0[0]) == first })
            and if done.0.size > 1 { phrases.has(first) }
        } else {
          namesakes.has(done.0)
        }
    }

    if entry.is_name() and firsts.get((copy entry.spellings, false)) is some(word) {
      namesakes[entry.spellings] = Entry { ..entry, lesson: min(entry.lesson, word.lesson) }
    } else if entry.spellings.size == 1 {
      words[entry.spellings[0]] = entry
    } else if entry.spellings.size > 1 {
      phrases.push(entry)
    }
  }

  Course { lessons: lessons.sorted_by(lesson => lesson.number), words, phrases, namesakes }
}

// The first entry with each list of spellings, among the names if the Bool is true, and otherwise
// among the words and set phrases.
type Firsts = Map<(List<Text>, Bool), Entry>

// Whether an entry is the first of its sort, and isn't a name that's spelled like a word.
spec fn is_plain(firsts: Firsts, entry: Entry) -> Bool {
  firsts.get((entry.spellings, entry.is_name())) == entry
    and not (entry.is_name() and firsts.has((entry.spellings, false)))
}

spec fn is_in_order(lessons: [Lesson]) -> Bool {
  every at in 1..lessons.size { lessons[at - 1].number <= lessons[at].number }
}

spec fn lists(listed: [(Int, Entry)], entry: Entry) -> Bool {
  any it in listed { it.1 == entry }
}

// An entry that's listed twice belongs to the earlier lesson, wherever that is in the text.
fn earliest_entries(listed: [(Int, Entry)], edit problems: List<Problem>) -> Firsts {
  claim every key, first in result {
    key == (first.spellings, first.is_name()) and lists(listed, first)
  }

  claim every it in listed {
    result.get((it.1.spellings, it.1.is_name())) is some(first) and first.lesson <= it.1.lesson
  }

  by_lesson = listed.sorted_by(((_, entry)) => entry.lesson)
  var firsts: Firsts = Map()
  for done, (line, entry) in by_lesson {
    invariant every key, first in firsts {
      key == (first.spellings, first.is_name()) and lists(by_lesson[..done], first)
    }

    invariant every it in by_lesson[..done] {
      firsts.get((it.1.spellings, it.1.is_name())) is some(first) and first.lesson <= it.1.lesson
    }

    if clash_with(firsts, entry) is some(trouble) { problems.push(Problem { line, trouble }) }
    _ = firsts.get_or_insert((entry.spellings, entry.is_name()), entry)
  }

  firsts
}

// What to warn of if an entry's spellings are listed already, in its own lesson or an earlier one.
fn clash_with(firsts: Firsts, entry: Entry) -> Trouble? {
  name: read Entry? = firsts.get((copy entry.spellings, true))
  word: read Entry? = firsts.get((copy entry.spellings, false))
  match (entry.is_name(), name, word) {
    (_, none, none) => none
    (true, none, some(it)) => :name_and_word(it, it.lesson)
    (false, some(it), none) => :name_and_word(entry, it.lesson)
    (true, some(it), _) => :repeated(entry.written, min(it.lesson, word?.lesson else it.lesson))
    (false, _, some(it)) => :repeated(entry.written, it.lesson)
  }
}

// Units, weeks and chapters head the lessons only in lists that have no other headings.
fn kinds_of(lines: [Str]) -> List<Line> {
  spec has_lessons = any line in lines { kind_of(unicode.trim(line)) is :heading(_) }
  claim result.size == lines.size
  claim every at, line in lines {
    kind = kind_of(unicode.trim(line))
    result[at]
      == if kind is :unit(lesson) and not has_lessons { Line.heading(lesson) } else { kind }
  }

  kinds = lines.map(line => kind_of(unicode.trim(line)))
  if kinds.any(kind => kind is :heading(_)) { return kinds }
  kinds.map(kind => if kind is :unit(lesson) { :heading(lesson) } else { kind })
}

fn kind_of(line: Str) -> Line {
  if not has_words(line) { return :blank }
  if has_soft_break(line) { return :unclear }

  item = without_list_marks(line)
  (_, worded) = unicode.split_prefix_where(item, c => not unicode.is_word_char(c))
  (label, rest) = unicode.split_prefix_where(worded, unicode.is_letter)
  is_unit = unit_words.has(label.lower_ascii())
  is_labeled = is_unit or lesson_words.has(label.lower_ascii())
  if is_labeled and unicode.trim(rest).get(0) is some('0'..='9') {
    lesson = numbered(unicode.trim(rest)) else return :unclear

    // Only decoration may come before a heading, so "- Lesson 3" is unclear.
    if line.has('=') or not line.trim_start_chars(decoration).starts_with(label) { return :unclear }
    return if is_unit { :unit(lesson) } else { :heading(lesson) }
  }

  if names_on(item) is not none { return :entries }

  // A course may teach the word "lesona" itself.
  has_label = is_labeled and label != "lesona" and not rest.is_empty()
  if item.has('=') {
    // "Lesson Two = Food" is a heading, but "Lesona = lesson" isn't.
    is_heading = has_label and has_words(split_meaning(rest).0)
    return if is_heading or labels_an_entry(item) { :unclear } else { :entries }
  }

  is_samoan = split_meanings(item).all(((samoan, _)) => may_be_samoan(samoan))
  has_mark = item.starts_with("#") or is_numbered(item)
  if has_label or has_mark or not is_samoan { :unclear } else { :entries }
}

// In "Phrases: fale maʻi = hospital", the "=" doesn't make a word of "Phrases". It does in
// "DVD (n.) = disc", and in the lines that line_teaching writes with a "|".
fn labels_an_entry(item: Str) -> Bool {
  (start, _) = unicode.split_prefix_where(item, c => c is not '=' | '(' | '|')
  (label, entry) = split_meaning(start)
  has_words(entry) and not may_be_samoan(label)
}

fn has_words(text: Str) -> Bool { not words_of(pieces_of(text)).is_empty() }

// A heading may be hidden after a soft break.
fn has_soft_break(line: Str) -> Bool { unicode.trim(line).char_list().any(is_soft_break) }

// Numbering is a list mark only on a line with "=", since "2. Food" may be a heading.
fn without_list_marks(line: Str) -> Str {
  is_entry = line.has('=')
  var item = line
  loop {
    (mark, rest) = unicode.split_prefix_where(item, c => not c.is_space())
    if mark is "-" | "*" | "•" or (is_entry and is_numbered(item)) {
      item = unicode.trim(rest)
    } else if is_entry and after_touching_number(item) is some(after) {
      item = after
    } else {
      return item
    }
  }
}

// What follows the number in "1.fale" or "2)ʻai". In "1.5", the number is part of the entry.
fn after_touching_number(line: Str) -> Str? {
  (digits, rest) = unicode.split_prefix_where(line, c => c.is_digit())
  if digits.is_empty() { return none }
  after = try (rest.strip_prefix(".") else rest.strip_prefix(")"))
  pieces = pieces_of(after)
  first = try pieces.first()
  if first.position is none or is_numeral(first.text) { none } else { after }
}

fn is_numeral(word: Str) -> Bool {
  spelling_of(word)
    .char_list()
    .all(c => unicode.category(c) is :decimal_number | :letter_number | :other_number)
}

// Whether a line begins as in "12. fale", "e) fale" or "iii. fale".
fn is_numbered(line: Str) -> Bool {
  (mark, rest) = unicode.split_prefix_where(line, c => not c.is_space())
  (counter, closing) = unicode.split_prefix_where(mark, unicode.is_word_char)
  signs = counter.lower_ascii().char_list()
  is_counter =
    signs is ['a'..='z'] or signs.all(c => c.is_digit()) or signs.all(c => c is 'i' | 'v' | 'x')
  not signs.is_empty() and is_counter and closing is "." | ")" and not rest.is_empty()
}

// Samoan words have no digits, and end in a vowel. A glottal stop is a letter, but a mark isn't.
fn may_be_samoan(text: Str) -> Bool {
  not text.bytes.any(byte => byte.is_digit()) and words_of(pieces_of(text)).all(word => {
    last_letter(word.spelling) is none | some('a' | 'e' | 'i' | 'o' | 'u')
  })
}

// An "=" vouches for a single word or a name. It doesn't for a set phrase with a word that can't be
// Samoan, which has likely taken in a note or a number.
fn odd_phrase_on(line: Str, entries: [Entry]) -> Text? {
  if not line.has('=') { return none }
  entries.first_where(
    entry => entry.kind == :phrase and not entry.spellings.all(it => is_like_samoan(it))
  )?.written
}

fn is_like_samoan(spelling: Str) -> Bool {
  not spelling.char_list().any(unicode.is_digit)
    and last_letter(spelling) is some('a' | 'e' | 'i' | 'o' | 'u')
}

fn last_letter(spelling: Str) -> Char? {
  unicode.nfd(spelling).char_list().last_where(unicode.is_letter)
}

// Reads "3: Family". None of "3a", "3.1" and "3–4" will do, since each would be merged with
// Lesson 3.
fn numbered(text: Str) -> Lesson? {
  (digits, rest) = unicode.split_prefix_where(text, c => c.is_digit())
  number = try digits.to_int()
  (joint, title) = unicode.split_prefix_where(rest, c => c.is_space() or ":.-–—*".contains("{c}"))
  runs_on =
    joint.is_empty() or (joint is "." | ":" | "-" | "–" | "—" and title.get(0) is some('0'..='9'))
  if runs_on and not title.is_empty() { return none }

  Lesson { number, title: title.trim_end_chars(decoration) }
}

fn names_on(line: Str) -> Str? {
  (label, names) = line.cut(':')
  if label.trim().equals_no_case_ascii("names") { names } else { none }
}

fn entries_on(line: Str, lesson: Int) -> List<Entry> {
  claim every entry in result { entry.lesson == lesson and entry.spellings.size > 0 }

  // An entry is spelled just as the same words would be in a sentence.
  claim every entry in result {
    entry.spellings == words_of(pieces_of(entry.written)).map(word => word.spelling)
  }

  item = without_list_marks(unicode.trim(line))
  names = names_on(item)
  var entries = List<Entry>()
  for (samoan, meaning) in split_meanings(names else item) {
    for part in unicode.split_where(samoan, c => c is ',' | '/' or is_stop(c)) {
      written = unicode.trim(part)
      spellings = words_of(pieces_of(written)).map(word => word.spelling)
      if spellings.is_empty() { continue }
      entries.push(Entry {
        kind: if names is not none { :name } else if spellings.size > 1 { :phrase } else { :word },
        spellings,
        written,
        meaning,
        lesson,
      })
    }
  }

  entries
}

// Splits a line into stretches of Samoan, each with its meaning.
fn split_meanings(line: Str) -> List<(Str, Str)> {
  var pairs = List<(Str, Str)>(), rest = line
  while split_bracketed(rest) is some((samoan, meaning, after)) {
    pairs.push((samoan, meaning))
    rest = after
  }

  pairs.push(split_meaning(rest))
  pairs
}

// Splits "tama (boy), teine" into its Samoan, its meaning and what follows the comma or
// semicolon.
fn split_bracketed(line: Str) -> (Str, Str, Str)? {
  samoan = line.cut('(').0
  if meaning_marks.any(mark => samoan.contains(mark)) { return none }

  var depth = 0
  for at in samoan.size..line.size {
    if line[at] == '(' { depth += 1 } else if line[at] == ')' { depth -= 1 }
    if depth == 0 {
      rest = unicode.trim(line[at + 1..])
      after = try (rest.strip_prefix(",") else rest.strip_prefix(";"))
      return (samoan, line[samoan.size..at + 1], unicode.trim(after))
    }
  }

  none
}

// Splits a line at the first mark that sets off a meaning.
fn split_meaning(line: Str) -> (Str, Str) {
  mark = meaning_marks.min_by(mark => line.cut_text(mark).0.size) else panic("there are marks")
  (samoan, some(meaning)) = line.cut_text(mark) else return (line, "")
  (samoan, if mark == "(" { line[samoan.size..] } else { meaning.trim() })
}

// Writes a line that teaches a word, unless that would take more than one "=".
pub fn line_teaching(word: Str, meaning: Str) -> Text? {
  match meaning.count("=") {
    0 => "{word} = {meaning}"
    1 => "{word} | {meaning}"
    else => none
  }
}

// Adds a line at the end of a lesson's list, and leaves the other lines as they are.
pub fn with_line_added(text: Str, lesson: Int, added: Str) -> Text {
  var lines = text.split_text("\n")
  kinds = kinds_of(lines)
  var end: Int? = none
  for index, owner in lessons_by_line(kinds) {
    if owner == lesson and kinds[index] is not :blank { end = index + 1 }
  }

  lines.insert(end else return text, added)
  lines.join("\n")
}
