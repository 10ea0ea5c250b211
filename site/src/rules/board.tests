import ./desk { Change }
import ./helpers { board_after, small_course }

fn earliest_lessons(pasted: Str, changes: [Change]) -> List<Int?> {
  board_after(pasted, changes).cards.map(card => card.reading.earliest)
}

test "a spelling confirmed here changes that one word, and not the text" {
  board = board_after("Le tama, le tama.\nLe tama.", [:confirm_here(1, 3, "tamā")])
  expect board.cards[0].words.map(word => word.spelling) == ["le", "tama", "le", "tamā"]
  expect board.cards[0].sentence.samoan == "Le tama, le tama."
  expect board.cards.map(card => card.reading.earliest) == [2, 1]
}

test "a spelling confirmed everywhere can complete a set phrase, and can be withdrawn" {
  pasted = "Le tama mai.\nLe fale mai."
  confirm: Change = :confirm_everywhere("mai", "maʻi")
  expect earliest_lessons(pasted, []) == [none, none]
  expect earliest_lessons(pasted, [confirm]) == [2, 3]
  expect earliest_lessons(pasted, [confirm, :confirm_everywhere("mai", none)]) == [none, none]
}

test "a spelling confirmed everywhere lapses once the course teaches it" {
  changes: List<Change> = [
    :confirm_everywhere("mai", "maʻi"),
    :set_word_lists("{small_course}\nmai"),
  ]
  expect earliest_lessons("Le tama mai.", changes) == [3]
}

test "what she says of one place comes before what she says of everywhere" {
  changes: List<Change> = [:confirm_everywhere("tāmā", "tama"), :confirm_here(1, 0, "tamā")]
  expect board_after("Tāmā, tāmā.", changes).cards[0].words.map(word => word.spelling)
    == ["tamā", "tama"]
}

test "a confirmed word doesn't carry a set phrase past a full stop" {
  confirm = each(Change.confirm_here(1, 1, "maʻi"), Change.confirm_everywhere("mai", "maʻi"))
  expect earliest_lessons("Fale, mai.", [confirm]) == [3]
  expect earliest_lessons("Fale. Mai.", [confirm]) == [2]
}

test "an accepted sentence slips when a word moves later, goes, or loses its lesson" {
  lists = each("Lesson 1\nle\nLesson 2\nLesson 3\nfale", "Lesson 2\nle", "Lesson 1\nle, fale")
  var changes: List<Change> = [:decide(1, :accepted(2)), :set_word_lists(lists)]
  expect board_after("Le fale.", changes).cards[0].standing == :slipped(2)
  expect board_after("Le fale.", changes).set_for(2).is_empty()

  changes.push(:set_word_lists(small_course))
  expect board_after("Le fale.", changes).set_for(2).map(card => card.id) == [1]
}

test "a full lesson passes a sentence on to the next that has room" {
  board = board_after("Le tama.\nLe sami.\nLe teine.\nLe fale maʻi.\nLe pusi.", [
    :set_sentences_per_lesson(1), :decide(1, :accepted(1)), :decide(2, :accepted(3)),
  ])
  expect board.cards[2..].map(card => first_open_lesson(board.shelves(), card)) == [2, none, none]
}

test "a full lesson takes no more, whoever asks" {
  board = board_after("Le tama.\nLe teine.", [
    :set_sentences_per_lesson(1), :decide(1, :accepted(1)), :decide(2, :accepted(1)),
  ])
  expect board.cards.map(card => card.standing) == [:placed(1), :waiting]
}

test "a sentence that has slipped keeps its place, so its lesson isn't overfull if it fits again" {
  pasted = "Le tama.\nLe teine."
  var changes: List<Change> = [
    :set_sentences_per_lesson(1),
    :decide(1, :accepted(1)),
    :set_word_lists(small_course.replace("tama =", "tame =")),
  ]
  slipped = board_after(pasted, changes)
  expect first_open_lesson(slipped.shelves(), slipped.cards[1]) == 2

  changes += [:decide(2, :accepted(1)), :set_word_lists(small_course)]
  expect board_after(pasted, changes).set_for(1).map(card => card.id) == [1]
}

// Word processors, PDFs and other keyboards give these in place of the usual marks.
test "an oddly typed mark isn't dropped as punctuation" {
  lists: Change = :set_word_lists("Lesson 1\nai, tama\nLesson 2\nʻai, tamā")
  expect earliest_lessons("‛Ai.\n′Ai.\n＇Ai.", [lists]) == [2, 2, 2]
  expect earliest_lessons("Tama¯.", [lists]) == [none]
  expect earliest_lessons("Ai.\nTama.", [:set_word_lists("Lesson 1\n‛ai, tama¯")]) == [none, none]
}

// These pairs differ only by a mark, and each word is typed another way in a sentence.
table Token | listed: Str | typed: Str {
  tama      | "tama"      | "TAMA"
  father    | "tamā"      | "tama\u{304}"
  ai        | "ai"        | "Ai"
  eat       | "ʻai"       | "’ai"
}

type LessonNumber = Int where 1 <= it <= 4
type Listing { first: Token, second: Token?, lesson: LessonNumber }

// Tries each lesson in turn, knowing nothing of spellings, maps or how the lists are read.
fn plain_earliest(listings: [Listing], tokens: [Token]) -> Int? {
  for lesson in 1..=4 {
    known = listings.filter(it => it.lesson <= lesson).map(it => (it.first, it.second))
    var is_met = tokens.map(token => known.has((token, none))), has_new_phrase = false
    for at in 1..tokens.size {
      pair = (tokens[at - 1], some(tokens[at]))
      if known.has(pair) {
        is_met[at - 1] = true
        is_met[at] = true
      } else if listings.any(it => (it.first, it.second) == pair) {
        has_new_phrase = true
      }
    }

    if is_met.all(it => it) and not has_new_phrase { return lesson }
  }

  none
}

test "from pasted text to the earliest lesson, the page agrees with a plain model" (
  listings: List<Listing>,
  first: Token,
  rest: List<Token>,
) {
  tokens = [first] + rest.first_items(4)
  lists = listings.group_by(it => it.lesson).map((lesson, listed) => {
    lines = listed.map(it => "{it.first.listed} {it.second?.listed else ""} = meaning")
    "Lesson {lesson}\n{lines.join("\n")}"
  })

  pasted = tokens.map(token => token.typed).join(" ") + "."
  expect earliest_lessons(pasted, [:set_word_lists(lists.join("\n"))])
    == [plain_earliest(listings, tokens)]
}

test "a mark that's out of place, a lost letter or a fraction keeps a sentence out of every lesson" {
  lists = "Lesson 1\nle, tama, ai\nLesson 2\ntamā, ʻai"
  pasted =
    each("Le ʻ ai.", "Le tama ¯.", "Le tama‾.", "Le \u{1FBF}ai.", "Le \u{FFFD}ai.", "Le ½ tama.")
  expect board_after(pasted, [:set_word_lists(lists)]).cards[0].reading.earliest is none
}

test "a fraction can be taught" {
  lists = "Lesson 1\nle\nLesson 2\n½ = ʻafa"
  expect board_after("Le ½.", [:set_word_lists(lists)]).cards[0].reading.earliest == 2
}
