import ./desk { Change }
import ./helpers { Gap, Term, board_after }
import ./queue { rank }

fn statuses(pasted: Str, changes: [Change]) -> List<Text> {
  board = board_after(pasted, changes)
  Coverage(board, 2)
    .tallies(board)
    .map(it => "{it.entry.written} {it.examples} {it.status(board).name}")
}

test "a placed sentence counts once for each entry, and a phrase doesn't count for its words" {
  pasted =
    "Le tama, le tama, Sina.\nLe tama.\nLe fale maʻi.\nFale maʻi le!\nLe sami.\nLe teine.\nLe tamā."
  changes: List<Change> = [
    :decide(1, :accepted(1)),
    :decide(2, :accepted(1)),
    :decide(3, :accepted(3)),
    :decide(4, :accepted(3)),
    :decide(5, :accepted(1)),
    :decide(6, :accepted(2)),
    :decide(7, :returned("")),
  ]
  expect statuses(pasted, changes) == [
    "tamā 0 short",
    "fale 0 short",
    "maʻi 0 short",
    "sami 0 short",
    "teine 1 short",
    "tama 2 not_met_again",
    "fale maʻi 2 covered",
    "le 5 covered",
  ]
}

// The set phrases overlap, and a stop keeps their words apart.
const copying_course = "Lesson 1\nle, fale, maʻi\nfale maʻi\nmaʻi le\nLesson 2\nLesson 3"

// Drafts take their words from the same few lists, so that many are copies or nearly so.
const term_lists: List<List<Term>> = [
  [:house, :sick, :the],
  [:house, :sick],
  [:sick, :house],
  [:the, :house],
  [:the, :house, :house],
]

type Choice = Int where 0 <= it <= 4
type LessonNumber = Int where 1 <= it <= 3
type Draft { choice: Choice, gaps: (Gap, Gap), is_retyped: Bool, accepted: LessonNumber? }
type Drafts = List<Draft> where it.size <= 8

fn Draft.gap_after(self, at: Int) -> Gap {
  if at == 0 { @gaps.0 } else { @gaps.1 }
}

fn Draft.text(self) -> Text {
  var text = ""
  for at, term in term_lists[@choice] { text.add("{term.text(@is_retyped)}{@gap_after(at).text}") }

  text
}

// The words and set phrases that a draft is read as, in order.
fn Draft.entries(self) -> List<Text> {
  terms = term_lists[@choice]
  var entries = List<Text>(), is_in_phrase = false
  for at, term in terms {
    pair = "{term.typed} {terms.get(at + 1)?.typed else ""}"
    begins_phrase = pair is "fale maʻi" | "maʻi le" and not @gap_after(at).is_stop
    if begins_phrase { entries.push(pair) } else if not is_in_phrase { entries.push(term.typed) }
    is_in_phrase = begins_phrase
  }

  entries
}

test "however they're typed, copies are one example, and a waiting copy earns nothing" (
  drafts: Drafts,
) {
  var lines = List<Text>(), changes: List<Change> = [:set_word_lists(copying_course)]
  for at, draft in drafts {
    lines.push("{draft.text()} | English {at} | Volunteer {at}")
    if draft.accepted is some(lesson) { changes.push(:decide(at + 1, :accepted(lesson))) }
  }

  board = board_after(lines.join("\n"), changes)
  coverage = Coverage(board, 9)
  placed = drafts.filter(draft => draft.accepted is not none)
  for tally in coverage.tallies(board) {
    users = placed.filter(draft => draft.entries().has(tally.entry.written))
    expect tally.missing() == 9 - Set.of(users.map(draft => draft.entries())).size
    expect tally.is_met_again() == users.any(draft => draft.accepted != 1)
  }

  for offer in rank(board, coverage) {
    copies = placed.filter(draft => draft.entries() == drafts[offer.id - 1].entries())
    expect (offer.points == 0) == not copies.is_empty()
    expect coverage.lesson_with_copy(offer.card) == copies.filter_map(it => it.accepted).min()
  }
}
