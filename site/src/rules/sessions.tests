// Plays generated sessions on the real rules and on a plain model, which knows each word by its
// case of Word and nothing of spellings, readings or how the lists are read.
import ./board { Board }
import ./coverage { Coverage }
import ./desk { Desk }
import ./moves { Move }
import ./queue { rank }
import ./submissions { read_paste }
import ./swap_gains { places_to_swap }
import ./swaps { Swap }
import ./word_lists { read_word_lists }

table Word | listed: Str | typed: Str {
  boy      | "tama"      | "TAMA"
  father   | "tamā"      | "tama\u{304}"
  eat      | "ʻai"       | "’ai"
}

type Lesson = Int where 1 <= it <= 3
type Small = Int where 1 <= it <= 2
type RowIndex = Int where 0 <= it <= 4

type Step =
  | accept(RowIndex)
  | follow(RowIndex)
  | force(RowIndex, Lesson)
  | reopen(RowIndex)
  | swap(RowIndex, RowIndex)
  | move(RowIndex, Lesson, partner: RowIndex?)
  | pin(RowIndex, Bool)
  | correct(RowIndex, Word)
  | confirm(RowIndex, Word)
  | teach_in(Word, Lesson?)
  | resize(Small)

type Steps = List<Step> where it.size <= 12

type Row {
  first: Word,
  second: Word,
  confirmed: Word? = none,
  accepted: Int? = none,
  is_pinned: Bool = false,
}

type Model { taught: List<Int?>, rows: List<Row>, capacity: Int }

const examples_wanted = 2

fn Row.read_as(self) -> (Word, Word) { (@confirmed else @first, @second) }

fn Row.words(self) -> List<Word> { Set.of([@read_as().0, @second]).keys() }

fn Row.text(self) -> Text { "{@first.typed}, {@second.typed}." }

fn Model.supports(self, row: Row, lesson: Int) -> Bool {
  row.words().all(word => @taught[Int(word)] is some(first) and first <= lesson)
}

fn Model.placed_in(self, row: Row) -> Int? {
  if row.accepted is some(lesson) and @supports(row, lesson) { lesson } else { none }
}

fn Model.has_room(self, lesson: Int) -> Bool {
  @rows.count(row => row.accepted == lesson) < @capacity
}

fn Model.offered(self, row: Row) -> Int? {
  [1, 2, 3].first_where(lesson => @supports(row, lesson) and @has_room(lesson))
}

// The model after a swap, if that can be made.
fn Model.swapped(self, incoming: Int, outgoing: Int) -> Model? {
  lesson = try @placed_in(@rows[outgoing])
  if @has_room(lesson) or @rows[outgoing].is_pinned { return none }
  if @rows[incoming].accepted is not none or not @supports(@rows[incoming], lesson) { return none }
  var after = copy self
  after.rows[incoming].accepted = lesson
  after.rows[outgoing].accepted = none
  after
}

// The model after a move, if that can be made.
fn Model.moved(self, at: Int, lesson: Int, partner: Int?) -> Model? {
  from = try @placed_in(@rows[at])
  if lesson == from or @has_room(lesson) != (partner is none) { return none }
  var after = copy self
  after.rows[at].accepted = lesson
  if partner is some(other) {
    if @placed_in(@rows[other]) != lesson { return none }
    after.rows[other].accepted = from
  }

  for index, row in after.rows {
    has_moved = row != @rows[index]
    if has_moved and (row.is_pinned or after.placed_in(row) is none) { return none }
  }

  after
}

fn Model.points(self, row: Row) -> Int {
  lesson = @offered(row) else return 0
  placed = @rows.filter(it => @placed_in(it) is not none)
  if placed.any(it => it.read_as() == row.read_as()) { return 0 }
  row.words().sum(word => {
    own = @taught[Int(word)] else panic("an offered sentence's words are taught")
    met = placed.filter(it => it.words().has(word))
    max(examples_wanted - Set.of(met.map(it => it.read_as())).size, 0)
      + if lesson > own and met.all(it => it.accepted == own) { 2 } else { 0 }
  })
}

fn Model.need(self) -> Int {
  placed = @rows.filter(it => @placed_in(it) is not none)
  Word.all.sum(word => {
    own = @taught[Int(word)] else return 0
    met = placed.filter(it => it.words().has(word))
    lacking = max(examples_wanted - Set.of(met.map(it => it.read_as())).size, 0)
    [0, 1, 1 + 2][lacking] + if own < 3 and met.all(it => it.accepted == own) { 2 } else { 0 }
  })
}

// Makes every swap that it can, and gives the best one's gain, its lesson and the row that goes.
fn Model.offered_swap(self, at: Int) -> (Int, Int, Int)? {
  row = @rows[at]
  is_copy = @rows.any(it => @placed_in(it) is not none and it.read_as() == row.read_as())
  if is_copy or @offered(row) is not none { return none }
  var best: (Int, Int, Int)? = none
  for lesson in 1..=3 {
    for outgoing in reverse 0..@rows.size {
      after = @swapped(at, outgoing) else continue
      gain = @need() - after.need()
      if @rows[outgoing].accepted == lesson and gain > (best?.0 else 0) {
        best = (gain, lesson, outgoing)
      }
    }
  }

  best
}

// Each waiting sentence's group, its points or gain negated, its id and its lesson.
fn Model.queue(self) -> List<(Int, Int, Int, Int)> {
  var queue = List<(Int, Int, Int, Int)>()
  for at, row in @rows {
    if @placed_in(row) is not none { continue }
    best = @offered_swap(at)
    signs = [
      row.accepted is not none,
      @offered(row) is not none,
      best is not none,
      @supports(row, 3),
    ]
    queue.push(
      (signs.find(true) else 4, -(best?.0 else @points(row)), at + 1, @offered(row) else 0)
    )
  }

  queue.sorted()
}

fn Model.word_lists(self) -> Text {
  [3, 1, 2]
    .map(lesson => {
      words = Word.all.filter(word => @taught[Int(word)] == lesson).map(word => "{word.listed}")
      "Lesson {lesson}\n{words.join(", ")}"
    })
    .join("\n")
}

fn accept(edit model: Model, edit desk: Desk, at: Int, lesson: Int) {
  if model.has_room(lesson) and model.rows[at].accepted != lesson {
    model.rows[at].accepted = lesson
    model.rows[at].is_pinned = false
  }

  desk.apply(:decide(at + 1, :accepted(lesson)))
}

fn swap(edit model: Model, edit desk: Desk, incoming: Int, outgoing: Int) {
  if model.swapped(incoming, outgoing) is some(after) { model = after }
  desk.apply(:swap(Swap { incoming: incoming + 1, outgoing: outgoing + 1 }))
}

fn move(edit model: Model, edit desk: Desk, at: Int, lesson: Int, partner: Int?) {
  if model.moved(at, lesson, partner) is some(after) { model = after }
  desk.apply(:move(Move { id: at + 1, lesson, partner: partner.map(other => other + 1) }))
}

fn take_step(edit model: Model, edit desk: Desk, step: Step) {
  match step {
    :accept(at) => if model.offered(model.rows[at]) is some(lesson) {
      accept(edit model, edit desk, at, lesson)
    }
    :follow(at) => if model.offered_swap(at) is some((_, _, outgoing)) {
      swap(edit model, edit desk, at, outgoing)
    }
    :force(at, lesson) => accept(edit model, edit desk, at, lesson)
    :reopen(at) => {
      model.rows[at].accepted = none
      model.rows[at].is_pinned = false
      desk.apply(:decide(at + 1, :waiting))
    }
    :swap(incoming, outgoing) => swap(edit model, edit desk, incoming, outgoing)
    :move(at, lesson, partner) => move(edit model, edit desk, at, lesson, partner)
    :pin(at, is_pinned) => {
      model.rows[at].is_pinned = is_pinned and model.rows[at].accepted is not none
      desk.apply(:pin(at + 1, is_pinned))
    }
    :correct(at, word) => {
      edit row = model.rows[at]
      if row.first != word { row.confirmed = none }
      row.first = word
      row.accepted = none
      row.is_pinned = false
      desk.apply(:correct(at + 1, row.text(), ""))
    }
    :confirm(at, word) => {
      model.rows[at].confirmed = word
      desk.apply(:confirm_here(at + 1, 0, word.listed))
    }
    :teach_in(word, lesson) => {
      model.taught[Int(word)] = lesson
      desk.apply(:set_word_lists(model.word_lists()))
    }
    :resize(capacity) => {
      model.capacity = capacity
      desk.apply(:set_sentences_per_lesson(capacity))
    }
  }
}

// The model and the desk both start with these rows waiting, and lessons that hold one.
fn start(rows: [(Word, Word)]) -> (Model, Desk) {
  model = Model {
    taught: [1, 1, 2],
    rows: rows.map(((first, second)) => Row { first, second }),
    capacity: 1,
  }

  var desk = Desk()
  desk.apply(:set_word_lists(model.word_lists()))
  desk.apply(:set_sentences_per_lesson(1))
  for at, row in model.rows {
    desk.apply(:add(read_paste("{row.text()} | {at}", "").submissions))
  }

  (model, desk)
}

fn compare(model: Model, desk: Desk) {
  expect desk.sentences.values().map(it => it.is_pinned) == model.rows.map(row => row.is_pinned)
  board = Board(read_word_lists(desk.word_lists).course, desk)
  for lesson in 1..=3 {
    expect board.set_for(lesson).map(card => card.sentence.samoan)
      == model.rows.filter(row => model.placed_in(row) == lesson).map(row => row.text())
  }

  coverage = Coverage(board, examples_wanted)
  offers = rank(board, coverage)
  queue =
    offers.map(it => (Int(it.group), -(it.swap?.gain else it.points), it.id, it.lesson else 0))
  expect queue.sorted() == model.queue()
  expect queue.map(it => (it.0, it.1)) == model.queue().map(it => (it.0, it.1))
  for offer in offers {
    expect offer.swap.map(it => (it.gain, it.lesson, Int(it.card_index)))
      == model.offered_swap(offer.id - 1)
    for place in places_to_swap(board, coverage) {
      after = model.swapped(offer.id - 1, place.card_index) else continue
      expect place.gain(coverage, offer.card) == model.need() - after.need()
      expect place.effects(coverage, offer.card).sum(it => it.rise) == after.need() - model.need()
    }
  }
}

test "through any session, the lesson sets and the queue agree with a plain model" (steps: Steps) {
  rows = [(Word.boy, Word.boy), (:boy, :father), (:father, :eat), (:eat, :boy), (:boy, :father)]
  var (model, desk) = start(rows)
  for step in steps {
    take_step(edit model, edit desk, step)
    compare(model, desk)
  }
}

type Rows = List<(Word, Word)> where 5 <= it.size <= 10

test "once the lessons are full, the swaps and their gains agree with the plain model" (
  rows: Rows,
  capacity: Small,
  steps: Steps,
) {
  var (model, desk) = start(rows)
  take_step(edit model, edit desk, :resize(capacity))
  for at in reverse 0..rows.size {
    if model.offered(model.rows[at]) is some(lesson) { accept(edit model, edit desk, at, lesson) }
  }

  compare(model, desk)
  for step in steps {
    take_step(edit model, edit desk, step)
    compare(model, desk)
  }
}

// Few of the moves in a generated session can be made, so this tries them all.
test "after any session, every move and trade agrees with the plain model" (
  capacity: Small,
  steps: Steps,
) {
  rows = [(Word.boy, Word.boy), (:boy, :father), (:father, :eat), (:eat, :boy), (:boy, :father)]
  var (model, desk) = start(rows)
  take_step(edit model, edit desk, :resize(capacity))
  for at in 0..rows.size { take_step(edit model, edit desk, :accept(at)) }
  for step in steps { take_step(edit model, edit desk, step) }
  for at in 0..rows.size {
    for lesson in 1..=3 {
      for partner in [none, some(0), some(1), some(2), some(3), some(4)] {
        var moved = copy model, after = copy desk
        move(edit moved, edit after, at, lesson, partner)
        if moved == model { expect after == desk } else { compare(moved, after) }
      }
    }
  }
}
