import ./desk { Change, Sentence }
import ./helpers { desk_after, small_course }
import ./word_lists { read_word_lists }

// Lessons hold two. Lesson 1 is empty, Lesson 2 has sentences 1 and 2, and Lesson 3 has 3 and 4.
fn desk_for_moves(changes: [Change]) -> Desk {
  setting_up: List<Change> = [
    :set_sentences_per_lesson(2),
    :correct(1, "Le tāma.", "The boy."),
    :confirm_here(1, 1, "tama"),
    :decide(1, :accepted(2)),
    :decide(2, :accepted(2)),
    :decide(3, :accepted(3)),
    :decide(4, :accepted(3)),
  ]
  desk_after(
    "Le tāmā. | A boy. | Mele\nLe fale.\nLe teine.\nLe fale maʻi.\nLe.",
    setting_up + changes,
  )
}

const to_room = Move { id: 1, lesson: 1 }
const trade = Move { id: 1, lesson: 3, partner: 3 }

test "a move or a trade changes nothing about its sentences but their lessons" {
  before = desk_for_moves([]).sentences.values()
  expect desk_for_moves([:move(to_room)]).sentences.values()
    == [Sentence { ..before[0], decision: :accepted(1) }] + before[1..]
  expect desk_for_moves([:move(trade)]).sentences.values() == [
    Sentence { ..before[0], decision: :accepted(3) },
    before[1],
    Sentence { ..before[2], decision: :accepted(2) },
    before[3],
    before[4],
  ]
}

fn expect_refused(move: Move, obstacle: Obstacle, changes: [Change] = []) {
  desk = desk_for_moves(changes)
  expect move.obstacle(read_word_lists(desk.word_lists), desk) == obstacle
  expect desk_for_moves(changes + [:move(move)]) == desk
}

test "a move that's made twice moves once" {
  move = each(to_room, trade)
  expect_refused(move, :not_another_lesson, [:move(move)])
}

test "neither sentence goes before its words and set phrases are taught" {
  expect_refused(Move { id: 2, lesson: 1 }, :too_early)
  expect_refused(Move { id: 4, lesson: 2, partner: 1 }, :too_early)
  expect_refused(Move { id: 1, lesson: 3, partner: 4 }, :partner_too_early)
}

test "a pin or a line that's left out bars a move and a trade" {
  move = each(to_room, trade)
  expect_refused(move, :pinned, [:pin(1, true)])
  expect_refused(move, :line_left_out, [:set_word_lists("{small_course}\nFood")])
  expect_refused(trade, :partner_pinned, [:pin(3, true)])
}

test "only a sentence that's in a set moves or is traded" {
  expect_refused(Move { id: each(5, 6), lesson: 1 }, :not_in_a_set)
  expect_refused(to_room, :not_in_a_set, [:confirm_here(1, 1, none)])
  expect_refused(Move { ..trade, partner: each(1, 2, 5, 6) }, :partner_not_there)
  expect_refused(trade, :partner_not_there, [:confirm_here(3, 1, "pusi")])
}

test "a trade is needed exactly if the lesson is full, counting the places that are kept" {
  expect_refused(Move { id: 1, lesson: 3 }, :full)
  expect_refused(Move { id: 1, lesson: 3 }, :full, [:confirm_here(3, 1, "pusi")])
  expect_refused(trade, :has_room, [:set_sentences_per_lesson(3)])
  expect_refused(Move { id: 1, lesson: 4 }, :not_another_lesson)
}
