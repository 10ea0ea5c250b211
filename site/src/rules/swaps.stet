// Says whether a waiting sentence can take the place of one in a full lesson, and what that does.
// moves.stet is laid out in the same way. What a swap gains is in swap_gains.stet.
import ./board { Board, Card, card_in, is_board_of }
import ./desk { Decision, Desk, is_redecided }
import ./placement { is_ready }
import ./word_lists { leaves_out_a_line, read_word_lists }

// These are the ids of the waiting sentence, and of the one whose place it takes.
pub data Swap { incoming: Int, outgoing: Int }

pub fn Swap.is_allowed(self, desk: Desk) -> Bool {
  lists = read_word_lists(desk.word_lists)
  coming = card_in(lists.course, desk, @incoming) else return false
  going = card_in(lists.course, desk, @outgoing) else return false
  :placed(lesson) = going.standing else return false
  lists.left_out.is_empty()
    and coming.standing == :waiting
    and coming.reading.allows(lesson)
    and not going.sentence.is_pinned
    and desk.places_taken(lesson) >= desk.sentences_per_lesson
}

pub spec fn Swap.decision_after(self, before: Desk, id: Int) -> Decision {
  if id == @incoming {
    before.sentences[@outgoing].decision
  } else if id == @outgoing {
    :waiting
  } else {
    before.sentences[id].decision
  }
}

pub spec fn is_swapped(before: Desk, after: Desk, swap: Swap) -> Bool {
  before.sentences.has(swap.outgoing)
    and is_redecided(before, after, id => swap.decision_after(before, id))
}

// A swap can take the place of an unpinned sentence that's in the set of a full lesson.
pub spec fn is_open_to_swaps(board: Board, card: Card) -> Bool {
  card.standing is :placed(lesson)
    and not card.sentence.is_pinned
    and board.places_taken(lesson) >= board.sentences_per_lesson
}

// Only a waiting sentence is swapped in, and whatever bars accepting it, but for room, bars that.
pub proof fn swaps_are_allowed_as_shown(desk: Desk, board: Board, at: Int, other: Int) {
  require is_board_of(desk, board) and 0 <= at < board.cards.size and 0 <= other < board.cards.size

  spec incoming = board.cards[at]
  spec outgoing = board.cards[other]
  claim Swap { incoming: incoming.id, outgoing: outgoing.id }.is_allowed(desk)
    == (not leaves_out_a_line(desk.word_lists)
      and incoming.sentence.decision == :waiting
      and is_open_to_swaps(board, outgoing)
      and outgoing.standing is :placed(lesson)
      and is_ready(board.course, incoming.words, lesson))
}
