// Says whether a sentence in a lesson set can move to another lesson, and what that does.
// swaps.stet is laid out in the same way, but only a move has to say why it's refused.
import ./board { Board, Card, card_in, is_board_of }
import ./desk { Decision, Desk, is_redecided }
import ./placement { is_ready }
import ./word_lists { WordLists, leaves_out_a_line, read_word_lists }

// In a trade, `partner` is the sentence of that lesson that goes the other way.
pub data Move { id: Int, lesson: Int, partner: Int? = none }

pub fn Move.is_allowed(self, desk: Desk) -> Bool {
  @obstacle(read_word_lists(desk.word_lists), desk) is none
}

pub type Obstacle =
  | line_left_out
  | not_in_a_set
  | pinned
  | not_another_lesson
  | too_early
  | full
  | has_room
  | partner_not_there
  | partner_pinned
  | partner_too_early

// What keeps a sentence in its lesson, whichever other she might choose.
pub fn obstacle_to_leaving(lists: WordLists, card: Card) -> Obstacle? {
  if card.standing is not :placed(_) { return :not_in_a_set }
  if card.sentence.is_pinned { return :pinned }

  // A line that's left out may have a set phrase that the sentence would come before.
  if not lists.left_out.is_empty() { return :line_left_out }
  none
}

// `lists` are the desk's own, which the page has read already.
pub fn Move.obstacle(self, lists: WordLists, desk: Desk) -> Obstacle? {
  card = card_in(lists.course, desk, @id) else return :not_in_a_set
  if obstacle_to_leaving(lists, card) is some(obstacle) { return obstacle }
  :placed(from) = card.standing else return :not_in_a_set
  if @lesson == from or not lists.course.has_lesson(@lesson) { return :not_another_lesson }
  if not card.reading.allows(@lesson) { return :too_early }

  has_room = desk.places_taken(@lesson) < desk.sentences_per_lesson
  partner_id = @partner else return if has_room { none } else { :full }
  if has_room { return :has_room }
  partner = card_in(lists.course, desk, partner_id) else return :partner_not_there
  if partner.standing != :placed(@lesson) { return :partner_not_there }
  if not partner.reading.allows(from) { return :partner_too_early }
  if partner.sentence.is_pinned { return :partner_pinned }
  none
}

pub spec fn Move.decision_after(self, before: Desk, id: Int) -> Decision {
  if id == @id {
    :accepted(@lesson)
  } else if @partner == id {
    before.sentences[@id].decision
  } else {
    before.sentences[id].decision
  }
}

pub spec fn is_moved(before: Desk, after: Desk, move: Move) -> Bool {
  before.sentences.has(move.id)
    and is_redecided(before, after, id => move.decision_after(before, id))
}

// Whether a sentence may leave its set for this lesson, if there's a place for it.
spec fn may_go(board: Board, card: Card, lesson: Int) -> Bool {
  card.standing is :placed(from)
    and from != lesson
    and not card.sentence.is_pinned
    and board.course.has_lesson(lesson)
    and is_ready(board.course, card.words, lesson)
}

// A sentence goes alone to a lesson with room, and trades with one in the set of a full lesson.
pub proof fn moves_are_allowed_as_shown(
  desk: Desk,
  board: Board,
  at: Int,
  other: Int,
  lesson: Int,
) {
  require is_board_of(desk, board) and 0 <= at < board.cards.size and 0 <= other < board.cards.size

  spec card = board.cards[at]
  spec partner = board.cards[other]
  spec can_go = not leaves_out_a_line(desk.word_lists) and may_go(board, card, lesson)
  spec is_full = board.places_taken(lesson) >= board.sentences_per_lesson
  claim Move { id: card.id, lesson }.is_allowed(desk) == (can_go and not is_full)
  claim Move { id: card.id, lesson, partner: partner.id }.is_allowed(desk)
    == (can_go
      and is_full
      and partner.standing == :placed(lesson)
      and card.standing is :placed(from)
      and may_go(board, partner, from))
}

// No sentence drops out of the sets, as one would if it came too early, and none comes into them.
pub proof fn a_move_keeps_the_sets_sentences(
  desk: Desk,
  moved: Desk,
  board: Board,
  after: Board,
  move: Move,
) {
  require is_board_of(desk, board) and is_board_of(moved, after)
  require move.is_allowed(desk) and is_moved(desk, moved, move)

  claim after.cards.size == board.cards.size
  claim every at, card in board.cards {
    after.cards[at].id == card.id
      and (after.cards[at].standing is :placed(_)) == (card.standing is :placed(_))
  }

  claim every card in after.cards {
    if card.id == move.id { card.standing == :placed(move.lesson) }
  }
}
