// Says whether a sentence in a lesson set can move to another lesson, and if it can't, why.
import ./board { Card, card_for }
import ./desk { Desk }
import ./word_lists { WordLists }

// In a trade, `partner` is the sentence of that lesson that goes the other way.
pub data Move { id: Int, lesson: Int, partner: Int? = none }

pub type Obstacle =
  | line_left_out
  | not_in_a_set
  | pinned
  | not_another_lesson
  | too_early
  | full
  | has_room
  | partner_not_there
  | partner_pinned
  | partner_too_early

// What keeps a sentence in its lesson, whichever other she might choose.
pub fn obstacle_to_leaving(lists: WordLists, card: Card) -> Obstacle? {
  if card.standing is not :placed(_) { return :not_in_a_set }
  if card.sentence.is_pinned { return :pinned }

  // A line that's left out may have a set phrase that the sentence would come before.
  if not lists.left_out.is_empty() { return :line_left_out }
  none
}

// `lists` are the desk's own, which the page has read already.
pub fn Move.obstacle(self, lists: WordLists, desk: Desk) -> Obstacle? {
  card = card_in(lists, desk, @id) else return :not_in_a_set
  if obstacle_to_leaving(lists, card) is some(obstacle) { return obstacle }
  :placed(from) = card.standing else return :not_in_a_set
  if @lesson == from or not lists.course.has_lesson(@lesson) { return :not_another_lesson }
  if not card.reading.allows(@lesson) { return :too_early }

  has_room = desk.places_taken(@lesson) < desk.sentences_per_lesson
  partner_id = @partner else return if has_room { none } else { :full }
  if has_room { return :has_room }
  partner = card_in(lists, desk, partner_id) else return :partner_not_there
  if partner.standing != :placed(@lesson) { return :partner_not_there }
  if not partner.reading.allows(from) { return :partner_too_early }
  if partner.sentence.is_pinned { return :partner_pinned }
  none
}

fn card_in(lists: WordLists, desk: Desk, id: Int) -> Card? {
  card_for(lists.course, desk.confirmed, id, try desk.sentences.get(id))
}
