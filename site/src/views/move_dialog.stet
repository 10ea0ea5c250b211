// Asks which lesson a sentence should go to, and says why if it can't.
import widgets/dialog
import ../review
import ../rules/board { Card }
import ../rules/glosses { deciding_entries }
import ../rules/moves { Move, Obstacle, obstacle_to_leaving }
import ../state
import ./samoan { Samoan }

// This follows the sentence as it is now, since another tab may pin or move it meanwhile.
pub view MoveDialog(id: Int) {
  <dialog.Dialog aria-label="Move this sentence" on.close={review.close_dialog()}>
    if state.board.cards.first_where(card => card.id == id) is some(card) {
      <MoveForm card={card}/>
    }
  </dialog.Dialog>
}

view MoveForm(card: Card) {
  var lesson: Int? = none

  live held_by = obstacle_to_leaving(state.lists, card)
  live move = @lesson.map(number => Move { id: card.id, lesson: number })
  live obstacle = if @move is some(move) { obstacle_to(move) } else { @held_by }

  <form on.submit={if @move is some(move) and @obstacle is none { review.move(move) }}>
    <h2>"Move this sentence"</h2>
    <p><Samoan card={card}/> " " <i>{card.sentence.english}</i></p>
    if @held_by is none {
      <label>
        "Lesson to move it to"
        <select value={edit @lesson}>
          <option value="">"Which lesson?"</option>
          for choice in state.course.lessons {
            <option value="{choice.number}">
              "{choice.heading()} ({prospect(card, choice.number)})"
            </option>
          }
        </select>
      </label>
    }
    <div class="why" role="status">
      if @obstacle is some(obstacle) { <p class="alert warning">{explain(obstacle, card)}</p> }
    </div>
    <footer>
      <button type="button" on.click={review.close_dialog()}>"Cancel"</button>
      <button class="primary" disabled={@move is none or @obstacle is not none}>"Move it"</button>
    </footer>
  </form>
}

fn obstacle_to(move: Move) -> Obstacle? { move.obstacle(state.lists, state.desk) }

fn prospect(card: Card, lesson: Int) -> Str {
  match obstacle_to(Move { id: card.id, lesson }) {
    none => "has room"
    some(:not_another_lesson) => "where it is"
    some(:too_early) => "too early"
    else => "full"
  }
}

fn explain(obstacle: Obstacle, card: Card) -> Text {
  match obstacle {
    :line_left_out => "Nothing can move until the word lists are mended, since a line that’s left out may have a set phrase."
    :not_in_a_set => "It’s no longer in a lesson set."
    :pinned => "It’s pinned. Unpin it to move it."
    :not_another_lesson => "Choose another lesson."
    :too_early => "That lesson is too early. {readiness(card)}"
    else => "That lesson is full."
  }
}

fn readiness(card: Card) -> Text {
  earliest = card.reading.earliest else panic("a sentence in a set has an earliest lesson")
  entries = deciding_entries(card).map(entry => entry.written)
  "It’s ready from Lesson {earliest}, which teaches {entries.join(", ")}."
}
