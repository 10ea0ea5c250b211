// Asks which lesson a sentence should go to, and says why if it can't.
import widgets/dialog
import ../actions
import ../dialogs
import ../review
import ../rules/board { Card }
import ../rules/glosses { deciding_entries }
import ../rules/moves { Move, Obstacle, obstacle_to_leaving }
import ../state
import ./samoan { Samoan }

// This follows the sentence as it is now, since another tab may pin or move it meanwhile.
pub view MoveDialog(id: Int) {
  // An open dialog would be printed in place of the sets.
  task close_for_printing {
    await Window.wait_for(["beforeprint"])
    dialogs.close()
  }

  <dialog.Dialog aria-label="Move this sentence" on.close={dialogs.close()}>
    if state.board.cards.first_where(card => card.id == id) is some(card) {
      <MoveForm card={card}/>
    }
  </dialog.Dialog>
}

view MoveForm(card: Card) {
  var lesson: Int? = none
  var partner: Int? = none

  live held_by = obstacle_to_leaving(state.lists, card)
  live alone = @lesson.map(number => Move { id: card.id, lesson: number })
  live obstacle = if @alone is some(alone) { obstacle_to(alone) } else { @held_by }

  // This is what the button would do. A partner counts only while the chosen lesson needs one.
  live move =
    @alone.map(it => if @obstacle == :full { Move { ..it, partner: @partner } } else { it })
  live can_move = @move is some(move) and obstacle_to(move) is none

  <form on.submit={if @can_move and @move is some(move) { actions.move(move) }}>
    <h2>"Move this sentence"</h2>
    <p><Samoan card={card}/> " " <i>{card.sentence.english}</i></p>
    if @held_by is none {
      <label>
        "Lesson to move it to"
        <select value={edit @lesson}>
          <option value="">"Which lesson?"</option>
          for choice in state.course.lessons {
            <option value="{choice.number}">
              "{choice.heading()} ({prospect(card, choice.number)})"
            </option>
          }
        </select>
      </label>
    }
    <div class="why" role="status">
      if @obstacle is some(obstacle) {
        <p class={if obstacle == :full { "muted" } else { "alert warning" }}>
          {explain(obstacle, card)}
        </p>
      }
    </div>
    if @obstacle == :full and @alone is some(alone) {
      <Partners move={alone} chosen={@partner} on.choose={@partner = value}/>
    }
    <footer>
      <button type="button" on.click={dialogs.close()}>"Cancel"</button>
      <button class="primary" disabled={not @can_move}>
        if @obstacle == :full { "Trade them" } else { "Move it" }
      </button>
    </footer>
  </form>
}

view Partners(move: Move, chosen: Int?, on.choose: Int) {
  live cards = state.board.set_for(move.lesson)
  live kept = state.shelves.first_where(shelf => shelf.lesson == move.lesson)?.kept else 0

  <fieldset>
    <legend>"Sentence to trade with"</legend>
    for card in @cards {
      obstacle = obstacle_to(Move { ..move, partner: card.id })
      <label class="partner">
        <input
          type="radio"
          name="partner"
          checked={chosen == card.id and obstacle is none}
          disabled={obstacle is not none}
          on.change={on.choose(card.id)}
        />
        <span>
          <Samoan card={card}/> " " <i>{card.sentence.english}</i>
          if obstacle is some(reason) { " " <small>{explain(reason, card)}</small> }
        </span>
      </label>
    }
    if @kept > 0 {
      <p class="muted">
        "{@kept.with_noun("place is", "places are")} kept for what’s back in the queue, and can’t be traded."
      </p>
    }
  </fieldset>
}

fn obstacle_to(move: Move) -> Obstacle? { move.obstacle(state.lists, state.desk) }

fn prospect(card: Card, lesson: Int) -> Str {
  match obstacle_to(Move { id: card.id, lesson }) {
    none => "has room"
    some(:not_another_lesson) => "where it is"
    some(:too_early) => "too early"
    else => "full"
  }
}

// `card` is the sentence that the obstacle is about, which may be the partner.
fn explain(obstacle: Obstacle, card: Card) -> Text {
  match obstacle {
    :line_left_out => "Nothing can move until the word lists are mended, since a line that’s left out may have a set phrase."
    :not_in_a_set => "It’s no longer in a lesson set."
    :pinned => "It’s pinned. Unpin it to move it."
    :not_another_lesson => "Choose another lesson."
    :too_early => "That lesson is too early. {readiness(card)}"
    :full => "That lesson is full, so one of its sentences has to trade lessons with this one."
    :has_room => "That lesson has room, so there’s no need to trade."
    :partner_not_there => "It’s no longer in that lesson’s set."
    :partner_pinned => "It’s pinned. Unpin it to trade it."
    :partner_too_early => "It would come too early. {readiness(card)}"
  }
}

fn readiness(card: Card) -> Text {
  earliest = card.reading.earliest else panic("a sentence in a set has an earliest lesson")
  entries = deciding_entries(card).map(entry => entry.written)
  "It’s ready from Lesson {earliest}, which teaches {entries.join(", ")}."
}
