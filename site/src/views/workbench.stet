// The sentence that's being reviewed, and all that the reviewer can do with it.
import icons { Icon }
import ../actions
import ../destination
import ../dialogs
import ../review
import ../rules/board { Card }
import ../rules/coverage { Tally }
import ../rules/glosses { deciding_entries, untaught_words }
import ../rules/queue { Offer, earning_tallies, points_for }
import ../state
import ./interlinear { Interlinear }
import ./swap_panel { Outgoing, SwapPanel }
import ./word_panel { WordPanel }

pub view Workbench(offer: Offer) {
  live card = offer.card
  live sentence = @card.sentence

  <article class="workbench" aria-label="Sentence under review">
    <header>
      <small class="muted credit">
        if not @sentence.volunteer.is_empty() { "From {@sentence.volunteer}" }
      </small>
      <button class="ghost small" on.click={dialogs.start_editing()}>
        <Icon name={icons.pencil}/>"Correct"
      </button>
      <button class="ghost small" on.click={if event.click_count < 2 { actions.delete(@card.id) }}>
        <Icon name={icons.trash_2}/>"Delete"
      </button>
    </header>
    <Interlinear card={@card}/>
    if not @sentence.english.is_empty() { <p class="english">{@sentence.english}</p> }
    if @sentence.samoan != @sentence.original {
      <p class="original muted">
        "You corrected this from: " <span class="samoan" lang="sm">{@sentence.original}</span>
      </p>
    }
    if review.open_word is some(position) and position < @card.words.size {
      <WordPanel key={(@card.id, position)} card={@card} position={position}/>
    } else {
      <small class="muted">
        "Select a word to confirm its spelling. A dotted one has a look-alike in the course."
      </small>
    }
    if @card.standing is :slipped(lesson) {
      <p class="alert warning">
        "You accepted this for Lesson {lesson}, but it no longer fits there."
        if @sentence.is_pinned { " It’s pinned, and still will be if it goes back by itself." }
      </p>
    }
    <section class="placing">
      <Verdict card={@card}/>
      if @card.reading.earliest is not none { <LessonPicker card={@card}/> }
      if state.is_held_up {
        <p id="held-up" class="warning">
          if destination.swap_place is none {
            "You can’t accept this"
          } else {
            "You can’t swap this in"
          }
          " until the word lists are mended, since a line that’s left out may have a set phrase."
        </p>
      }
      if destination.swap_place is some(place) { <Outgoing card={@card} place={place}/> }
      <footer class="row">
        // The next sentence appears under the pointer at once, so a double click mustn't take it
        // too.
        <button
          class.primary={destination.swap_place is none}
          disabled={destination.accept_lesson is none or state.is_held_up}
          aria-describedby={if state.is_held_up { "held-up" } else { none }}
          on.click={if event.click_count < 2 { actions.accept() }}
        >
          <Icon name={icons.check}/>
          if destination.accept_lesson is some(lesson) {
            "Accept for Lesson {lesson}"
          } else {
            "Accept"
          }
        </button>
        <button
          class.primary={destination.swap_place is not none}
          disabled={destination.swap_place is none or state.is_held_up}
          aria-describedby={if state.is_held_up { "held-up" } else { none }}
          on.click={if event.click_count < 2 { actions.swap() }}
        >
          <Icon name={icons.arrow_left_right}/>
          if destination.swap_place is some(place) {
            "Swap into Lesson {place.lesson}"
          } else {
            "Swap"
          }
        </button>
        <button on.click={dialogs.start_returning()}>
          <Icon name={icons.corner_up_left}/>"Return"
        </button>
      </footer>
    </section>
    if destination.accept_lesson is some(lesson) { <Points card={@card} lesson={lesson}/> }
    if destination.swap_place is some(place) { <SwapPanel card={@card} place={place}/> }
  </article>
}

view Verdict(card: Card) {
  <p class="verdict">
    if card.reading.earliest is some(earliest) {
      <strong>"Ready from Lesson {earliest}"</strong>
      ", which teaches "
      for index, entry in deciding_entries(card) key index {
        if index > 0 { ", " }
        if entry.kind == :phrase { "the set phrase " }
        <span class="samoan" lang="sm">{entry.written}</span>
      }
      "."
    } else if card.words.is_empty() {
      <strong>"There are no words in this sentence."</strong>
    } else {
      <strong>"Not ready for any lesson."</strong>
      " Untaught: "
      <span class="samoan" lang="sm">{untaught_words(card).join(", ")}</span>
      "."
    }
  </p>
}

view LessonPicker(card: Card) {
  <div class="lessons" role="group" aria-label="Lesson to put it in">
    for shelf in state.shelves {
      is_ready = card.reading.allows(shelf.lesson)
      <button
        class="plain"
        class.early={not is_ready}
        class.full={shelf.free == 0}
        aria-label="Choose Lesson {shelf.lesson}"
        aria-pressed={(destination.accept_lesson else destination.swap_lesson) == shelf.lesson}
        disabled={not shelf.can_take(card) and not shelf.can_swap_in(card)}
        on.click={
          if shelf.free > 0 {
            destination.choose_lesson_with_room(card.id, shelf.lesson)
          } else {
            destination.choose_full_lesson(card.id, shelf.lesson)
          }
        }
      >
        <b>"{shelf.lesson}"</b>
        " "
        <small>
          if not is_ready {
            "too early"
          } else if shelf.free > 0 {
            "{shelf.free} free"
          } else {
            "full"
          }
        </small>
      </button>
    }
  </div>
  if destination.swap_lesson is some(lesson) {
    if destination.swap_place is none {
      <p class="muted">
        "Nothing can be swapped out of Lesson {lesson}, since each of its sentences is pinned or no longer fits."
      </p>
    }
  } else if destination.accept_lesson is none {
    <p class="muted">
      "Every lesson that could take it is full. You can make room under Lesson sets."
      if card.standing == :waiting { " Or choose a lesson to swap it into." }
    </p>
  }
}

view Points(card: Card, lesson: Int) {
  live tallies = earning_tallies(state.coverage, card, lesson)

  <section class="points">
    <h2>
      "Worth {points_for(state.coverage, card, lesson).with_noun("point", "points")} in Lesson {lesson}"
    </h2>
    if state.coverage.lesson_with_copy(card) is some(first) {
      <p class="muted">"Lesson {first} already has this sentence, and a copy is no new example."</p>
    } else if @tallies.is_empty() {
      <p class="muted">"Its words already have the examples that they need."</p>
    }
    <ul>
      for tally in @tallies key tally.entry.key() {
        <li>
          <b>"+{tally.points(lesson)}"</b>
          " "
          <span class="samoan" lang="sm">{tally.entry.written}</span>
          " "
          <small class="muted">{reason(tally, lesson)}</small>
        </li>
      }
    </ul>
  </section>
}

fn reason(tally: Tally, lesson: Int) -> Text {
  count = tally.examples
  if count == 0 and tally.comes_back_in(lesson) {
    return "unused since Lesson {tally.entry.lesson}"
  }

  if count == 0 { return "no examples yet" }
  if tally.comes_back_in(lesson) { return "only met in Lesson {tally.entry.lesson}" }
  "{count} of {tally.wanted} examples"
}
