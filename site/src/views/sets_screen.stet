import browser
import icons { Icon }
import ../actions
import ../dialogs
import ../review
import ../rules/board { Card }
import ../rules/course { Lesson }
import ../rules/desk { Change }
import ../rules/glosses { confirmed_spellings }
import ../rules/reports { all_lessons_text, lesson_text }
import ../state
import ./copy_button { CopyButton }
import ./getting_started { NoWordLists }
import ./mending_notice { MendingNotice }
import ./samoan { Samoan }
import ./slipped_notice { SlippedNotice }
import ./target_field { TargetField }

pub view SetsScreen() {
  <MendingNotice/>
  if state.course.lessons.is_empty() {
    <NoWordLists/>
    return
  }

  <div class="controls">
    <TargetField
      before="Each lesson holds"
      after={if state.desk.sentences_per_lesson == 1 { "sentence" } else { "sentences" }}
      target={state.desk.sentences_per_lesson}
      on.change={state.apply([:set_sentences_per_lesson(value)])}
    />
    <div class="row">
      <button on.click={Window.print()}><Icon name={icons.printer}/>"Print"</button>
      <button
        class="primary"
        on.click={Files.download(File([all_lessons_text(state.board)], "lesson-sets.txt"))}
      >
        <Icon name={icons.download}/>"Download all"
      </button>
    </div>
  </div>
  <SlippedNotice/>
  <div class="sheets">
    for lesson in state.course.lessons { <LessonSet lesson={lesson}/> }
  </div>
}

view LessonSet(lesson: Lesson) {
  live cards = state.board.set_for(lesson.number)
  live capacity = state.board.sentences_per_lesson
  live kept = state.shelves.first_where(shelf => shelf.lesson == lesson.number)?.kept else 0

  <section class="sheet">
    <header>
      <h2>{lesson.heading()}</h2>
      <span
        class="badge"
        class.primary={@cards.size == @capacity}
        class.warning={@cards.size > @capacity}
      >
        "{@cards.size} of {@capacity}"
        if @cards.size > @capacity { ", {@cards.size - @capacity} too many" }
      </span>
      <CopyButton
        class="ghost small"
        aria-label="Copy Lesson {lesson.number}"
        text={lesson_text(state.board, lesson)}
      >
        "Copy"
      </CopyButton>
    </header>
    if not @cards.is_empty() { <SetPins lesson={lesson.number} cards={@cards}/> }
    <ol tabindex="-1">
      for card in @cards { <Placed card={card}/> }
      if @cards.is_empty() { <li class="muted">"No sentences yet."</li> }
    </ol>
    if @kept > 0 {
      <p class="kept muted">
        "{@kept.with_noun("place is", "places are")} kept for what’s back in the queue."
      </p>
    }
  </section>
}

view SetPins(lesson: Int, cards: [Card]) {
  live pinned = cards.count(card => card.sentence.is_pinned)

  fn pin_all(is_pinned: Bool) {
    state.apply(cards.map(card => Change.pin(card.id, is_pinned)))
  }

  <div class="pins">
    <small class="muted">"{@pinned} pinned"</small>
    <button
      class="ghost small"
      aria-label="Pin all of Lesson {lesson}"
      disabled={@pinned == cards.size}
      on.click={pin_all(true)}
    >
      "Pin all"
    </button>
    <button
      class="ghost small"
      aria-label="Unpin all of Lesson {lesson}"
      disabled={@pinned == 0}
      on.click={pin_all(false)}
    >
      "Unpin all"
    </button>
  </div>
}

view Placed(card: Card) {
  live only_here = state.coverage.resting_on(card).map(entry => entry.written)

  <li>
    <div>
      <Samoan card={card}/>
      <i>{card.sentence.english}</i>
      for index, (written, taught) in confirmed_spellings(card) key index {
        <small class="aside spelling">"Written {written}, where the course has {taught}"</small>
      }
      if not @only_here.is_empty() {
        <small class="aside muted">"Only example of {@only_here.join(", ")}"</small>
      }
    </div>
    <button
      class="ghost small icon pin"
      aria-label="Pin {card.sentence.samoan}"
      aria-pressed={card.sentence.is_pinned}
      data-tip={
        if card.sentence.is_pinned {
          "Unpin it"
        } else {
          "Pin it, so that no swap or move shifts it"
        }
      }
      on.click={state.apply([:pin(card.id, not card.sentence.is_pinned)])}
    >
      <Icon name={icons.pin}/>
    </button>
    <button
      class="ghost small"
      aria-label="Move {card.sentence.samoan}"
      on.click={dialogs.start_moving(card)}
    >
      "Move"
    </button>
    <button
      class="ghost small"
      aria-label="Take out {card.sentence.samoan}"
      on.click={actions.reopen(card.id)}
    >
      "Take out"
    </button>
  </li>
}
