import ../review
import ../rules/board { Shelf }
import ../rules/queue { Filter, Offer }
import ../state
import ./getting_started { NoWordLists, NothingWaiting }
import ./mending_notice { MendingNotice }
import ./samoan { Samoan }
import ./workbench { Workbench }

pub view QueueScreen() {
  <MendingNotice/>
  if state.course.lessons.is_empty() { <NoWordLists/> } else { <LessonStrip/> }
  if not state.offers.is_empty() {
    <Review/>
  } else if not state.course.lessons.is_empty() {
    <NothingWaiting/>
  }
}

view LessonStrip() {
  <div class="strip" role="group" aria-label="Show sentences by their earliest lesson">
    <Tile filter={:all} name="All" title="Whole queue"></Tile>
    <Tile filter={:untaught} name="No lesson" title="Untaught words"></Tile>
    for index, shelf in state.shelves {
      <Tile
        filter={:lesson(shelf.lesson)}
        name="Lesson {shelf.lesson}"
        title={state.course.lessons[index].title}
      >
        <Fill shelf={shelf}/>
      </Tile>
    }
  </div>
}

view Review() {
  <div class="review">
    <section class="queue" aria-label="Queue">
      <input
        type="search"
        aria-label="Search the queue"
        placeholder="Search Samoan, English or a volunteer"
        value={review.search}
        on.input={review.show(review.filter, value)}
      />
      if review.filter is :using(entry) {
        <p class="using">
          "Sentences that use " <span class="samoan" lang="sm">{entry.written}</span> " "
          <button class="link" on.click={review.show(:all)}>"Show the whole queue"</button>
        </p>
      }
      if review.shown.is_empty() {
        <p class="empty">"No waiting sentence matches."</p>
      } else {
        <ol id="queue">
          for offer in review.shown row_height 68 {
            <li><Row offer={offer}/></li>
          }
        </ol>
      }
    </section>
    if review.current is some(offer) { <Workbench offer={offer}/> }
  </div>
}

view Tile(filter: Filter, name: Str, title: Str, children: view()) {
  <button
    class="tile plain"
    aria-label="Show {name}"
    aria-pressed={review.filter == filter}
    on.click={review.show(filter)}
  >
    <small>{name}</small>
    <strong>{title}</strong>
    <span class="waiting">"{state.offers.count(offer => offer.passes(filter))} waiting"</span>
    children()
  </button>
}

view Fill(shelf: Shelf) {
  live capacity = state.board.sentences_per_lesson

  <span class="fill" class.full={shelf.free == 0}>
    <span class="bar"><span style.width="{min(shelf.filled * 100 / @capacity, 100)}%"></span></span>
    <small>"{shelf.filled}/{@capacity}"</small>
  </span>
}

view Row(offer: Offer) {
  live card = offer.card

  <button
    class="offer plain"
    aria-current={review.current?.id == offer.id}
    on.click={review.choose(offer.id)}
  >
    <span class="text">
      <Samoan card={@card}/>
      <small class="muted">{@card.sentence.english}</small>
    </span>
    <span class="verdict">
      if @card.reading.earliest is some(earliest) {
        <span class="badge primary">"Lesson {earliest}"</span>
      } else if @card.words.is_empty() {
        <span class="badge danger">"No words"</span>
      } else {
        <span class="badge danger">"{@card.reading.untaught.size} untaught"</span>
      }
      match offer.group {
        :slipped => <small class="warning">"No longer fits"</small>
        :ready => <small class="muted">{offer.points.with_noun("point", "points")}</small>
        :swap => if offer.swap is some(swap) {
          <small class="muted swap-offer">
            "Swap into Lesson {swap.lesson}, " <b>"gain {swap.gain}"</b>
          </small>
        }
        :no_room => <small class="muted">"No room"</small>
        :untaught => {}
      }
      if state.coverage.lesson_with_copy(@card) is some(lesson) {
        <small class="muted">"Lesson {lesson} has it"</small>
      }
    </span>
  </button>
}
