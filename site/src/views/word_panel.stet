// Where the reviewer says which word was meant, corrects it, or adds it to the course.
import ../review
import ../rules/board { Card }
import ../rules/course { Entry }
import ../rules/desk { Change }
import ../rules/look_alikes { Suggestion }
import ../rules/word_lists/editing { line_teaching, with_line_added }
import ../state

pub view WordPanel(card: Card, position: Size) {
  live written = card.pieces.first_where(piece => piece.position == position)?.text else ""
  live spelling = card.written[position].spelling
  live read_as = card.words[position].spelling
  live suggestions = state.look_alikes.suggest(card, position)
  live use = card.reading.uses.first_where(it => it.covers(position))

  <section class="word-panel" aria-label="Spelling of {@written}">
    <p class="status-line">
      <span class="samoan" lang="sm">{@written}</span>
      " "
      if @read_as != @spelling {
        <Confirmation card={card} position={position}/>
      } else if @use is some(found) {
        "is read as it’s spelled: {describe(found.entry)}."
      } else if state.course.spells(@spelling) {
        "is only taught as part of a set phrase, which isn’t here."
      } else {
        "isn’t in the word lists."
      }
      if @suggestions.is_empty() { " The course has no other spelling like it." }
    </p>
    for index, suggestion in @suggestions key index {
      <Candidate card={card} suggestion={suggestion}/>
    }
    if @use is none and @read_as == @spelling and not state.course.lessons.is_empty() {
      <TeachForm written={@written} spelling={@spelling}/>
    }
  </section>
}

fn describe(entry: Entry, word_count: Int = 1) -> Text {
  what = if entry.spellings.size > word_count {
    "part of {entry.written}"
  } else if entry.is_name() {
    "a name"
  } else if entry.meaning.is_empty() {
    "a {entry.kind.name}"
  } else {
    "“{entry.meaning}”"
  }

  "{what}, from Lesson {entry.lesson}"
}

view Confirmation(card: Card, position: Size) {
  live is_here_only = card.sentence.confirmed.has(position)
  live withdrawal: Change = if @is_here_only {
    :confirm_here(card.id, position, none)
  } else {
    :confirm_everywhere(card.written[position].spelling, none)
  }

  "is read as {card.words[position].spelling} "
  if @is_here_only { "here" } else { "everywhere" }
  ", because you said so. "
  <button class="link" on.click={review.amend([@withdrawal])}>"Withdraw"</button>
}

view Candidate(card: Card, suggestion: Suggestion) {
  live written = card.written[suggestion.start].spelling
  live meant = suggestion.spellings.join(" ")

  // A word that the course teaches can't always be another, so that's settled one place at a time.
  live can_be_everywhere = suggestion.spellings.size == 1
    and not state.course.spells(@written)
    and not card.sentence.confirmed.has(suggestion.start)

  <div class="candidate" role="group" aria-label={@meant}>
    <p>
      "Was " <span class="samoan" lang="sm">{@meant}</span> " meant? "
      <small class="muted">
        {describe(suggestion.meant_in(state.course, card), word_count: suggestion.spellings.size)}
      </small>
    </p>
    <div class="row">
      <button
        class="small"
        data-tip="Read it that way in this place. The text stays as it is."
        on.click={review.amend(suggestion.confirmations(card))}
      >
        "Yes, here"
      </button>
      if @can_be_everywhere {
        <button
          class="small"
          data-tip="Read it that way in every sentence. The text stays as it is."
          on.click={review.amend([:confirm_everywhere(@written, @meant)])}
        >
          "Yes, everywhere"
        </button>
      }
      <button
        class="small"
        data-tip="Change the text. The volunteer’s original is kept."
        on.click={review.amend(suggestion.corrections(card))}
      >
        "Yes, and correct it"
      </button>
    </div>
  </div>
}

view TeachForm(written: Str, spelling: Str) {
  var lesson: Int? = none
  var meaning = ""
  var is_name = false
  live line: Text? = if @is_name {
    "Names: {written}"
  } else {
    line_teaching(spelling, @meaning.trim())
  }

  fn teach() {
    number = @lesson else return
    added = @line else return
    review.amend([:set_word_lists(with_line_added(state.desk.word_lists, number, added))])
  }

  <details>
    <summary>"Add it to the word lists"</summary>
    <form class="row" on.submit={teach()}>
      <select aria-label="Lesson that teaches it" value={edit @lesson}>
        <option value="">"Which lesson?"</option>
        for choice in state.course.lessons {
          <option value="{choice.number}">{choice.heading()}</option>
        }
      </select>
      <input aria-label="Meaning" placeholder="Meaning" disabled={@is_name} value={edit @meaning}/>
      <label><input type="checkbox" checked={edit @is_name}/>"It’s a name"</label>
      <button disabled={@lesson is none or @line is none}>"Add"</button>
    </form>
    if @line is none {
      <p class="danger" role="alert">"A meaning can have only one “=”."</p>
    }
  </details>
}
