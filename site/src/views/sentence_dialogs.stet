// These are alert dialogs, so that a stray click outside doesn't lose what she has typed.
import unicode
import widgets/dialog
import ../actions
import ../dialogs
import ../review
import ../rules/board { Card }
import ../rules/reports { suggested_note }
import ../state
import ./samoan { Samoan }
import ./samoan_field { SamoanField }
import ./unsaved { Unsaved }

pub view ReturnDialog(card: Card) {
  var note = suggested_note(card)

  <dialog.AlertDialog aria-label="Return this sentence" on.close={dialogs.close()}>
    <form on.submit={actions.send_back(card.id, unicode.trim(@note))}>
      <h2>"Return this sentence"</h2>
      <p><Samoan card={card}/></p>
      <ChangedElsewhere card={card}/>
      <SamoanField
        id="note"
        label="Note for the volunteer"
        text={@note}
        on.change={@note = value}
        autofocus
      />
      if @note != suggested_note(card) { <Unsaved/> }
      <footer>
        <button type="button" on.click={dialogs.close()}>"Cancel"</button>
        <button class="primary">"Return it"</button>
      </footer>
    </form>
  </dialog.AlertDialog>
}

pub view EditDialog(card: Card) {
  var samoan = card.sentence.samoan
  var english = card.sentence.english

  <dialog.AlertDialog aria-label="Correct this sentence" on.close={dialogs.close()}>
    <form on.submit={actions.correct(card.id, unicode.trim(@samoan), unicode.trim(@english))}>
      <h2>"Correct this sentence"</h2>
      <ChangedElsewhere card={card}/>
      <SamoanField id="samoan" label="Samoan" text={@samoan} on.change={@samoan = value} autofocus/>
      <label>"English" <input value={edit @english}/></label>
      if @samoan != card.sentence.samoan or @english != card.sentence.english { <Unsaved/> }
      <p class="muted">
        "The original is kept: " <span class="samoan" lang="sm">{card.sentence.original}</span>
      </p>
      <footer>
        <button type="button" on.click={dialogs.close()}>"Cancel"</button>
        <button class="primary" disabled={unicode.trim(@samoan).is_empty()}>"Save"</button>
      </footer>
    </form>
  </dialog.AlertDialog>
}

view ChangedElsewhere(card: Card) {
  if state.desk.sentences.get(card.id) is some(now) and now != card.sentence {
    <div class="alert warning" role="alert">
      <p>
        "Another tab has changed this sentence or decided on it, and going on may undo that. It now reads: "
        <span class="samoan" lang="sm">{now.samoan}</span>
        " "
        <i>{now.english}</i>
      </p>
    </div>
  }
}
