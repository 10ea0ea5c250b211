import widgets/dialog
import ../actions
import ../dialogs
import ../review
import ../rules/repeats { without_repeats }
import ../rules/submissions { Submission, read_paste }
import ../state
import ./samoan_field { SamoanField }
import ./unsaved { Unsaved }

const preview_size = 3

// These outlast the dialog, so a stray click outside it doesn't lose a long paste.
var pasted = ""
var volunteer = ""

pub view AddDialog() {
  live paste = read_paste(@pasted, @volunteer)
  live unseen = without_repeats(state.desk, @paste.submissions)

  fn add() {
    if not actions.add(@unseen) { return }
    @pasted = ""
    @volunteer = ""
  }

  <dialog.Dialog aria-label="Add sentences" on.close={dialogs.close()}>
    <form on.submit={add()}>
      <h2>"Add sentences"</h2>
      <p class="muted">
        "Paste one to a line. The English and the volunteer’s name may follow, after a | or in a spreadsheet’s next columns."
      </p>
      <SamoanField
        id="pasted"
        label="Sentences"
        text={@pasted}
        on.change={@pasted = value}
        class="pasted"
        placeholder="ʻO ai lou igoa? | What is your name? | Mele"
        autofocus
      />
      <label>"Volunteer, for lines that name nobody" <input value={edit @volunteer}/></label>
      <Preview unseen={@unseen} repeats={@paste.submissions.size - @unseen.size}/>
      <WithoutSamoan lines={@paste.without_samoan}/>
      if not @unseen.is_empty() { <Unsaved/> }
      <footer>
        <button type="button" on.click={dialogs.close()}>"Close"</button>
        <button class="primary" disabled={@unseen.is_empty()}>
          "Add {@unseen.size.with_noun("sentence", "sentences")}"
        </button>
      </footer>
    </form>
  </dialog.Dialog>
}

// Shows how the first lines were split, so that columns in the wrong order get noticed.
view Preview(unseen: [Submission], repeats: Int) {
  <ul class="preview">
    for index, submission in unseen.first_items(preview_size) key index {
      <li>
        <span class="samoan" lang="sm">{submission.samoan}</span>
        " "
        <i>{submission.english}</i>
        if not submission.volunteer.is_empty() {
          " " <small class="muted">"from {submission.volunteer}"</small>
        }
      </li>
    }
    if unseen.size > preview_size {
      <li class="muted">"and {unseen.size - preview_size} more"</li>
    }
  </ul>
  if repeats > 0 {
    <p class="alert" role="status">
      "Leaving out {repeats.with_noun("line", "lines")} that you already have."
    </p>
  }
}

view WithoutSamoan(lines: [Int]) {
  if not lines.is_empty() {
    <p class="alert warning" role="status">
      if lines is [line] {
        "Leaving out line {line}, which has no Samoan in its first cell."
      } else {
        "Leaving out these lines, which have no Samoan in their first cell: {lines.map(line => "{line}").join(", ")}."
      }
    </p>
  }
}
