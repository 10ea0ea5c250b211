import ../actions
import ../review
import ../rules/reports { Bundle, returned_bundles }
import ../state
import ./copy_button { CopyButton }

pub view ReturnedScreen() {
  live bundles = returned_bundles(state.board)

  if @bundles.is_empty() {
    <p class="empty">
      "Sentences that you return are gathered here by volunteer, with your notes."
    </p>
  } else {
    <p class="lead">
      "The page sends nothing. Copy each volunteer’s notes into a message of your own."
    </p>
    <div class="sheets">
      for bundle in @bundles { <Volunteer bundle={bundle}/> }
    </div>
  }
}

view Volunteer(bundle: Bundle) {
  live name = if bundle.volunteer.is_empty() { "Unnamed volunteers" } else { bundle.volunteer }

  <section class="sheet">
    <header>
      <h2>{@name}</h2>
      <CopyButton class="small" aria-label="Copy notes for {@name}" text={bundle.message()}>
        "Copy notes"
      </CopyButton>
    </header>
    <ul tabindex="-1">
      for returned in bundle.sentences {
        <li>
          <div>
            <span class="samoan" lang="sm" translate="no">{returned.samoan}</span>
            <small class="muted note">{returned.note}</small>
          </div>
          <button
            class="ghost small"
            aria-label="Reopen {returned.samoan}"
            on.click={actions.reopen(returned.id)}
          >
            "Reopen"
          </button>
        </li>
      }
    </ul>
  </section>
}
