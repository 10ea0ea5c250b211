import widgets/dialog
import widgets/shortcuts
import ../commands { all_commands }
import ../dialogs
import ../review
import ../rules/coverage { comeback_points }

pub view HelpDialog() {
  <dialog.Dialog aria-label="How it works" on.close={dialogs.close()}>
    <div class="stack">
      <h2 tabindex="-1" autofocus>"How it works"</h2>
      <p>
        <strong>"Placing. "</strong>
        "A sentence is ready once all its words and set phrases have been taught. A set phrase teaches its words only as that phrase."
      </p>
      <p>
        <strong>"Spelling. "</strong>
        "A long vowel mark or a glottal stop makes a different word, unless you confirm that it’s the same. Capitals matter only where a name is spelled like a word, and an apostrophe counts as a glottal stop. Only your own corrections change the text."
      </p>
      <p>
        <strong>"Points. "</strong>
        "Each word earns a point for every example that it still needs, and {comeback_points} more the first time that it comes back in a later lesson. Copies of a sentence are one example, so once a lesson has it, the rest earn nothing. The queue is ranked again after each sentence you accept."
      </p>
      <p>
        <strong>"Swaps. "</strong>
        "A word’s need is all the points that it has left to give. A sentence can take the place of one in a full lesson, and that swap’s gain is how far it lowers the total need. Under Lesson sets, pin the sentences that have to stay."
      </p>
      <p>
        <strong>"Moves. "</strong>
        "Under Lesson sets, move an unpinned sentence to any other lesson that supports it. If that lesson is full, it trades with a sentence there."
      </p>
      <p>
        <strong>"Saving. "</strong>
        "Your work is kept in this browser only, so save a backup now and then."
      </p>
      <shortcuts.Sheet commands={all_commands}/>
      <footer><button on.click={dialogs.close()}>"Close"</button></footer>
    </div>
  </dialog.Dialog>
}
