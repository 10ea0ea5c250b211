import icons { Icon }
import widgets/toasts
import widgets/tooltips
import ./state
import ./views/queue_screen { QueueScreen }

view Page() {
  <div class="page">
    <header class="masthead">
      <hgroup>
        <h1>"Ready for Which Lesson"</h1>
        <p>"Volunteers’ Samoan sentences, each placed where learners can first read it"</p>
      </hgroup>
      <Toolbar/>
    </header>
    <main>
      <QueueScreen/>
    </main>
    <toasts.ToastList/>
    <tooltips.Tooltips/>
  </div>
}

view Toolbar() {
  <div class="toolbar row">
    <button
      class="ghost icon"
      aria-label="Undo"
      data-tip="Undo"
      disabled={not state.history.can_undo()}
      on.click={state.undo_change()}
    >
      <Icon name={icons.undo_2}/>
    </button>
    <button
      class="ghost icon"
      aria-label="Redo"
      data-tip="Redo"
      disabled={not state.history.can_redo()}
      on.click={state.redo_change()}
    >
      <Icon name={icons.redo_2}/>
    </button>
  </div>
}
