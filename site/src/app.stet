import widgets/dialog
import widgets/tabs
import widgets/toasts
import widgets/tooltips
import ./commands
import ./dialogs
import ./review
import ./screens { Screen }
import ./state
import ./views/add_dialog { AddDialog }
import ./views/getting_started { SampleNotice }
import ./views/help_dialog { HelpDialog }
import ./views/lists_screen { ListsScreen }
import ./views/move_dialog { MoveDialog }
import ./views/queue_screen { QueueScreen }
import ./views/returned_screen { ReturnedScreen }
import ./views/sentence_dialogs { EditDialog, ReturnDialog }
import ./views/sets_screen { SetsScreen }
import ./views/toolbar { Toolbar }
import ./views/words_screen { WordsScreen }

// The whole course is replaced only when she has said yes to that.
claim before state.replace_desk(_) { dialog.confirm returned true }

view Page() {
  <div class="page" on.keydown={commands.press(event)}>
    <header class="masthead">
      <hgroup>
        <h1>"Ready for Which Lesson"</h1>
        <p>"Volunteers’ Samoan sentences, each placed where learners can first read it"</p>
      </hgroup>
      <Toolbar/>
    </header>
    <main>
      <SampleNotice/>
      <tabs.Tabs
        id="screens"
        aria-label="Screens"
        items={Screen.all}
        selected={screens.current}
        on.select={screens.go_to(value)}
      >
        view label(screen) {
          {screen.title}
          if count_for(screen) > 0 { " " <span class="count">"{count_for(screen)}"</span> }
        }
      </tabs.Tabs>
      <tabs.Panel id="screens">
        match screens.current {
          :queue => <QueueScreen/>
          :sets => <SetsScreen/>
          :words => <WordsScreen/>
          :returned => <ReturnedScreen/>
          :lists => <ListsScreen/>
        }
      </tabs.Panel>
    </main>
    match dialogs.open {
      some(:help) => <HelpDialog/>
      some(:adding) => <AddDialog/>
      some(:returning(card)) => <ReturnDialog key={card.id} card={card}/>
      some(:editing(card)) => <EditDialog key={card.id} card={card}/>
      some(:moving(card)) => <MoveDialog key={card.id} id={card.id}/>
      none => {}
    }
    <dialog.ConfirmDialog/>
    <toasts.ToastList/>
    <tooltips.Tooltips/>
  </div>
}

fn count_for(screen: Screen) -> Int {
  match screen {
    :queue => state.offers.size
    :sets => state.shelves.sum(shelf => shelf.filled)
    :words => state.tallies.count(tally => tally.status(state.board) != :covered)
    :returned => state.board.cards.count(card => card.standing is :returned(_))
    :lists => state.lists.problems.size
  }
}
