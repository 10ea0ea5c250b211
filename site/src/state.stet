// The saved desk, and all that's worked out from it.
import storage
import extra/undo
import widgets/toasts
import ./rules/board { Board }
import ./rules/coverage { Coverage }
import ./rules/desk { Change, Desk }
import ./rules/look_alikes { LookAlikes }
import ./rules/queue { rank }
import ./rules/swap_gains { places_to_swap }
import ./rules/word_lists { read_word_lists }
import ./sample/sample { sample_desk }

const typing_pause = 300ms

// Undo starts over when another tab saves, since it would otherwise erase that tab's work.
live saved = storage.slot("desk", sample_desk(), area: :unsent, on.outside_change: @history.clear())
pub var history = undo.History<Desk>.new(max_steps: 100)
var is_typing = false

// What she has typed in the word lists since they were saved, and what they were when she began.
data Typing { text: Text, began_with: Text }
var unsaved_typing: Typing? = none

pub live desk = @saved.value
pub live is_unreadable = @saved.is_unreadable
pub live typed_lists = @unsaved_typing?.text else @desk.word_lists
live lists_text = @desk.word_lists
pub live lists = read_word_lists(@lists_text)
pub live is_held_up = not @lists.left_out.is_empty()
pub live course = @lists.course
pub live look_alikes = LookAlikes(@course)
pub live board = Board(@course, @desk)
pub live shelves = @board.shelves()
pub live coverage = Coverage(@board, @desk.examples_per_word)
pub live tallies = @coverage.tallies(@board)
pub live places = places_to_swap(@board, @coverage)
pub live offers = rank(@board, @coverage)

// The changes are one step for Undo. She chose them by what the page showed, so if that proves to
// be out of date, she's told, and this returns false.
pub fn apply(changes: [Change]) -> ignorable Bool {
  shown = copy @desk
  catch_up()
  if @desk != shown {
    toasts.show("That wasn’t done, since another tab has just changed the course.", kind: :error)
    return false
  }

  stop_typing()
  before = copy @desk
  @saved.change(it => for change in changes { it.apply(change) })
  if @desk != before { @history.record(before) }
  true
}

pub fn type_word_lists(text: Str) {
  @unsaved_typing = Typing { text, began_with: @unsaved_typing?.began_with else @desk.word_lists }
}

// Reading a large course again at every key would make typing lag, so that waits for a pause.
task save_at_pause {
  run while @unsaved_typing is not none
  restart on @unsaved_typing

  await sleep(typing_pause)
  catch_up()
  save_typing()
}

// The tab may be closed before there's a pause.
task save_on_leaving {
  loop {
    await Window.wait_for(["visibilitychange", "pagehide"])
    if @unsaved_typing is not none { stop_typing() }
  }
}

// A spell of typing is one step for Undo, however many pauses it has.
fn save_typing() {
  Typing { text, began_with } = @unsaved_typing.take() else return
  if @desk.word_lists != began_with {
    toasts.show("That wasn’t saved, since another tab has just changed the lists.", kind: :error)
    return
  }

  if not @is_typing or not @history.can_undo() { @history.record(copy @desk) }
  @is_typing = true
  @saved.change(it => it.apply(:set_word_lists(text)))
}

pub fn stop_typing() {
  catch_up()
  save_typing()
  @is_typing = false
}

// Another tab may have saved so lately that this one hasn't heard, and that mustn't be erased.
fn catch_up() { @saved.read_again() }

pub fn replace_desk(next: Desk) {
  stop_typing()
  @history.record(copy @desk)
  @saved.set(next)
}

pub fn undo_change() {
  stop_typing()
  var earlier = copy @desk
  if @history.undo(edit earlier) { @saved.set(earlier) }
}

pub fn redo_change() {
  stop_typing()
  var later = copy @desk
  if @history.redo(edit later) { @saved.set(later) }
}
