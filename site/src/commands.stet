import widgets/shortcuts { Command }
import ./actions
import ./dialogs
import ./review
import ./screens
import ./state

pub type Action = accept | swap | send_back | correct | next | previous | add | undo | redo | help

const in_queue: List<Command<Action>> = [
  Command { id: :accept, label: "Accept the sentence", keys: "a" },
  Command { id: :swap, label: "Swap it in", keys: "s" },
  Command { id: :send_back, label: "Return it", keys: "r" },
  Command { id: :correct, label: "Correct it", keys: "c" },
  Command { id: :next, label: "Next sentence", keys: "j" },
  Command { id: :previous, label: "Previous sentence", keys: "k" },
]

const anywhere: List<Command<Action>> = [
  Command { id: :add, label: "Add sentences", keys: "n" },
  Command { id: :undo, label: "Undo", keys: "mod+z" },
  Command { id: :redo, label: "Redo", keys: "mod+shift+z" },
  Command { id: :help, label: "How it works", keys: "?" },
]

pub const all_commands = in_queue + anywhere

var listener = shortcuts.Listener()

pub fn press(key: KeyEvent) {
  available = if screens.current == :queue { all_commands } else { anywhere }
  chosen = @listener.press(key, available) else return
  match chosen {
    // A key that's held down mustn't accept or swap sentences that nobody has read.
    :accept => if not key.repeat { actions.accept() }
    :swap => if not key.repeat { actions.swap() }
    :send_back => dialogs.start_returning()
    :correct => dialogs.start_editing()
    :next => review.step(1)
    :previous => review.step(-1)
    :add => dialogs.start_adding()
    :undo => state.undo_change()
    :redo => state.redo_change()
    :help => dialogs.show_help()
  }
}
