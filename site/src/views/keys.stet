// The keyboard's shortcuts, and the sheet that lists them.
import widgets/dialog { Dialog }
import widgets/shortcuts { Command }
import ../state/archive
import ../state/changes
import ../state/desk
import ./box_settings

type Action = next | previous | close | boxing | remove | undo | redo | help

// These two never change. They're vars since app.stet's claims can't be proved of a constant's
// keys.
var on_a_picture: List<Command<Action>> = [
  Command { id: :next, label: "Next figure", keys: "n" },
  Command { id: :previous, label: "Previous figure", keys: "p" },
  Command { id: :close, label: "Back to the disputes", keys: "escape" },
  Command { id: :boxing, label: "Start or stop boxing", keys: "b" },
  Command { id: :remove, label: "Remove the chosen box", keys: "delete" },
]

var anywhere: List<Command<Action>> = [
  Command { id: :undo, label: "Undo", keys: "mod+z" },
  Command { id: :redo, label: "Redo", keys: "mod+shift+z" },
  Command { id: :help, label: "Show these keys", keys: "?" },
]

var listener = shortcuts.Listener()
var shows_keys = false

live commands = if desk.screen == :pictures { @on_a_picture + @anywhere } else { @anywhere }

pub fn press(event: KeyEvent) {
  // A field keeps its keys, and so does the whole of a form.
  if event.in_text_field { return }
  command = @listener.press(event, @commands) else return
  match command {
    :next => desk.step_figure(1)
    :previous => desk.step_figure(-1)
    :close => desk.close_figure()
    :boxing => desk.set_boxing(not desk.is_boxing)
    :remove => if desk.entry is some(entry) { box_settings.remove_box(entry.boxed.id) }
    :undo => changes.undo()
    :redo => changes.redo()
    :help => show_keys()
  }
}

pub fn show_keys() { @shows_keys = true }

pub view KeysDialog() {
  if @shows_keys {
    <Dialog aria-label="Keys" on.close={@shows_keys = false}>
      <h2>"Keys"</h2>
      <shortcuts.Sheet commands={@commands}/>
      <footer><button on.click={@shows_keys = false}>"Done"</button></footer>
    </Dialog>
  }
}
