// The album that's open, which is saved in the browser at every change.
import storage
import extra/undo
import widgets/toasts
import ../rules/album { Album, Refusal }
import ../rules/sample { sample_album }
import ../rules/survey { survey_all }
import ../rules/typed { Mistake }
import ../rules/wording { explain }

var history = undo.History<Album>.new(max_steps: 100)

// Undoing past another tab's change would erase that tab's work.
live store = storage.slot("album", sample_album(), on.outside_change: @history.clear())

pub live album = @store.value
pub live surveys = survey_all(@album)
pub live is_untouched_sample = @store.found is none
pub live is_unreadable = @store.is_unreadable
pub live can_undo = @history.can_undo()
pub live can_redo = @history.can_redo()

// Makes a change as one step that can be undone. If any of it is refused, none of it is made.
pub fn change<R: Owned>(make_change: pure fn(edit Album) -> R fails Refusal) -> R fails Refusal {
  @store.read_again()
  before = copy @store.value
  outcome = @store.change(make_change)
  if @store.value != before { @history.record(before) }
  outcome
}

// The same, but a refusal is shown in a toast. Returns whether the change was made.
pub fn attempt(make_change: pure fn(edit Album) fails Refusal) -> ignorable Bool {
  change(make_change) catch refusal {
    show_refusal(refusal)
    return false
  }

  true
}

// Does a form's work, and returns what went wrong in words, or "" if nothing did.
pub fn problem_with(work: fn() fails Mistake | Refusal) -> Text {
  work() catch problem {
    return match problem {
      Mistake(mistake) => mistake.message
      Refusal(refusal) => explain(@album, refusal)
    }
  }

  ""
}

pub fn show_refusal(refusal: Refusal) {
  toasts.show(explain(@album, refusal), kind: :error, duration: 8s)
}

pub fn undo_change() {
  @store.read_again()
  var earlier = copy @store.value
  if @history.undo(edit earlier) { @store.set(earlier) }
}

pub fn redo_change() {
  @store.read_again()
  var later = copy @store.value
  if @history.redo(edit later) { @store.set(later) }
}
