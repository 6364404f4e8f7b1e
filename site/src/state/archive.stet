// The album that's open, which is saved in the browser at every change.
import json
import storage
import widgets/dialog
import widgets/toasts
import ../rules/album { Album, Refusal }
import ../rules/backups { read_album }
import ../rules/records { FigureId }
import ../rules/sample { sample_album }
import ../rules/survey { survey_all }
import ../rules/warnings { warning }
import ../rules/wording { explain }
import ./asking { Asking, agrees }
import ./drafts
import ./history

const key = "album"

// What was saved when this tab last had no unsaved work.
var last_read: Text? = none

live store = storage.slot(
  key,
  sample_album(),
  from_text: read_album,
  shows_notice: false,
  on.outside_change: take_in_outside_change(),
)

fn take_in_outside_change() {
  // Undoing past another tab's change would erase that tab's work.
  history.clear()
  drafts.follow_faces(@store.value)
}

fn read_again() {
  @store.read_again()
  if not @is_unsaved { @last_read = Storage.get(:local, key) }
}

// While it has unsaved work, the slot doesn't take in another tab's. Its `change` won't save over
// that, but its `set` would.
fn is_overtaken() -> Bool {
  read_again()
  Storage.get(:local, key) is some(saved) and saved != @last_read
}

pub live album = @store.value
pub live surveys = survey_all(@album)
pub live is_unreadable = @store.is_unreadable
pub live is_unsaved = @store.has_failed

// If the saved album is damaged while the page is open, the last sound one stays on show.
pub live is_stand_in = @store.found is none
pub live is_untouched_sample = @is_stand_in and not @is_unreadable
pub live can_undo = history.can_undo and not @is_unreadable
pub live can_redo = history.can_redo and not @is_unreadable

// Makes a change as one step that can be undone. If any of it is refused, none of it is made.
pub fn change<R: Owned>(
  make_change: pure fn(edit Album) -> R fails Refusal,
  nudged: FigureId? = none,
) -> R fails Refusal {
  save(album_to_change(), nudged, album => {
    was = copy album
    outcome = make_change(edit album)
    if warning(was, album) is not none { panic("this change needs `change_if_agreed`") }
    outcome
  })
}

// Use this in place of `change` if the change may call for a warning. It's tried on a copy first,
// so one that would be refused isn't asked about. Returns false after a no.
pub fn change_if_agreed(asking: Asking, make_change: pure fn(edit Album) fails Refusal) -> Bool
    fails Refusal {
  was = album_to_change()
  var now = copy was
  make_change(edit now)
  if not await agrees(asking, was, now) { return false }
  save(album_to_change(), none, album => {
    // The yes was to these two albums, and another tab may have saved while she read the question.
    if album != was { fail Refusal.changed_elsewhere }
    album = copy now
  })

  true
}

fn album_to_change() -> Album fails Refusal {
  shown = copy @store.value
  read_again()
  if @store.is_unreadable { fail Refusal.saved_album_damaged }

  // A tab that was asleep may have missed a write, and the change was meant for what it showed.
  if @store.value != shown { fail Refusal.changed_elsewhere }
  shown
}

fn save<R: Owned>(
  before: Album,
  nudged: FigureId?,
  make_change: pure fn(edit Album) -> R fails Refusal,
) -> R fails Refusal {
  outcome = @store.change(album => apply(edit album, make_change))
  if @store.value != before { history.record(before, nudged) }
  drafts.follow_boxes(@store.value)
  outcome
}

// Like `change`, but a refusal is shown in a toast. Returns whether the change was made.
pub fn attempt(
  make_change: pure fn(edit Album) fails Refusal,
  nudged: FigureId? = none,
) -> ignorable Bool {
  change(make_change, nudged: nudged) catch refusal {
    show_refusal(refusal)
    return false
  }

  true
}

// The same, for `change_if_agreed`.
pub fn attempt_if_agreed(
  asking: Asking,
  make_change: pure fn(edit Album) fails Refusal,
) -> ignorable Bool {
  await change_if_agreed(asking, make_change) catch refusal {
    show_refusal(refusal)
    false
  }
}

fn apply<R: Owned>(edit album: Album, make_change: pure fn(edit Album) -> R fails Refusal) -> R
    fails Refusal {
  spec was = album
  outcome = make_change(edit album)
  about_to_save(proof_only(was), album)
  outcome
}

// This does nothing. It marks the moment that the claim in app.stet is about.
fn about_to_save(_: ProofOnly<Album>, _: Album) {}

pub fn show_refusal(refusal: Refusal) {
  toasts.show(explain(@album, refusal), kind: :error, duration: 8s)
}

// Puts another album in this one's place. Returns false after a no.
pub fn replace_if_agreed(other: Album, question: Str, detail: Str) -> Bool fails Refusal {
  asked_about = at_stake()
  if not await dialog.confirm(question, detail: detail, accept: "Replace", is_destructive: true) {
    return false
  }

  if is_overtaken() { fail Refusal.overtaken }
  if at_stake() != asked_about { fail Refusal.changed_elsewhere }
  replace(other)
  true
}

// The album on show, and what's saved if that's damaged.
fn at_stake() -> (Album, Text?) {
  (@album, if @is_unreadable { Storage.get(:local, key) } else { none })
}

// This is the only way to save over a damaged album, and Undo can't bring that one back.
fn replace(other: Album) {
  if @store.is_unreadable { return replace_damaged(other) }
  if @store.value != other { history.record_replace(@store.value) }
  overwrite(other)
  drafts.forget_all()
}

// The claim in app.stet has each caller check `is_overtaken` first.
fn overwrite(other: Album) { @store.set(other) }

// The slot wouldn't save an album that's the same as the one on show.
fn replace_damaged(other: Album) {
  if not Storage.set(:local, key, json.encode(other)) {
    return toasts.show("That couldn't be saved, so the damaged album is still here.", kind: :error)
  }

  history.clear()
  drafts.forget_all()
  read_again()
}

// What's saved, if it can't be read as an album.
pub fn damaged_text() -> Text? {
  read_again()
  if @store.is_unreadable { Storage.get(:local, key) } else { none }
}

pub fn undo_change() {
  if is_overtaken() { return show_refusal(:overtaken) }
  if @can_undo and history.back_from(@album) is some(step) { take_step(step) }
}

pub fn redo_change() {
  if is_overtaken() { return show_refusal(:overtaken) }
  if @can_redo and history.forward_from(@album) is some(step) { take_step(step) }
}

fn take_step(step: history.Step) {
  overwrite(step.album)
  if step.crosses_replace { drafts.forget_all() } else { drafts.follow_boxes(step.album) }
}
