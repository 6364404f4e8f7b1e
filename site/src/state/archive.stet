// The album that's open, as it's saved in the browser. changes.stet is the way to change it.
import json
import storage
import ../rules/album { Album, Refusal }
import ../rules/backups { read_album }
import ../rules/sample { sample_album }
import ../rules/survey { survey_all }
import ./drafts
import ./history

const key = "album"

// What was saved when this tab last had no unsaved work.
var last_read: Text? = none

live store = storage.slot(
  key,
  sample_album(),
  from_text: read_album,
  shows_notice: false,
  on.outside_change: take_in_outside_change(),
)

pub live album = @store.value
pub live surveys = survey_all(@album)
pub live is_unreadable = @store.is_unreadable
pub live is_unsaved = @store.has_failed

// If the saved album is damaged while the page is open, the last sound one stays on show.
pub live is_stand_in = @store.found is none
pub live is_untouched_sample = @is_stand_in and not @is_unreadable

fn take_in_outside_change() {
  // Undoing past another tab's change would erase that tab's work.
  history.clear()
  drafts.follow_faces(@store.value)
}

fn read_again() {
  @store.read_again()
  if not @is_unsaved { @last_read = Storage.get(:local, key) }
}

// What's saved, if it can't be read as an album.
pub fn damaged_text() -> Text? {
  read_again()
  Sight.now().damaged
}

// Why a change wasn't saved, though it may keep all of the album's rules.
pub type SaveRefusal =
  | damaged
  // Another tab has changed what the volunteer was looking at.
  | changed_elsewhere
  // This tab couldn't save, and another has saved since.
  | overtaken

// These four checks keep this tab from saving over another's work.
//
//   This one              guards                 against work that was saved
//   album_to_change       every change           while this tab was asleep
//   save_agreed           a yes to a change      while its question was open
//   check_replace         a yes to Replace       while its question was open, or the tab was asleep
//   check_not_overtaken   Undo, Redo, Replace    after this tab had failed to save
//
// The dialogs for a person and a picture add their own, since their fields don't follow the album.

// A tab that was asleep may have missed a write, and the change was meant for what it showed.
pub fn album_to_change() -> Album fails SaveRefusal {
  shown = copy @store.value
  read_again()
  if @is_unreadable { fail SaveRefusal.damaged }
  if @store.value != shown { fail SaveRefusal.changed_elsewhere }
  shown
}

// The yes was to these two albums. They're compared inside the save, on the very album that it
// replaces, which is what lets app.stet's claims be proved.
pub fn save_agreed(was: Album, now: Album) fails Refusal | SaveRefusal {
  save(album => {
    if album != was { fail SaveRefusal.changed_elsewhere }
    album = copy now
  })
}

// What Replace would lose. Unlike a change, it may also save over a damaged album.
pub type Sight { album: Album, damaged: Text? }

pub fn Sight.now() -> Sight {
  Sight { album: @album, damaged: if @is_unreadable { Storage.get(:local, key) } else { none } }
}

pub fn check_replace(asked_about: Sight) fails SaveRefusal {
  check_not_overtaken()
  if Sight.now() != asked_about { fail SaveRefusal.changed_elsewhere }
}

// While it has unsaved work, the slot doesn't take in another tab's. Its `change` won't save over
// that, so `save` needs no such check, but its `set` would.
pub fn check_not_overtaken() fails SaveRefusal {
  read_again()
  if Storage.get(:local, key) is some(saved) and saved != @last_read { fail SaveRefusal.overtaken }
}

// Below are the three ways to write. The claims in app.stet say what has to come before each.

pub fn save<R: Owned>(make_change: pure fn(edit Album) -> R fails Refusal | SaveRefusal) -> R
    fails Refusal | SaveRefusal {
  @store.change(album => apply(edit album, make_change))
}

// This is apart from `save`, since a closure can't use `proof_only`.
fn apply<R: Owned, E>(edit album: Album, make_change: pure fn(edit Album) -> R fails E) -> R
    fails E {
  spec was = album
  outcome = make_change(edit album)
  about_to_save(proof_only(was), album)
  outcome
}

// This does nothing. It marks the moment that the claims in app.stet are about.
fn about_to_save(_: ProofOnly<Album>, _: Album) {}

pub fn overwrite(other: Album) { @store.set(other) }

// The slot wouldn't save an album that's the same as the one on show. Returns whether it was saved.
pub fn overwrite_damaged(other: Album) -> Bool {
  if not Storage.set(:local, key, json.encode(other)) { return false }
  read_again()
  true
}
