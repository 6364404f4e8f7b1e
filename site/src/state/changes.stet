// Every way to change the open album: a change, with or without a question, Replace, Undo and Redo.
// Each checks for another tab's work, saves, and brings Undo's history and the drafts up to date.
import widgets/dialog
import widgets/toasts
import ../rules/album { Album, Refusal }
import ../rules/consequences { warning }
import ../rules/records { FigureId }
import ./archive { SaveRefusal, Sight }
import ./asking { Asking, agrees }
import ./drafts
import ./history
import ./problems

// Makes a change as one step that can be undone. If any of it is refused, none of it is made.
pub fn make<R: Owned>(
  make_change: pure fn(edit Album) -> R fails Refusal,
  nudged: FigureId? = none,
) -> R fails Refusal | SaveRefusal {
  before = archive.album_to_change()
  outcome = archive.save(album => {
    was = copy album
    made = make_change(edit album)
    if warning(was, album) is not none { panic("this change needs `make_if_agreed`") }
    made
  })

  follow_change(before, nudged)
  outcome
}

// Use this in place of `make` if the change may call for a warning. It's tried on a copy first, so
// one that would be refused isn't asked about. Returns false after a no.
pub fn make_if_agreed(asking: Asking, make_change: pure fn(edit Album) fails Refusal) -> Bool
    fails Refusal | SaveRefusal {
  was = archive.album_to_change()
  var now = copy was
  make_change(edit now)
  if not await agrees(asking, was, now) { return false }
  before = archive.album_to_change()
  archive.save_agreed(was, now)
  follow_change(before, none)
  true
}

fn follow_change(before: Album, nudged: FigureId?) {
  if archive.album != before { history.record(before, nudged) }
  drafts.follow_boxes(archive.album)
}

// Like `make`, but a refusal is shown in a toast. Returns whether the change was made.
pub fn attempt(
  make_change: pure fn(edit Album) fails Refusal,
  nudged: FigureId? = none,
) -> ignorable Bool {
  problems.in_toast(() => make(make_change, nudged: nudged)) is not none
}

// The same, for `make_if_agreed`.
pub fn attempt_if_agreed(
  asking: Asking,
  make_change: pure fn(edit Album) fails Refusal,
) -> ignorable Bool {
  await problems.in_toast(() => await make_if_agreed(asking, make_change)) else false
}

// Puts another album in this one's place. Returns false after a no.
pub fn replace_if_agreed(other: Album, question: Str, detail: Str) -> Bool fails SaveRefusal {
  asked_about = Sight.now()
  if not await dialog.confirm(question, detail: detail, accept: "Replace", is_destructive: true) {
    return false
  }

  archive.check_replace(asked_about)
  replace(other)
  true
}

// This is the only way to save over a damaged album, and Undo can't bring that one back.
fn replace(other: Album) {
  if not archive.is_unreadable {
    if archive.album != other { history.record_replace(archive.album) }
    archive.overwrite(other)
  } else if archive.overwrite_damaged(other) {
    history.clear()
  } else {
    return toasts.show("That couldn't be saved, so the damaged album is still here.", kind: :error)
  }

  drafts.forget_all()
}

pub live can_undo = history.can_undo and not archive.is_unreadable
pub live can_redo = history.can_redo and not archive.is_unreadable

pub fn undo() {
  problems.in_toast(() => {
    archive.check_not_overtaken()
    if @can_undo and history.back_from(archive.album) is some(step) { take_step(step) }
  })
}

pub fn redo() {
  problems.in_toast(() => {
    archive.check_not_overtaken()
    if @can_redo and history.forward_from(archive.album) is some(step) { take_step(step) }
  })
}

fn take_step(step: history.Step) {
  archive.overwrite(step.album)
  if step.crosses_replace { drafts.forget_all() } else { drafts.follow_boxes(step.album) }
}
