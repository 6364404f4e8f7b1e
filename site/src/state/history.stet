// The albums that Undo and Redo can bring back. None of it is saved.
import extra/undo
import ../rules/album { Album }
import ../rules/records { FigureId }

pub const most_steps = 100

// Each Replace begins an edition, so Undo and Redo can tell when they bring back another album.
data Version { album: Album, edition: Int }

var versions = undo.History<Version>.new(max_steps: most_steps)
var edition = 0

// The box that the latest step moved by an arrow key.
var last_nudged: FigureId? = none

pub live can_undo = @versions.can_undo()
pub live can_redo = @versions.can_redo()

// A run of arrow presses on one box is one step, as a drag is.
pub fn record(before: Album, nudged: FigureId?) {
  is_same_run = nudged is not none and nudged == @last_nudged and @can_undo and not @can_redo
  if not is_same_run {
    @versions.record(Version { album: before, edition: @edition })
  }

  @last_nudged = nudged
}

pub fn record_replace(before: Album) {
  record(before, none)
  @edition += 1
}

pub fn clear() { @versions.clear() }

// Where Undo or Redo leads, and whether that's across a Replace.
pub data Step { album: Album, crosses_replace: Bool }

pub fn back_from(album: Album) -> Step? {
  var version = Version { album, edition: @edition }
  if @versions.undo(edit version) { step_to(version) } else { none }
}

pub fn forward_from(album: Album) -> Step? {
  var version = Version { album, edition: @edition }
  if @versions.redo(edit version) { step_to(version) } else { none }
}

fn step_to(take version: Version) -> Step {
  Version { album, edition: reached } = take version
  crosses_replace = reached != @edition
  @edition = reached
  Step { album, crosses_replace }
}
