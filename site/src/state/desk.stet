// What the volunteer is looking at. None of it is saved.
import ../rules/album { Album }
import ../rules/frames { Frame }
import ../rules/records { FigureId, PhotoId }
import ./archive
import ./changes
import ./problems

pub table Screen | label: Str {
  pictures       | "Pictures"
  people         | "People"
  meeting        | "Meeting sheet"
}

pub var screen = Screen.pictures
pub var shows_album_dialog = false
var chosen_photo: PhotoId? = none
var chosen_figure: FigureId? = none

// Boxes can be drawn and moved only while this is on, so a stray drag can't spoil one.
pub var is_boxing = false

// What was chosen may since have been removed, by Undo or in another tab.
pub live survey =
  archive.surveys.first_where(it => it.photo == @chosen_photo) else archive.surveys.first()

pub live entry = @survey?.entries().first_where(it => it.boxed.id == @chosen_figure)

pub fn show(next: Screen) {
  @screen = next
  @chosen_figure = none
  @is_boxing = false
}

pub fn open_photo(id: PhotoId) {
  @chosen_photo = id
  @chosen_figure = none
  @is_boxing = not archive.album.figures.any((_, figure) => figure.photo == id)
}

pub fn open_figure(id: FigureId) {
  if @screen != :pictures { Window.scroll_into_view("top") }
  @screen = :pictures
  @chosen_photo = archive.album.figures[id].photo
  @chosen_figure = id
}

// Goes on to the next figure in the caption, or back to the one before, and wraps round.
pub fn step_figure(step: Int) {
  ids = (@survey else return).entries().map(it => it.boxed.id)
  if ids.is_empty() { return }
  from = ids.find_where(id => id == @chosen_figure) else (if step > 0 { -1 } else { 0 })
  open_figure(ids[(from + step).floor_mod(ids.size)])
}

pub fn close_figure() { @chosen_figure = none }

pub fn set_boxing(is_on: Bool) { @is_boxing = is_on }

pub fn add_box(photo: PhotoId, frame: Frame) {
  problems.in_toast(() => open_figure(changes.make(album => album.add_figure(photo, frame))))
}

pub fn reshape_box(id: FigureId, frame: Frame) {
  if changes.attempt(album => album.move_figure(id, frame)) { open_figure(id) }
}

pub fn nudge_box(id: FigureId, frame: Frame) {
  if changes.attempt(album => album.move_figure(id, frame), nudged: id) { open_figure(id) }
}

pub fn open_first_photo() {
  @chosen_photo = none
  show(:pictures)
}

pub fn set_album_dialog(is_open: Bool) { @shows_album_dialog = is_open }
