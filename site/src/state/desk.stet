// What the volunteer is looking at. None of it is saved.
import ../rules/records { FigureId, PhotoId }
import ./archive

var chosen_photo: PhotoId? = none
var chosen_figure: FigureId? = none

// What was chosen may since have been removed, by Undo or in another tab.
pub live survey =
  archive.surveys.first_where(it => it.photo == @chosen_photo) else archive.surveys.first()

pub live entry = @survey?.entries().first_where(it => it.boxed.id == @chosen_figure)

pub fn open_photo(id: PhotoId) {
  @chosen_photo = id
  @chosen_figure = none
}

pub fn open_figure(id: FigureId) {
  @chosen_photo = archive.album.figures[id].photo
  @chosen_figure = id
}

pub fn close_figure() { @chosen_figure = none }
