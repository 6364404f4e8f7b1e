// The open picture, with a numbered box round each figure.
import ../drawing/print { Print }
import ../rules/captions { name_in_caption }
import ../rules/frames { Frame, picture_height, picture_width }
import ../rules/records { Photo }
import ../rules/survey { Entry, Survey }
import ../state/archive
import ../state/desk

pub view Board(photo: Photo, survey: Survey) {
  <div class="board">
    <Print scene={photo.scene}/>
    <Threads survey={survey}/>
    for entry in survey.entries() key entry.boxed.id {
      <FigureBox survey={survey} entry={entry}/>
    }
  </div>
}

// A red thread joins the figures whose names can't both be right.
view Threads(survey: Survey) {
  <svg class="threads" viewBox="0 0 {picture_width} {picture_height}" aria-hidden="true">
    for i, clash in survey.clashes key i {
      ends = survey.entries_in(clash).map(entry => entry.boxed.figure.frame)
      for at in 1..ends.size { <path d={thread(ends[at - 1], ends[at])}/> }
    }
  </svg>
}

// It hangs from the bottoms of the boxes, and sags.
fn thread(from: Frame, to: Frame) -> Text {
  (start, end) = (from.middle().x, to.middle().x)
  sag = max(from.bottom, to.bottom) + 90
  "M{start} {from.bottom}Q{(start + end) / 2} {sag} {end} {to.bottom}"
}

view FigureBox(survey: Survey, entry: Entry) {
  frame = entry.boxed.figure.frame
  number = survey.number_of(entry.boxed.id)

  <button
    class="plain box"
    data-standing={survey.standing_of(entry).name}
    aria-label="No. {number}, {name_in_caption(archive.album, entry)}"
    aria-pressed={desk.entry?.boxed.id == entry.boxed.id}
    style.left="{percent(frame.left, picture_width)}%"
    style.top="{percent(frame.top, picture_height)}%"
    style.width="{percent(frame.width(), picture_width)}%"
    style.height="{percent(frame.height(), picture_height)}%"
    on.click={desk.open_figure(entry.boxed.id)}
  >
    <span class="tag">"{number}"</span>
  </button>
}

fn percent(part: Int, whole: Int) -> F64 { 100.0 * F64(part) / F64(whole) }
