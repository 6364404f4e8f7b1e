// The open picture, with a numbered box round each figure.
import extra/gestures { Motion }
import ../drawing/print { Print }
import ../rules/captions { name_in_caption }
import ../rules/frames { Frame, picture_height, picture_width }
import ../rules/records { Photo }
import ../rules/rows { Boxed }
import ../rules/survey { Entry, Survey }
import ../state/archive
import ../state/desk
import ./outline { Outline }
import ./sketch { Sketch }

pub view Board(photo: Photo, survey: Survey, on.pinch: Motion) {
  <div class="board">
    <Print scene={photo.scene}/>
    <Threads survey={survey}/>
    for entry in survey.entries() key entry.boxed.id {
      <FigureBox survey={survey} entry={entry}/>
    }
    if desk.is_boxing {
      <Sketch key={survey.photo} scene={photo.scene} survey={survey} on.pinch={on.pinch(value)}/>
    }
  </div>
}

// A red thread joins the figures whose names can't both be right.
view Threads(survey: Survey) {
  <svg class="threads" viewBox="0 0 {picture_width} {picture_height}" aria-hidden="true">
    for i, clash in survey.clashes key i {
      ends = survey.entries_in(clash).map(entry => entry.boxed.figure.frame)
      for at in 1..ends.size { <path d={thread(ends[at - 1], ends[at])}/> }
    }
  </svg>
}

// It hangs from the bottoms of the boxes, and sags.
fn thread(from: Frame, to: Frame) -> Text {
  (start, end) = (from.middle().x, to.middle().x)
  sag = max(from.bottom, to.bottom) + 90
  "M{start} {from.bottom}Q{(start + end) / 2} {sag} {end} {to.bottom}"
}

view FigureBox(survey: Survey, entry: Entry) {
  id = entry.boxed.id
  number = survey.number_of(id)
  frame = entry.boxed.figure.frame

  <Outline frame={frame}>
    <button
      id="box-{Int(id)}"
      class="plain box"
      data-standing={survey.standing_of(entry).name}
      aria-label="No. {number}, {name_in_caption(archive.album, entry)}"
      aria-pressed={desk.entry?.boxed.id == id}
      on.click={desk.open_figure(id)}
      on.keydown={if desk.is_boxing { nudge(entry.boxed, event) }}
    >
      <span
        class="tag"
        style.--room-left="{in_cqi(frame.middle().x)}cqi"
        style.--room-right="{in_cqi(picture_width - frame.middle().x)}cqi"
        style.--room-below="{in_cqi(picture_height - frame.bottom)}cqi"
      >
        "{number}"
      </span>
    </button>
  </Outline>
}

// A cqi is a hundredth of the picture's width, however large that's drawn.
fn in_cqi(units: Int) -> F64 { 100.0 * F64(units) / F64(picture_width) }

table arrow(key: Str) -> (Int, Int)? {
  "ArrowLeft"  => (-10, 0)
  "ArrowRight" => (10, 0)
  "ArrowUp"    => (0, -10)
  "ArrowDown"  => (0, 10)
  else         => none
}

fn nudge(boxed: Boxed, event: KeyEvent) {
  (dx, dy) = arrow(event.key) else return
  event.prevent_default()
  frame = boxed.figure.frame
  desk.nudge_box(boxed.id, if event.shift { frame.stretched(dx, dy) } else { frame.moved(dx, dy) })

  // A box that passes another changes places with it, which would lose the focus.
  Window.focus("box-{Int(boxed.id)}")
}
