// A sheet over the picture, on which boxes are drawn, moved and resized. The album changes only
// when the pointer is let go, so there's nothing to undo if a drag is interrupted.
import widgets/toasts
import ../rules/frames { Frame, Point, picture_height, picture_width }
import ../rules/scenes { Scene }
import ../rules/strokes { Stroke }
import ../rules/survey { Survey }
import ../state/desk
import ./outline { Outline }

pub view Sketch(scene: Scene, survey: Survey) {
  var stroke: Stroke? = none
  var pointer = 0

  live outcome = @stroke?.outcome(scene)

  task cancel_on_escape {
    run while @stroke is not none

    await Window.wait_for_key("Escape")
    @stroke = none
  }

  fn press(event: PointerEvent) {
    // Otherwise the frame round the picture would pan it.
    event.stop_propagation()
    is_second_finger = @stroke is not none and event.id != @pointer
    if event.button != 0 or is_second_finger { return }
    boxes = survey.entries().map(entry => entry.boxed)
    @stroke = Stroke.begin(point_of(event), boxes, desk.entry?.boxed.id)
    @pointer = event.id
  }

  fn let_go() {
    finished = copy (@outcome else return)
    @stroke = none
    match finished {
      :add(frame) => desk.add_box(survey.photo, frame)
      :reshape(id, frame) => desk.reshape_box(id, frame)
      :choose(id) => desk.open_figure(id)
      :too_small =>
        toasts.show("That's too thin for a box. Drag from one corner to the opposite one.")
    }
  }

  <div
    class="sketch"
    on.pointerdown={press(event)}
    on.pointermove={
      if event.id == @pointer and edit @stroke is some(held) { held.follow(point_of(event)) }
    }
    on.pointerup={if event.id == @pointer { let_go() }}
    on.pointercancel={if event.id == @pointer { @stroke = none }}
  >
    if desk.entry is some(entry) {
      <Outline frame={entry.boxed.figure.frame}><span class="grip"></span></Outline>
    }
    if @outcome is some(:add(frame) | :reshape(_, frame)) {
      <Outline frame={frame}><span class="pencil"></span></Outline>
    }
  </div>
}

fn point_of(event: PointerEvent) -> Point {
  Point {
    x: scaled(event.x / event.width, picture_width),
    y: scaled(event.y / event.height, picture_height),
  }
}

// A drag may go beyond the picture's edges.
fn scaled(fraction: F64, size: Int) -> Int {
  (fraction * F64(size)).round().to_int_clamped(-size, 2 * size)
}
