// A sheet over the picture, on which boxes are drawn, moved and resized. The album changes only
// when the pointer is let go, so there's nothing to undo if a drag is interrupted.
import browser
import extra/gestures { Motion, Pointers }
import widgets/toasts
import ../rules/frames { Frame, Point, picture_height, picture_width }
import ../rules/scenes { Scene }
import ../rules/strokes { Stroke }
import ../rules/survey { Survey }
import ../state/desk
import ../state/presses
import ./outline { Outline }

// Two fingers draw nothing. Their motion goes to `on.pinch`, in pixels from the window's corner.
pub view Sketch(scene: Scene, survey: Survey, on.pinch: Motion) {
  var stroke: Stroke? = none
  var pointer = 0
  var fingers = Pointers.new()

  live outcome = @stroke?.outcome(scene)

  task cancel_on_escape {
    run while @stroke is not none

    await Window.wait_for_key("Escape")
    @stroke = none
  }

  // A pinch's second finger may land on a zoom button, or just off the picture.
  task cancel_on_press_elsewhere {
    run while @stroke is not none and @fingers.count() > 0

    await Window.wait_for_press_outside(".sketch")
    @stroke = none
  }

  fn press(event: PointerEvent) {
    // Otherwise the frame round the picture would pan it.
    event.stop_propagation()
    if event.touch { @fingers.press(in_window(event)) }
    if is_later_finger(event) {
      @stroke = none
      return
    }

    is_other_pointer = @stroke is not none and event.id != @pointer
    if event.button != 0 or is_other_pointer { return }

    // It's noted in turn, in case a third press follows.
    if presses.is_repeat(event) { return presses.note(event) }
    boxes = survey.entries().map(entry => entry.boxed)
    @stroke = Stroke.begin(point_of(event), boxes, desk.entry?.boxed.id)
    @pointer = event.id
  }

  fn follow(event: PointerEvent) {
    motion = @fingers.move(in_window(event))
    if edit @stroke is some(held) {
      if event.id == @pointer { held.follow(point_of(event)) }
    } else if motion is some(moved) {
      on.pinch(moved)
    }
  }

  fn cancel(event: PointerEvent) {
    @fingers.cancel(event)
    if event.id == @pointer { @stroke = none }
  }

  fn let_go(event: PointerEvent) {
    // Otherwise the page would note it, as it does a press anywhere else.
    event.stop_propagation()
    @fingers.lift(in_window(event))
    if event.id != @pointer { return }
    finished = copy (@outcome else return)
    @stroke = none
    presses.forget()
    match finished {
      :add(frame) => desk.add_box(survey.photo, frame)
      :reshape(id, frame) => desk.reshape_box(id, frame)
      :choose(id) => desk.open_figure(id)
      :too_small =>
        toasts.show("That's too thin for a box. Drag from one corner to the opposite one.")
    }
  }

  <div
    class="sketch"
    on.pointerdown={press(event)}
    on.mousedown={if presses.is_repeat(event) { @stroke = none }}
    on.pointermove={follow(event)}
    on.pointerup={let_go(event)}
    on.pointercancel={cancel(event)}
  >
    if desk.entry is some(entry) {
      <Outline frame={entry.boxed.figure.frame}><span class="grip"></span></Outline>
    }
    if @outcome is some(:add(frame) | :reshape(_, frame)) {
      <Outline frame={frame}><span class="pencil"></span></Outline>
    }
  </div>
}

// Whether a finger came down while another was on the screen, wherever that one is.
fn is_later_finger(event: PointerEvent) -> Bool {
  event.touch and browser.event_of(event.handle)?.as<browser.PointerEvent>()?.is_primary == false
}

// The sheet itself moves as it's pinched, so the fingers aren't measured against that.
fn in_window(event: PointerEvent) -> PointerEvent {
  PointerEvent { ..event, x: event.client_x, y: event.client_y }
}

fn point_of(event: PointerEvent) -> Point {
  Point {
    x: scaled(event.x / event.width, picture_width),
    y: scaled(event.y / event.height, picture_height),
  }
}

// A drag may go beyond the picture's edges.
fn scaled(fraction: F64, size: Int) -> Int {
  (fraction * F64(size)).round().to_int_clamped(-size, 2 * size)
}
