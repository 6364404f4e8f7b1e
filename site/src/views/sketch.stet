// A sheet over the picture, on which boxes are drawn, moved and resized. The album changes only
// when the pointer is let go, so there's nothing to undo if a drag is interrupted.
import extra/gestures { Motion, Pointers }
import widgets/toasts
import ../rules/frames { Frame, Point, picture_height, picture_width }
import ../rules/records { PhotoId }
import ../rules/scenes { Scene }
import ../rules/strokes { Outcome, Stroke }
import ../rules/survey { Survey }
import ../state/desk
import ../state/presses { Cue }
import ./outline { Outline }

data Held { pointer: Int, stroke: Stroke }

// Two fingers draw nothing. Their motion goes to `on.pinch`, in pixels from the window's corner.
pub view Sketch(scene: Scene, survey: Survey, on.pinch: Motion) {
  var held: Held? = none
  var fingers = Pointers.new()

  live outcome = @held?.stroke.outcome(scene)

  // Nothing else begins or ends a stroke, and presses.stet says which cues do.
  fn hear(cue: Cue) {
    match presses.rule_on(cue, @held?.pointer) {
      :begin(event) => {
        boxes = survey.entries().map(entry => entry.boxed)
        stroke = Stroke.begin(point_of(event), boxes, desk.entry?.boxed.id)
        @held = Held { pointer: event.id, stroke }
      }
      :finish => if @held.take() is some(finished) {
        carry_out(finished.stroke.outcome(scene), survey.photo)
      }
      :give_up => @held = none
      :ignore => {}
    }
  }

  task hear_escape {
    run while @held is not none

    await Window.wait_for_key("Escape")
    hear(:escape)
  }

  task hear_presses_elsewhere {
    run while @held is not none

    loop {
      await Window.wait_for_press_outside(".sketch")
      hear(:down_elsewhere(@fingers.count()))
    }
  }

  fn press(event: PointerEvent) {
    // Otherwise the frame round the picture would pan it.
    event.stop_propagation()
    if event.touch { @fingers.press(in_window(event)) }
    hear(:down(event))
  }

  fn follow(event: PointerEvent) {
    motion = @fingers.move(in_window(event))
    if edit @held is some(it) {
      if event.id == it.pointer { it.stroke.follow(point_of(event)) }
    } else if motion is some(moved) {
      on.pinch(moved)
    }
  }

  fn let_go(event: PointerEvent) {
    @fingers.lift(in_window(event))
    hear(:up(event))
  }

  fn cancel(event: PointerEvent) {
    @fingers.cancel(event)
    hear(:cancelled(event))
  }

  <div
    class="sketch"
    on.pointerdown={press(event)}
    on.mousedown={hear(:counted(event))}
    on.pointermove={follow(event)}
    on.pointerup={let_go(event)}
    on.pointercancel={cancel(event)}
  >
    if desk.entry is some(entry) {
      <Outline frame={entry.boxed.figure.frame}><span class="grip"></span></Outline>
    }
    if @outcome is some(:add(frame) | :reshape(_, frame)) {
      <Outline frame={frame}><span class="pencil"></span></Outline>
    }
  </div>
}

fn carry_out(outcome: Outcome, photo: PhotoId) {
  match outcome {
    :add(frame) => desk.add_box(photo, frame)
    :reshape(id, frame) => desk.reshape_box(id, frame)
    :choose(id) => desk.open_figure(id)
    :too_small =>
      toasts.show("That's too thin for a box. Drag from one corner to the opposite one.")
  }
}

// The sheet itself moves as it's pinched, so the fingers aren't measured against that.
fn in_window(event: PointerEvent) -> PointerEvent {
  PointerEvent { ..event, x: event.client_x, y: event.client_y }
}

fn point_of(event: PointerEvent) -> Point {
  Point {
    x: scaled(event.x / event.width, picture_width),
    y: scaled(event.y / event.height, picture_height),
  }
}

// A drag may go beyond the picture's edges.
fn scaled(fraction: F64, size: Int) -> Int {
  (fraction * F64(size)).round().to_int_clamped(-size, 2 * size)
}
