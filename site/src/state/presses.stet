// Decides when a stroke on the sketch begins, when it's finished and when it's given up.
import browser

// All that bears on a stroke.
pub type Cue =
  | down(PointerEvent)
  // A mouse's press is heard again after `down`, and this time with its number of clicks.
  | counted(PointerEvent)
  | up(PointerEvent)
  | cancelled(PointerEvent)
  | down_elsewhere(fingers_on_sketch: Int)
  | escape

pub type Ruling = begin(PointerEvent) | finish | give_up | ignore

// `drawing` is the pointer that's making a stroke, if one is. The first arm that fits decides.
pub fn rule_on(cue: Cue, drawing: Int?) -> Ruling {
  match cue {
    // A second finger makes a pinch, even if it lands on a zoom button or just off the picture.
    :down(event) if is_later_finger(event) => :give_up
    :down_elsewhere(fingers) if fingers > 0 => :give_up

    // Only the main button draws, and only one pointer at a time.
    :down(event) if event.button != 0 or (drawing is not none and drawing != event.id) => :ignore

    // The rest of a double click that began somewhere else, such as on the button of a dialog that
    // has since gone, draws nothing. It's noted in turn, in case a third press follows.
    :down(event) if is_repeat(event) => {
      note(event)
      :ignore
    }
    :counted(event) if is_repeat(event) => :give_up

    // Any other press begins a stroke, however soon it comes after the last.
    :down(event) => :begin(event)
    :up(event) if drawing == event.id => {
      @earlier = none
      :finish
    }
    :cancelled(event) if drawing == event.id => :give_up
    :escape => :give_up
    else => :ignore
  }
}

// Whether a finger came down while another was on the screen, wherever that one is.
fn is_later_finger(event: PointerEvent) -> Bool {
  event.touch and browser.event_of(event.handle)?.as<browser.PointerEvent>()?.is_primary == false
}

const double_click_ms = 500.0

// How many pixels the second press may be from the first.
const mouse_slack = 8.0
const finger_slack = 30.0

data Press { x: F64, y: F64, time: F64 }

// The latest press that wasn't meant for the sketch. It's forgotten once a stroke has been made.
var earlier: Press? = none

// The whole page reports its presses, since a double click may begin before there's a sketch.
pub fn note_if_elsewhere(event: PointerEvent) {
  target = browser.event_of(event.handle)?.target?.as<browser.Element>()
  if target?.closest(".sketch") is none { note(event) }
}

fn note(event: PointerEvent) {
  @earlier = Press { x: event.client_x, y: event.client_y, time: event.time_stamp }
}

fn is_repeat(event: PointerEvent) -> Bool { @earlier is some(first) and repeats(event, first) }

// The browser counts a mouse's clicks at the speed that she has set, but only for `on.mousedown`.
// Any other press is judged by when and where it came.
fn repeats(event: PointerEvent, first: Press) -> Bool {
  slack = if event.touch or event.pen { finger_slack } else { mouse_slack }
  is_near = max((event.client_x - first.x).abs(), (event.client_y - first.y).abs()) <= slack
  event.click_count > 1 or (is_near and event.time_stamp - first.time <= double_click_ms)
}
