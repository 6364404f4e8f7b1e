// Tells a new press on the picture from the rest of a double click that began somewhere else, such
// as on the button of a dialog that has since gone.

const double_click_ms = 500.0

// How many pixels the second press may be from the first.
const mouse_slack = 8.0
const finger_slack = 30.0

data Press { x: F64, y: F64, time: F64 }

// The latest press that wasn't meant for the picture. It's forgotten once a stroke has been made.
var earlier: Press? = none

pub fn note(event: PointerEvent) {
  @earlier = Press { x: event.client_x, y: event.client_y, time: event.time_stamp }
}

pub fn forget() { @earlier = none }

pub fn is_repeat(event: PointerEvent) -> Bool { @earlier is some(first) and repeats(event, first) }

// The browser counts a mouse's clicks at the speed that she has set, but only for `on.mousedown`.
// Any other press is judged by when and where it came.
fn repeats(event: PointerEvent, first: Press) -> Bool {
  slack = if event.touch or event.pen { finger_slack } else { mouse_slack }
  is_near = max((event.client_x - first.x).abs(), (event.client_y - first.y).abs()) <= slack
  event.click_count > 1 or (is_near and event.time_stamp - first.time <= double_click_ms)
}
