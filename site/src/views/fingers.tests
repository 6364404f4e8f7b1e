// Boxing on a phone, where one finger draws and two zoom.
import random
import test_tabs { BrowserTab, css, open_blank_tab }
import ../steps { caption_rows, saved_text }

with test_tabs

fn open_on_phone() -> BrowserTab {
  tab = open_blank_tab()
  tab.add_touch_screen()
  tab.resize(390, 800)
  tab.visit("/")
  tab
}

// These points are in pixels from the corner of the picture's mount, which doesn't zoom.
const sidney = (111.0, 96.0)
const wall = (40.0, 190.0)
const unboxed_face = (232.0, 143.0)

fn put_down(tab: BrowserTab, finger: Int, at: (F64, F64)) {
  tab.finger_down(css(".mount"), at.0, at.1, finger: finger)
}

fn slide(tab: BrowserTab, finger: Int, to: (F64, F64)) {
  tab.finger_move(css(".mount"), to.0, to.1, finger: finger)
}

fn spread(tab: BrowserTab, from: (F64, F64)) {
  (x, y) = from
  put_down(tab, 1, from)
  put_down(tab, 2, (x + 25.0, y + 5.0))
  slide(tab, 1, (x - 30.0, y - 40.0))
  slide(tab, 2, (x + 45.0, y + 20.0))
}

test "a pinch changes no box, whichever finger is lifted first, and a tap then adds one" {
  set_time_limit(120s)
  tab = open_on_phone()
  tab.tap("Box figures")
  spread(tab, each(sidney, wall))
  for finger in each([1, 2], [2, 1]) { tab.finger_up(finger: finger) }
  expect caption_rows(tab)[1].starts_with("Middle row")
    and caption_rows(tab)[1].contains("(9) Sidney Cobb")
  expect tab.count(css(".box")) == 16 and tab.is_disabled("Undo")

  tab.tap("Show all")
  put_down(tab, 1, unboxed_face)
  tab.finger_up()
  expect tab.count(css(".box")) == 17
}

test "a pinch zooms just as far while boxing as at other times" {
  set_time_limit(120s)
  [looking, boxing] = [false, true].map(is_boxing => {
    tab = open_on_phone()
    if is_boxing { tab.tap("Box figures") }
    spread(tab, sidney)
    tab.finger_up(finger: 1)
    slide(tab, 2, (120.0, 100.0))
    tab.finger_up(finger: 2)
    (mount, board) = (tab.bounding_box(css(".mount")), tab.bounding_box(css(".board")))
    tab.close()
    [board.width, board.x - mount.x, board.y - mount.y]
  }) else panic("there are two tabs")

  expect looking[0] > 1000.0
  for at in 0..3 { expect (boxing[at] - looking[at]).abs() < 1.0 }
}

fn start_dragging(tab: BrowserTab) {
  put_down(tab, 1, wall)
  slide(tab, 1, (80.0, 230.0))
  expect tab.count(css(".pencil")) == 1
}

test "a touch that the browser cancels leaves no box or outline, and the next one draws" {
  set_time_limit(120s)
  tab = open_on_phone()
  tab.tap("Open The infants' class")
  start_dragging(tab)
  tab.cancel_touch()
  expect tab.count(css(".box, .pencil")) == 0 and tab.is_disabled("Undo")

  start_dragging(tab)
  tab.finger_up()
  expect tab.count(css(".box")) == 1
}

test "a touch just where a drag ended isn't taken for the rest of a double tap" {
  set_time_limit(120s)
  tab = open_on_phone()
  tab.tap("Open The infants' class")
  start_dragging(tab)
  tab.finger_up()
  width = tab.bounding_box(css(".box")).width
  put_down(tab, 1, (80.0, 230.0))
  slide(tab, 1, (110.0, 230.0))
  tab.finger_up()
  expect (tab.bounding_box(css(".box")).width - width - 30.0).abs() < 1.0
}

type Landing = box | corner | bare | zoom_button | off_picture

// The chosen box has to be Sidney's, and the picture not zoomed, for these to be where they say.
fn land(tab: BrowserTab, finger: Int, landing: Landing) {
  match landing {
    :box => put_down(tab, finger, sidney)
    :corner => put_down(tab, finger, (126.0, 113.0))
    :bare => put_down(tab, finger, wall)
    :zoom_button => tab.finger_down("Zoom in", 16.0, 16.0, finger: finger)
    :off_picture => tab.finger_down(css(".hint"), 4.0, 4.0, finger: finger)
  }
}

// Fingers come, go and slide at random until none is left.
fn play_out(tab: BrowserTab, edit dice: random.Rng, landings: [Landing]) {
  var down = List<(Int, Landing)>()
  for at, landing in landings {
    land(tab, at + 1, landing)
    down.push((at + 1, landing))
    if at == 0 and landing is not :off_picture and dice.below(2) == 0 {
      slide_any(tab, edit dice, 1)
    }
  }

  var next = landings.size + 1
  while not down.is_empty() {
    at = dice.below(down.size)
    (finger, landing) = down[at]
    match dice.below(4) {
      0 if next <= 4 => {
        land(tab, next, :bare)
        down.push((next, :bare))
        next += 1
      }
      1 | 2 if landing is not :off_picture => slide_any(tab, edit dice, finger)
      else => tab.finger_up(finger: down.remove(at).0)
    }
  }
}

fn slide_any(tab: BrowserTab, edit dice: random.Rng, finger: Int) {
  slide(tab, finger, (10.0 + 340.0 * dice.float(), 10.0 + 220.0 * dice.float()))
}

test "wherever two fingers land, no box changes until all have gone, and one finger then draws" {
  set_time_limit(240s)
  first = each(Landing.all)
  var dice = random.new(Int(first))
  tab = open_on_phone()
  tab.tap("Box figures")
  put_down(tab, 1, sidney)
  tab.finger_up()
  saved = saved_text(tab)
  for second in Landing.all {
    play_out(tab, edit dice, [first, second])
    expect saved_text(tab) == saved
    tab.press_in("Show all", "enter")
  }

  boxes = tab.count(css(".box"))
  put_down(tab, 1, wall)
  slide(tab, 1, (80.0, 230.0))
  tab.finger_up()
  expect tab.count(css(".box")) == boxes + 1
}
