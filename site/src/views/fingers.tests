// Boxing on a phone, where one finger draws and two zoom.
import test_tabs { BrowserTab, css, open_blank_tab }
import ../steps { caption_rows }

with test_tabs

fn open_on_phone() -> BrowserTab {
  tab = open_blank_tab()
  tab.add_touch_screen()
  tab.resize(390, 800)
  tab.visit("/")
  tab
}

// These points are in pixels from the corner of the picture's mount, which doesn't zoom.
const sidney = (111.0, 96.0)
const wall = (40.0, 190.0)
const unboxed_face = (232.0, 143.0)

fn put_down(tab: BrowserTab, finger: Int, at: (F64, F64)) {
  tab.finger_down(css(".mount"), at.0, at.1, finger: finger)
}

fn slide(tab: BrowserTab, finger: Int, to: (F64, F64)) {
  tab.finger_move(css(".mount"), to.0, to.1, finger: finger)
}

fn spread(tab: BrowserTab, from: (F64, F64)) {
  (x, y) = from
  put_down(tab, 1, from)
  put_down(tab, 2, (x + 25.0, y + 5.0))
  slide(tab, 1, (x - 30.0, y - 40.0))
  slide(tab, 2, (x + 45.0, y + 20.0))
}

test "a pinch changes no box, whichever finger is lifted first, and a tap then adds one" {
  set_time_limit(120s)
  tab = open_on_phone()
  tab.tap("Box figures")
  spread(tab, each(sidney, wall))
  for finger in each([1, 2], [2, 1]) { tab.finger_up(finger: finger) }
  expect caption_rows(tab)[1].starts_with("Middle row")
    and caption_rows(tab)[1].contains("(9) Sidney Cobb")
  expect tab.count(css(".box")) == 16 and tab.is_disabled("Undo")

  tab.tap("Show all")
  put_down(tab, 1, unboxed_face)
  tab.finger_up()
  expect tab.count(css(".box")) == 17
}

test "it zooms just as it does when she isn't boxing" {
  set_time_limit(120s)
  [looking, boxing] = [false, true].map(is_boxing => {
    tab = open_on_phone()
    if is_boxing { tab.tap("Box figures") }
    spread(tab, sidney)
    tab.finger_up(finger: 1)
    slide(tab, 2, (120.0, 100.0))
    tab.finger_up(finger: 2)
    (mount, board) = (tab.bounding_box(css(".mount")), tab.bounding_box(css(".board")))
    tab.close()
    [board.width, board.x - mount.x, board.y - mount.y]
  }) else panic("there are two tabs")

  expect looking[0] > 1000.0
  for at in 0..3 { expect (boxing[at] - looking[at]).abs() < 1.0 }
}
