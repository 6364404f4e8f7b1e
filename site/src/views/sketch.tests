import test_tabs { BrowserTab, css, open_tab }
import ../steps { caption_rows, captioned, choose, saved_text }

with test_tabs

// The point is in the picture's own units, which run to 1200 across and 800 down.
fn point_at(tab: BrowserTab, x: F64, y: F64) {
  scale = tab.bounding_box(css(".sketch")).width / 1200.0
  tab.point_at(css(".sketch"), x * scale, y * scale)
}

fn drag(tab: BrowserTab, from: (F64, F64), to: (F64, F64)) {
  point_at(tab, from.0, from.1)
  tab.pointer_down()
  point_at(tab, to.0, to.1)
  tab.pointer_up()
}

// Where the chosen box is drawn, to the nearest ten units.
fn chosen_box(tab: BrowserTab) -> List<Int> {
  (board, box) = (tab.bounding_box(css(".board")), tab.bounding_box(css(".box[aria-pressed=true]")))
  [box.x - board.x, box.y - board.y, box.width, box.height].map(pixels => {
    (pixels * 120.0 / board.width).round().to_int_clamped(0, 120) * 10
  })
}

fn open_infants() -> BrowserTab {
  tab = open_tab("/")
  tab.click("Open The infants' class")
  tab
}

test "boxes that are dragged or clicked into place are numbered from the back and the left" {
  tab = open_infants()
  drag(tab, (700.0, 450.0), (600.0, 320.0))
  expect chosen_box(tab) == [600, 320, 100, 130]
  drag(tab, (600.0, 180.0), (602.0, 181.0))
  expect tab.texts(css(".who p")) == ["Back row, 1st from the left"]
  drag(tab, (300.0, 380.0), (300.0, 380.0))
  expect tab.texts(css(".who p")) == ["Front row, 1st from the left"]
  expect caption_rows(tab) == [
    "Back row, left to right: (1) unknown.",
    "Front row, left to right: (2) unknown; (3) unknown.",
  ]
}

test "a box is moved by its middle and resized by its corner, each as one step" {
  tab = open_infants()
  drag(tab, (100.0, 100.0), (200.0, 220.0))
  drag(tab, (150.0, 150.0), (450.0, 250.0))
  expect chosen_box(tab) == [400, 200, 100, 120]
  drag(tab, (500.0, 320.0), (560.0, 400.0))
  expect chosen_box(tab) == [400, 200, 160, 200]
  shown = tab.attribute(css(".panel .face svg"), "viewBox") else ""
  expect shown.words().list().map(word => ((word.to_int() else -1) + 5) / 10 * 10)
    == [400, 200, 160, 200]
  tab.click("Undo")
  expect chosen_box(tab) == [400, 200, 100, 120] and tab.count(css(".box")) == 1
}

test "a press just where a drag ended isn't taken for the rest of a double click" {
  tab = open_infants()
  drag(tab, (100.0, 100.0), (200.0, 220.0))
  drag(tab, (200.0, 220.0), (260.0, 300.0))
  drag(tab, (260.0, 300.0), (300.0, 340.0))
  expect chosen_box(tab) == [100, 100, 200, 240]
}

test "a drag that's too thin, or is given up with Escape, draws nothing" {
  tab = open_infants()
  drag(tab, (100.0, 100.0), (400.0, 105.0))
  expect tab.is_visible("That's too thin for a box. Drag from one corner to the opposite one.")

  point_at(tab, 100.0, 100.0)
  tab.pointer_down()
  point_at(tab, 300.0, 300.0)
  expect tab.count(css(".pencil")) == 1
  tab.press("escape")
  tab.pointer_up()
  expect tab.count(css(".pencil")) == 0 and tab.count(css(".box")) == 0
}

test "a right click adds no box, and a left click there then does" {
  tab = open_infants()
  tab.right_click(css(".sketch"))
  expect tab.count(css(".box")) == 0 and tab.is_disabled("Undo")
  tab.click(css(".sketch"))
  expect tab.count(css(".box")) == 1
}

test "a box lands under the pointer when the picture is zoomed in" {
  tab = open_infants()
  tab.click("Zoom in")
  drag(tab, (500.0, 300.0), (620.0, 440.0))
  expect chosen_box(tab) == [500, 300, 120, 140]
}

test "a box can be added, moved and resized by the keys" {
  tab = open_infants()
  drag(tab, (100.0, 100.0), (200.0, 220.0))
  tab.click("add a box")
  [left, top, width, height] = chosen_box(tab) else panic("a box has four numbers")
  for key in ["right", "right", "up", "shift+down"] { tab.press(key) }
  expect chosen_box(tab) == [left + 20, top - 10, width, height + 10]
}

test "placing a box by the keys doesn't push earlier work out of Undo's reach" {
  set_time_limit(180s)
  tab = open_tab("/")
  choose(tab, 14)
  for key in ["delete", "b"] { tab.press(key) }
  tab.click("add a box")
  for press in 0..100 {
    tab.press(if press < 40 { "left" } else { "right" })
  }

  while not tab.is_disabled("Undo") { tab.press("ctrl+z") }
  expect captioned(tab, 14) == "possibly Lily Marsh"
}

test "a run of arrow presses on one box is one step, whatever comes before or after it" {
  set_time_limit(180s)
  tab = open_tab("/")
  tab.click("Box figures")
  tab.click("add a box")
  var stages = [saved_text(tab)].list()
  for step in ["10", each("12", "add a box", "replace", "undo"), "10"] {
    match step {
      "add a box" => tab.click(step)
      "undo" => {
        tab.click("Undo")
        _ = stages.pop()
        continue
      }
      "replace" => for button in ["Your album", "Restore the sample", "Replace", "Box figures"] {
        tab.click(button)
      }
      else => for key in ["left", "shift+down", "up"] { tab.press_in(css(".box", text: step), key) }
    }

    stages.push(saved_text(tab))
  }

  for stage in reverse stages[..stages.size - 1] {
    tab.press("ctrl+z")
    expect saved_text(tab) == stage
  }
}

test "a figure can be put in another row, and back" {
  tab = open_tab("/")
  choose(tab, 14)
  tab.type("Row", "Middle row")
  expect tab.texts(css(".who p")) == ["Middle row, 2nd from the left"]
  expect captioned(tab, 9) == "possibly Lily Marsh"
  tab.click("Sort by its box")
  expect captioned(tab, 14) == "possibly Lily Marsh"
}

test "a box is removed with its suggestions, unless one of them was rejected" {
  tab = open_tab("/")
  choose(tab, 11)
  tab.click("Remove box")
  expect tab.is_visible(
    "It can't be removed, since its rejected suggestions have to stay on record."
  )
  choose(tab, 6)
  tab.click("Remove box")
  expect tab.is_visible("The box went with 2 suggestions. Undo brings it all back.")
  expect tab.count(css(".box")) == 15 and captioned(tab, 6) == "Walter Pryce"
}
