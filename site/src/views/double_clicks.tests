// A dialog goes at the first click on its button, so a second one lands on the picture behind it.
import test_tabs { BoundingBox, BrowserTab, css, open_tab, wait }
import ../rules/records { Figure }
import ../rules/sample { sample_album }
import ../steps { caption_rows, choose, saved_album, saved_text, store_text }

with test_tabs

fn open_title_and_date(width: Int, height: Int) -> BrowserTab {
  tab = open_tab("/")
  tab.resize(width, height)
  for button in ["Open The infants' class", "Title and date"] { tab.click(button) }
  tab
}

test "a double click on Remove picture adds no box to the next, and one Undo takes it back" {
  set_time_limit(120s)
  tab = open_title_and_date(1400, 950)
  tab.double_click("Remove picture")
  expect tab.count(css(".box")) == 16
  expect caption_rows(tab).last()
    == "Front row, left to right: (14) possibly Lily Marsh; (15) unknown; (16) unknown."
  tab.click("Undo")
  expect tab.is_visible("Open The infants' class") and tab.is_disabled("Undo")
}

test "a double click on Save or Cancel adds no box, but quick clicks on two faces then box both" {
  set_time_limit(120s)
  tab = open_title_and_date(1366, 650)
  tab.double_click(each("Save", "Cancel"))
  expect tab.count(css(".box")) == 0
  for x in [230.0, 355.0] {
    tab.point_at(css(".sketch"), x, 100.0)
    tab.pointer_down()
    tab.pointer_up()
  }

  expect tab.count(css(".box")) == 2
}

// These are the ways in which a second press comes.
type Doubling = double_click | triple_click | slipping_click | double_tap

// Opens a dialog over a picture that's being boxed.
fn open_dialog(buttons: Str) -> BrowserTab {
  tab = open_tab("/")
  tab.resize(1536, 730)
  for button in buttons.split('|') {
    match button {
      "infants" => tab.click("Open The infants' class")
      "Sidney" => {
        choose(tab, 9)
        tab.click("Box figures")
      }
      "new picture" => for (field, text) in [("Title", "The fete"), ("Year taken", "1920")] {
        tab.type(field, text)
      }
      else => tab.click(button)
    }
  }

  tab
}

// The middle of where a button was, from the corner of the sketch.
fn behind(tab: BrowserTab, button: BoundingBox) -> (F64, F64) {
  sketch = tab.bounding_box(css(".sketch"))
  (button.x + button.width / 2.0 - sketch.x, button.y + button.height / 2.0 - sketch.y)
}

fn press_twice(tab: BrowserTab, button: Str, doubling: Doubling) {
  place = tab.bounding_box(button)
  match doubling {
    :double_click | :triple_click => tab.double_click(button)
    :slipping_click => tab.click(button)
    :double_tap => tab.tap(button)
  }

  // This fails unless the picture is really behind the button.
  (x, y) = behind(tab, place)
  tab.point_at(css(".sketch"), x + 3.0, y - 3.0)
  wait(200ms)
  match doubling {
    :double_click => {}
    :triple_click | :slipping_click => {
      tab.pointer_down()
      if doubling == :slipping_click { tab.point_at(css(".sketch"), x - 40.0, y - 40.0) }
      tab.pointer_up()
    }
    :double_tap => {
      tab.finger_down(css(".sketch"), x - 12.0, y - 12.0)
      tab.finger_up()
    }
  }
}

// Each box in the album, wherever it is. The saved album is then thrown away.
fn take_boxes(tab: BrowserTab) -> List<Figure> {
  album = if saved_text(tab) is none { sample_album() } else { saved_album(tab) }
  store_text(tab, none)
  tab.close()
  album.figures.values()
}

test "however any dialog's button is pressed twice, the boxes are as one press leaves them" {
  set_time_limit(300s)
  (opening, button) = each(
    ("infants|Title and date", "Save"),
    ("infants|Title and date", "Cancel"),
    ("infants|Title and date", "Remove picture"),
    ("infants|Add a picture|new picture", "Add picture"),
    ("Sidney|Add a picture", "Cancel"),
    ("Sidney|Your album", "Done"),
    ("Sidney|Keys", "Done"),
    ("Sidney|Unlink this figure", "Yes, unlink"),
    ("Sidney|Remove box", "Yes, remove"),
    ("Sidney|Remove box", "No"),
  )

  once = open_dialog(opening)
  once.click(button)
  wanted = take_boxes(once)
  for doubling in Doubling.all {
    tab = open_dialog(opening)
    press_twice(tab, button, doubling)
    expect take_boxes(tab) == wanted
  }
}
