// A dialog goes at the first click on its button, so a second one lands on the picture behind it.
import test_tabs { BrowserTab, css, open_tab }
import ../steps { caption_rows }

with test_tabs

fn open_title_and_date(width: Int, height: Int) -> BrowserTab {
  tab = open_tab("/")
  tab.resize(width, height)
  for button in ["Open The infants' class", "Title and date"] { tab.click(button) }
  tab
}

test "a double click on Remove picture adds no box to the next, and one Undo takes it back" {
  set_time_limit(120s)
  tab = open_title_and_date(1400, 950)
  tab.double_click("Remove picture")
  expect tab.count(css(".box")) == 16
  expect caption_rows(tab).last()
    == "Front row, left to right: (14) possibly Lily Marsh; (15) unknown; (16) unknown."
  tab.click("Undo")
  expect tab.is_visible("Open The infants' class") and tab.is_disabled("Undo")
}

test "nor does one on Save or Cancel, but quick clicks on two faces then box both" {
  set_time_limit(120s)
  tab = open_title_and_date(1366, 650)
  tab.double_click(each("Save", "Cancel"))
  expect tab.count(css(".box")) == 0
  for x in [230.0, 355.0] {
    tab.point_at(css(".sketch"), x, 100.0)
    tab.pointer_down()
    tab.pointer_up()
  }

  expect tab.count(css(".box")) == 2
}
