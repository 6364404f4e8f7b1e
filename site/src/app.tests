import test_tabs { css, open_blank_tab, open_tab }
import ./steps { choose }

with test_tabs

test "every screen fits a phone, and a chosen figure shows without scrolling" {
  tab = open_tab("/")
  tab.resize(390, 800)
  choose(tab, 6)
  expect tab.bounding_box(css(".who")).y < 700.0
  for screen in ["People", "Meeting sheet", "Pictures"] {
    tab.click(screen)
    expect not tab.overflows_horizontally(css("html"))
  }
}

test "a finger draws a box" {
  tab = open_blank_tab()
  tab.add_touch_screen()
  tab.visit("/")
  tab.tap("Open The infants' class")
  tab.finger_down(css(".sketch"), 100.0, 60.0)
  tab.finger_move(css(".sketch"), 170.0, 150.0)
  tab.finger_up()
  expect tab.count(css(".box")) == 1
  expect (tab.bounding_box(css(".box")).width - 70.0).abs() < 2.0
}

test "no run of random clicks and keys makes the page panic" {
  set_time_limit(180s)
  open_tab("/").run_random_steps(120)
}
