import test_tabs { open_tab }
import ../steps { captioned, choose }

with test_tabs

test "Undo goes back exactly 100 steps" {
  set_time_limit(480s)
  tab = open_tab("/")
  choose(tab, 14)
  for change in 0..101 {
    tab.click(if change % 2 == 0 { "Confirm Lily Marsh" } else { "Take back" })
  }

  for _ in 0..100 {
    expect tab.is_enabled("Undo")
    tab.click("Undo")
  }

  expect tab.is_disabled("Undo") and captioned(tab, 14) == "Lily Marsh"
}
