import test_tabs { BrowserTab, css, open_tab }
import ../steps { choose, saved_text }

with test_tabs

fn chosen(tab: BrowserTab) -> List<Text> { tab.texts(css(".box[aria-pressed=true]")) }

test "the figures are stepped through in the caption's order, and round again" {
  tab = open_tab("/")
  tab.press("p")
  expect chosen(tab) == ["16"]
  tab.press("n")
  tab.click("Next figure")
  expect chosen(tab) == ["2"] and tab.is_focused("Next figure")
  tab.press("escape")
  expect chosen(tab).is_empty()
}

test "a box is removed and brought back by the keys" {
  tab = open_tab("/")
  choose(tab, 8)
  tab.press("delete")
  expect tab.count(css(".box")) == 15
  tab.press("ctrl+z")
  expect tab.count(css(".box")) == 16
  tab.press("?")
  expect tab.is_visible("Start or stop boxing")
}

test "keys that are typed in a field stay there" {
  tab = open_tab("/")
  choose(tab, 8)
  for key in ["b", "n", "delete", "escape", "escape"] { tab.press_in("Name", key) }
  expect chosen(tab) == ["8"] and tab.value("Name") == "bn" and tab.is_visible("Box figures")
}

test "Escape on a form's button doesn't throw away what was typed" {
  tab = open_tab("/")
  choose(tab, 8)
  tab.type("Name", "Bertie Lamb")
  tab.click("Certain")
  tab.press("escape")
  expect chosen(tab) == ["8"] and tab.value("Name") == "Bertie Lamb"
}

test "no shortcut runs from any button of a form" {
  set_time_limit(120s)
  tab = open_tab("/")
  choose(tab, 14)

  // This leaves something to undo, and something to redo.
  tab.click("Confirm Lily Marsh")
  tab.type("Row", "Middle row")
  tab.click("Undo")

  tab.click(each("Suggest a name", "Reject Lily Marsh"))
  before = (saved_text(tab), tab.texts(css("h2, .hint, .who, form")))
  for label in tab.texts(css("form button")) {
    for keys in ["n", "p", "b", "delete", "ctrl+z", "ctrl+shift+z", "?"] {
      tab.press_in(css("form button", text: label), keys)
      expect (saved_text(tab), tab.texts(css("h2, .hint, .who, form"))) == before
    }
  }

  tab.click("Cancel")
  tab.press("n")
  expect chosen(tab) == ["15"]
}
