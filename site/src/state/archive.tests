import json
import test_tabs { css, open_tab }
import ../steps { captioned, choose }

with test_tabs

test "two tabs can't confirm one person twice, or undo each other's work" {
  (first, second) = (open_tab("/"), open_tab("/"))
  choose(first, 14)
  first.click("Confirm Lily Marsh")
  choose(first, 3)
  choose(second, 5)
  second.click("Confirm Tom Hale")
  expect first.is_disabled("Confirm Tom Hale") and first.is_disabled("Undo")

  second.click("Undo")
  expect (captioned(first, 5), captioned(first, 14)) == ("possibly Tom Hale", "Lily Marsh")
}

test "a saved album that breaks a rule isn't opened" {
  tab = open_tab("/")
  saved = json.encode(sample_album())
  tab.store(:local, "album", saved.replace("Josiah", "Jonah"))
  expect captioned(tab, 1) == "Jonah Wren" and tab.count(css(".alert")) == 0

  tab.store(:local, "album", saved.replace("1934", "1911"))
  tab.reload()
  expect tab.is_visible("The album that's saved in this browser is damaged, so this is the sample.")
}

test "a change that can't be saved is reported" {
  tab = open_tab("/")
  tab.set_storage_full(true)
  choose(tab, 14)
  tab.click("Confirm Lily Marsh")
  expect tab.has_text(css("body"), "couldn't be saved")
}
