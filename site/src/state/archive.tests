// A saved album that's damaged. two_tabs.tests and failed_saves.tests have the rest of saving.
import json
import test_tabs { BrowserTab, css, open_tab }
import ../steps { captioned, choose, open_backup, saved_text, store_text }

with test_tabs

test "a saved album that breaks a rule isn't opened" {
  tab = open_tab("/")
  saved = json.encode(sample_album())
  store_text(tab, saved.replace("Josiah", "Jonah"))
  expect captioned(tab, 1) == "Jonah Wren" and tab.count(css(".alert")) == 0

  store_text(tab, saved.replace("1934", "1911"))
  tab.reload()
  expect tab.is_visible("The album that's saved in this browser is damaged, so this is the sample.")
}

test "a saved album with a misspelled field isn't opened, since it would lose its rejections" {
  tab = open_tab("/")
  field = each("suggestions", "verdict")
  store_text(tab, json.encode(sample_album()).replace(field, "{field}x"))
  tab.reload()
  expect tab.is_visible("The album that's saved in this browser is damaged, so this is the sample.")
}

test "a saved album that has lost its suggestions isn't opened" {
  tab = open_tab("/")
  var saved = json.parse(json.encode(sample_album())).root().tree()
  _ = saved.remove("suggestions")
  store_text(tab, saved.json())
  tab.reload()
  expect tab.is_visible("The album that's saved in this browser is damaged, so this is the sample.")
}

// The schoolmaster is confirmed in a picture from after his death.
fn damage(tab: BrowserTab) -> Text {
  damaged = json.encode(sample_album()).replace("1934", "1911")
  store_text(tab, damaged)
  damaged
}

test "no change overwrites a damaged album, and the warning stays" {
  tab = open_tab("/")
  damaged = damage(tab)
  tab.reload()
  choose(tab, 14)
  tab.click("Confirm Lily Marsh")
  expect tab.is_visible(
    "That would overwrite the damaged album. Download it, and then replace it under “Your album”."
  )
  expect captioned(tab, 14) == "possibly Lily Marsh"

  tab.click("Title and date")
  tab.type("Title", "Ashby")
  tab.click("Save")
  expect tab.has_text(css(".problem"), "That would overwrite the damaged album.")
  expect saved_text(tab) == damaged and tab.count(css(".alert")) == 1
}

test "Undo and Redo don't overwrite an album that's damaged while the page is open" {
  tab = open_tab("/")
  for (number, name) in [(14, "Lily Marsh"), (5, "Tom Hale")] {
    choose(tab, number)
    tab.click("Confirm {name}")
  }

  tab.click("Undo")
  damaged = damage(tab)
  expect tab.is_disabled("Undo") and tab.is_disabled("Redo")
  choose(tab, 1)
  for keys in ["ctrl+z", "ctrl+shift+z"] { tab.press(keys) }
  expect saved_text(tab) == damaged
}

test "the last sound album stays on show when the saved one is damaged, and can be backed up" {
  tab = open_tab("/")
  choose(tab, 14)
  tab.click("Confirm Lily Marsh")
  sound = saved_text(tab) else panic("nothing was saved")
  _ = damage(tab)
  expect tab.is_visible(
    "The album that's saved in this browser is damaged, so this is how it stood before."
  )
  tab.click("replace it")
  tab.click("Download a backup")
  expect tab.downloads()[0].body.contains(sound)
}

test "a damaged album can be downloaded, mended and opened again" {
  tab = open_tab("/")
  _ = damage(tab)
  tab.click("download the damaged album")
  tab.click("replace it")
  tab.click("Download a backup")
  [first, second] = tab.downloads() else panic("there should be two downloads")
  expect first.body == second.body and first.body.contains("1911")

  open_backup(tab, first.body.replace("1911", "1935"))
  tab.click("Replace")
  choose(tab, 1)
  expect tab.texts(css(".candidate h4")) == ["Josiah Wren 1861–1935, aged 51"]
  expect tab.count(css(".alert")) == 0
}

test "replacing a damaged album says that it can't be undone, and waits for a yes" {
  tab = open_tab("/")
  damaged = damage(tab)
  tab.click("replace it")
  tab.click("Restore the sample")
  expect tab.is_visible(
    "It takes the place of the damaged album, which Undo can't bring back. Download that first."
  )
  tab.click("Cancel")
  expect saved_text(tab) == damaged

  tab.set_storage_full(true)
  tab.click("Restore the sample")
  tab.click("Replace")
  expect tab.is_visible("That couldn't be saved, so the damaged album is still here.")
  expect saved_text(tab) == damaged

  tab.set_storage_full(false)
  tab.click("replace it")
  tab.click("Restore the sample")
  tab.click("Replace")
  expect tab.is_disabled("Undo") and tab.count(css(".alert")) == 0
  choose(tab, 14)
  tab.click("Confirm Lily Marsh")
  expect captioned(tab, 14) == "Lily Marsh"
}
