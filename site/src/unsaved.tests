// A tab that couldn't save, and has then been overtaken by one that could.
import test_tabs { BrowserTab, css, open_tab }
import ./steps { captioned, choose, reject, saved_text, store_text, suggest }

with test_tabs

const refusal = "That would overwrite what another tab has saved. Download a backup of this tab's album, and then reload the page."

fn is_warned(tab: BrowserTab) -> Bool { tab.count(css(".unsaved")) == 1 }

// Lily Marsh is saved, and Bertie Lamb isn't. The second tab is opened between the two.
fn fail_to_save() -> (BrowserTab, BrowserTab) {
  first = open_tab("/")
  choose(first, 14)
  first.click("Confirm Lily Marsh")
  second = open_tab("/")
  first.set_storage_full(true)
  choose(first, 8)
  suggest(first, "Bertie Lamb", "Joan Pryce")
  expect is_warned(first)
  first.set_storage_full(false)
  (first, second)
}

fn overtake(tab: BrowserTab) {
  choose(tab, 10)
  reject(tab, "Doris Tanner", "Not born yet")
}

fn expect_saved_work(tab: BrowserTab) {
  expect (captioned(tab, 14), captioned(tab, 8)) == ("Lily Marsh", "unknown")
  choose(tab, 10)
  expect tab.has_text(css(".panel"), "Doris Tanner, from Alan Reeve")
  expect tab.texts(css(".reason")) == ["Reason: Not born yet"]
}

fn expect_own_backup(tab: BrowserTab) {
  tab.click("Download a backup")
  expect tab.downloads()[0].body.contains("Bertie Lamb")
}

test "Undo and Redo don't save over the other tab's work" {
  set_time_limit(120s)
  (first, second) = fail_to_save()
  overtake(second)
  for button in ["Undo", "Undo"] { first.click(button) }
  first.press("ctrl+shift+z")
  expect_saved_work(second)
  expect_saved_work(open_tab("/"))
  expect is_warned(first) and first.is_visible(refusal)
  expect_own_backup(first)
}

test "nor does Redo of a step that was undone before the other tab saved" {
  set_time_limit(120s)
  (first, second) = fail_to_save()
  first.set_storage_full(true)
  for button in ["Undo", "Undo"] { first.click(button) }
  first.set_storage_full(false)
  overtake(second)
  first.click("Redo")
  expect_saved_work(second)
  expect is_warned(first) and first.is_visible(refusal)
}

test "Replace is refused until the tab has been reloaded" {
  set_time_limit(120s)
  (first, second) = fail_to_save()
  overtake(second)
  for button in ["Your album", "Start empty", "Replace"] { first.click(button) }
  expect_saved_work(second)
  expect first.texts(css("dialog .problem")) == [refusal]
  first.click("Done")
  expect_own_backup(first)

  first.reload()
  expect_saved_work(first)
  for button in ["Your album", "Start empty", "Replace"] { first.click(button) }
  expect first.is_visible("The album is empty") and second.is_visible("The album is empty")
}

test "a tab that takes back its unsaved work by hand catches up, and has nothing to undo" {
  set_time_limit(120s)
  (first, second) = fail_to_save()
  first.click("Undo")
  first.set_storage_full(true)
  choose(first, 12)
  first.click("Confirm George Reeve")
  first.set_storage_full(false)
  overtake(second)
  first.click("Take back")
  first.press("ctrl+z")
  for tab in [second, first] { expect_saved_work(tab) }
  expect not is_warned(first) and first.is_disabled("Undo")
}

test "if no other tab has saved, Undo and Replace save again, even if storage was cleared" {
  set_time_limit(120s)
  (first, second) = fail_to_save()
  if each(false, true) { store_text(first, none) }
  buttons = each("Undo|Undo", "Your album|Restore the sample|Replace")
  for button in buttons.split('|') { first.click(button) }
  expect not is_warned(first) and saved_text(first) is not none
  expect captioned(second, 14) == "possibly Lily Marsh"
}
