// A half-filled suggestion stays for its own figure, goes when it should, and shows for no other.
import test_tabs { BrowserTab, css, open_tab }
import ../rules/album { Album }
import ../rules/fixtures { add_figure, add_person }
import ../rules/sample { sample_album }
import ../steps { backup_of, captioned, choose, open_backup, open_with, store_album, suggest }

with test_tabs

const fields: List<Text> = ["Name", "Born", "Died", "Who says so?", "Anything else they said"]
const typed: List<Text> = ["Sid Cobb", "1903", "19", "Jim Lamb", "He had the forge"]

fn open_form(tab: BrowserTab) {
  if tab.count(css(".panel form")) == 0 { tab.click("Suggest a name") }
}

fn fill_in(tab: BrowserTab) {
  open_form(tab)
  for at, field in fields { tab.type(field, typed[at]) }
  tab.click("Certain")
}

fn expect_kept(tab: BrowserTab) {
  expect tab.value("Name") == typed[0]
  expect fields.map(field => tab.value(field)) == typed
  expect tab.texts(css("form [aria-pressed=true]")) == ["Certain"]
}

fn expect_blank(tab: BrowserTab) {
  open_form(tab)
  expect (tab.value("Name"), tab.value("Anything else they said")) == ("", "")
  expect tab.texts(css("form [aria-pressed=true]")) == ["Fairly sure"]
}

// This figure already has a name, so its form starts closed.
fn choose_guest(tab: BrowserTab) {
  tab.click("Pictures")
  tab.click("Open The Pryce wedding")
  choose(tab, 1)
}

fn press_all(tab: BrowserTab, buttons: Str) {
  for button in buttons.split('|') {
    if button == "reload" { tab.reload() } else { tab.click(button) }
  }
}

test "a draft is still there, and open, after anything else that's done in its tab" {
  set_time_limit(300s)
  tab = open_tab("/")
  choose_guest(tab)
  fill_in(tab)
  for buttons in [
    "Next figure|Suggest a name|Cancel", "Disputes", "Open Ashby village school", "People",
    "Meeting sheet", "Confirm Rose Tanner", "Undo", "Redo", "Previous figure|Remove box",
    "Your album|Start empty|Cancel|Done",
  ] {
    press_all(tab, buttons)
    choose_guest(tab)
    expect_kept(tab)
  }
}

test "a draft goes when it's cancelled, or with its box, its album or the page" {
  set_time_limit(300s)
  tab = open_tab("/")
  for buttons in [
    "Cancel",
    "Remove box|Undo",
    "Title and date|Remove picture|Yes, remove|Undo",
    "Your album|Restore the sample|Replace",
    "reload",
  ] {
    choose_guest(tab)
    fill_in(tab)
    press_all(tab, buttons)
    choose_guest(tab)
    expect_blank(tab)
  }
}

test "a draft goes once it's recorded, and not if that's refused" {
  set_time_limit(120s)
  tab = open_tab("/")
  choose_guest(tab)
  fill_in(tab)
  tab.type("Died", "1980")
  store_album(tab, with_infant(left: 100), is_heard: false)
  tab.click("Record suggestion")
  expect captioned(tab, 1) == "possibly Rose Tanner"
  tab.press_in("Record suggestion", "enter")
  expect captioned(tab, 1) == "possibly Sid Cobb or Rose Tanner"
  choose_guest(tab)
  expect tab.count(css(".panel form")) == 0
  expect_blank(tab)
}

test "each figure has its own draft, which remembers the namesake who was picked" {
  set_time_limit(120s)
  var album = sample_album()
  _ = add_person(edit album, "Tom Hale", born: 1904)
  tab = open_with(album)
  choose(tab, 15)
  fill_in(tab)
  choose(tab, 8)
  tab.type("Name", "Tom")
  tab.click("Tom Hale born 1904, aged 8")
  tab.type("Who says so?", "Jim Lamb")
  choose(tab, 15)
  expect_kept(tab)
  choose(tab, 8)
  tab.click("Record suggestion")
  expect captioned(tab, 8) == "possibly Tom Hale (born 1904)"
}

// The sample with one box in its empty picture. The box has the same id wherever it is.
fn with_infant(left: Int = 0) -> Album {
  var album = sample_album()
  photo = album.photos.keys().last() else panic("the sample has pictures")
  _ = add_figure(edit album, photo, left: left, top: 300)
  album
}

fn fill_in_for_infant(tab: BrowserTab) {
  tab.click("Open The infants' class")
  choose(tab, 1)
  fill_in(tab)
}

test "a draft follows its box however far that's moved, and moved back" {
  set_time_limit(180s)
  tab = open_with(with_infant(left: 100))
  fill_in_for_infant(tab)
  tab.click("Box figures")
  for _ in 0..9 { tab.press_in(css(".box"), "right") }
  for button in ["Undo", "Redo"] {
    tab.click(button)
    expect_kept(tab)
  }

  // This is as if another tab had nudged it once more.
  store_album(tab, with_infant(left: 200))
  expect_kept(tab)
}

test "a draft isn't shown for a new box that gets the id of one that was undone" {
  set_time_limit(120s)
  tab = open_tab("/")
  press_all(tab, "Open The infants' class|add a box")
  fill_in(tab)
  press_all(tab, "Undo|add a box")
  expect_blank(tab)
}

test "a draft isn't shown for another face with its id, in an album that Undo brings back" {
  set_time_limit(120s)
  tab = open_with(with_infant(left: 100))
  tab.click("Your album")
  open_backup(tab, backup_of(with_infant(left: 600)))
  tab.click("Replace")
  fill_in_for_infant(tab)
  for button in ["Undo", "Redo"] {
    tab.click(button)
    expect_blank(tab)
    fill_in(tab)
  }
}

test "a draft isn't shown for another face that another tab saves, even while this one sleeps" {
  set_time_limit(180s)
  tab = open_with(with_infant(left: 100))
  fill_in_for_infant(tab)
  tab.type("Died", "1980")
  is_heard = each(true, false)
  store_album(tab, with_infant(left: 600), is_heard: is_heard)
  if not is_heard { tab.click("Record suggestion") }
  expect_blank(tab)
  expect captioned(tab, 1) == "unknown"
}

test "another tab's work leaves a draft alone, unless it removes the draft's box" {
  set_time_limit(180s)
  (first, second) = (open_tab("/"), open_tab("/"))
  choose_guest(first)
  fill_in(first)
  choose_guest(second)
  expect_blank(second)
  suggest(second, "Lily Marsh", "Alan Reeve")
  expect_kept(first)

  press_all(second, "Remove box|Undo")
  choose_guest(first)
  expect_blank(first)
}
