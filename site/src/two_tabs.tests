// A tab mustn't save over work that it hasn't shown. Here every save works, and failed_saves.tests
// has those that don't.
import json
import test_tabs { BrowserTab, css, open_tab }
import ./rules/album { Album }
import ./rules/sample { sample_album }
import ./steps {
  backup_of, cancel_refused, captioned, choose, erase_source, give_name, listed_in_question,
  listed_sources, merge, open_backup, reject, saved_text, school, store_text, suggest, wedding,
}

with test_tabs

test "two tabs can't confirm one person twice, or undo each other's work" {
  (first, second) = (open_tab("/"), open_tab("/"))
  choose(first, 14)
  first.click("Confirm Lily Marsh")
  choose(first, 3)
  choose(second, 5)
  second.click("Confirm Tom Hale")
  expect first.is_disabled("Confirm Tom Hale") and first.is_disabled("Undo")

  second.click("Undo")
  expect (captioned(first, 5), captioned(first, 14)) == ("possibly Tom Hale", "Lily Marsh")
}

test "correcting a name doesn't erase a date that another tab has added" {
  (first, second) = (open_tab("/"), open_tab("/"))
  for tab in [first, second] {
    tab.click("People")
    tab.click("Change Rose Tanner")
  }

  second.type("Died", "1920")
  second.click("Save")
  first.type("Name", "Rosa Tanner")
  first.click("Save")
  second.type("Search people", "ros")
  expect second.texts(css("tbody td"))[2] == "1920"
}

test "correcting a date doesn't erase a name that another tab has added" {
  (first, second) = (open_tab("/"), open_tab("/"))
  for button in ["People", "Change Ada Finch"] { first.click(button) }
  give_name(second, "Ada Finch", "Addie")
  first.type("Born", "1902")
  first.click("Save")
  expect cancel_refused(first).starts_with("Another tab has changed the album")
  expect first.texts(css(".other-name")) == ["Addie"]
}

// What another tab saves once it has a name for no. 8.
fn others_work() -> Text {
  other = open_tab("/", browser: "other")
  choose(other, 8)
  suggest(other, "Bertie Lamb", "Alan Reeve")
  saved_text(other) else panic("nothing was saved")
}

test "a tab that was asleep doesn't remove a box that has been named meanwhile" {
  tab = open_tab("/")
  choose(tab, 8)
  store_text(tab, others_work(), is_heard: false)
  tab.click("Remove box")
  expect captioned(tab, 8) == "possibly Bertie Lamb"
}

const changed_elsewhere =
  "Another tab has changed the album, so this wasn't saved. Open it again, and check it first."

fn expect_refused(tab: BrowserTab, button: Str) {
  saved = saved_text(tab)
  tab.click(button)
  expect saved_text(tab) == saved
  expect tab.is_visible(changed_elsewhere)
}

test "no dialog saves or removes a record whose field was changed after it opened" {
  set_time_limit(180s)
  (screen, opener, remover, field, text) = each(
    ("People", "Change Tom Hale", "Remove person", "Name", "Thomas Hale"),
    ("People", "Change Tom Hale", "Remove person", "Born", "1898"),
    ("People", "Change Tom Hale", "Remove person", "Died", ""),
    ("Open The infants' class", "Title and date", "Remove picture", "Title", "Infants"),
    ("Open The infants' class", "Title and date", "Remove picture", "Year taken", "1934"),
    ("Open The infants' class", "Title and date", "Remove picture", "Or as late as", ""),
  )

  (first, second) = (open_tab("/"), open_tab("/"))
  for tab in [first, second] {
    tab.click(screen)
    tab.click(opener)
  }

  second.type(field, text)
  second.click("Save")
  for button in ["Save", remover] { expect_refused(first, button) }
}

test "a dialog still saves if the other tab's change was to something else" {
  tab = open_tab("/")
  tab.click("Title and date")
  tab.type("Title", "Ashby")
  store_text(tab, others_work())
  tab.click("Save")
  expect tab.texts(css(".picture h2")) == ["Ashby 1912"]
  expect captioned(tab, 8) == "possibly Bertie Lamb"
}

test "no button acts on an album that the tab hasn't shown, and each works once it has" {
  set_time_limit(180s)
  (number, button) = each(
    (14, "Confirm Lily Marsh"),
    (14, "Erase Mary Cobb's suggestion of Lily Marsh"),
    (9, "Take back"),
    (9, "Unlink this figure"),
    (15, "Remove box"),
  )

  tab = open_tab("/")
  choose(tab, number)
  unseen = others_work()
  store_text(tab, unseen, is_heard: false)
  expect_refused(tab, button)
  tab.press_in(button, "enter")
  if button == "Unlink this figure" { tab.click("Yes, unlink") }
  expect saved_text(tab) != unseen and captioned(tab, 8) == "possibly Bertie Lamb"
}

test "a yes does nothing if another tab has saved since the question was asked" {
  set_time_limit(180s)
  (buttons, yes) = each(
    ("Unlink this figure", "Yes, unlink"),
    ("Remove box", "Yes, remove"),
    ("Title and date|Remove picture", "Yes, remove"),
  )

  tab = open_tab("/")
  tab.click("Open The Pryce wedding")
  choose(tab, 8)
  for button in buttons.split('|') { tab.click(button) }
  store_text(tab, others_work(), is_heard: each(true, false))
  expect_refused(tab, yes)
}

test "a yes doesn't take a name that another tab has linked since the question was asked" {
  (first, second) = (open_tab("/"), open_tab("/"))
  choose(first, 9)
  first.click("Unlink this figure")
  choose(second, 9)
  for button in ["Find in another picture", "No. 1 in Harvest at Glebe Farm", "Link them"] {
    second.click(button)
  }

  expect_refused(first, "Yes, unlink")
  second.click("Open Harvest at Glebe Farm")
  expect captioned(second, 1) == "Sidney Cobb"
}

test "a yes doesn't overrule a rejection that another tab has made since the question was asked" {
  set_time_limit(120s)
  (first, second) = (open_tab("/"), open_tab("/"))
  choose(first, 11)
  suggest(first, "Nellie Cobb", "Joan Pryce")
  first.click("Confirm Nellie Cobb")
  choose(second, 11)
  reject(second, "Nellie Cobb", "She had measles")
  second.click("Suggest a name")
  suggest(second, "Nellie Cobb", "Peter Hale")
  expect_refused(first, "Yes, confirm")
}

test "a question about a box that another tab then removes can't change anything" {
  set_time_limit(120s)
  (button, yes) = each(("Unlink this figure", "Yes, unlink"), ("Remove box", "Yes, remove"))
  (first, second) = (open_tab("/"), open_tab("/"))
  for tab in [first, second] { choose(tab, 9) }
  first.click(button)
  for step in ["Remove box", "Yes, remove"] { second.click(step) }
  expect_refused(first, yes)
}

test "a yes doesn't merge if another tab has saved since the question was asked" {
  set_time_limit(120s)
  tab = open_tab("/")
  merge(tab, "George Reeve", "Tom Hale", ["Tom Hale"])
  store_text(tab, others_work(), is_heard: each(true, false))
  expect_refused(tab, "Yes, merge")
}

test "two tabs can't merge the same two records in opposite ways" {
  set_time_limit(120s)
  (first, second) = (open_tab("/"), open_tab("/"))
  merge(first, "George Reeve", "Tom Hale", ["George Reeve"])
  merge(second, "George Reeve", "Tom Hale", ["Tom Hale"])
  second.click("Yes, merge")
  expect_refused(first, "Yes, merge")
  first.click("Merge…")
  expect first.texts(css(".problem")) == ["That has been removed, perhaps in another tab."]
}

test "a yes doesn't erase a suggestion that another tab has recorded since the question was asked" {
  set_time_limit(120s)
  (first, second) = (open_tab("/"), open_tab("/"))
  erase_source(first, "Mary Cobb")
  expect first.has_text(css(".confirm p"), "3 suggestions would be erased.")
  expect listed_in_question(first)
    == ["No. 9 in “{school}” as Sidney Cobb", "No. 2 in “{wedding}” as Sidney Cobb"]
  choose(second, 8)
  suggest(second, "Bertie Lamb", "Mary Cobb")
  expect_refused(first, "Yes, erase")
  expect listed_sources(first).has("Mary Cobb 4 suggestions")
}

test "a tab that was asleep erases no source, before or after its question" {
  set_time_limit(120s)
  (tab, button) = (open_tab("/"), "Erase suggestions from Alan Reeve")
  tab.click("People")
  is_asked = each(true, false)
  if is_asked { tab.click(button) }
  store_text(tab, others_work(), is_heard: false)
  expect_refused(tab, if is_asked { "Yes, erase" } else { button })
}

test "a question about a source that another tab then erases can't change anything" {
  set_time_limit(120s)
  (first, second) = (open_tab("/"), open_tab("/"))
  for tab in [first, second] { erase_source(tab, "Peter Hale") }
  second.click("Yes, erase")
  expect_refused(first, "Yes, erase")
}

// This goes as far as the question. The album's dialog has to be showing.
fn ask_to_replace(tab: BrowserTab, way: Str) {
  if way == "Open a backup" { open_backup(tab, backup_of(Album())) } else { tab.click(way) }
}

test "Replace is refused if another tab has saved since its question, and works when asked again" {
  set_time_limit(180s)
  way = each("Start empty", "Restore the sample", "Open a backup")
  (first, second) = (open_tab("/"), open_tab("/"))
  first.click("Your album")
  ask_to_replace(first, way)
  choose(second, 8)
  suggest(second, "Bertie Lamb", "Mary Cobb")
  expect_refused(first, "Replace")
  for tab in [first, second] { expect captioned(tab, 8) == "possibly Bertie Lamb" }
  second.click("Undo")
  expect captioned(first, 8) == "unknown"
  second.click("Redo")

  ask_to_replace(first, way)
  first.click("Replace")
  wanted = if way == "Restore the sample" { sample_album() } else { Album() }
  expect saved_text(first) == json.encode(wanted) and first.count(css("dialog")) == 0
}

test "a tab that was asleep replaces nothing that it missed, before or after its question" {
  set_time_limit(120s)
  tab = open_tab("/")
  tab.click("Your album")
  is_asked = each(true, false)
  if is_asked { tab.click("Start empty") }
  store_text(tab, others_work(), is_heard: false)
  if not is_asked { tab.click("Start empty") }
  expect_refused(tab, "Replace")
  expect captioned(tab, 8) == "possibly Bertie Lamb"
}

test "a yes to replacing a sound album isn't one for a damaged album, or the other way round" {
  set_time_limit(180s)
  sound = json.encode(sample_album())
  (asked_about, found) = each((sound, "[1]"), ("[1]", sound), ("[1]", "[2]"))
  tab = open_tab("/")
  store_text(tab, asked_about)
  for button in ["Your album", "Start empty"] { tab.click(button) }
  store_text(tab, found)
  expect_refused(tab, "Replace")
  for button in ["Start empty", "Replace"] { tab.click(button) }
  expect tab.is_visible("The album is empty")
}
