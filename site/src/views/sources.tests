import json
import test_tabs { BrowserTab, css, open_tab }
import ../rules/album { Album }
import ../rules/fixtures
import ../rules/records { Sureness }
import ../rules/sample { sample_album }
import ../steps {
  backup_of, caption_rows, captioned, captioned_in, choose, erase_source, harvest,
  listed_in_question, listed_sources, open_backup, open_picture, question, saved_album, saved_text,
  school, suggest, wedding,
}

with test_tabs

const sample_sources: List<Text> = [
  "Alan Reeve 5 suggestions, 1 rejected",
  "Joan Pryce 7 suggestions",
  "Mary Cobb 3 suggestions",
  "Peter Hale 4 suggestions",
  "The back of the print 1 suggestion",
  "The parish magazine 2 suggestions",
]

fn suggest_at_wedding(tab: BrowserTab, number: Int, name: Str, source: Str) {
  open_picture(tab, wedding)
  choose(tab, number)
  suggest(tab, name, source)
}

test "each source is listed once, in order, with its number of suggestions" {
  set_time_limit(120s)
  tab = open_tab("/")
  expect listed_sources(tab) == sample_sources
  suggest_at_wedding(tab, 3, "Lily Marsh", "mary  cobb")
  expect listed_sources(tab) == sample_sources.map(it => it.replace("Cobb 3", "Cobb 4"))

  for button in ["Your album", "Start empty", "Replace"] { tab.click(button) }
  expect listed_sources(tab).is_empty()
  expect tab.is_visible("There are no sources, since the album has no suggestions.")
}

fn offered_sources(tab: BrowserTab, typed: Str) -> List<Text> {
  open_picture(tab, wedding)
  choose(tab, 3)
  tab.type("Who says so?", typed)
  offered = tab.texts(css("[role=option]"))
  tab.type("Who says so?", "")
  offered
}

fn meeting_sheet(tab: BrowserTab) -> Text {
  tab.click("Meeting sheet")
  tab.texts(css(".sheet")).join("\n")
}

fn person_row(tab: BrowserTab, name: Str) -> List<Text> {
  tab.click("People")
  tab.type("Search people", name)
  tab.texts(css("tbody td:nth-child(-n+3)"))
}

test "a no to erasing a source erases nothing, and nor does Escape" {
  set_time_limit(120s)
  tab = open_tab("/")
  erase_source(tab, "Peter Hale")
  expect question(tab) == "Erase the suggestions from Peter Hale? 4 suggestions would be erased."
  expect listed_in_question(tab).is_empty()
  if each(true, false) { tab.click("No") } else { tab.press("escape") }
  expect listed_sources(tab) == sample_sources
  expect saved_text(tab) is none and tab.is_disabled("Undo")
}

test "a yes erases a source's suggestions in every picture, and one Undo brings them all back" {
  set_time_limit(120s)
  tab = open_tab("/")
  sheet = meeting_sheet(tab)
  expect sheet.contains("Is Tom Hale no. 3 or no. 5?")
  expect offered_sources(tab, "Pet") == ["Peter Hale"]

  erase_source(tab, "Peter Hale")
  tab.click("Yes, erase")
  expect listed_sources(tab) == sample_sources.filter(it => not it.starts_with("Peter"))
  expect [3, 5, 6].map(it => captioned_in(tab, school, it))
    == ["possibly Tom Hale", "unknown", "possibly Nellie Cobb"]
  expect captioned_in(tab, harvest, 2) == "unknown" and captioned_in(tab, wedding, 4) == "unknown"
  expect not meeting_sheet(tab).contains("Is Tom Hale no. 3 or no. 5?")
  expect offered_sources(tab, "Pet").is_empty()

  tab.click("Undo")
  expect tab.is_disabled("Undo") and listed_sources(tab) == sample_sources
  expect meeting_sheet(tab) == sheet
  expect saved_album(tab) == sample_album()
}

test "the keyboard's Undo works once an erased source's button has gone" {
  set_time_limit(120s)
  tab = open_tab("/")
  erase_source(tab, "Peter Hale")
  tab.click("Yes, erase")
  tab.press("ctrl+z")
  expect listed_sources(tab) == sample_sources
}

test "erasing a source lists each figure that would lose its name, links included" {
  set_time_limit(120s)
  tab = open_tab("/")
  erase_source(tab, "The parish magazine")
  expect question(tab)
    == "Erase the suggestions from The parish magazine? 2 suggestions would be erased. A confirmed name would be taken from:"
  expect listed_in_question(tab) == [
    "No. 4 in “{school}” as Ada Finch",
    "No. 7 in “{school}” as Walter Pryce",
    "No. 4 in “{harvest}” as Walter Pryce",
    "No. 8 in “{wedding}” as Walter Pryce",
    "No. 9 in “{wedding}” as Ada Finch",
  ]

  tab.click("Yes, erase")
  if each(false, true) { tab.reload() }
  for (title, number) in [(school, 4), (wedding, 9)] {
    expect captioned_in(tab, title, number) == "possibly Ada Finch"
  }

  choose(tab, 9)
  expect tab.texts(css(".voice b")) == ["Joan Pryce"]
  for (title, number) in [(school, 7), (harvest, 4), (wedding, 8)] {
    expect captioned_in(tab, title, number) == "unknown"
    choose(tab, number)
    expect tab.count(css(".appearance")) == 2
  }

  expect person_row(tab, "walter") == ["Walter Pryce", "1900", "1972"]
}

test "a figure that's also confirmed on another source's word outlasts an erasure, and isn't listed" {
  set_time_limit(120s)
  tab = open_tab("/")
  open_picture(tab, wedding)
  choose(tab, 9)
  for button in ["Take back", "Confirm Ada Finch"] { tab.click(button) }
  erase_source(tab, "The parish magazine")
  expect question(tab).contains("? 2 suggestions would be erased.")
  expect listed_in_question(tab) == [
    "No. 7 in “{school}” as Walter Pryce",
    "No. 4 in “{harvest}” as Walter Pryce",
    "No. 8 in “{wedding}” as Walter Pryce",
  ]

  tab.click("Yes, erase")
  expect captioned_in(tab, school, 4) == "Ada Finch"
    and captioned_in(tab, wedding, 9) == "Ada Finch"
}

test "a source isn't the person who has the same name" {
  set_time_limit(120s)
  tab = open_tab("/")
  suggest_at_wedding(tab, 6, "Harold Finch", "Lily Marsh")
  erase_source(tab, "Lily Marsh")
  expect question(tab) == "Erase the suggestions from Lily Marsh? 1 suggestion would be erased."
  tab.click("Yes, erase")
  expect captioned_in(tab, wedding, 6) == "unknown"
  expect captioned_in(tab, school, 14) == "possibly Lily Marsh"
  expect person_row(tab, "lily") == ["Lily Marsh", "1905", "1999"]
}

test "a source's rejection stays on record, and then there's nothing more to erase" {
  set_time_limit(120s)
  tab = open_tab("/")
  erase_source(tab, "Alan Reeve")
  expect question(tab)
    == "Erase the suggestions from Alan Reeve? 4 suggestions would be erased. 1 rejected suggestion would stay on record."
  tab.click("Yes, erase")
  expect captioned_in(tab, school, 12) == "unknown"
  expect meeting_sheet(tab)
    .contains("No. 11 as Nellie Cobb, from Alan Reeve. Reason: Mary Cobb says")
  expect listed_sources(tab)[0] == "Alan Reeve 1 suggestion, 1 rejected"

  erase_source(tab, "Alan Reeve")
  expect tab.count(css("dialog")) == 0
  expect tab.is_visible(
    "There's nothing to erase, since rejected suggestions have to stay on record."
  )
}

// The form wouldn't record the second spelling, but an older backup may have it.
fn open_with_two_spellings(second: Sureness) -> BrowserTab {
  var album = Album()
  figure = fixtures.add_figure(edit album, fixtures.add_photo(edit album, 1912))
  tom = fixtures.add_person(edit album, "Tom Hale")
  ada = fixtures.add_person(edit album, "Ada Finch")
  fixtures.suggest(edit album, figure, tom, source: "Peter", sureness: :guess)
  fixtures.suggest(edit album, figure, ada, source: "Mary Cobb", sureness: :guess)
  fixtures.suggest(edit album, figure, ada, source: "mary cobb", sureness: second)

  tab = open_tab("/")
  tab.click("Your album")
  open_backup(tab, backup_of(album))
  tab.click("Replace")
  expect saved_text(tab) == json.encode(album)
  tab
}

test "one source under two spellings is one voice, in the caption and on the sheet" {
  tab = open_with_two_spellings(:guess)
  expect caption_rows(tab) == ["Left to right: (1) possibly Tom Hale or Ada Finch."]
  tab.click("Meeting sheet")
  expect tab.texts(css(".questions strong"))[0] == "Is no. 1 Tom Hale or Ada Finch?"
  expect tab.is_visible("No. 1 as Ada Finch: Mary Cobb is only guessing.")
  expect listed_sources(tab) == ["Mary Cobb 2 suggestions", "Peter 1 suggestion"]
}

test "the surer of a source's two spellings counts, and is put down to the one that People shows" {
  tab = open_with_two_spellings(:fairly_sure)
  expect captioned(tab, 1) == "possibly Ada Finch or Tom Hale"
  tab.click("Meeting sheet")
  expect tab.texts(css(".questions small")).filter(note => note.contains("obb"))
    == ["No. 1 as Ada Finch: Mary Cobb is only guessing and Mary Cobb is fairly sure."]
}
