// Steps and questions that the page's tests share.
import json
import test_tabs { BrowserTab, css, open_tab, role }
import ./rules/album { Album }
import ./rules/backups { read_album }

// The caption's rows, without the spaces that keep a number beside its name.
pub fn caption_rows(tab: BrowserTab) -> List<Text> {
  tab.texts(css(".caption p")).map(row => row.replace("\u{a0}", " "))
}

pub fn standings(tab: BrowserTab) -> List<Text> { tab.texts(css(".legend li")) }

pub fn choose(tab: BrowserTab, number: Int) { tab.click(css(".board .box", text: "{number}")) }

// What the caption calls a figure.
pub fn captioned(tab: BrowserTab, number: Int) -> Text {
  tab.texts(css(".caption span"))[number - 1].replace("\u{a0}", " ").replace("({number}) ", "")
}

pub fn reject(tab: BrowserTab, name: Str, reason: Str) {
  tab.click("Reject {name}")
  tab.type("Why isn't it {name}?", reason)
  tab.click("Reject")
}

// The form has to be showing.
pub fn suggest(tab: BrowserTab, name: Str, source: Str) {
  tab.type("Name", name)
  tab.type("Who says so?", source)
  tab.click("Record suggestion")
}

// The question that's waiting for a yes or a no, from its heading to where its list begins.
pub fn question(tab: BrowserTab) -> Text {
  "{tab.texts(css(".confirm :is(h2, p)")).join(" ").cut_text(" • ").0}"
}

// The items in that list. There are none if nothing is asked.
pub fn listed_in_question(tab: BrowserTab) -> List<Text> {
  tab.texts(css(".confirm p"))
    .flat_map(text => text.split_text(" • ").list()[1..].map(it => "{it}"))
}

// This leaves People showing, and its dialog open if the name is refused.
pub fn give_name(tab: BrowserTab, person: Str, name: Str, since: Str = "") {
  for button in ["People", "Change {person}", "Add another name"] { tab.click(button) }
  line = tab.count(css(".other-names input")) / 2
  tab.type("Other name {line}", name)
  tab.type("Year of other name {line}", since)
  tab.click("Save")
}

// Cancels a dialog whose change was refused, and returns the sentence that said why.
pub fn cancel_refused(tab: BrowserTab) -> Text {
  problem = tab.texts(css("dialog .problem")).join(" ")
  tab.click("Cancel")
  problem
}

pub const school = "Ashby village school"
pub const harvest = "Harvest at Glebe Farm"
pub const wedding = "The Pryce wedding"

pub fn open_picture(tab: BrowserTab, title: Str) {
  for button in ["Pictures", "Open {title}"] { tab.click(button) }
}

pub fn captioned_in(tab: BrowserTab, title: Str, number: Int) -> Text {
  open_picture(tab, title)
  captioned(tab, number)
}

// This goes as far as the question, or the refusal. The choices are the labels to tick.
pub fn merge(tab: BrowserTab, one: Str, other: Str, choices: [Str]) {
  for button in ["People", "Merge {one} with another record"] { tab.click(button) }
  tab.type("Is the same person as", other)
  for choice in choices { tab.click(role(:radio, choice)) }
  tab.click("Merge…")
}

// Each source's name and tally. This leaves People showing.
pub fn listed_sources(tab: BrowserTab) -> List<Text> {
  tab.click("People")
  tab.texts(css(".sources li > div"))
}

// This goes as far as the question, or the refusal.
pub fn erase_source(tab: BrowserTab, source: Str) {
  for button in ["People", "Erase suggestions from {source}"] { tab.click(button) }
}

// What's saved in this tab's browser. It's none until the sample has been changed.
pub fn saved_text(tab: BrowserTab) -> Text? { tab.stored(:local, "album") }

pub fn saved_album(tab: BrowserTab) -> Album {
  read_album(saved_text(tab) else panic("nothing was saved"))
    else panic("what's saved can't be read")
}

// The page takes this for another tab's work. A tab that's asleep doesn't hear of it.
pub fn store_text(tab: BrowserTab, text: Str?, is_heard: Bool = true) {
  tab.store(:local, "album", text, is_heard: is_heard)
}

pub fn store_album(tab: BrowserTab, album: Album, is_heard: Bool = true) {
  store_text(tab, json.encode(album), is_heard: is_heard)
}

pub fn open_with(album: Album) -> BrowserTab {
  tab = open_tab("/")
  store_album(tab, album)
  tab
}

// This is spelled out, so that the tests would notice if the page changed a backup's form.
pub fn backup_of(album: Album) -> Text { "\{\"album\":{json.encode(album)}}" }

// This goes as far as the question, or the refusal. The album's dialog has to be showing.
pub fn open_backup(tab: BrowserTab, contents: [u8]) {
  tab.add_file("backup.json", "application/json", contents)
  tab.type(css("input[type=file]"), "backup.json")
}
