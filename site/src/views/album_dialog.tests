import json
import test_tabs { BrowserTab, css, open_tab }
import ../steps { captioned, choose, open_backup, reject, saved_text, store_text, suggest }

with test_tabs

test "a backup takes the names, links and rejections to another browser" {
  tab = open_tab("/")
  choose(tab, 3)
  reject(tab, "Tom Hale", "Too short")
  tab.click("Your album")
  tab.click("Download a backup")

  other = open_tab("/", browser: "laptop")
  other.click("Your album")
  open_backup(other, tab.downloads()[0].body)
  other.click("Replace")
  expect (captioned(other, 3), captioned(other, 7)) == ("unknown", "Walter Pryce")
  choose(other, 3)
  expect other.texts(css(".reason")) == ["Reason: Too short"]
}

test "a file that isn't a sound album is turned away" {
  tab = open_tab("/")
  tab.click("Your album")
  all_confirmed = backup_text(sample_album()).replace(`"open"`, `"confirmed"`)
  misspelled = backup_text(sample_album()).replace("verdict", "verdicz")
  for contents in ["Dear Joan", "\{}", `{"album":{}}`, all_confirmed[..], misspelled[..]] {
    open_backup(tab, contents.bytes)
    expect tab.texts(css(".problem"))
      == ["That file isn't a backup of an album, or it breaks an album's rules."]
  }
}

test "starting empty asks first, leaves each screen with a hint, and can be undone" {
  tab = open_tab("/")
  tab.click("start your own album")
  tab.click("Start empty")
  tab.click("Cancel")
  expect tab.count(css(".thumbnail")) == 4

  tab.click("Start empty")
  tab.click("Replace")
  expect tab.is_visible("The album is empty")
  tab.click("People")
  expect tab.is_visible("Nobody yet. People join this list as their names are suggested.")
  tab.click("Meeting sheet")
  expect tab.is_visible("Box some figures in a picture, and its sheet will appear here.")
  tab.click("Undo")
  expect tab.count(css(".sheet")) == 3
}

test "the question before a Replace names each thing that ends its Undo" {
  tab = open_tab("/")
  tab.click("Your album")
  tab.click("Start empty")
  question = tab.texts(css("dialog")).join(" ")
  tab.click("Replace")
  tab.reload()
  expect tab.is_disabled("Undo")
  for words in ["reload", "another tab", "100 more changes", "backup first"] {
    expect question.contains(words)
  }
}

fn open_with_next_id(next_id: Int) -> BrowserTab {
  var album = json.parse(json.encode(sample_album())).root().tree()
  _ = album.put("next_id", json.parse("{next_id}").root().tree())
  tab = open_tab("/")
  tab.click("Your album")
  open_backup(tab, "\{\"album\":{album.json()}}".bytes)
  tab.click("Replace")
  expect (saved_text(tab) else "").contains("\"next_id\":{next_id}")
  tab
}

fn expect_out_of_ids(tab: BrowserTab, saved: Text?) {
  expect tab.is_visible(
    "This album has run out of numbers for new records, so nothing can be added or unlinked."
  )
  expect saved_text(tab) == saved
}

test "a backup that has used up its ids refuses each change that needs one, in a sentence" {
  set_time_limit(180s)
  tab = open_with_next_id(9223372036854775807)
  saved = saved_text(tab)
  match each("suggestion", "box", "person", "picture", "unlink") {
    "suggestion" => {
      choose(tab, 8)
      suggest(tab, "Tom Hale", "Joan Pryce")
    }
    "box" => for button in ["Box figures", "add a box"] { tab.click(button) }
    "person" => {
      for button in ["People", "Add a person"] { tab.click(button) }
      tab.type("Name", "Bertie Lamb")
      tab.click("Save")
    }
    "picture" => {
      tab.click("Add a picture")
      for (field, text) in [("Title", "The fete"), ("Year taken", "1920")] { tab.type(field, text) }
      tab.click("Add picture")
    }
    else => {
      choose(tab, 9)
      tab.click("Unlink this figure")
    }
  }

  expect_out_of_ids(tab, saved)
}

test "the last id can be used, but not for half of a change" {
  set_time_limit(120s)
  tab = open_with_next_id(9223372036854775806)
  saved = saved_text(tab)
  choose(tab, 8)
  suggest(tab, "Bertie Lamb", "Joan Pryce")
  expect_out_of_ids(tab, saved)

  tab.click("People")
  tab.click("Add a person")
  tab.type("Name", "Bertie Lamb")
  tab.click("Save")
  tab.reload()
  tab.click("People")
  tab.click("Change Bertie Lamb")
  expect tab.value("Name") == "Bertie Lamb"
}

// The page made these two from the sample village, before there were other names.
const older_backup: Str = embed "../older/backup.json"
const older_sheet: Str = embed "../older/meeting.txt"

test "an older backup, or an older album in the browser, has the captions and sheet that it had" {
  tab = open_tab("/")
  for button in ["Your album", "Start empty", "Replace"] { tab.click(button) }
  if each(true, false) {
    tab.click("Your album")
    open_backup(tab, older_backup.bytes)
    tab.click("Replace")
  } else {
    store_text(tab, json.parse(older_backup).at("album").json())
    tab.reload()
  }

  for button in ["Meeting sheet", "Copy as text"] { tab.click(button) }
  expect tab.copied() == older_sheet.trim()
}

test "the sample is saved just as it was before there were other names" {
  expect backup_text(sample_album()) == older_backup.trim()
}
