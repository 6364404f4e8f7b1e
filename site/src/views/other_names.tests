import test_tabs { BrowserTab, css, open_tab }
import ../steps {
  cancel_refused, captioned, captioned_in, choose, give_name, harvest, listed_in_question,
  open_picture, reject, school, suggest, wedding,
}

with test_tabs

test "other names are added, corrected and removed, each time as one step" {
  tab = open_tab("/")
  give_name(tab, "Ada Finch", " Ada  Price", since: "1925")
  give_name(tab, "Ada Finch", "Addie")
  expect tab.texts(css(".other-name")) == ["Ada Price, from 1925", "Addie"]

  tab.click("Change Ada Finch")
  tab.type("Other name 1", "Ada Pryce")
  tab.type("Year of other name 1", "1926")
  tab.click("Add another name")
  expect tab.is_focused("Other name 3")
  tab.click("Save")
  expect tab.texts(css(".other-name")) == ["Ada Pryce, from 1926", "Addie"]

  for button in ["Change Ada Finch", "Remove other name 1"] { tab.click(button) }
  expect (tab.value("Other name 1"), tab.value("Year of other name 1")) == ("Addie", "")
  tab.click("Save")
  expect tab.texts(css(".other-name")) == ["Addie"]
  tab.click("Undo")
  expect tab.texts(css(".other-name")) == ["Ada Pryce, from 1926", "Addie"]
}

test "a name's year has to be its own and within the lifetime, and the search finds the name" {
  set_time_limit(120s)
  tab = open_tab("/")
  give_name(tab, "Ada Finch", "Ada Pryce", since: "1926")
  for (name, since, why) in [
    (
      "Ada Marsh",
      "1992",
      "The name Ada Marsh can't be from 1992, which is outside their lifetime (1903–1991).",
    ),
    ("Ada Marsh", "1926", "One person can't have two names from 1926."),
    ("Ada Marsh", "50", "Write a year with four digits, such as 1912."),
    ("ada finch", "", "One person can't have the name ada finch twice."),
    (" ", "1950", "Give the name that goes with each year."),
  ] {
    give_name(tab, "Ada Finch", name, since: since)
    expect cancel_refused(tab) == why
  }

  give_name(tab, "Ada Finch", "Ada Marsh", since: "1950")
  tab.type("Search people", "marsh")
  expect tab.texts(css("tbody strong")) == ["Ada Finch", "Lily Marsh"]

  tab.click("Change Ada Finch")
  tab.type("Died", "1949")
  tab.click("Save")
  expect cancel_refused(tab)
    == "The name Ada Marsh can't be from 1950, which is outside their lifetime (1903–1949)."
}

test "a shared name's refusal mentions merging just if both people are in the album" {
  tab = open_tab("/")
  give_name(tab, "Martha Finch", "Mattie")
  known = "Martha Finch (1876–1950) is already in the album, with the other name Mattie."
  otherwise = "If not, give a year or a fuller name that tells them apart."
  give_name(tab, "George Reeve", "Mattie")
  expect cancel_refused(tab)
    == "{known} If they're one person, try merging the two records. {otherwise}"

  tab.click("Add a person")
  tab.type("Name", "Mattie")
  tab.click("Save")
  expect cancel_refused(tab)
    == "{known} If that's who this is, suggest that name instead. {otherwise}"
}

test "each caption gives Ada the name that she had then, on the sheet too" {
  set_time_limit(120s)
  tab = open_tab("/")
  give_name(tab, "Ada Finch", "Ada Pryce", since: "1926")
  expect captioned_in(tab, wedding, 9) == "Ada Pryce (formerly Ada Finch)"
  expect captioned_in(tab, school, 4) == "Ada Finch (later Ada Pryce)"

  give_name(tab, "Ada Finch", "Ada Marsh", since: "1950")
  bride = "Ada Pryce (formerly Ada Finch, later Ada Marsh)"
  expect captioned_in(tab, wedding, 9) == bride
  expect captioned_in(tab, school, 4) == "Ada Finch (later Ada Pryce, then Ada Marsh)"
  for button in ["Meeting sheet", "Copy as text"] { tab.click(button) }
  expect (tab.copied() else "").contains("(9) {bride};")
}

fn add_martha_reeve(tab: BrowserTab, born: Str) {
  for button in ["People", "Add a person"] { tab.click(button) }
  tab.type("Name", "Martha Reeve")
  tab.type("Born", born)
  tab.click("Save")
}

test "a namesake of Martha's married name adds her dates only where that name is used" {
  set_time_limit(120s)
  tab = open_tab("/")
  give_name(tab, "Martha Finch", "Mattie")
  give_name(tab, "Martha Finch", "Martha Reeve", since: "1920")
  expect captioned_in(tab, harvest, 3) == "possibly Martha Finch (later Martha Reeve)"
  expect captioned_in(tab, wedding, 10) == "Martha Reeve (formerly Martha Finch)"

  add_martha_reeve(tab, "")
  expect cancel_refused(tab).starts_with("Martha Finch (1876–1950) is already in the album")
  add_martha_reeve(tab, "1930")
  expect captioned_in(tab, harvest, 3) == "possibly Martha Finch (later Martha Reeve)"
  expect captioned_in(tab, wedding, 10) == "Martha Reeve (1876–1950, formerly Martha Finch)"

  choose(tab, 3)
  suggest(tab, "Martha Reeve", "Mary Cobb")
  expect tab.is_visible("Several people have that name. Pick one from the list.")
  tab.type("Name", "Martha Ree")
  expect tab.texts(css("[role=option]"))
    == ["Martha Reeve Martha Finch, 1876–1950, aged 50", "Martha Reeve born 1930"]
  tab.click("Martha Reeve Martha Finch, 1876–1950, aged 50")
  tab.click("Record suggestion")
  expect tab.texts(css(".candidate h4")) == ["Martha Finch 1876–1950, aged 50"]
  expect tab.texts(css(".voice")) == ["Mary Cobb is fairly sure, offered as Martha Reeve"]
}

test "a suggestion under an other name is that person's, and keeps the name once it's removed" {
  set_time_limit(120s)
  tab = open_tab("/")
  give_name(tab, "Ada Finch", "Ada Pryce", since: "1926")
  open_picture(tab, wedding)
  choose(tab, 11)
  tab.type("Name", "ada pryce")
  expect tab.texts(css(".hint")) == ["Ada Finch, 1903–1991, aged 23"]
  suggest(tab, "ada pryce", "Mary Cobb")
  card: List<Text> = [
    "Ada Finch 1903–1991, aged 23",
    "Mary Cobb is fairly sure, offered as Ada Pryce",
  ]
  expect tab.texts(css(".candidate :is(h4, .voice)")) == card
  expect tab.is_disabled("Confirm Ada Finch") and captioned(tab, 11) == "unknown"

  for button in ["People", "Change Ada Finch", "Remove other name 1", "Save"] { tab.click(button) }
  expect tab.count(css("tbody strong")) == 13
  open_picture(tab, wedding)
  choose(tab, 11)
  expect tab.texts(css(".candidate :is(h4, .voice)")) == card
}

fn rename(tab: BrowserTab, person: Str, name: Str) {
  for button in ["People", "Change {person}"] { tab.click(button) }
  tab.type("Name", name)
  if tab.is_visible("Remove other name 1") { tab.click("Remove other name 1") }
  tab.click("Save")
}

test "a rejection says what it was offered as, unless that's now the main name" {
  set_time_limit(120s)
  tab = open_tab("/")
  give_name(tab, "Lily Marsh", "Lil")
  open_picture(tab, school)
  choose(tab, 15)
  suggest(tab, "Lil", "Joan Pryce")
  reject(tab, "Lily Marsh", "Too old")
  offered = "Lily Marsh, offered as Lil, from Joan Pryce"
  expect tab.texts(css(".rejections li")) == ["{offered} (fairly sure). Reason: Too old"]
  tab.click("Suggest a name")
  suggest(tab, "Lily Marsh", "Peter Hale")
  tab.click("Confirm Lily Marsh")
  expect listed_in_question(tab) == ["No. 15 in “{school}” as {offered}. Reason: Too old"]
  for button in ["No", "Meeting sheet"] { tab.click(button) }
  expect tab.texts(css(".rejected li"))[1] == "No. 15 as {offered}. Reason: Too old"

  for (from, to, words) in [
    ("Lily Marsh", "LIL", "LIL"),
    ("LIL", "Lilian", "Lilian, offered as Lil"),
  ] {
    rename(tab, from, to)
    tab.click("Meeting sheet")
    expect tab.texts(css(".rejected li"))[1]
      == "No. 15 as {words}, from Joan Pryce. Reason: Too old"
  }

  // One that was made under the main name follows each correction.
  open_picture(tab, school)
  choose(tab, 15)
  expect tab.texts(css(".voice")) == ["Peter Hale is fairly sure"]
}
