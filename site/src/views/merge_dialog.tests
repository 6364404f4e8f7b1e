import test_tabs { BrowserTab, css, open_tab, role }
import ../steps {
  cancel_refused, captioned, captioned_in, choose, give_name, harvest, listed_in_question, merge,
  open_backup, open_picture, question, saved_text, school, suggest, wedding,
}

with test_tabs

const merge_question = "Merge these two records? They'll be one person:"

fn confirm_newcomer(tab: BrowserTab, title: Str, number: Int, name: Str) {
  open_picture(tab, title)
  choose(tab, number)
  suggest(tab, name, "Joan Pryce")
  tab.click("Confirm {name}")
}

// The names and dates in each row that the search finds.
fn rows_like(tab: BrowserTab, words: Str) -> List<Text> {
  tab.click("People")
  tab.type("Search people", words)
  tab.texts(css("tbody td:nth-child(-n+3)")).chunks(3).map(cells => cells.join("|"))
}

test "two spellings become one person with one card, and one Undo parts them" {
  set_time_limit(120s)
  tab = open_tab("/")
  choose(tab, 6)
  tab.click("Suggest a name")
  tab.type("Name", "Nell Cobb")
  tab.type("Born", "1900")
  tab.click("Certain")
  suggest(tab, "Nell Cobb", "Joan Pryce")
  expect captioned(tab, 6) == "possibly Nell Cobb or Nellie Cobb or Rose Tanner"
  before = saved_text(tab)

  merge(tab, "Nell Cobb", "Nellie Cobb", ["Nellie Cobb", "Born 1901"])
  expect question(tab) == "{merge_question} Nellie Cobb (1901–1979) Other name: Nell Cobb"
  expect listed_in_question(tab).is_empty()
  tab.click("Yes, merge")
  expect tab.count(css("dialog")) == 0
  expect rows_like(tab, "nell") == ["Nellie Cobb Nell Cobb|1901|1979"]
  expect captioned_in(tab, school, 6) == "possibly Nellie Cobb or Rose Tanner"
  choose(tab, 6)
  expect tab.count(css(".candidate")) == 2
  expect tab.texts(css(".voice")) == [
    "Mary Cobb is fairly sure",
    "Joan Pryce is certain, offered as Nell Cobb",
    "Peter Hale is only guessing",
  ]

  tab.click("Undo")
  expect saved_text(tab) == before
}

test "a merge needs the other record, the main name and each disputed year to be chosen" {
  set_time_limit(120s)
  tab = open_tab("/")
  merge(tab, "Lily Marsh", "Lily Marsh", [])
  expect tab.texts(css(".problem")) == ["Pick the other record from the list."]
  tab.type("Is the same person as", "nel")
  tab.click("Nellie Cobb 1901–1979")
  for (lacking, choice) in [
    ("main name that stays", "Lily Marsh"),
    ("year of birth", "Born 1901"),
    ("year of death", "Died 1999"),
  ] {
    tab.click("Merge…")
    expect tab.texts(css(".problem")) == ["Choose the {lacking}."]
    tab.click(role(:radio, choice))
  }

  tab.click("Merge…")
  expect question(tab) == "{merge_question} Lily Marsh (1901–1999) Other name: Nellie Cobb"
  expect listed_in_question(tab).is_empty()
  tab.click("No")
  tab.type("Is the same person as", "George Reeve")
  expect tab.texts(css("legend")) == ["Which main name stays?"]
  expect not tab.is_checked(role(:radio, "Lily Marsh")) and saved_text(tab) is none
}

test "a merge waits until one of two figures in a picture is taken back" {
  set_time_limit(120s)
  tab = open_tab("/")
  confirm_newcomer(tab, harvest, 1, "Wally Pryce")
  give_name(tab, "Walter Pryce", "Wally Pryce")
  expect cancel_refused(tab).contains("try merging the two records")
  merge(tab, "Walter Pryce", "Wally Pryce", ["Walter Pryce"])
  expect cancel_refused(tab)
    == "They can't be merged, since one person would be confirmed twice in “{harvest}”, as nos. 1 and 4."

  open_picture(tab, harvest)
  choose(tab, 1)
  tab.click("Take back")
  merge(tab, "Walter Pryce", "Wally Pryce", ["Walter Pryce"])
  tab.click("Yes, merge")
  expect (captioned_in(tab, harvest, 1), captioned(tab, 4)) == ("unknown", "Walter Pryce")
  choose(tab, 1)
  expect tab.texts(css(".voice")) == ["Joan Pryce is fairly sure, offered as Wally Pryce"]
  expect tab.is_disabled("Confirm Walter Pryce")
}

test "a merge can't confirm a man at a wedding after his death, whichever name is kept" {
  set_time_limit(120s)
  tab = open_tab("/")
  confirm_newcomer(tab, wedding, 6, "Thomas Hale")
  before = saved_text(tab)
  for kept in ["Thomas Hale", "Tom Hale"] {
    merge(tab, "Thomas Hale", "Tom Hale", [kept])
    expect cancel_refused(tab)
      == "They can't be merged, since they'd be confirmed as no. 6 in “{wedding}” (1926), which may be from outside their lifetime (1899–1917)."
  }

  expect saved_text(tab) == before
}

const because = "Reason: Mary Cobb says that Nellie was the tallest girl, and always at the back"

fn expect_overruled(tab: BrowserTab) {
  expect rows_like(tab, "nell") == ["Nell Cobb Nellie Cobb|1901|1979"]
  expect (captioned_in(tab, school, 6), captioned(tab, 11)) == ("possibly Rose Tanner", "Nell Cobb")
  choose(tab, 11)
  offered = "Nell Cobb, offered as Nellie Cobb, from Alan Reeve"
  expect tab.texts(css(".rejections li"))
    == ["{offered} (a guess). {because} Confirmed in spite of this."]
  for button in ["Meeting sheet", "Copy as text"] { tab.click(button) }
  line = "No. 11 as {offered}. {because} — Confirmed in spite of this."
  expect tab.texts(css(".rejected li")) == [line] and (tab.copied() else "").lines().has(line)
}

test "a merge shows the rejection that it would overrule, which outlasts a reload and a backup" {
  set_time_limit(180s)
  tab = open_tab("/")
  confirm_newcomer(tab, school, 11, "Nell Cobb")
  before = saved_text(tab)
  for (kept, gone, note) in [
    ("Nellie Cobb", "Nell Cobb", ""),
    ("Nell Cobb", "Nellie Cobb", ", offered as Nellie Cobb"),
  ] {
    merge(tab, "Nell Cobb", "Nellie Cobb", [kept])
    expect question(tab)
      == "{merge_question} {kept} (1901–1979) Other name: {gone} This would confirm a name that was rejected:"
    expect listed_in_question(tab)
      == ["No. 11 in “{school}” as {kept}{note}, from Alan Reeve. {because}"]
    for button in ["No", "Cancel"] { tab.click(button) }
    expect saved_text(tab) == before
  }

  merge(tab, "Nellie Cobb", "Nell Cobb", ["Nell Cobb"])
  tab.click("Yes, merge")
  expect_overruled(tab)
  tab.reload()
  expect_overruled(tab)

  for button in ["Your album", "Download a backup"] { tab.click(button) }
  other = open_tab("/", browser: "laptop")
  other.click("Your album")
  open_backup(other, tab.downloads()[0].body)
  other.click("Replace")
  expect_overruled(other)
}
