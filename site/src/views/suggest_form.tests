import test_tabs { css, open_tab }
import ../steps { captioned, choose, store_text, suggest }

with test_tabs

test "a new person is recorded with their dates, their source and how surely" {
  tab = open_tab("/")
  choose(tab, 8)
  tab.type("Name", "  Bertie   Lamb ")
  tab.type("Born", "1904")
  tab.type("Who says so?", "mary cobb")
  tab.click("Certain")
  tab.type("Anything else they said", "The baker's boy")
  tab.click("Record suggestion")
  expect captioned(tab, 8) == "possibly Bertie Lamb"
  expect tab.texts(css(".candidate h4")) == ["Bertie Lamb born 1904, aged 8"]
  expect tab.texts(css(".voice")) == ["Mary Cobb is certain The baker's boy"]

  choose(tab, 15)
  expect (tab.value("Name"), tab.value("Who says so?")) == ("", "Mary Cobb")
}

test "a name that's typed in full is the person who is already in the album" {
  tab = open_tab("/")
  choose(tab, 8)
  suggest(tab, "tom hale", "Alan Reeve")
  tab.click("Disputes")
  expect tab.texts(css(".dispute h4"))[0] == "Tom Hale can be only one of no. 3, no. 5 and no. 8."
}

test "a person can be picked from the list, and then typed over" {
  tab = open_tab("/")
  choose(tab, 11)
  tab.type("Name", "tan")
  expect tab.texts(css("[role=option]"))
    == ["Doris Tanner 1918–2009", "Rose Tanner born 1902, aged 10"]
  tab.click("Rose Tanner born 1902, aged 10")
  expect tab.value("Name") == "Rose Tanner"
  suggest(tab, "Rosa Tanner", "Alan Reeve")
  expect captioned(tab, 11) == "possibly Rosa Tanner"
}

test "a form that's half filled says what it lacks, and records nothing" {
  tab = open_tab("/")
  choose(tab, 8)
  suggest(tab, " ", "Alan Reeve")
  expect tab.is_visible("Type the name that was offered.")
  suggest(tab, "Bertie Lamb", "")
  expect tab.is_visible("Say who offered the name, or where it's written.")
  tab.type("Born", "04")
  suggest(tab, "Bertie Lamb", "Alan Reeve")
  expect tab.is_visible("Write a year with four digits, such as 1912.")

  choose(tab, 15)
  expect tab.value("Name") == "" and tab.is_disabled("Undo")
}

test "a second source joins the first under one name" {
  tab = open_tab("/")
  choose(tab, 14)
  tab.click("Suggest a name")
  expect tab.is_focused("Name")
  suggest(tab, "Lily Marsh", "Joan Pryce")
  expect tab.count(css(".candidate")) == 1
  expect tab.texts(css(".voice")) == ["Mary Cobb is only guessing", "Joan Pryce is fairly sure"]
}

test "a phone's curly apostrophe doesn't let one person be confirmed twice" {
  tab = open_tab("/")
  choose(tab, 8)
  suggest(tab, "Pat O'Hara", "Alan Reeve")
  tab.click("Confirm Pat O'Hara")
  choose(tab, 15)
  suggest(tab, "Pat O’Hara", "Joan Pryce")
  expect tab.texts(css(".doubt"))
    == ["Pat O'Hara is already confirmed as another figure in “Ashby village school”."]
}

test "a half-filled suggestion is kept for its figure until it's cancelled" {
  set_time_limit(120s)
  tab = open_tab("/")
  choose(tab, 8)
  for (field, text) in [("Name", "Sid Cobb"), ("Born", "1903"), ("Who says so?", "Joan Pryce")] {
    tab.type(field, text)
  }

  tab.click("A guess")
  tab.type("Anything else they said", "He had the forge")
  choose(tab, 15)
  expect (tab.value("Name"), tab.value("Anything else they said")) == ("", "")
  tab.click("People")
  expect tab.is_visible("Sidney Cobb") and not tab.is_visible("Sid Cobb")

  tab.click("Pictures")
  choose(tab, 8)
  expect tab.value("Name") == "Sid Cobb"
  expect ["Born", "Who says so?", "Anything else they said"].map(field => tab.value(field))
    == ["1903", "Joan Pryce", "He had the forge"]
  expect tab.texts(css("form [aria-pressed=true]")) == ["A guess"]

  tab.click("Cancel")
  tab.click("Suggest a name")
  expect (tab.value("Name"), tab.value("Anything else they said")) == ("", "")
}

test "a suggestion that's refused is reported in a toast, and not in its form" {
  tab = open_tab("/")
  store_text(tab, "[1]")
  choose(tab, 8)
  suggest(tab, "Bertie Lamb", "Joan Pryce")
  expect tab.has_text(css(".toast"), "That would overwrite the damaged album.")
  expect tab.count(css(".problem")) == 0 and tab.value("Name") == "Bertie Lamb"
}
