import test_tabs { css, open_tab }
import ../steps { captioned, choose, listed_in_question, saved_text }

with test_tabs

test "a new picture is drawn as asked, shelved by its date, and opened for boxing" {
  tab = open_tab("/")
  tab.click("Add a picture")
  tab.click("Add picture")
  expect tab.texts(css(".problem")) == ["Give the picture a title."]

  tab.type("Title", "The Cobb wedding")
  tab.type("Year taken", "1920")
  tab.type("Setting", "At the church door")
  tab.type("Rows, from the back", "3, 40")
  tab.click("Add picture")
  expect tab.texts(css(".problem")) == ["Give up to 4 rows of 1 to 12 people, such as 7, 6, 5."]

  tab.type("Rows, from the back", "3, 4")
  tab.click("Add picture")
  expect tab.texts(css(".picture h2")) == ["The Cobb wedding 1920"]
  expect tab.texts(css(".thumbnail strong"))[2] == "The Cobb wedding"
  expect tab.count(css(".board .sitter")) == 7 and tab.is_visible("Done boxing")
}

test "narrowing a date lets a name be confirmed, and then it can't be widened" {
  tab = open_tab("/")
  tab.click("Open Harvest at Glebe Farm")
  tab.click("Title and date")
  tab.type("Or as late as", "1917")
  tab.click("Save")
  expect tab.texts(css(".dispute h4"))
    == ["No. 5 can't be Doris Tanner, who wasn't born until 1918."]
  choose(tab, 2)
  tab.click("Confirm Tom Hale")

  tab.click("Title and date")
  tab.type("Or as late as", "1918")
  tab.click("Save")
  expect tab.texts(css(".problem")) == [
    "Tom Hale is confirmed in “Harvest at Glebe Farm”, which could then fall outside their lifetime. Take back that confirmation first.",
  ]

  tab.click("Cancel")
  expect tab.texts(css(".picture h2")) == ["Harvest at Glebe Farm 1915–1917"]
}

test "a picture can be removed and brought back, unless it holds a rejection" {
  tab = open_tab("/")
  tab.click("Title and date")
  tab.click("Remove picture")
  expect tab.texts(css(".problem"))
    == ["It can't be removed, since its rejected suggestions have to stay on record."]
  tab.click("Cancel")

  tab.click("Open The Pryce wedding")
  tab.click("Title and date")
  tab.click("Remove picture")
  tab.click("Yes, remove")
  expect tab.count(css("dialog")) == 0 and tab.count(css(".thumbnail")) == 3
  expect captioned(tab, 7) == "unknown"
  tab.click("Undo")
  tab.click("Open Ashby village school")
  expect captioned(tab, 7) == "Walter Pryce"
}

test "the first picture stays open when a new date moves it along the shelf" {
  tab = open_tab("/")
  tab.click("Title and date")
  tab.type("Year taken", "1916")
  tab.click("Save")
  expect tab.texts(css(".picture h2")) == ["Ashby village school 1916"]
  expect tab.texts(css(".thumbnail strong"))[1] == "Ashby village school"
}

test "removing a picture first lists the names that other pictures would lose" {
  tab = open_tab("/")
  for button in ["Open The Pryce wedding", "Title and date", "Remove picture"] { tab.click(button) }
  expect listed_in_question(tab) == [
    "No. 4 in “Ashby village school” as Ada Finch",
    "No. 7 in “Ashby village school” as Walter Pryce",
    "No. 4 in “Harvest at Glebe Farm” as Walter Pryce",
  ]

  tab.click("No")
  expect tab.count(css(".thumbnail")) == 4 and saved_text(tab) is none

  tab.click("Remove picture")
  tab.click("Yes, remove")
  expect tab.is_visible("The picture went with its boxes and suggestions. Undo brings it all back.")
  expect [2, 4, 7, 9].map(number => captioned(tab, number))
    == ["Edith Finch", "unknown", "unknown", "Sidney Cobb"]
  tab.click("Open Harvest at Glebe Farm")
  expect captioned(tab, 4) == "unknown"
}

test "typing clears the reason why a picture can't be removed, and Save then gives its own" {
  tab = open_tab("/")
  for button in ["Title and date", "Remove picture"] { tab.click(button) }
  expect tab.texts(css(".problem"))
    == ["It can't be removed, since its rejected suggestions have to stay on record."]
  tab.type("Title", "Ashby")
  expect tab.count(css(".problem")) == 0
  tab.type("Title", "")
  tab.click("Save")
  expect tab.texts(css(".problem")) == ["Give the picture a title."]
}

test "a no to removing a picture leaves the form's problem showing" {
  tab = open_tab("/")
  for button in ["Open The Pryce wedding", "Title and date"] { tab.click(button) }
  tab.type("Title", "")
  for button in ["Save", "Remove picture", "No"] { tab.click(button) }
  expect tab.texts(css(".problem")) == ["Give the picture a title."]
}
