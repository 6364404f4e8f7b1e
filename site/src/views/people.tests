import test_tabs { BrowserTab, css, open_tab }
import ../steps { captioned, choose, suggest }

with test_tabs

fn open_people() -> BrowserTab {
  tab = open_tab("/")
  tab.click("People")
  tab
}

test "a person's row has their dates, and each figure that's said to be them" {
  tab = open_people()
  expect tab.texts(css("tbody strong"))[..3] == ["Josiah Wren", "Martha Finch", "Tom Hale"]
  tab.type("Search people", "tom")
  expect tab.texts(css("tbody td"))[..3] == ["Tom Hale", "1899", "1917"]
  expect tab.count(css(".faces button")) == 4
  tab.click("No. 5 in The Pryce wedding, in dispute")
  expect tab.texts(css(".who p")) == ["Back row, 5th from the left"]
}

test "a lifeline has a dot past its end only for a picture that was taken after the death" {
  tab = open_people()
  tab.type("Search people", "tom")
  (line, lived) = (tab.bounding_box(css(".lifeline")), tab.bounding_box(css(".lived")))
  harvest = tab.bounding_box(css(".dot:nth-last-child(2)"))
  wedding = tab.bounding_box(css(".dot:last-child"))

  // The line runs for 150 years from 1860.
  years = [
    lived.x,
    lived.x + lived.width,
    harvest.x + harvest.width / 2.0,
    wedding.x + wedding.width / 2.0,
  ].map(x => 1860.0 + (x - line.x) * 150.0 / line.width)

  expect years[0].round() == 1899.0 and years[1].round() == 1918.0
  expect years[2].floor() == 1916.0 and years[3].floor() == 1926.0
}

test "correcting a date ends a dispute, but can't strand a confirmed name" {
  tab = open_people()
  tab.click("Change Walter Pryce")
  tab.type("Died", "1925")
  tab.click("Save")
  expect tab.has_text(css(".problem"), "Walter Pryce is confirmed in “The Pryce wedding”")
  tab.click("Remove person")
  expect tab.texts(css(".problem")) == ["Someone whose name has been suggested can't be removed."]
  tab.click("Cancel")

  tab.click("Change Doris Tanner")
  expect (tab.value("Born"), tab.value("Died")) == ("1918", "2009")
  tab.type("Born", "1903")
  tab.click("Save")
  tab.click("Pictures")
  expect captioned(tab, 10) == "possibly Doris Tanner" and tab.count(css(".dispute")) == 2
}

test "namesakes are told apart by their dates, and have to be picked from the list" {
  tab = open_people()
  tab.click("Add a person")
  tab.type("Name", "Tom Hale")
  tab.type("Born", "1904")
  tab.click("Save")
  tab.click("Pictures")
  choose(tab, 8)
  suggest(tab, "Tom Hale", "Alan Reeve")
  expect tab.is_visible("Several people have that name. Pick one from the list.")

  tab.type("Name", "Tom")
  tab.click("Tom Hale born 1904, aged 8")
  tab.click("Record suggestion")
  expect captioned(tab, 8) == "possibly Tom Hale (born 1904)"
  expect captioned(tab, 5) == "possibly Tom Hale (1899–1917)"
}

test "someone who was added by mistake can be removed" {
  tab = open_people()
  tab.click("Add a person")
  tab.type("Name", "Nobody")
  tab.click("Save")
  tab.type("Search people", "nob")
  tab.click("Change Nobody")
  tab.click("Remove person")
  expect tab.count(css("tbody strong")) == 0
}

test "correcting a misspelled name doesn't put one person in a picture twice" {
  tab = open_tab("/")
  choose(tab, 8)
  suggest(tab, "Sydney Cobb", "Alan Reeve")
  tab.click("Confirm Sydney Cobb")
  tab.click("People")
  tab.click("Change Sydney Cobb")
  tab.type("Name", "Sidney Cobb")
  tab.click("Save")
  expect tab.texts(css("tbody strong")).count(name => name == "Sidney Cobb") == 1
  expect tab.has_text(css(".problem"), "Sidney Cobb (1902–1968) is already in the album")
}

test "a row's two buttons don't overlap on a phone" {
  tab = open_people()
  tab.resize(390, 800)
  merge = tab.bounding_box("Merge Josiah Wren with another record")
  expect merge.x + merge.width <= tab.bounding_box("Change Josiah Wren").x
}
