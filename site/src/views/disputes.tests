import test_tabs { css, open_tab }

with test_tabs

test "each dispute says what can't be so, and who is on each side" {
  tab = open_tab("/")
  expect tab.texts(css(".dispute h4")) == [
    "Tom Hale can't be both no. 3 and no. 5.",
    "No. 6 can't be both Nellie Cobb and Rose Tanner.",
    "No. 10 can't be Doris Tanner, who wasn't born until 1918.",
  ]
  expect tab.texts(css(".side")) == [
    "No. 3 as Tom Hale Joan Pryce is fairly sure",
    "No. 5 as Tom Hale Peter Hale is certain",
    "No. 6 as Nellie Cobb Mary Cobb is fairly sure",
    "No. 6 as Rose Tanner Peter Hale is only guessing",
    "No. 10 as Doris Tanner Alan Reeve is only guessing",
  ]

  tab.click("Open Harvest at Glebe Farm")
  expect tab.texts(css(".dispute h4"))
    == ["Tom Hale (died 1917) and Doris Tanner (born 1918) can't both be here."]
  tab.click("Open The infants' class")
  expect tab.is_visible("Nobody is boxed yet")
}

test "a thread joins the two figures that are said to be one person" {
  tab = open_tab("/")
  (from, to) =
    (tab.bounding_box("No. 3, possibly Tom Hale"), tab.bounding_box("No. 5, possibly Tom Hale"))
  thread = tab.bounding_box(css(".threads path"))
  expect (thread.x - (from.x + from.width / 2.0)).abs() < 5.0
  expect (thread.x + thread.width - (to.x + to.width / 2.0)).abs() < 5.0
}

test "a dispute stays after one side is confirmed, and says which" {
  tab = open_tab("/")
  tab.click("No. 5 as Tom Hale Peter Hale is certain")
  tab.click("Confirm Tom Hale")
  tab.click("Disputes")
  expect tab.texts(css(".side small"))[..2]
    == ["Joan Pryce is fairly sure", "Confirmed. Peter Hale is certain"]
}
