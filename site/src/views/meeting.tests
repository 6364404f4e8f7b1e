import test_tabs { css, open_tab }
import ../steps { caption_rows, choose, reject }

with test_tabs

test "the sheet asks about every dispute, unconfirmed name and unknown figure" {
  tab = open_tab("/")
  tab.click("Meeting sheet")
  expect tab.texts(css(".meeting hgroup p")) == ["14 questions about 3 pictures"]
  expect tab.texts(css(".questions strong")) == [
    "Is Tom Hale no. 3 or no. 5?",
    "Is no. 6 Nellie Cobb or Rose Tanner?",
    "Could no. 10 be a relative of Doris Tanner, or is a date wrong?",
    "Can anyone confirm that no. 12 is George Reeve?",
    "Can anyone confirm that no. 14 is Lily Marsh?",
    "When was George Reeve born?",
    "Who are nos. 8, 10, 11, 15 and 16?",
    "Was the picture taken by 1917, or not until 1918 or later?",
    "Can anyone confirm that no. 3 is Martha Finch?",
    "Who are nos. 1, 6 and 7?",
    "Could no. 5 be a relative of Tom Hale, or is a date wrong?",
    "Can anyone confirm that no. 1 is Rose Tanner?",
    "Can anyone confirm that no. 4 is Josiah Wren?",
    "Who are nos. 3, 5, 6 and 11?",
  ]
}

test "a rejected name leaves the questions, and is listed with its source and reason" {
  tab = open_tab("/")
  choose(tab, 3)
  reject(tab, "Tom Hale", "Too short")
  tab.click("Meeting sheet")
  expect tab.is_visible("Can anyone confirm that no. 5 is Tom Hale?")
  expect tab.texts(css(".rejected li")) == [
    "No. 3 as Tom Hale, from Joan Pryce. Reason: Too short",
    "No. 11 as Nellie Cobb, from Alan Reeve. Reason: Mary Cobb says that Nellie was the tallest girl, and always at the back",
  ]
}

// This is README.md's example.
test "settling who Tom Hale is changes the school's caption and its questions" {
  tab = open_tab("/")
  expect tab.texts(css(".dispute h4"))[0] == "Tom Hale can't be both no. 3 and no. 5."
  choose(tab, 3)
  reject(tab, "Tom Hale", "He was much shorter")
  choose(tab, 5)
  tab.click("Confirm Tom Hale")
  expect caption_rows(tab)[0]
    == "Back row, left to right: (1) Josiah Wren; (2) Edith Finch; (3) unknown; (4) Ada Finch; (5) Tom Hale; (6) possibly Nellie Cobb or Rose Tanner; (7) Walter Pryce."

  tab.click("Meeting sheet")
  expect tab.texts(css(".sheet:first-of-type .questions strong")) == [
    "Is no. 6 Nellie Cobb or Rose Tanner?",
    "Could no. 10 be a relative of Doris Tanner, or is a date wrong?",
    "Can anyone confirm that no. 12 is George Reeve?",
    "Can anyone confirm that no. 14 is Lily Marsh?",
    "When was George Reeve born?",
    "Who are nos. 3, 8, 10, 11, 15 and 16?",
  ]

  expect tab.texts(css(".rejected li"))[0]
    == "No. 3 as Tom Hale, from Joan Pryce. Reason: He was much shorter"
}

test "the sheet is copied as text" {
  tab = open_tab("/")
  tab.click("Meeting sheet")
  tab.click("Copy as text")
  copied = tab.copied() else panic("nothing was copied")
  pictures = copied.split_text("\n\n\n").list()
  expect pictures.size == 3 and pictures[0].contains("\n\nAlready rejected\nNo. 11 as Nellie Cobb")
  expect pictures[1] == """
    Harvest at Glebe Farm, 1915–1923.
    Back row, left to right: (1) unknown; (2) possibly Tom Hale; (3) possibly Martha Finch; (4) Walter Pryce.
    Front row, left to right: (5) possibly Doris Tanner; (6) unknown; (7) unknown.

    Questions
    1. Was the picture taken by 1917, or not until 1918 or later?
       Tom Hale (died 1917) and Doris Tanner (born 1918) can't both be here.
       No. 2 as Tom Hale: Peter Hale is fairly sure.
       No. 5 as Doris Tanner: Alan Reeve is fairly sure.
    2. Can anyone confirm that no. 3 is Martha Finch?
       Joan Pryce is fairly sure.
    3. Who are nos. 1, 6 and 7?
    """
}

test "a box on the sheet opens its figure" {
  tab = open_tab("/")
  tab.click("Meeting sheet")
  tab.click("No. 9, Ada Finch")
  expect tab.texts(css(".picture h2")) == ["The Pryce wedding 1926"]
  expect tab.texts(css(".who h3")) == ["9 Ada Finch"]
}
