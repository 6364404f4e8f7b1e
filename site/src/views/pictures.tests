import test_tabs { css, open_tab }
import ../steps { caption_rows, standings }

with test_tabs

test "the first visit shows the school picture, boxed and captioned" {
  tab = open_tab("/")
  expect tab.count(css(".board .sitter")) == 18
  expect tab.count(css(".board .box")) == 16
  expect standings(tab) == ["6 confirmed", "2 suggested", "4 in dispute", "4 unknown"]
  expect tab.texts(css(".box[data-standing=disputed]")) == ["3", "5", "6", "10"]
  expect caption_rows(tab) == [
    "Back row, left to right: (1) Josiah Wren; (2) Edith Finch; (3) possibly Tom Hale; (4) Ada Finch; (5) possibly Tom Hale; (6) possibly Nellie Cobb or Rose Tanner; (7) Walter Pryce.",
    "Middle row, left to right: (8) unknown; (9) Sidney Cobb; (10) unknown; (11) unknown; (12) possibly George Reeve; (13) Harold Finch.",
    "Front row, left to right: (14) possibly Lily Marsh; (15) unknown; (16) unknown.",
  ]
}

test "the shelf has the pictures from the oldest, and opens them" {
  tab = open_tab("/")
  expect tab.texts(css(".progress")) == [
    "1912 · 6 of 16 named",
    "1915–1923 · 1 of 7 named",
    "1926 · 5 of 11 named",
    "1933–1935 · no boxes yet",
  ]

  expect tab.texts(css(".flag")) == ["3 disputes", "1 dispute", "1 dispute"]

  tab.click("Open Harvest at Glebe Farm")
  expect tab.texts(css(".picture h2")) == ["Harvest at Glebe Farm 1915–1923"]
  expect standings(tab) == ["1 confirmed", "1 suggested", "2 in dispute", "3 unknown"]
}

test "the caption is copied with its title and date" {
  tab = open_tab("/")
  tab.click("Open Harvest at Glebe Farm")
  tab.click("Copy caption")
  expect tab.copied() == """
    Harvest at Glebe Farm, 1915–1923.
    Back row, left to right: (1) unknown; (2) possibly Tom Hale; (3) possibly Martha Finch; (4) Walter Pryce.
    Front row, left to right: (5) possibly Doris Tanner; (6) unknown; (7) unknown.
    """
}
