import test_tabs { BrowserTab, css, open_tab }
import ../steps { captioned, choose }

with test_tabs

fn compare(tab: BrowserTab, number: Int, other: Str) {
  choose(tab, number)
  tab.click("Find in another picture")
  tab.click(other)
}

test "a link carries a confirmed name to another picture, until it's cut" {
  tab = open_tab("/")
  compare(tab, 13, "No. 6 in The Pryce wedding")
  tab.click("Link them")
  tab.click("See in The Pryce wedding")
  expect tab.texts(css(".who > *")) == ["6 Harold Finch", "Back row, 6th from the left"]
  expect captioned(tab, 6) == "Harold Finch"

  tab.click("Unlink this figure")
  expect captioned(tab, 6) == "unknown"
  tab.click("Open Ashby village school")
  expect captioned(tab, 13) == "Harold Finch"
}

test "a figure shows its other pictures from the oldest" {
  tab = open_tab("/")
  choose(tab, 7)
  expect tab.texts(css(".appearance")) == ["1915–1923", "1926"]
}

test "a link that would break a rule can't be made, and the page says why" {
  tab = open_tab("/")
  compare(tab, 13, "No. 2 in The Pryce wedding")
  expect tab.is_visible("That would put one person twice in “Ashby village school”.")
  expect tab.is_disabled("Link them")
  tab.click("No. 10 in The Pryce wedding")
  expect tab.is_visible("That figure is already confirmed as Martha Finch.")
  tab.click("Cancel")

  choose(tab, 5)
  tab.click("Confirm Tom Hale")
  compare(tab, 5, "No. 5 in The Pryce wedding")
  expect tab.is_visible("Tom Hale died in 1917, before “The Pryce wedding” was taken (1926).")
  expect tab.is_disabled("Link them")
}

test "linking two unconfirmed figures can turn up a new dispute" {
  tab = open_tab("/")
  compare(tab, 3, "No. 5 in The Pryce wedding")
  tab.click("Link them")
  expect tab.is_disabled("Confirm Tom Hale") and captioned(tab, 3) == "unknown"
  tab.click("Disputes")
  expect tab.texts(css(".dispute h4")).last()
    == "No. 3 can't be Tom Hale if its links are right. Tom Hale died in 1917, before “The Pryce wedding” was taken (1926)."
}

test "figures that are already linked can't be linked again" {
  tab = open_tab("/")
  compare(tab, 4, "No. 9 in The Pryce wedding")
  expect tab.is_visible("These two are already linked.") and tab.is_disabled("Link them")
}
