import test_tabs { BrowserTab, css, open_tab }
import ../steps { captioned, choose, listed_in_question, saved_text, suggest }

with test_tabs

const because = "Reason: Mary Cobb says that Nellie was the tallest girl, and always at the back"

const nellie_rejected =
  "No. 11 in “Ashby village school” as Nellie Cobb, from Alan Reeve. {because}"

const in_panel = "Nellie Cobb, from Alan Reeve (a guess). {because}"

fn pick_to_link(tab: BrowserTab, other: Str) {
  for button in ["Find in another picture", other, "Link them"] { tab.click(button) }
}

fn confirm_nellie_at_the_wedding(tab: BrowserTab) {
  tab.click("Open The Pryce wedding")
  choose(tab, 3)
  suggest(tab, "Nellie Cobb", "Joan Pryce")
  tab.click("Confirm Nellie Cobb")
  expect tab.count(css("dialog")) == 0 and captioned(tab, 3) == "Nellie Cobb"
}

fn expect_on_sheet(tab: BrowserTab, ending: Str) {
  lines = [11, 3].map(number => "No. {number} as Nellie Cobb, from Alan Reeve. {because}{ending}")
  tab.click("Meeting sheet")
  expect tab.texts(css(".rejected li")) == lines
  tab.click("Copy as text")
  copied = tab.copied() else panic("nothing was copied")
  expect copied.lines().filter(line => line.contains("Reason:")).map(line => "{line}") == lines
  tab.click("Pictures")
}

test "a link asks before it overrules a rejection, which is marked while the name is confirmed" {
  set_time_limit(120s)
  tab = open_tab("/")
  confirm_nellie_at_the_wedding(tab)
  unlinked = saved_text(tab)
  pick_to_link(tab, "No. 11 in Ashby village school")
  expect listed_in_question(tab) == [nellie_rejected]
  tab.click("No")
  expect saved_text(tab) == unlinked

  tab.click("Link them")
  tab.click("Yes, link them")
  expect tab.count(css("dialog")) == 0
  expect tab.texts(css(".rejections li")) == ["{in_panel} Confirmed in spite of this."]
  tab.click("See in Ashby village school")
  expect captioned(tab, 11) == "Nellie Cobb"
  expect tab.texts(css(".rejections li")) == ["{in_panel} Confirmed in spite of this."]
  expect_on_sheet(tab, " — Confirmed in spite of this.")

  choose(tab, 11)
  tab.click("Take back")
  expect tab.texts(css(".rejections li")) == [in_panel]
  expect_on_sheet(tab, "")
}

test "a rejected name can be suggested again unasked, but Confirm asks" {
  tab = open_tab("/")
  choose(tab, 11)
  suggest(tab, "Nellie Cobb", "Joan Pryce")
  expect tab.count(css("dialog")) == 0
  tab.click("Confirm Nellie Cobb")
  expect listed_in_question(tab) == [nellie_rejected]
  tab.click("No")
  expect captioned(tab, 11) == "possibly Nellie Cobb"

  tab.click("Confirm Nellie Cobb")
  tab.click("Yes, confirm")
  expect captioned(tab, 11) == "Nellie Cobb"
}

test "confirming another name for the figure asks nothing, and leaves the rejection unmarked" {
  tab = open_tab("/")
  choose(tab, 11)
  suggest(tab, "Rose Tanner", "Joan Pryce")
  tab.click("Confirm Rose Tanner")
  expect captioned(tab, 11) == "Rose Tanner" and tab.texts(css(".rejections li")) == [in_panel]
}

test "a further link asks again only if it gives the overruled name to another figure" {
  set_time_limit(120s)
  tab = open_tab("/")
  confirm_nellie_at_the_wedding(tab)
  tab.click("Open Ashby village school")
  choose(tab, 11)
  suggest(tab, "Nellie Cobb", "Joan Pryce")
  for button in ["Confirm Nellie Cobb", "Yes, confirm"] { tab.click(button) }
  pick_to_link(tab, "No. 3 in The Pryce wedding")
  expect tab.count(css("dialog")) == 0 and tab.count(css(".appearance")) == 1

  pick_to_link(tab, "No. 6 in Harvest at Glebe Farm")
  expect listed_in_question(tab) == [nellie_rejected]
}
