import test_tabs { BrowserTab, css, open_tab }
import ../steps { captioned, choose, harvest, listed_in_question, reject, school, suggest, wedding }

with test_tabs

fn compare(tab: BrowserTab, number: Int, other: Str) {
  choose(tab, number)
  tab.click("Find in another picture")
  tab.click(other)
}

test "a link carries a confirmed name to another picture, until it's cut" {
  tab = open_tab("/")
  compare(tab, 13, "No. 6 in The Pryce wedding")
  tab.click("Link them")
  tab.click("See in The Pryce wedding")
  expect tab.texts(css(".who > *")) == ["6 Harold Finch", "Back row, 6th from the left"]
  expect captioned(tab, 6) == "Harold Finch"

  tab.click("Unlink this figure")
  expect captioned(tab, 6) == "unknown"
  tab.click("Open Ashby village school")
  expect captioned(tab, 13) == "Harold Finch"
}

test "a figure shows its other pictures from the oldest" {
  tab = open_tab("/")
  choose(tab, 7)
  expect tab.texts(css(".appearance")) == ["1915–1923", "1926"]
}

test "a link that would break a rule can't be made, and the page says why" {
  tab = open_tab("/")
  compare(tab, 13, "No. 2 in The Pryce wedding")
  expect tab.is_visible("That would put one person twice in “Ashby village school”.")
  expect tab.is_disabled("Link them")
  tab.click("No. 10 in The Pryce wedding")
  expect tab.is_visible("That figure is already confirmed as Martha Finch.")
  tab.click("Cancel")

  choose(tab, 5)
  tab.click("Confirm Tom Hale")
  compare(tab, 5, "No. 5 in The Pryce wedding")
  expect tab.is_visible("Tom Hale died in 1917, before “The Pryce wedding” was taken (1926).")
  expect tab.is_disabled("Link them")
}

test "the faces are under each picture's title and date, and a better pick clears the problem" {
  tab = open_tab("/")
  compare(tab, 8, "No. 4 in Harvest at Glebe Farm")
  expect tab.texts(css(".choices h3"))
    == ["Harvest at Glebe Farm, 1915–1923", "The Pryce wedding, 1926"]
  expect [harvest, wedding].map(title => tab.count(css(".choice[aria-label$='{title}']")))
    == [7, 11]
  expect tab.texts(css(".problem")) == ["That would put one person twice in “{school}”."]
  tab.click("No. 10 in The Pryce wedding")
  expect tab.count(css(".problem")) == 0 and tab.is_enabled("Link them")
}

test "linking two unconfirmed figures can turn up a new dispute" {
  tab = open_tab("/")
  compare(tab, 3, "No. 5 in The Pryce wedding")
  tab.click("Link them")
  expect tab.is_disabled("Confirm Tom Hale") and captioned(tab, 3) == "unknown"
  tab.click("Disputes")
  expect tab.texts(css(".dispute h4")).last()
    == "No. 3 can't be Tom Hale if its links are right. Tom Hale died in 1917, before “The Pryce wedding” was taken (1926)."
}

test "figures that are already linked can't be linked again" {
  tab = open_tab("/")
  compare(tab, 4, "No. 9 in The Pryce wedding")
  expect tab.is_visible("These two are already linked.") and tab.is_disabled("Link them")
}

// What the captions call the groom, the school's no. 7 and the harvest's no. 4.
fn walters(tab: BrowserTab) -> List<Text> {
  [("The Pryce wedding", 8), ("Ashby village school", 7), ("Harvest at Glebe Farm", 4)].map(
    ((picture, number)) => {
      tab.click("Open {picture}")
      captioned(tab, number)
    }
  )
}

fn choose_groom(tab: BrowserTab) {
  tab.click("Open The Pryce wedding")
  choose(tab, 8)
}

const walters_lost: List<Text> = [
  "No. 7 in “Ashby village school” as Walter Pryce",
  "No. 4 in “Harvest at Glebe Farm” as Walter Pryce",
]

test "unlinking the groom asks first, since two other pictures would lose his name" {
  tab = open_tab("/")
  choose_groom(tab)
  tab.click("Unlink this figure")
  expect listed_in_question(tab) == walters_lost
  tab.click("No")
  expect walters(tab) == ["Walter Pryce", "Walter Pryce", "Walter Pryce"]
  expect tab.is_disabled("Undo")

  choose_groom(tab)
  tab.click("Unlink this figure")
  tab.click("Yes, unlink")
  expect walters(tab) == ["Walter Pryce", "unknown", "unknown"]
}

test "removing the groom's box asks first, by its button or by the key" {
  tab = open_tab("/")
  choose_groom(tab)
  tab.click("Remove box")
  expect listed_in_question(tab) == walters_lost
  tab.click("No")
  expect tab.texts(css(".who h3")) == ["8 Walter Pryce"] and tab.is_disabled("Undo")

  tab.press("delete")
  expect listed_in_question(tab) == walters_lost
  tab.click("Yes, remove")
  expect tab.is_visible("The box went with 1 suggestion. Undo brings it all back.")
  expect walters(tab) == ["Ada Finch", "unknown", "unknown"]
}

test "unlinking a figure that only borrows its name asks nothing" {
  tab = open_tab("/")
  choose(tab, 7)
  tab.click("Unlink this figure")
  expect tab.count(css("dialog")) == 0
  expect walters(tab) == ["Walter Pryce", "unknown", "Walter Pryce"]
}

test "a removal that would be refused isn't asked about" {
  tab = open_tab("/")
  choose_groom(tab)
  tab.click("Suggest a name")
  suggest(tab, "Harold Finch", "Alan Reeve")
  reject(tab, "Harold Finch", "He was an usher")
  for button in each("Remove box", "Title and date|Remove picture").split('|') { tab.click(button) }
  expect tab.count(css(".confirm")) == 0
  expect tab.is_visible(
    "It can't be removed, since its rejected suggestions have to stay on record."
  )
}
