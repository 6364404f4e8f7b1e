// A tab mustn't save over work that it hasn't shown.
import test_tabs { css, open_tab }
import ./steps { captioned, choose, suggest }

with test_tabs

test "correcting a name doesn't erase a date that another tab has added" {
  (first, second) = (open_tab("/"), open_tab("/"))
  for tab in [first, second] {
    tab.click("People")
    tab.click("Change Rose Tanner")
  }

  second.type("Died", "1920")
  second.click("Save")
  first.type("Name", "Rosa Tanner")
  first.click("Save")
  second.type("Search people", "ros")
  expect second.texts(css("tbody td"))[2] == "1920"
}

// What another tab saves once it has a name for no. 8.
fn others_work() -> Text {
  other = open_tab("/", browser: "other")
  choose(other, 8)
  suggest(other, "Bertie Lamb", "Alan Reeve")
  other.stored(:local, "album") else panic("nothing was saved")
}

test "a tab that was asleep doesn't remove a box that has been named meanwhile" {
  tab = open_tab("/")
  choose(tab, 8)
  tab.store(:local, "album", others_work(), is_heard: false)
  tab.click("Remove box")
  expect captioned(tab, 8) == "possibly Bertie Lamb"
}
