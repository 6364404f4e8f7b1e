// The names that are offered as one is typed, for a suggestion and for a merge.
import test_tabs { BrowserTab, css, open_tab }
import ../rules/album { Album }
import ../rules/fixtures { add_figure, add_person, add_photo }
import ../steps { choose, give_name, open_with }

with test_tabs

fn offered_to_suggest(tab: BrowserTab, number: Int, typed: Str) -> List<Text> {
  tab.click("Pictures")
  choose(tab, number)
  tab.type("Name", typed)
  tab.texts(css("[role=option]"))
}

fn offered_to_merge(tab: BrowserTab, person: Str, typed: Str) -> List<Text> {
  for button in ["People", "Merge {person} with another record"] { tab.click(button) }
  tab.type("Is the same person as", typed)
  tab.texts(css("[role=option]"))
}

test "a suggestion's names have ages, and a merge's have none and leave out its own record" {
  set_time_limit(120s)
  tab = open_tab("/")
  give_name(tab, "Ada Finch", "Ada Pryce", since: "1926")
  expect offered_to_suggest(tab, 8, "pryce")
    == ["Ada Pryce Ada Finch, 1903–1991, aged 9", "Walter Pryce 1900–1972, aged 12"]
  expect offered_to_merge(tab, "Walter Pryce", "pryce") == ["Ada Pryce Ada Finch, 1903–1991"]
}

fn child(number: Int) -> Text { "Child {number.zero_pad(2)}" }

fn children_from(first: Int) -> List<Text> {
  List.filled_by(30, at => "{child(first + at)} dates unknown")
}

test "30 names are offered, and the record that's being merged doesn't count as one" {
  set_time_limit(120s)
  var album = Album()
  _ = add_figure(edit album, add_photo(edit album, 1912))
  for number in 1..=35 { _ = add_person(edit album, child(number)) }
  tab = open_with(album)
  expect offered_to_suggest(tab, 1, "child") == children_from(1)
  expect offered_to_merge(tab, "Child 01", "child") == children_from(2)
}
