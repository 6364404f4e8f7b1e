import test_tabs { BrowserTab, css, open_tab }
import ../steps { choose, listed_sources, open_picture, suggest, wedding }

with test_tabs

const sample_sources: List<Text> = [
  "Alan Reeve 5 suggestions, 1 rejected",
  "Joan Pryce 7 suggestions",
  "Mary Cobb 3 suggestions",
  "Peter Hale 4 suggestions",
  "The back of the print 1 suggestion",
  "The parish magazine 2 suggestions",
]

fn suggest_at_wedding(tab: BrowserTab, number: Int, name: Str, source: Str) {
  open_picture(tab, wedding)
  choose(tab, number)
  suggest(tab, name, source)
}

test "each source is listed once, in order, with its number of suggestions" {
  set_time_limit(120s)
  tab = open_tab("/")
  expect listed_sources(tab) == sample_sources
  suggest_at_wedding(tab, 3, "Lily Marsh", "mary  cobb")
  expect listed_sources(tab) == sample_sources.map(it => it.replace("Cobb 3", "Cobb 4"))

  for button in ["Your album", "Start empty", "Replace"] { tab.click(button) }
  expect listed_sources(tab).is_empty()
  expect tab.is_visible("There are no sources, since the album has no suggestions.")
}
