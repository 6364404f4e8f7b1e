import test_tabs { BrowserTab, css, open_tab }
import ../steps { captioned, choose, listed_in_question, reject, saved_text, standings, suggest }

with test_tabs

test "a figure shows each name with its age, its sources and its doubts" {
  tab = open_tab("/")
  choose(tab, 6)
  expect tab.texts(css(".who > *")) == ["6 Who is this?", "Back row, 6th from the left"]
  expect tab.texts(css(".candidate h4"))
    == ["Nellie Cobb 1901–1979, aged 11", "Rose Tanner born 1902, aged 10"]
  expect tab.texts(css(".voice")) == ["Mary Cobb is fairly sure", "Peter Hale is only guessing"]
  expect tab.texts(css(".doubt"))[0] == "No. 6 can't be both Nellie Cobb and Rose Tanner."

  choose(tab, 7)
  expect tab.texts(css(".voice"))
    == ["The parish magazine is certain, in “The Pryce wedding” July 1926"]
}

test "confirming a person rules them out for another figure, until it's taken back" {
  tab = open_tab("/")
  choose(tab, 5)
  tab.click("Confirm Tom Hale")
  expect (captioned(tab, 3), captioned(tab, 5)) == ("unknown", "Tom Hale")

  choose(tab, 3)
  expect tab.is_disabled("Confirm Tom Hale")
  expect tab.texts(css(".doubt"))
    == ["Tom Hale is already confirmed as another figure in “Ashby village school”."]

  choose(tab, 5)
  tab.click("Take back")
  choose(tab, 3)
  tab.click("Confirm Tom Hale")
  expect (captioned(tab, 3), captioned(tab, 5)) == ("Tom Hale", "unknown")
}

test "nobody can be confirmed outside their lifetime, and the page says why" {
  tab = open_tab("/")
  for (picture, number, name, why) in [
    (
      "Ashby village school",
      10,
      "Doris Tanner",
      "was born in 1918, after “Ashby village school” was taken (1912).",
    ),
    (
      "The Pryce wedding",
      5,
      "Tom Hale",
      "died in 1917, before “The Pryce wedding” was taken (1926).",
    ),
    (
      "Harvest at Glebe Farm",
      2,
      "Tom Hale",
      "fits “Harvest at Glebe Farm” only if it's from 1915–1917. Narrow its date to confirm this.",
    ),
  ] {
    tab.click("Open {picture}")
    choose(tab, number)
    expect tab.is_disabled("Confirm {name}")
    expect tab.texts(css(".doubt")).last() == "{name} {why}"
  }
}

test "a rejection needs a reason, ends the dispute, and keeps its source after a reload" {
  tab = open_tab("/")
  choose(tab, 3)
  reject(tab, "Tom Hale", "  ")
  expect tab.is_visible("Give a reason, so that the name isn't argued over again.")
  tab.click("Cancel")
  expect captioned(tab, 3) == "possibly Tom Hale"

  reject(tab, "Tom Hale", "Too short")
  tab.reload()
  expect standings(tab) == ["6 confirmed", "3 suggested", "2 in dispute", "5 unknown"]
  choose(tab, 3)
  expect tab.texts(css(".rejections li")) == [
    "Tom Hale, from Joan Pryce (fairly sure: “Gran always pointed to the boy by the door”). Reason: Too short",
  ]
}

test "rejecting a name rejects everyone's suggestion of it, through links too" {
  tab = open_tab("/")
  choose(tab, 4)
  reject(tab, "Ada Finch", "That was her sister's wedding")
  expect tab.count(css(".rejections li")) == 2
  tab.click("Open The Pryce wedding")
  expect captioned(tab, 9) == "unknown"
}

test "a suggestion that's erased leaves no trace, and Undo brings it back" {
  tab = open_tab("/")
  expect tab.is_disabled("Undo")
  choose(tab, 6)
  tab.click("Erase Peter Hale's suggestion of Rose Tanner")
  expect captioned(tab, 6) == "possibly Nellie Cobb" and tab.count(css(".rejections li")) == 0
  tab.click("Undo")
  expect captioned(tab, 6) == "possibly Nellie Cobb or Rose Tanner"
  tab.click("Redo")
  expect captioned(tab, 6) == "possibly Nellie Cobb"
}

fn link_tom_hales(tab: BrowserTab) {
  tab.click("Open The Pryce wedding")
  choose(tab, 5)
  for button in ["Find in another picture", "No. 5 in Ashby village school", "Link them"] {
    tab.click(button)
  }
}

test "a name can be rejected for a wrongly linked figure, and stay on offer for the other" {
  tab = open_tab("/")
  link_tom_hales(tab)
  linked = saved_text(tab)
  tab.click("Reject Tom Hale")
  expect tab.texts(css(".elsewhere li")) == ["No. 5 in “Ashby village school”, from Peter Hale"]
  tab.click("Unlink and reject only here")
  expect tab.is_visible("Give a reason, so that the name isn't argued over again.")
  expect saved_text(tab) == linked

  tab.type("Why isn't it Tom Hale?", "He died in 1917")
  tab.click("Unlink and reject only here")
  expect tab.texts(css(".rejections li"))
    == ["Tom Hale, from Joan Pryce (a guess). Reason: He died in 1917"]
  tab.click("Open Ashby village school")
  choose(tab, 5)
  expect captioned(tab, 5) == "possibly Tom Hale" and tab.count(css(".rejections li")) == 0

  tab.click("Undo")
  expect saved_text(tab) == linked and tab.count(css(".voice")) == 2
}

test "rejecting only here asks first, if unlinking takes a confirmed name from another picture" {
  tab = open_tab("/")
  choose(tab, 4)
  tab.click("Suggest a name")
  suggest(tab, "Ada Finch", "Mary Cobb")
  tab.click("See in The Pryce wedding")
  linked = saved_text(tab)
  tab.click("Reject Ada Finch")
  tab.type("Why isn't it Ada Finch?", "That's her sister")
  tab.click("Unlink and reject only here")
  expect listed_in_question(tab) == ["No. 4 in “Ashby village school” as Ada Finch"]
  tab.click("No")
  expect saved_text(tab) == linked

  tab.click("Unlink and reject only here")
  tab.click("Yes, unlink")
  expect captioned(tab, 9) == "unknown" and tab.count(css(".rejections li")) == 2
  tab.click("Open Ashby village school")
  expect captioned(tab, 4) == "possibly Ada Finch"
}

// What the wedding's no. 6 is doubted for on its card, and the sheet's questions about namesakes.
fn doubts_of_enoch(tab: BrowserTab) -> (List<Text>, List<Text>) {
  tab.click("Meeting sheet")
  asked = tab.texts(css(".questions strong")).filter(it => it.contains("namesake"))
  tab.click("Pictures")
  choose(tab, 6)
  (tab.texts(css(".doubt")), asked)
}

test "a man of 111 with no recorded death is doubted and asked about, but can be confirmed" {
  set_time_limit(180s)
  tab = open_tab("/")
  tab.click("Open The Pryce wedding")
  choose(tab, 6)
  tab.type("Name", "Enoch Wren")
  tab.type("Born", "1815")
  suggest(tab, "Enoch Wren", "Joan Pryce")
  doubted: (List<Text>, List<Text>) = (
    ["Enoch Wren would be 111 in this picture, and no death is recorded."],
    ["Is no. 6 a younger namesake of Enoch Wren?"],
  )

  expect doubts_of_enoch(tab) == doubted
  expect captioned(tab, 6) == "possibly Enoch Wren"
  tab.click("Confirm Enoch Wren")
  expect doubts_of_enoch(tab) == doubted and captioned(tab, 6) == "Enoch Wren"

  for (field, year) in [("Born", "1816"), ("Died", "1927")] {
    for button in ["People", "Change Enoch Wren"] { tab.click(button) }
    tab.type(field, year)
    tab.click("Save")
    expect doubts_of_enoch(tab) == ([], [])
    tab.click("Undo")
  }
}
