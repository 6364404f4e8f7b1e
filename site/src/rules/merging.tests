import ./fixtures { add_figure, add_name, add_person, add_photo, confirm_as, suggest }
import ./warnings { newly_overruled }
import ./wording { explain }

fn why_not(take album: Album, merge: Merge) -> Text {
  before = copy album
  album.merge(merge) catch refusal {
    expect album == before
    return explain(album, refusal)
  }

  ""
}

fn names_of(person: Person) -> Text {
  "{person.name}: {person.other_names.map(it => it.label()).join("; ")}"
}

test "a merge keeps the remaining names as other names, once each, with a year if either gives one" {
  var album = Album()
  (kept, gone) =
    (add_person(edit album, "Finch", born: 1903), add_person(edit album, "Pryce", born: 1904))
  add_name(edit album, kept, "pryce", since: 1926)
  for name in ["Marsh", "Addie"] { add_name(edit album, kept, name) }
  for name in ["FINCH", "addie", "Ad"] { add_name(edit album, gone, name) }
  add_name(edit album, gone, "MARSH", since: 1950)
  expect why_not(album, Merge { kept: gone, gone: kept })
    == "They can't be merged, since Pryce is a name from 1926, and a main name can't have a year."

  album.merge(Merge { kept, gone })
  expect album.people.values().map(names_of)
    == ["Finch: pryce, from 1926; Marsh, from 1950; Addie; Ad"]
}

test "in a merge, each record fills in a year that the other lacks, and the rest are as chosen" {
  var album = Album()
  both = add_person(edit album, "Ada", born: 1903, died: 1991)
  (born, died) =
    (add_person(edit album, "Addie", born: 1904), add_person(edit album, "Ad", died: 1990))
  (takes_birth, takes_death) = (each(false, true), each(false, true))
  expect album.merged_person(Merge { kept: born, gone: died, takes_birth, takes_death }).life
    == Lifetime { born: 1904, died: 1990 }
  expect album.merged_person(Merge { kept: both, gone: born, takes_birth, takes_death }).life
    == Lifetime { born: if takes_birth { 1904 } else { 1903 }, died: 1991 }
  expect album.merged_person(Merge { kept: died, gone: both, takes_birth, takes_death }).life
    == Lifetime { born: 1903, died: if takes_death { 1991 } else { 1990 } }
}

test "a merge is refused if the death would come before the birth" {
  var album = Album()
  (kept, gone) =
    (add_person(edit album, "Ada", born: 1930), add_person(edit album, "Ad", died: 1917))
  expect why_not(album, Merge { kept, gone })
    == "They can't be merged, since the death in 1917 would come before the birth in 1930."
}

test "a merge is refused if the names and their years wouldn't be sound" {
  var album = Album()
  (kept, gone) =
    (add_person(edit album, "Finch", born: 1903), add_person(edit album, "Ada", born: 1900))
  add_name(edit album, kept, "Pryce", since: 1926)
  (name, year, why) = each(
    ("Pryce", 1927, "They can't be merged, since the name Pryce would be from both 1926 and 1927."),
    ("Marsh", 1926, "One person can't have two names from 1926."),
    (
      "Marsh",
      1901,
      "The name Marsh can't be from 1901, which is outside their lifetime (born 1903).",
    ),
  )

  add_name(edit album, gone, name, since: Year(year))
  expect why_not(album, Merge { kept, gone }) == why
}

test "a merge is refused if its dates would no longer tell a namesake apart" {
  var album = Album()
  (kept, gone) =
    (add_person(edit album, "Tommy", born: 1870), add_person(edit album, "Tom", born: 1899))
  _ = add_person(edit album, "Tom", born: 1870)
  expect why_not(album, Merge { kept, gone })
    .starts_with("Tom (born 1870) is already in the album.")
  expect why_not(album, Merge { kept, gone, takes_birth: true }) == ""
}

test "a confirmation that only links bring into a picture stops a merge, and a suggestion doesn't" {
  var album = Album()
  (kept, gone) = (add_person(edit album, "Tom", died: 1930), add_person(edit album, "Thomas"))
  fete = add_photo(edit album, 1920)
  (left, right) = (add_figure(edit album, fete), add_figure(edit album, fete, left: 200))
  (boy, man) = (
    add_figure(edit album, add_photo(edit album, 1912)),
    add_figure(edit album, add_photo(edit album, 1926)),
  )
  late = add_figure(edit album, add_photo(edit album, 1930, last: 1931))
  for (one, other) in [(boy, right), (man, left), (man, late)] { album.link(one, other) }
  first = confirm_as(edit album, boy, kept)
  second = confirm_as(edit album, man, gone)
  expect why_not(album, Merge { kept, gone })
    == "They can't be merged, since one person would be confirmed twice in “School 1920”, as nos. 1 and 2."

  album.reopen(first)
  expect why_not(album, Merge { kept, gone })
    == "They can't be merged, since they'd be confirmed as no. 1 in “School 1930” (1930–1931), which may be from outside their lifetime (died 1930)."

  album.reopen(second)
  expect why_not(album, Merge { kept, gone }) == ""
}

test "a suggestion keeps the name that it was made under, through one merge after another" {
  var album = Album()
  people = ["Nell", "Nellie", "Helen"].map(name => add_person(edit album, name))
  figure = add_figure(edit album, add_photo(edit album, 1912))
  for person in people { suggest(edit album, figure, person) }
  album.merge(Merge { kept: people[1], gone: people[0] })
  album.merge(Merge { kept: people[2], gone: people[1] })
  expect album.suggestions.map((_, said) => "{said.offered_as else "-"}") == ["Nell", "Nellie", "-"]
  expect album.suggestions.all((_, said) => said.person == people[2])
  expect album.merge(Merge { kept: people[2], gone: people[0] }) fails :missing
}

test "whichever name a merge keeps, a rejection is newly overruled only if it wasn't already" {
  var album = Album()
  (nell, nellie) = (add_person(edit album, "Nell"), add_person(edit album, "Nellie"))
  figure = add_figure(edit album, add_photo(edit album, 1912))
  rejections = [nell, nellie].map(person => suggest(edit album, figure, person))
  for id in rejections { album.reject(id, "Too short") }
  confirm_as(edit album, figure, nell)
  before = copy album
  album.merge(each(Merge { kept: nell, gone: nellie }, Merge { kept: nellie, gone: nell }))
  expect newly_overruled(before, album) == [rejections[1]]
}
