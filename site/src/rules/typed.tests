import ./fixtures { add_figure, add_name, add_person, add_photo, suggest }
import ./wording { name_of }

test "a lifetime may have either year, both or neither" {
  expect read_lifetime("", " ") == Lifetime {}
  expect read_lifetime(" 1903 ", "") == Lifetime { born: 1903 }
  expect read_lifetime("1903", "1903") == Lifetime { born: 1903, died: 1903 }
}

test "a year that can't be read is refused, and isn't taken as unknown" {
  for text in ["03", "c. 1903", "19033", "-1903"] {
    expect read_lifetime(text, "") fails Mistake { .. }
  }

  expect read_lifetime("1903", "1902") fails Mistake {
    message: "The death comes before the birth.",
  }
}

test "a name is found whatever its capitals and spaces, and so is its namesake" {
  var album = Album()
  father = add_person(edit album, "Tom Hale", born: 1870)
  _ = add_person(edit album, "Tom Hales")
  son = add_person(edit album, "Tom Hale", born: 1899)
  expect people_named(album, " tom   HALE\u{a0}") == [father, son]
  expect names_like(album, "hales t").size == 1
}

test "each of a person's names is offered, but not a mixture of two" {
  var album = Album()
  ada = add_person(edit album, "Ada Finch")
  add_name(edit album, ada, "Addie Pryce")
  expect names_like(album, "ad").map(it => "{it.name}") == ["Ada Finch", "Addie Pryce"]
  expect names_like(album, "pry") == [KnownName { person: ada, name: "Addie Pryce" }]
  expect names_like(album, "addie finch").is_empty() and names_like(album, "addie pryce").is_empty()
  expect people_named(album, "addie pryce") == [ada]
}

test "a picture needs a year, and may have a later one" {
  expect read_period("1912", "") == Period { first: 1912, last: 1912 }
  expect read_period("1912", "1914") == Period { first: 1912, last: 1914 }
  for (first, last) in [("", "1914"), ("1914", "1912"), ("1912", "14")] {
    expect read_period(first, last) fails Mistake { .. }
  }
}

test "rows are counted with commas or spaces, within what can be drawn" {
  expect read_row_sizes("7, 6 5,")?.size == 3
  for text in ["", "0", "13", "1 1 1 1 1", "six"] { expect read_row_sizes(text) is none }
}

// The parts of one name, each in the ways that a keyboard, a phone or a paste may give it.
const spellings: List<List<Text>> = [
  ["", " ", "\u{feff}", "\u{200e} "],
  ["Zoë", "Zoe\u{308}", "ZOË"],
  [" ", "  ", "\t", "\u{a0}", "\u{202f}", " \u{200b} "],
  ["O", "o"],
  ["'", "’", "‘", "ʼ", "´", "`"],
  ["Hara", "Ha\u{ad}ra"],
  ["-", "\u{2010}", "\u{2011}", "–"],
  ["Finch", "finch\u{a0}", "Finch\u{200b}"],
]

fn spelled(choices: [u8; 8]) -> Text {
  List.filled_by(8, at => spellings[at][choices[at] % spellings[at].size]).join("")
}

test "a name that reads the same is the same person or source, however it's typed" (
  first: [u8; 8],
  second: [u8; 8],
) {
  var album = Album()
  (name, typed) = (tidy(spelled(first)), spelled(second))
  mother = add_person(edit album, name, born: 1870)
  _ = add_person(edit album, "Zoë O'Hare-Finch")
  suggest(edit album, add_figure(edit album, add_photo(edit album, 1912)), mother, source: name)
  expect people_named(album, typed) == [mother]
  expect read_source(album, typed) == name and name_of(album, mother) == name

  daughter = add_person(edit album, tidy(typed), born: 1900)
  expect names_like(album, typed).map(it => it.person).sorted_by(id => Int(id))
    == [mother, daughter]
  expect name_of(album, mother) == "{name} (born 1870)"
}
