import ./fixtures { add_person }

test "a lifetime may have either year, both or neither" {
  expect read_lifetime("", " ") == Lifetime {}
  expect read_lifetime(" 1903 ", "") == Lifetime { born: 1903 }
  expect read_lifetime("1903", "1903") == Lifetime { born: 1903, died: 1903 }
}

test "a year that can't be read is refused, and isn't taken as unknown" {
  for text in ["03", "c. 1903", "19033", "-1903"] {
    expect read_lifetime(text, "") fails Mistake { .. }
  }

  expect read_lifetime("1903", "1902") fails Mistake {
    message: "The death comes before the birth.",
  }
}

test "a name is found whatever its capitals and spaces, and so is its namesake" {
  var album = Album()
  father = add_person(edit album, "Tom Hale")
  _ = add_person(edit album, "Tom Hales")
  son = add_person(edit album, "Tom Hale")
  expect people_named(album, " tom   HALE\u{a0}") == [father, son]
  expect people_like(album, "hales t").size == 1
}

test "a picture needs a year, and may have a later one" {
  expect read_period("1912", "") == Period { first: 1912, last: 1912 }
  expect read_period("1912", "1914") == Period { first: 1912, last: 1914 }
  for (first, last) in [("", "1914"), ("1914", "1912"), ("1912", "14")] {
    expect read_period(first, last) fails Mistake { .. }
  }
}

test "rows are counted with commas or spaces, within what can be drawn" {
  expect read_row_sizes("7, 6 5,")?.size == 3
  for text in ["", "0", "13", "1 1 1 1 1", "six"] { expect read_row_sizes(text) is none }
}
