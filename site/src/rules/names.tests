const pieces: List<Text> = [
  "e",
  "E",
  "f",
  "1",
  "é",
  "\u{301}",
  " ",
  "\u{200b}",
  "'",
  "`",
  "’",
  "ß",
  "s",
]

fn name_from(choices: [u8]) -> Text { choices.map(it => pieces[it % pieces.size]).join("") }

test "the quick comparison of two names agrees with their keys" (start: List<u8>, end: List<u8>) {
  for one in pieces {
    for other in pieces {
      (before, after) = (name_from(start), name_from(end))
      (first, second) = ("{before}{one}{after}", "{before}{other}{after}")
      expect is_same_name(first, second) == (name_key(first) == name_key(second))
    }
  }
}

test "a letter, an accent or a space still makes another name" {
  for other in ["Zoe Hale", "Zoë Hales", "Zoë Hall", "ZoëHale", "Zoë-Hale"] {
    expect not is_same_name("Zoë Hale", other)
  }
}
