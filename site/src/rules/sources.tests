import ./fixtures { add_figure, add_person, add_photo, suggest }
import ./typed { sources_like }

// The form keeps to one spelling of a source, but an older album may have several.
fn album_from(names: [Str]) -> Album {
  var album = Album()
  ada = add_person(edit album, "Ada")
  for name in names {
    suggest(edit album, add_figure(edit album, add_photo(edit album, 1912)), ada, source: name)
  }

  album
}

test "the order is alphabetical, whatever the capitals, accents and marks that can't be seen" {
  album = album_from(["Zoë", "\u{feff}Bert", "Émile", "aunt May", "Fred"])
  expect sources(album).map(it => "{it.name}")
    == ["aunt May", "\u{feff}Bert", "Émile", "Fred", "Zoë"]
}

test "spellings that count as one name are listed and offered once, under the first" {
  album = album_from(["Pat O’Hara", "Pat O'Hare", "pat  o'hara", "PAT O`HARA"])
  expect sources(album).map(it => ("{it.name}", it.count)) == [("Pat O’Hara", 3), ("Pat O'Hare", 1)]
  expect sources_like(album, "o'h") == ["Pat O’Hara", "Pat O'Hare"]
}
