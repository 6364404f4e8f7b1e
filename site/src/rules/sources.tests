import ./album { Refusal }
import ./consequences { erasure_in_words }
import ./fixtures { add_figure, add_person, add_photo, suggest }
import ./typed { sources_like }
import ./wording { tally }

// The form keeps to one spelling of a source, but an older album may have several.
fn album_from(names: [Str]) -> Album {
  var album = Album()
  ada = add_person(edit album, "Ada")
  for name in names {
    suggest(edit album, add_figure(edit album, add_photo(edit album, 1912)), ada, source: name)
  }

  album
}

test "sources are in alphabetical order, whatever their capitals, accents and unseen marks" {
  album = album_from(["Zoë", "\u{feff}Bert", "Émile", "aunt May", "Fred"])
  expect sources(album).map(it => "{it.name}")
    == ["aunt May", "\u{feff}Bert", "Émile", "Fred", "Zoë"]
}

test "spellings that count as one name are listed and offered once, under the first" {
  album = album_from(["Pat O’Hara", "Pat O'Hare", "pat  o'hara", "PAT O`HARA"])
  expect sources(album).map(it => ("{it.name}", it.count)) == [("Pat O’Hara", 3), ("Pat O'Hare", 1)]
  expect sources_like(album, "o'h") == ["Pat O’Hara", "Pat O'Hare"]
}

test "erasing takes each spelling of a source, and no name that's only like it" {
  var album = album_from(["Pat O’Hara", "Pat O'Hare", "pat  o'hara", "Pat O'Hara Jr", "Pát O'Hara"])
  album.erase_source(sources(album)[0].id)
  expect album.suggestions.map((_, said) => "{said.testimony.source}")
    == ["Pat O'Hare", "Pat O'Hara Jr", "Pát O'Hara"]
}

test "a source's rejections stay, and aren't counted as erased" {
  var album = album_from(["Joan", "Joan", "Joan"])
  for id in album.suggestions.keys()[..2] { album.reject(id, "Too tall") }
  joan = sources(album)[0]
  expect erasure_in_words(album, Erasure.of(album, joan))
    == "1 suggestion would be erased. 2 rejected suggestions would stay on record."
  album.erase_source(joan.id)
  expect sources(album).map(it => tally(it)) == ["2 suggestions, 2 rejected"]
  expect album.erase_source(joan.id) fails Refusal.nothing_to_erase
}
