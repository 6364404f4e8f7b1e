import ./fixtures { add_figure, add_photo }

test "a row's level is that of its middle height, and not of its one tall figure" {
  var album = Album()
  photo = add_photo(edit album, 1912)
  for top in [150, 100, 160] { _ = add_figure(edit album, photo, top: top) }
  expect Survey.of(album, photo).level_of(0) == 150
}
