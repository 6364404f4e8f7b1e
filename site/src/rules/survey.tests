import ./fixtures { add_figure, add_photo }

test "a row's level is that of its middle height, and not of its one tall figure" {
  var album = Album()
  photo = add_photo(edit album, 1912)
  for top in [150, 100, 160] { _ = add_figure(edit album, photo, top: top) }
  expect Survey.of(album, photo).level_of(0) == 150
}

// Which row each figure is in, in the order that they were boxed.
fn rows_of(album: Album, photo: PhotoId) -> List<Int> {
  survey = Survey.of(album, photo)
  album.figures.keys().map(id => survey.place_of(id).0)
}

fn expect_choices_kept(tops: [Int], choices: [(u8, u8)]) {
  var album = Album()
  photo = add_photo(edit album, 1912)
  ids = tops.map(top => add_figure(edit album, photo, top: top))
  for (figure, row) in choices {
    survey = Survey.of(album, photo)
    (moved, chosen) = (figure % ids.size, row % survey.rows.size)
    var wanted = rows_of(album, photo)
    wanted[moved] = chosen
    album.set_level(ids[moved], survey.level_of(chosen))

    // A row that's left empty goes, and those in front of it move up.
    left = Set.of(wanted)
    expect rows_of(album, photo) == wanted.map(own => left.count(other => other < own))
  }
}

test "a figure goes to the row that's chosen for it, and no other figure moves" (
  first: u8,
  others: List<u8>,
  choices: List<(u8, u8)>,
) {
  expect_choices_kept(([first] + others).map(top => Int(top) * 2), choices)
}

test "choosing a row for one figure doesn't push out another that's only just in it" {
  expect_choices_kept([0, 8, 4, 126, 0], [(1, 0)])
}

test "a figure stays in its chosen row when that row's boxes are nudged" {
  dy = each(-20, 20)
  var album = Album()
  photo = add_photo(edit album, 1912)
  [_, mother, baby] =
    [100, 300, 500].map(top => add_figure(edit album, photo, top: top)) else panic("three figures")
  album.set_level(baby, Survey.of(album, photo).level_of(1))
  album.move_figure(mother, album.figures[mother].frame.moved(0, dy))
  expect rows_of(album, photo) == [0, 1, 1]
}
