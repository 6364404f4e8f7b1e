import ./fixtures { add_figure, add_name, add_person, add_photo, confirm_as, suggest }
import ./records { PersonId, PhotoId }
import ./years { Year }

fn lines(album: Album, photo: PhotoId) -> List<Text> {
  caption_text(album.photos[photo], caption(album, Survey.of(album, photo)))
    .lines()
    .map(line => "{line}")
}

test "a caption goes row by row and left to right, and leaves nobody out" {
  var album = Album()
  photo = add_photo(edit album, 1912)
  expect lines(album, photo) == ["School 1912, 1912."]

  front = add_figure(edit album, photo, left: 300, top: 400)
  back_right = add_figure(edit album, photo, left: 500, top: 100)
  _ = add_figure(edit album, photo, left: 100, top: 120)
  _ = add_figure(edit album, add_photo(edit album, 1926))
  confirm_as(edit album, back_right, add_person(edit album, "Ada"))
  suggest(edit album, front, add_person(edit album, "Tom"))
  expect lines(album, photo) == [
    "School 1912, 1912.",
    "Back row, left to right: (1) unknown; (2) Ada.",
    "Front row, left to right: (3) possibly Tom.",
  ]
}

test "the better supported name comes first, and saying it again adds nothing" {
  var album = Album()
  photo = add_photo(edit album, 1912)
  figure = add_figure(edit album, photo)
  (ada, edith) = (add_person(edit album, "Ada"), add_person(edit album, "Edith"))
  for _ in 0..3 { suggest(edit album, figure, ada, source: "Joan") }
  suggest(edit album, figure, edith, source: "Peter", sureness: :certain)
  expect lines(album, photo)[1] == "Left to right: (1) possibly Edith or Ada."

  suggest(edit album, figure, ada, source: "Mary", sureness: :certain)
  expect lines(album, photo)[1] == "Left to right: (1) possibly Ada or Edith."
}

test "a name that's rejected or ruled out isn't in the caption" {
  var album = Album()
  photo = add_photo(edit album, 1912, last: 1914)
  (left, right) = (add_figure(edit album, photo), add_figure(edit album, photo, left: 200))
  ada = add_person(edit album, "Ada")
  confirm_as(edit album, left, ada)
  suggest(edit album, right, ada)
  suggest(edit album, right, add_person(edit album, "Unborn", born: 1915))
  album.reject(suggest(edit album, right, add_person(edit album, "Edith")), "She was in Leeds")
  expect lines(album, photo)[1] == "Left to right: (1) Ada; (2) unknown."

  suggest(edit album, right, add_person(edit album, "Baby", born: 1914))
  expect lines(album, photo)[1] == "Left to right: (1) Ada; (2) possibly Baby."
}

test "names follow links, and are ruled out by the pictures at their other ends" {
  var album = Album()
  (school, wedding) = (add_photo(edit album, 1912), add_photo(edit album, 1926))
  (boy, groom) = (add_figure(edit album, school), add_figure(edit album, wedding))
  suggest(edit album, boy, add_person(edit album, "Tom", died: 1918))
  walter = suggest(edit album, groom, add_person(edit album, "Walter"))
  expect lines(album, school)[1] == "Left to right: (1) possibly Tom."

  album.link(boy, groom)
  expect lines(album, school)[1] == "Left to right: (1) possibly Walter."
  album.confirm(walter)
  expect lines(album, school)[1] == "Left to right: (1) Walter."
}

// What the caption calls someone who is confirmed in a new picture from these years.
fn called(take album: Album, person: PersonId, first: Year, last: Year? = none) -> Text {
  photo = add_photo(edit album, first, last: last)
  confirm_as(edit album, add_figure(edit album, photo), person)
  caption(album, Survey.of(album, photo))[0].mentions[0].name
}

test "a caption uses the name of the picture's earliest year, and gives the rest oldest first" {
  var album = Album()
  ada = add_person(edit album, "Finch")
  add_name(edit album, ada, "Addie")
  expect called(album, ada, 1912) == "Finch"

  for (name, year) in [("Marsh", 1950), ("Lamb", 1960), ("Pryce", 1926)] {
    add_name(edit album, ada, name, since: year)
  }

  expect called(album, ada, 1925, last: 1955) == "Finch (later Pryce, then Marsh, then Lamb)"
  expect called(album, ada, 1926) == "Pryce (formerly Finch, later Marsh, then Lamb)"
  expect called(album, ada, 1959) == "Marsh (formerly Finch, then Pryce, later Lamb)"
  expect called(album, ada, 9999) == "Lamb (formerly Finch, then Pryce, then Marsh)"
}

test "dates come first just if someone else has the name that's used, of whatever kind" {
  var album = Album()
  martha = add_person(edit album, "Finch", born: 1876)
  add_name(edit album, martha, "Reeve", since: 1920)
  other = add_person(edit album, "Cobb", born: 1900)
  add_name(edit album, other, "finch")
  expect called(album, martha, 1919) == "Finch (born 1876, later Reeve)"
  expect called(album, martha, 1920) == "Reeve (formerly Finch)"
  expect called(album, other, 1920) == "Cobb"
}
