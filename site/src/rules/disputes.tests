import ./fixtures { add_figure, add_person, add_photo, confirm_as, suggest }
import ./records { PhotoId }

fn statements(album: Album, photo: PhotoId) -> List<Text> {
  disputes(album, Survey.of(album, photo)).map(dispute => dispute.statement)
}

test "three names for one figure are one dispute, which lasts until two are rejected" {
  var album = Album()
  photo = add_photo(edit album, 1912)
  figure = add_figure(edit album, photo)
  ids = ["Ada", "Edith", "Rose"].map(
    name => suggest(edit album, figure, add_person(edit album, name))
  )
  expect statements(album, photo) == ["No. 1 can be only one of Ada, Edith and Rose."]

  album.reject(ids[0], "Too young")
  album.confirm(ids[2])
  expect statements(album, photo) == ["No. 1 can't be both Rose and Edith."]
  album.reject(ids[1], "Too fair")
  expect statements(album, photo).is_empty()
}

test "a clash that a link causes is shown at both of its ends" {
  var album = Album()
  (school, wedding) = (add_photo(edit album, 1912), add_photo(edit album, 1926))
  (boy, groom) = (add_figure(edit album, school), add_figure(edit album, wedding))
  suggest(edit album, boy, add_person(edit album, "Tom", died: 1918))
  expect statements(album, school).is_empty()

  album.link(boy, groom)
  expect statements(album, wedding) == ["No. 1 can't be Tom, who had died in 1918."]
  expect statements(album, school) == [
    "No. 1 can't be Tom if its links are right. Tom died in 1918, before “School 1926” was taken (1926).",
  ]
}

test "a link can put a suggested name beside the same name in another picture" {
  var album = Album()
  (school, wedding) = (add_photo(edit album, 1912), add_photo(edit album, 1926))
  (boy, guest) = (add_figure(edit album, school), add_figure(edit album, wedding))
  walter = add_person(edit album, "Walter")
  suggest(edit album, boy, walter)
  confirm_as(edit album, add_figure(edit album, wedding, left: 300), walter)
  album.link(boy, guest)
  expect statements(album, wedding) == ["Walter can't be both no. 1 and no. 2."]
  expect statements(album, school) == [
    "No. 1 can't be Walter if its links are right. Walter is already confirmed as another figure in “School 1926”.",
  ]
}
