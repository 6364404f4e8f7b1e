import ./fixtures { add_figure, add_person, add_photo, confirm_as, name_of, suggest }

test "a person is confirmed once in a picture, and again in another" {
  var album = Album()
  ada = add_person(edit album, "Ada")
  (school, wedding) = (add_photo(edit album, 1912), add_photo(edit album, 1926))
  (left, right) = (add_figure(edit album, school), add_figure(edit album, school))
  first = confirm_as(edit album, left, ada)
  second = suggest(edit album, right, ada)
  expect album.confirm(second) fails :twice(_, _)
  confirm_as(edit album, add_figure(edit album, wedding), ada)

  album.reopen(first)
  album.confirm(second)
  expect name_of(album, left) is none and name_of(album, right) == ada
}

test "a figure has one name, however many people agree on it" {
  var album = Album()
  (ada, edith) = (add_person(edit album, "Ada"), add_person(edit album, "Edith"))
  figure = add_figure(edit album, add_photo(edit album, 1912))
  confirm_as(edit album, figure, ada)
  confirm_as(edit album, figure, ada)
  expect confirm_as(edit album, figure, edith) fails :named_otherwise(_)
}

test "a name is confirmed only if the person was alive in every year the picture may be from" {
  var album = Album()
  figure = add_figure(edit album, add_photo(edit album, 1914, last: 1918))
  for (born, died) in [(1919, 1990), (1850, 1913), (1915, 1990), (1850, 1917)] {
    person = add_person(edit album, "Ada", born: born, died: died)
    expect confirm_as(edit album, figure, person) fails :outside_lifetime(_, _)
  }

  confirm_as(edit album, figure, add_person(edit album, "Ada", born: 1914, died: 1918))
}

test "a rejection takes back a confirmed name, and is final" {
  var album = Album()
  figure = add_figure(edit album, add_photo(edit album, 1912))
  id = confirm_as(edit album, figure, add_person(edit album, "Ada"))
  album.reject(id, "She was in Leeds")
  expect name_of(album, figure) is none

  expect album.confirm(id) fails :already_rejected
  expect album.reopen(id) fails :already_rejected
  expect album.reject(id, "Another reason") fails :already_rejected
  expect album.suggestions[id].verdict == :rejected("She was in Leeds")
  expect album.suggestions[id].testimony.source == "Joan"
}
