import ./years { Period }
import ./records { OtherName }
import ./fixtures { add_figure, add_name, add_person, add_photo, confirm_as, name_of, suggest }

test "a person is confirmed once in a picture, and again in another" {
  var album = Album()
  ada = add_person(edit album, "Ada")
  (school, wedding) = (add_photo(edit album, 1912), add_photo(edit album, 1926))
  (left, right) = (add_figure(edit album, school), add_figure(edit album, school))
  first = confirm_as(edit album, left, ada)
  second = suggest(edit album, right, ada)
  expect album.confirm(second) fails :twice(_, _)
  confirm_as(edit album, add_figure(edit album, wedding), ada)

  album.reopen(first)
  album.confirm(second)
  expect name_of(album, left) is none and name_of(album, right) == ada
}

test "a figure has one name, however many people agree on it" {
  var album = Album()
  (ada, edith) = (add_person(edit album, "Ada"), add_person(edit album, "Edith"))
  figure = add_figure(edit album, add_photo(edit album, 1912))
  confirm_as(edit album, figure, ada)
  confirm_as(edit album, figure, ada)
  expect confirm_as(edit album, figure, edith) fails :named_otherwise(_)
}

test "a name is confirmed only if the person was alive in every year the picture may be from" {
  var album = Album()
  figure = add_figure(edit album, add_photo(edit album, 1914, last: 1918))
  for (born, died) in [(1919, 1990), (1850, 1913), (1915, 1990), (1850, 1917)] {
    person = add_person(edit album, "Ada", born: born, died: died)
    expect confirm_as(edit album, figure, person) fails :outside_lifetime(_, _)
  }

  confirm_as(edit album, figure, add_person(edit album, "Ada", born: 1914, died: 1918))
}

test "a rejection takes back a confirmed name, and is final" {
  var album = Album()
  figure = add_figure(edit album, add_photo(edit album, 1912))
  id = confirm_as(edit album, figure, add_person(edit album, "Ada"))
  album.reject(id, "She was in Leeds")
  expect name_of(album, figure) is none

  expect album.confirm(id) fails :already_rejected
  expect album.reopen(id) fails :already_rejected
  expect album.reject(id, "Another reason") fails :already_rejected
  expect album.suggestions[id].verdict == :rejected("She was in Leeds")
  expect album.suggestions[id].testimony.source == "Joan"
}

test "a confirmed name follows links, however many, until one is cut" {
  var album = Album()
  ada = add_person(edit album, "Ada")
  girl = add_figure(edit album, add_photo(edit album, 1912))
  bride = add_figure(edit album, add_photo(edit album, 1926))
  mother = add_figure(edit album, add_photo(edit album, 1935))
  confirm_as(edit album, girl, ada)
  album.link(bride, mother)
  album.link(girl, bride)
  expect name_of(album, mother) == ada

  album.unlink(girl)
  expect name_of(album, girl) == ada and name_of(album, bride) is none
  expect album.figures[bride].chain == album.figures[mother].chain
}

test "a link can't make two figures in one picture the same person" {
  var album = Album()
  school = add_photo(edit album, 1912)
  (left, right) = (add_figure(edit album, school), add_figure(edit album, school))
  bride = add_figure(edit album, add_photo(edit album, 1926))
  album.link(left, bride)
  expect album.link(bride, right) fails :linked_in_one_picture(_)
}

test "a link can't carry a name where it couldn't be confirmed" {
  var album = Album()
  (school, wedding) = (add_photo(edit album, 1912), add_photo(edit album, 1926))
  (boy, groom) = (add_figure(edit album, school), add_figure(edit album, wedding))
  soldier = confirm_as(edit album, boy, add_person(edit album, "Tom", died: 1918))
  expect album.link(boy, groom) fails :outside_lifetime(_, _)
  expect album.link(groom, boy) fails :outside_lifetime(_, _)

  album.reopen(soldier)
  walter = add_person(edit album, "Walter")
  confirm_as(edit album, boy, walter)
  confirm_as(edit album, add_figure(edit album, wedding), walter)
  expect album.link(groom, boy) fails :twice(_, _)

  confirm_as(edit album, groom, add_person(edit album, "Harold"))
  expect album.link(boy, groom) fails :named_otherwise(_)
}

test "a name can't be confirmed if a link would carry it outside its lifetime" {
  var album = Album()
  boy = add_figure(edit album, add_photo(edit album, 1912))
  album.link(boy, add_figure(edit album, add_photo(edit album, 1926)))
  tom = add_person(edit album, "Tom", died: 1918)
  expect confirm_as(edit album, boy, tom) fails :outside_lifetime(_, _)
}

test "dates can't be changed so as to put a confirmed person outside their lifetime" {
  var album = Album()
  (school, wedding) = (add_photo(edit album, 1912), add_photo(edit album, 1926))
  (girl, bride) = (add_figure(edit album, school), add_figure(edit album, wedding))
  ada = add_person(edit album, "Ada", born: 1903, died: 1980)
  confirm_as(edit album, girl, ada)
  album.link(girl, bride)

  died_young = Person { name: "Ada", life: Lifetime { born: 1903, died: 1925 } }
  expect album.change_person(ada, died_young) fails :already_confirmed(_, _)
  too_late = Photo { ..album.photos[wedding], taken: Period { first: 1926, last: 1981 } }
  expect album.change_photo(wedding, too_late) fails :already_confirmed(_, _)

  album.unlink(bride)
  album.change_photo(wedding, too_late)
  album.change_person(ada, died_young)
}

test "an older album that has someone twice can still be read, and mended" {
  var album = Album()
  (father, son) = (add_person(edit album, "Tom"), add_person(edit album, "Young Tom"))
  var older = json.decode<Album>(json.encode(album).replace("Young Tom", "Tom"))
  dated = Person { name: "Tom", life: Lifetime { born: 1899 } }
  expect older.change_person(son, dated) fails :could_be_merged(_, _)
  older.change_person(father, Person { name: "Old Tom" })
  older.change_person(son, dated)
}

test "nothing that a rejected suggestion rests on can be removed" {
  var album = Album()
  photo = add_photo(edit album, 1912)
  (figure, ada) = (add_figure(edit album, photo), add_person(edit album, "Ada"))
  id = suggest(edit album, figure, ada)
  album.reject(id, "She was in Leeds")
  expect album.withdraw(id) fails :already_rejected
  expect album.remove_figure(figure) fails :holds_rejections
  expect album.remove_photo(photo) fails :holds_rejections
  expect album.remove_person(ada) fails :person_in_use
}

test "a picture takes its own figures and suggestions with it, and no others" {
  var album = Album()
  (school, wedding) = (add_photo(edit album, 1912), add_photo(edit album, 1926))
  (girl, bride) = (add_figure(edit album, school), add_figure(edit album, wedding))
  ada = add_person(edit album, "Ada")
  confirm_as(edit album, girl, ada)
  kept = suggest(edit album, bride, ada)
  album.link(girl, bride)
  album.remove_photo(school)
  expect album.figures.keys() == [bride] and album.suggestions.keys() == [kept]
  expect name_of(album, bride) is none

  album.remove_figure(bride)
  album.remove_person(ada)
  expect album.suggestions.is_empty() and album.people.is_empty()
}

test "another name's year is within the lifetime, also after a change of dates" {
  var album = Album()
  ada = add_person(edit album, "Ada Finch", born: 1903, died: 1991)
  for year in [1902, 1992] {
    expect add_name(edit album, ada, "Ada Pryce", since: year) fails :faulty_names(
      :not_alive(_, _, _)
    )
  }

  add_name(edit album, ada, "Baby Finch", since: 1903)
  add_name(edit album, ada, "Ada Pryce", since: 1991)
  for life in [Lifetime { born: 1904 }, Lifetime { died: 1990 }] {
    expect album.change_person(ada, Person { ..album.people[ada], life }) fails :faulty_names(
      :not_alive(_, _, _)
    )
  }

  album.change_person(ada, Person { ..album.people[ada], life: Lifetime {} })
}

test "nobody has a name or a year twice, but any number of names may have no year" {
  var album = Album()
  ada = add_person(edit album, "Ada Finch")
  add_name(edit album, ada, "Ada Pryce", since: 1926)
  for name in ["Addie", "Adeline"] { add_name(edit album, ada, name) }
  for name in ["ada finch", "ADA PRYCE", "Addie"] {
    expect add_name(edit album, ada, name, since: 1950) fails :faulty_names(:name_twice(_))
  }

  expect add_name(edit album, ada, "Ada Marsh", since: 1926) fails :faulty_names(:year_twice(1926))
  renamed = Person { ..album.people[ada], name: "Addie" }
  expect album.change_person(ada, renamed) fails :faulty_names(:name_twice(_))
  expect album.add_person(renamed) fails :faulty_names(:name_twice(_))
}

test "two people share a name of any kind only if their dates tell them apart" {
  var album = Album()
  add_name(edit album, add_person(edit album, "Martha Finch", born: 1876), "Mattie")
  shared = each("martha finch", "mattie")
  with_other = Person { name: "May", other_names: [OtherName { name: shared }] }
  person = if each(true, false) { Person { name: shared } } else { with_other }
  expect album.add_person(person) fails :entered_already(_, _)

  younger = album.add_person(Person { ..person, life: Lifetime { born: 1930 } })
  expect album.change_person(younger, person) fails :could_be_merged(_, _)
}

test "an album whose other names break a rule can't be read" {
  var album = Album()
  ada = add_person(edit album, "Ada Finch", died: 1991)
  add_name(edit album, ada, "Ada Pryce", since: 1926)
  add_name(edit album, ada, "Ada Marsh", since: 1950)
  saved = json.encode(album)
  expect json.try_decode<Album>(saved) == album
  for (from, to) in [("1950", "1992"), ("1950", "1926"), ("Marsh", "pryce"), ("Marsh", "Finch")] {
    expect json.try_decode<Album>(saved.replace(from, to)) is none
  }
}
