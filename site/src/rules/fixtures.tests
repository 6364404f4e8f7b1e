// Short ways to fill an album, for the tests of the rules.
import ./album { Album }
import ./frames { Frame }
import ./records {
  FigureId, OtherName, Person, PersonId, Photo, PhotoId, SuggestionId, Sureness, Testimony,
}
import ./scenes { Scene }
import ./years { Lifetime, Period, Year }

pub fn add_person(
  edit album: Album,
  name: Str,
  born: Year? = none,
  died: Year? = none,
) -> PersonId {
  album.add_person(Person { name, life: Lifetime { born, died } })
}

pub fn add_name(edit album: Album, id: PersonId, name: Str, since: Year? = none) {
  var person = copy album.people[id]
  person.other_names.push(OtherName { name, since })
  album.change_person(id, person)
}

pub fn add_photo(edit album: Album, first: Year, last: Year? = none) -> PhotoId {
  taken = Period { first, last: last else first }
  album.add_photo(Photo { title: "School {first}", taken, scene: Scene.invent(:school, [1], 0) })
}

pub fn add_figure(edit album: Album, photo: PhotoId, left: Int = 0, top: Int = 0) -> FigureId {
  album.add_figure(photo, Frame { left, top, right: left + 80, bottom: top + 100 })
}

pub fn suggest(
  edit album: Album,
  figure: FigureId,
  person: PersonId,
  source: Str = "Joan",
  sureness: Sureness = :fairly_sure,
) -> ignorable SuggestionId {
  album.suggest(figure, person, Testimony { source, sureness })
}

pub fn confirm_as(edit album: Album, figure: FigureId, person: PersonId) -> ignorable SuggestionId {
  id = suggest(edit album, figure, person)
  album.confirm(id)
  id
}

pub fn name_of(album: Album, figure: FigureId) -> PersonId? {
  album.confirmed_for(album.figures[figure].chain)
}
