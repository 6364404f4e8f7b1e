// Compares the album with a slow model that knows only the brief's rules. The proofs show that the
// album never breaks one, and this shows that it refuses nothing else.
import ./album { Album }
import ./fixtures { add_figure, add_person, add_photo, name_of, suggest }
import ./records { FigureId, Person, PersonId, Photo, PhotoId }
import ./years { Lifetime, Period }

// There are three people, and three pictures with two figures each, so that steps often collide.
type Three = Int where 0 <= it < 3
type Six = Int where 0 <= it < 6

type Step =
  | confirm(figure: Six, person: Three)
  | link(one: Six, other: Six)
  | unlink(figure: Six)
  | set_life(person: Three, start: Three, length: Three)
  | set_date(photo: Three, start: Three, length: Three)

data Model {
  lives: List<(Int, Int)> = List.filled(3, (1900, 1904)),
  dates: List<(Int, Int)> = [(1900, 1900), (1901, 1901), (1902, 1902)],
  groups: List<Int> = [0, 1, 2, 3, 4, 5],
  confirmed: List<(Six, Three)> = [],
}

fn span(start: Three, length: Three) -> (Int, Int) { (1900 + start, 1900 + start + length) }

fn Model.after(self, step: Step) -> Model {
  var next = copy self
  match step {
    :confirm(figure, person) => next.confirmed.push((figure, person))
    :link(one, other) =>
      next.groups = @groups.map(it => if it == @groups[other] { @groups[one] } else { it })
    :unlink(figure) => next.groups[figure] = (@groups.max() else 0) + 1
    :set_life(person, start, length) => next.lives[person] = span(start, length)
    :set_date(photo, start, length) => next.dates[photo] = span(start, length)
  }

  next
}

fn Model.names(self, figure: Int) -> List<Three> {
  @confirmed.filter(it => @groups[it.0] == @groups[figure]).map(it => it.1)
}

fn Model.is_sound(self) -> Bool {
  every figure in 0..6 {
    neighbor = figure ^ 1
    (first, last) = @dates[figure / 2]
    names = @names(figure)
    @groups[figure] != @groups[neighbor] and every name in names {
      (born, died) = @lives[name]
      name == names[0] and not @names(neighbor).has(name) and born <= first and last <= died
    }
  }
}

fn take_step(edit album: Album, step: Step) {
  (people, photos, figures) = (album.people.keys(), album.photos.keys(), album.figures.keys())
  match step {
    :confirm(figure, person) => album.confirm(suggest(edit album, figures[figure], people[person]))
    :link(one, other) => album.link(figures[one], figures[other])
    :unlink(figure) => album.unlink(figures[figure])
    :set_life(person, start, length) => {
      (born, died) = span(start, length)
      album.change_person(people[person], Person { name: "Ada", life: Lifetime { born, died } })
    }
    :set_date(photo, start, length) => {
      (first, last) = span(start, length)
      changed = Photo { ..album.photos[photos[photo]], taken: Period { first, last } }
      album.change_photo(photos[photo], changed)
    }
  }
}

fn is_accepted(edit album: Album, step: Step) -> Bool {
  take_step(edit album, step) catch _ { return false }
  true
}

test "the album accepts just the changes that keep the rules" (steps: List<Step>) {
  var album = Album(), model = Model {}
  for year in 1900..=1902 {
    _ = add_person(edit album, "Ada", born: 1900, died: 1904)
    photo = add_photo(edit album, year)
    for _ in 0..2 { _ = add_figure(edit album, photo) }
  }

  for step in steps {
    next = model.after(step)
    expect is_accepted(edit album, step) == next.is_sound()
    if next.is_sound() { model = next }
    for i, figure in album.figures.keys() {
      expect name_of(album, figure) == model.names(i).first().map(name => album.people.key_at(name))
    }
  }
}
