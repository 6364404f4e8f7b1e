// The brief's rules about names, in its own terms. Each is proved for every album, and is about
// `confirmed_for`, which is where the page gets every name that it shows as confirmed.
import ./album { Album }
import ./records { FigureId }
import ./years { was_alive }

pub proof fn nobody_is_confirmed_twice_in_a_picture(
  album: Album,
  first: FigureId,
  second: FigureId,
) {
  require album.figures.has(first) and album.figures.has(second) and first != second

  spec one = album.figures[first]
  spec other = album.figures[second]
  claim if one.photo == other.photo and album.confirmed_for(one.chain) is some(person) {
    album.confirmed_for(other.chain) != person
  }
}

pub proof fn nobody_is_confirmed_outside_their_lifetime(album: Album, id: FigureId, year: Int) {
  require album.figures.has(id)

  spec figure = album.figures[id]
  spec taken = album.photos[figure.photo].taken
  claim if taken.first <= year <= taken.last and album.confirmed_for(figure.chain) is some(person) {
    was_alive(album.people[person].life, year)
  }
}
