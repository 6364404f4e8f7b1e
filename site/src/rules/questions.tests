import ./captions { caption }
import ./disputes { doubts_about }
import ./fixtures { add_figure, add_person, add_photo, confirm_as, suggest }
import ./records { PhotoId }
import ./sample { sample_album }
import ./survey { survey_all }

fn asked(album: Album, photo: PhotoId) -> List<Text> {
  questions(album, Survey.of(album, photo)).map(question => question.text)
}

test "the questions run out as a figure is named, dated and confirmed" {
  var album = Album()
  photo = add_photo(edit album, 1915, last: 1920)
  expect asked(album, photo).is_empty()
  figure = add_figure(edit album, photo)
  expect asked(album, photo) == ["Who is no. 1?"]

  tom = suggest(edit album, figure, add_person(edit album, "Tom", died: 1917))
  expect asked(album, photo) == ["Was “School 1915” taken in 1915–1917?", "When was Tom born?"]
  album.reject(tom, "He was in France")
  expect asked(album, photo) == ["Who is no. 1?"]

  walter = add_person(edit album, "Walter", born: 1900)
  suggest(edit album, figure, walter)
  expect asked(album, photo) == ["Can anyone confirm that no. 1 is Walter?"]
  confirm_as(edit album, figure, walter)
  expect asked(album, photo).is_empty()
}

type Move = suggest(u8, u8) | confirm(u8) | reject(u8) | link(u8, u8) | unlink(u8)

fn make(edit album: Album, move: Move) {
  (figures, people, said) = (album.figures.keys(), album.people.keys(), album.suggestions.keys())
  match move {
    :suggest(figure, person) =>
      suggest(edit album, figures[figure % figures.size], people[person % people.size])
    :confirm(at) => album.confirm(said[at % said.size])
    :reject(at) => album.reject(said[at % said.size], "No")
    :link(one, other) => album.link(figures[one % figures.size], figures[other % figures.size])
    :unlink(figure) => album.unlink(figures[figure % figures.size])
  }
}

test "every figure that isn't confirmed is asked about, and every ruled-out name is a dispute" (
  moves: List<Move>,
) {
  var album = sample_album()
  for move in moves {
    // A move that's refused changes nothing, and the rest go on.
    make(edit album, move) catch _ {}
  }

  for survey in survey_all(album) {
    subjects = questions(album, survey).flat_map(question => question.figures)
    for mention in caption(album, survey).flat_map(row => row.mentions) {
      expect mention.is_confirmed or subjects.has(mention.figure)
    }

    sides = disputes(album, survey).flat_map(dispute => dispute.sides)
    for entry in survey.entries() {
      for candidate in entry.candidates {
        is_listed =
          sides.any(side => side.figure == entry.boxed.id and side.person == candidate.person)
        expect is_listed == survey.is_disputed(entry, candidate)
      }
    }
  }
}

test "a name that's ruled out is asked about as a dispute, and its birth isn't" {
  var album = Album()
  photo = add_photo(edit album, 1926)
  suggest(edit album, add_figure(edit album, photo), add_person(edit album, "Tom", died: 1917))
  expect asked(album, photo)
    == ["Could no. 1 be a relative of Tom, or is a date wrong?", "Who is no. 1?"]
}

type Fate = open | confirmed | rejected | outranked

test "an unrejected name is doubted just if it has no death, and is over 110 in the earliest year" {
  (born, died) = (each(none, 1790, 1814, 1815, 1816, 1817, 1930), each(none, some(1935)))
  (fate, is_borrowed, last) = (each(Fate.all), each(false, true), each(1926, 1930))
  var album = Album()
  (early, photo) = (add_photo(edit album, 1900), add_photo(edit album, 1926, last: last))
  (boy, figure) = (add_figure(edit album, early), add_figure(edit album, photo))
  if is_borrowed { album.link(boy, figure) }
  enoch = add_person(edit album, "Enoch", born: born, died: died)
  said = suggest(edit album, if is_borrowed { boy } else { figure }, enoch)
  match fate {
    :open => {}
    :confirmed => if born != 1930 { album.confirm(said) }
    :rejected => album.reject(said, "No")
    :outranked => confirm_as(edit album, figure, add_person(edit album, "Walter", born: 1890))
  }

  is_too_old = died is none and born is some(1790 | 1814 | 1815) and fate != :rejected
  survey = Survey.of(album, photo)
  entry = survey.rows[0][0]
  doubts = entry.candidates.flat_map(candidate => doubts_about(album, survey, entry, candidate))
  age = "{if last == 1926 { "" } else { "at least " }}{1926 - (born else 0)}"
  expect doubts.filter(it => it.contains("no death"))
    == if is_too_old {
      ["Enoch would be {age} in this picture, and no death is recorded."].list()
    } else {
      []
    }

  expect asked(album, photo).count(it => it == "Is no. 1 a younger namesake of Enoch?")
    == if is_too_old { 1 } else { 0 }

  // The oldest that he can be in the linked picture is 110.
  expect not asked(album, early).any(it => it.contains("namesake"))
}
