import ./fixtures { add_figure, add_person, add_photo, name_of, suggest }
import ./survey { Survey }

fn first_candidate(album: Album, figure: FigureId) -> Candidate {
  Survey.of(album, album.figures[figure].photo).rows[0][0].candidates[0]
}

test "the figure that a name was confirmed on keeps it when a link is cut" {
  var album = Album()
  girl = add_figure(edit album, add_photo(edit album, 1912))
  bride = add_figure(edit album, add_photo(edit album, 1926))
  ada = add_person(edit album, "Ada")
  for figure in [girl, bride] { suggest(edit album, figure, ada) }
  album.link(girl, bride)
  candidate = first_candidate(album, bride)
  confirm_name(edit album, bride, candidate)
  expect name_of(album, girl) == ada

  album.unlink(girl)
  expect name_of(album, girl) is none and name_of(album, bride) == ada
}

test "taking a name back reopens everyone's suggestion of it" {
  var album = Album()
  figure = add_figure(edit album, add_photo(edit album, 1912))
  ada = add_person(edit album, "Ada")
  for source in ["Joan", "Peter"] { suggest(edit album, figure, ada, source: source) }
  candidate = first_candidate(album, figure)
  confirm_name(edit album, figure, candidate)
  reopen_name(edit album, candidate)
  expect name_of(album, figure) is none
}
