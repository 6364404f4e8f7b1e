// An older album may spell one source in several ways. That mustn't show in what's worked out.
import ./agenda { sheets }
import ./album { Album }
import ./fixtures { add_figure, add_person, add_photo, suggest }
import ./names { name_key }
import ./records { Sureness }
import ./sources { sources }
import ./survey { survey_all }

const spellings: List<Text> = [
  "Mary Cobb",
  "mary cobb",
  "MARY\u{a0} COBB",
  "Pat O’Hara",
  "pat o'hara",
  "\u{feff}Pat O`Hara",
  "Zoë Lamb-Reeve",
  "zoe\u{308} lamb–reeve",
  "Mary Cobbe",
]

type Fate = open | confirmed | rejected | erased
data Said { figure: u8, person: u8, spelling: u8, sureness: Sureness, fate: Fate }

// There are two pictures of two figures, with one link, and three people to be.
fn album_of(all: [Said], spell: fn(Str) -> Text) -> Album {
  var album = Album()
  photos = [1912, 1926].map(year => add_photo(edit album, year))
  figures = [0, 1, 2, 3].map(at => add_figure(edit album, photos[at / 2], left: at * 200))
  album.link(figures[0], figures[2])
  people = ["Tom", "Ada", "Lily"].map(name => add_person(edit album, name))
  for said in all {
    source = spell(spellings[said.spelling % spellings.size])
    (figure, person) = (figures[said.figure % 4], people[said.person % 3])
    id = suggest(edit album, figure, person, source: source, sureness: said.sureness)
    match said.fate {
      :open => {}
      :confirmed => album.confirm(id) catch _ {}
      :rejected => album.reject(id, "Too tall")
      :erased => album.withdraw(id)
    }
  }

  album
}

test "names and questions are as they'd be if each source were spelled as People shows it" (
  all: List<Said>,
) {
  recorded = album_of(all, spelling => spelling)
  listed = sources(recorded)
  respelled = album_of(all, spelling => {
    "{listed.first_where(source => source.id == name_key(spelling))?.name else spelling}"
  })

  expect survey_all(recorded) == survey_all(respelled)
  [got, wanted] = [recorded, respelled].map(album => {
    sheets(album, survey_all(album)).map(sheet => (sheet.caption, sheet.questions))
  }) else panic("there are two albums")

  expect got == wanted
}
