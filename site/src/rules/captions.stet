// The caption for a picture, which names every boxed figure in turn.
import ./album { Album }
import ./records { FigureId, OtherName, PersonId, Photo, PhotoId }
import ./rows { row_name }
import ./survey { Entry, Survey }
import ./wording { has_namesake }

pub data Mention { key figure: FigureId, number: Int, name: Text, is_confirmed: Bool }
pub data CaptionRow { heading: Text, mentions: List<Mention> }

pub fn caption(album: Album, survey: Survey) -> List<CaptionRow> {
  claim result.map(row => row.mentions.map(mention => mention.figure)) == survey.ids()
  claim every i, row in result {
    every j, mention in row.mentions { mention.is_of(album, survey, survey.rows[i][j]) }
  }

  List.filled_by(survey.rows.size, index => CaptionRow {
    heading: heading(index, survey.rows.size),
    mentions: survey.rows[index].map(entry => Mention {
      figure: entry.boxed.id,
      number: survey.number_of(entry.boxed.id),
      name: name_in_caption(album, entry),
      is_confirmed: entry.confirmed is not none,
    }),
  })
}

pub spec fn Mention.is_of(self, album: Album, survey: Survey, entry: Entry) -> Bool {
  @figure == entry.boxed.id
    and survey.ids().flat_map(row => row).get(@number - 1) == @figure
    and @is_confirmed == (entry.confirmed is not none)
    and is_fair_name(album, entry.boxed.figure.photo, entry.confirmed, @name)
}

// A confirmed person is given just the name that they had at the time, and nothing else could be
// taken for that. Brackets may follow, but with more than their dates only if they changed names.
pub spec fn is_fair_name(album: Album, photo: PhotoId, confirmed: PersonId?, words: Str) -> Bool {
  if confirmed is some(id) {
    person = album.people.get(id) else return false
    year = album.photos.get(photo)?.taken.first else return false
    name = person.name_in(year).name
    words == name
      or words == "{name} ({person.life.label()})"
      or (words.starts_with("{name} (") and person.other_names.any(it => it.since is not none))
  } else {
    words == "unknown" or words.starts_with("possibly ")
  }
}

fn heading(index: Int, count: Int) -> Text {
  if row_name(index, count) is some(name) { "{name}, left to right" } else { "Left to right" }
}

// Only a confirmed name is given plainly, and one that's ruled out isn't given at all.
pub fn name_in_caption(album: Album, entry: Entry) -> Text {
  claim is_fair_name(album, entry.boxed.figure.photo, entry.confirmed, result)
  claim if entry.confirmed is none {
    (result == "unknown") == entry.candidates.all(it => it.is_ruled_out())
  }

  photo = entry.boxed.figure.photo
  if entry.confirmed is some(person) { return name_at(album, person, photo) }
  names =
    entry.candidates.filter(it => not it.is_ruled_out()).map(it => name_at(album, it.person, photo))
  if names.is_empty() { "unknown" } else { "possibly {names.join(" or ")}" }
}

// Such as "Ada Pryce (1903–1991, formerly Ada Finch, later Ada Marsh)".
fn name_at(album: Album, id: PersonId, photo: PhotoId) -> Text {
  claim is_fair_name(album, photo, id, result)

  person = album.people[id]
  used = person.name_in(album.photos[photo].taken.first)
  var notes = List<Text>()
  if has_namesake(album, id, used.name) { notes.push(person.life.label()) }
  if person.other_names.any(it => it.since is not none) {
    all = person.names_in_turn()
    at = all.find(used) else panic("the name that's used is one of them")
    notes.append(in_turn("formerly", all[..at]) + in_turn("later", all[at + 1..]))
  }

  if notes.is_empty() { used.name } else { "{used.name} ({notes.join(", ")})" }
}

// Such as "later Ada Pryce" and "then Ada Marsh".
fn in_turn(lead: Str, names: [OtherName]) -> List<Text> {
  List.filled_by(names.size, at => "{if at == 0 { lead } else { "then" }} {names[at].name}")
}

// Such as "The Pryce wedding, 1926".
pub fn dated_title(photo: Photo) -> Text { "{photo.title}, {photo.taken.label()}" }

// This takes the rows that are on the screen, so that the copy can't name anyone differently.
pub fn caption_text(photo: Photo, rows: [CaptionRow]) -> Text {
  lines = rows.map(row => {
    "{row.heading}: {row.mentions.map(it => "({it.number}) {it.name}").join("; ")}."
  })

  (["{dated_title(photo)}."] + lines).join("\n")
}
