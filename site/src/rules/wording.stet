// Puts the album's facts and refusals into sentences.
import ./album { Album, Refusal }
import ./names { is_same_name }
import ./records { FigureId, NameFault, Person, PersonId, PhotoId, Suggestion, SuggestionId }
import ./rows { ordinal, row_name }
import ./sources { Source, listed_spelling }
import ./survey { Survey }

pub const overruled_note = "Confirmed in spite of this."

// Such as "Ada, Edith and Tom".
pub fn listed(items: [Text], conjunction: Str) -> Text {
  last = items.last() else return ""
  if items.size == 1 { last } else { "{items[..items.size - 1].join(", ")} {conjunction} {last}" }
}

// Namesakes, such as a father and his son, are told apart by their dates.
pub fn name_of(album: Album, id: PersonId) -> Text {
  person = album.people[id]
  if has_namesake(album, id, person.name) {
    "{person.name} ({person.life.label()})"
  } else {
    person.name
  }
}

// Whether anyone else has this name, as a main name or another.
pub fn has_namesake(album: Album, id: PersonId, name: Str) -> Bool {
  album.people.any((other_id, other) => other_id != id and other.has_name(name))
}

// Such as ", offered as Nell Cobb". It's empty if that's the main name.
pub fn offered_note(album: Album, said: Suggestion) -> Text {
  name = said.offered_as else return ""
  if is_same_name(name, album.people[said.person].name) { "" } else { ", offered as {name}" }
}

// Such as "No. 3 as Tom Hale, from Joan Pryce. Reason: Too short", where `figure` is "No. 3".
pub fn rejection_line(album: Album, figure: Str, said: Suggestion, reason: Str) -> Text {
  (name, offered) = (name_of(album, said.person), offered_note(album, said))
  "{figure} as {name}{offered}, from {said.testimony.source}. Reason: {reason}"
}

// Such as "Ada Finch, ", to go before her dates. It's empty if the name is the main one.
pub fn whose_name(album: Album, id: PersonId, name: Str) -> Text {
  main = album.people[id].name
  if is_same_name(main, name) { "" } else { "{main}, " }
}

// All that a record holds, a line at a time.
pub fn in_full(person: Person) -> Text {
  others = person.other_names.map(it => "\nOther name: {it.label()}").join("")
  "{person.name} ({person.life.label()}){others}"
}

pub fn title_of(album: Album, photo: PhotoId) -> Text { "“{album.photos[photo].title}”" }

// Such as "No. 7 in “Ashby village school”". The surveys have to be this album's.
pub fn which_figure(album: Album, surveys: [Survey], figure: FigureId) -> Text {
  photo = album.figures[figure].photo
  survey = surveys.first_where(it => it.photo == photo) else panic("every picture has a survey")
  "No. {survey.number_of(figure)} in {title_of(album, photo)}"
}

// Such as "Back row, 2nd from the left".
pub fn whereabouts(survey: Survey, figure: FigureId) -> Text {
  (index, place) = survey.place_of(figure)
  along = "{ordinal(place + 1)} from the left"
  if row_name(index, survey.rows.size) is some(row) { "{row}, {along}" } else { along }
}

// Such as "Joan Pryce is certain and Peter Hale is only guessing".
pub fn who_says(album: Album, suggestions: [SuggestionId]) -> Text {
  var voices = List<Text>()
  for id in suggestions {
    testimony = album.suggestions[id].testimony
    voices.push_unique("{listed_spelling(album, testimony.source)} {testimony.sureness.verb}")
  }

  listed(voices, "and")
}

// Such as "5 suggestions, 1 rejected".
pub fn tally(source: Source) -> Text {
  all = source.count.with_noun("suggestion", "suggestions")
  if source.rejected == 0 { all } else { "{all}, {source.rejected} rejected" }
}

pub fn explain(album: Album, refusal: Refusal) -> Text {
  match refusal {
    :missing => "That has been removed, perhaps in another tab."
    :outside_lifetime(person, photo) => explain_dates(album, person, photo)
    :named_otherwise(person) => "That figure is already confirmed as {name_of(album, person)}."
    :twice(person, photo) =>
      "{name_of(album, person)} is already confirmed as another figure in {title_of(album, photo)}."
    :already_confirmed(person, photo) => "{name_of(album, person)} is confirmed in {title_of(album, photo)}, which could then fall outside their lifetime. Take back that confirmation first."
    :already_rejected => "That suggestion has been rejected, and stays on record as it is."
    :nothing_to_erase =>
      "There's nothing to erase, since rejected suggestions have to stay on record."
    :linked_in_one_picture(photo) => "That would put one person twice in {title_of(album, photo)}."
    :holds_rejections =>
      "It can't be removed, since its rejected suggestions have to stay on record."
    :person_in_use => "Someone whose name has been suggested can't be removed."
    :faulty_names(fault) => explain_names(fault)
    :entered_already(id, name) => "{already_there(album, id, name)} If that's who this is, suggest that name instead. {tell_apart}"
    :could_be_merged(id, name) => "{already_there(album, id, name)} If they're one person, try merging the two records. {tell_apart}"
    :merged_twice(one, other) => {
      photo = album.figures[one].photo
      survey = Survey.of(album, photo)
      (first, second) = (survey.number_of(one), survey.number_of(other))
      "{cant_merge} one person would be confirmed twice in {title_of(album, photo)}, as nos. {min(first, second)} and {max(first, second)}."
    }
    :merged_outside(figure, life) => {
      photo = album.figures[figure].photo
      number = Survey.of(album, photo).number_of(figure)
      "{cant_merge} they'd be confirmed as no. {number} in {title_of(album, photo)} ({album.photos[photo].taken.label()}), which may be from outside their lifetime ({life.label()})."
    }
    :died_before_birth(born, died) =>
      "{cant_merge} the death in {died} would come before the birth in {born}."
    :two_years(name, one, other) =>
      "{cant_merge} the name {name} would be from both {one} and {other}."
    :dated_main_name(name, since) =>
      "{cant_merge} {name} is a name from {since}, and a main name can't have a year."
    :out_of_ids =>
      "This album has run out of numbers for new records, so nothing can be added or unlinked."
  }
}

const cant_merge = "They can't be merged, since"
const tell_apart = "If not, give a year or a fuller name that tells them apart."

fn already_there(album: Album, id: PersonId, name: Str) -> Text {
  person = album.people[id]
  alias = if is_same_name(person.name, name) { "" } else { ", with the other name {name}" }
  "{person.name} ({person.life.label()}) is already in the album{alias}."
}

fn explain_names(fault: NameFault) -> Text {
  match fault {
    :name_twice(name) => "One person can't have the name {name} twice."
    :year_twice(year) => "One person can't have two names from {year}."
    :not_alive(name, since, life) =>
      "The name {name} can't be from {since}, which is outside their lifetime ({life.label()})."
  }
}

fn explain_dates(album: Album, person: PersonId, photo: PhotoId) -> Text {
  (life, taken) = (album.people[person].life, album.photos[photo].taken)
  (name, title) = (name_of(album, person), title_of(album, photo))
  if life.within(taken) is some(alive) {
    return "{name} fits {title} only if it's from {alive.label()}. Narrow its date to confirm this."
  }

  match life.absence_from(taken) {
    :born_after(year) => "{name} was born in {year}, after {title} was taken ({taken.label()})."
    :died_before(year) => "{name} died in {year}, before {title} was taken ({taken.label()})."
  }
}

// This rules nothing out, so it's neither a clash nor a refusal.
pub fn doubt_of_age(album: Album, person: PersonId, photo: PhotoId) -> Text? {
  taken = album.photos[photo].taken
  age = try album.people[person].life.unlikely_age(taken)
  how_old = if taken.first == taken.last { "{age}" } else { "at least {age}" }
  "{name_of(album, person)} would be {how_old} in this picture, and no death is recorded."
}

// Such as "1903–1991, aged 9".
pub fn life_at(album: Album, person: PersonId, photo: PhotoId) -> Text {
  life = album.people[person].life
  age = life.age_label(album.photos[photo].taken) else return life.label()
  "{life.label()}, {age}"
}
