// A picture's clashes in words, with who is on each side, and those that its links bring with them.
import ./album { Album }
import ./clashes { Clash }
import ./records { FigureId, PersonId }
import ./survey { Candidate, Entry, Survey }
import ./wording { doubt_of_age, explain, listed, name_of, who_says }

pub data Side { figure: FigureId, person: PersonId, number: Int, name: Text, backing: Text }

pub data Dispute { statement: Text, question: Text, sides: List<Side> }

pub fn disputes(album: Album, survey: Survey) -> List<Dispute> {
  own = survey.clashes.map(clash => from_clash(album, survey, clash))
  own + survey.entries().flat_map(entry => from_links(album, survey, entry))
}

fn side(album: Album, survey: Survey, entry: Entry, candidate: Candidate) -> Side {
  voices = who_says(album, candidate.suggestions)
  Side {
    figure: entry.boxed.id,
    person: candidate.person,
    number: survey.number_of(entry.boxed.id),
    name: name_of(album, candidate.person),
    backing: if candidate.outlook is :confirmed { "Confirmed. {voices}" } else { voices },
  }
}

fn from_clash(album: Album, survey: Survey, clash: Clash) -> Dispute {
  sides = survey.entries().flat_map(entry => {
    involved = entry.candidates.filter(it => clash.involves(entry.boxed.id, it.person))
    involved.map(candidate => side(album, survey, entry, candidate))
  })

  (number, name) = (sides[0].number, sides[0].name)
  (statement, question) = match clash {
    :not_alive(_, person) => (
      "No. {number} can't be {name}, who {fatal_year(album, survey, person)}.",
      "Could no. {number} be a relative of {name}, or is a date wrong?",
    )
    :rival_names(_) => {
      names = sides.map(it => it.name)
      ("No. {number} {only_one_of(names)}.", "Is no. {number} {listed(names, "or")}?")
    }
    :two_places(_) => {
      places = sides.map(it => "no. {it.number}")
      ("{name} {only_one_of(places)}.", "Is {name} {listed(places, "or")}?")
    }
    :never_met(earlier, later) => never_met(album, earlier, later)
  }

  Dispute { statement, question, sides }
}

fn only_one_of(choices: [Text]) -> Text {
  lead = if choices.size == 2 { "can't be both" } else { "can be only one of" }
  "{lead} {listed(choices, "and")}"
}

// Why someone wasn't alive for the picture.
fn fatal_year(album: Album, survey: Survey, person: PersonId) -> Text {
  match album.people[person].life.absence_from(album.photos[survey.photo].taken) {
    :born_after(year) => "wasn't born until {year}"
    :died_before(year) => "had died in {year}"
  }
}

fn never_met(album: Album, earlier: PersonId, later: PersonId) -> (Text, Text) {
  died = album.people[earlier].life.died else panic("only a death can come before a birth")
  born = album.people[later].life.born else panic("only a birth can come after a death")
  (elder, younger) = (name_of(album, earlier), name_of(album, later))
  (
    "{elder} (died {died}) and {younger} (born {born}) can't both be here.",
    "Was the picture taken by {died}, or not until {born} or later?",
  )
}

// Nothing in this picture shows that these are wrong, but a link does.
fn from_links(album: Album, survey: Survey, entry: Entry) -> List<Dispute> {
  entry.candidates.filter_map(candidate => {
    reason = try doubt_from_link(album, survey, entry, candidate)
    only = side(album, survey, entry, candidate)
    Dispute {
      statement: "No. {only.number} can't be {only.name} if its links are right. {reason}",
      question: "Is no. {only.number} {only.name}, or is it wrongly linked?",
      sides: [only],
    }
  })
}

fn doubt_from_link(album: Album, survey: Survey, entry: Entry, candidate: Candidate) -> Text? {
  if survey.clashes.has(:not_alive(entry.boxed.id, candidate.person)) { return none }
  :ruled_out(why) = candidate.outlook else return none
  match why {
    :outside_lifetime(_, photo) | :twice(_, photo) if photo != survey.photo => explain(album, why)
    else => none
  }
}

// What stands against one name for a figure. If it can't be confirmed, this says just why.
pub fn doubts_about(
  album: Album,
  survey: Survey,
  entry: Entry,
  candidate: Candidate,
) -> List<Text> {
  clashes = survey.clashes.filter(clash => clash.involves(entry.boxed.id, candidate.person))
  statements = clashes.map(clash => from_clash(album, survey, clash).statement)
  var doubts: List<Text> = match candidate.outlook {
    :confirmed => []
    :possible => statements
    :needs_closer_date(photo) =>
      statements + [explain(album, :outside_lifetime(candidate.person, photo))]
    :ruled_out(why) => [explain(album, why)]
  }

  if doubt_of_age(album, candidate.person, survey.photo) is some(doubt) { doubts.push(doubt) }
  doubts
}
