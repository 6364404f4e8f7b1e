// What to ask about a picture at the next meeting, with the disputes first.
import ./album { Album }
import ./disputes { Dispute, disputes }
import ./records { FigureId }
import ./survey { Candidate, Entry, Survey }
import ./wording { doubt_of_age, listed, name_of, title_of, who_says }

pub data Question { text: Text, notes: List<Text> = [], figures: List<FigureId> }

pub fn questions(album: Album, survey: Survey) -> List<Question> {
  disputes(album, survey).map(about_dispute)
    + survey.entries().flat_map(entry => about_names(album, survey, entry))
    + survey.entries().flat_map(entry => about_ages(album, survey, entry))
    + about_births(album, survey)
    + about_strangers(survey)
}

fn about_dispute(dispute: Dispute) -> Question {
  sides = dispute.sides.map(side => "No. {side.number} as {side.name}: {side.backing}.")
  Question {
    text: dispute.question,
    notes: [dispute.statement] + sides,
    figures: dispute.sides.map(side => side.figure),
  }
}

// These are the names that nothing contradicts, but that haven't been confirmed.
fn about_names(album: Album, survey: Survey, entry: Entry) -> List<Question> {
  if entry.confirmed is not none { return [] }
  undisputed = entry.candidates.filter(candidate => not survey.is_disputed(entry, candidate))
  undisputed.map(candidate => about_name(album, survey, entry.boxed.id, candidate))
}

fn about_name(album: Album, survey: Survey, figure: FigureId, candidate: Candidate) -> Question {
  (number, name) = (survey.number_of(figure), name_of(album, candidate.person))
  backing = "{who_says(album, candidate.suggestions)}."
  life = album.people[candidate.person].life
  if candidate.outlook is :needs_closer_date(photo)
      and life.within(album.photos[photo].taken) is some(alive) {
    return Question {
      text: "Was {title_of(album, photo)} taken in {alive.label()}?",
      notes: ["Only then can no. {number} be {name}.", backing],
      figures: [figure],
    }
  }

  Question {
    text: "Can anyone confirm that no. {number} is {name}?",
    notes: [backing],
    figures: [figure],
  }
}

// These are asked even of a name that's confirmed, or ruled out.
fn about_ages(album: Album, survey: Survey, entry: Entry) -> List<Question> {
  entry.candidates.filter_map(candidate => {
    doubt = try doubt_of_age(album, candidate.person, survey.photo)
    (number, name) = (survey.number_of(entry.boxed.id), name_of(album, candidate.person))
    Question {
      text: "Is no. {number} a younger namesake of {name}?",
      notes: [doubt],
      figures: [entry.boxed.id],
    }
  })
}

fn about_births(album: Album, survey: Survey) -> List<Question> {
  var found = List<Question>()
  for entry in survey.entries() {
    for candidate in entry.candidates {
      if candidate.is_ruled_out() or album.people[candidate.person].life.born is not none {
        continue
      }

      found.push_unique(Question {
        text: "When was {name_of(album, candidate.person)} born?",
        notes: ["It's needed to check the name against the picture's date."],
        figures: [],
      })
    }
  }

  found
}

// These are the figures that the caption calls unknown.
fn about_strangers(survey: Survey) -> List<Question> {
  strangers = survey.entries().filter(entry => entry.candidates.all(it => it.is_ruled_out()))
  figures = strangers.map(entry => entry.boxed.id)
  numbers = listed(figures.map(id => "{survey.number_of(id)}"), "and")
  match figures.size {
    0 => []
    1 => [Question { text: "Who is no. {numbers}?", figures }]
    else => [Question { text: "Who are nos. {numbers}?", figures }]
  }
}
