// What two records of one person come to when they're merged. album.stet makes the change.
import ./album { Album, Refusal }
import ./names { is_same_name }
import ./records { OtherName, Person, PersonId, Suggestion, SuggestionId }
import ./years { Lifetime, Year }

// The record that's kept gives the main name. It gives the birth and the death too, unless it lacks
// one, or the other record's is chosen.
pub data Merge {
  kept: PersonId,
  gone: PersonId,
  takes_birth: Bool = false,
  takes_death: Bool = false,
} where kept != gone

// Whether the one record has taken over the other's names and suggestions, and that's all.
pub spec fn loses_nothing(before: Album, after: Album, kept: PersonId, gone: PersonId) -> Bool {
  before.people.get(kept) is some(one)
    and before.people.get(gone) is some(other)
    and after.people.get(kept) is some(merged)
    and merged.name == one.name
    and has_names_of(merged, one)
    and has_names_of(merged, other)
    and identical(after.photos, before.photos)
    and identical(after.figures, before.figures)
    and (every id: PersonId {
      id == kept or after.people.get(id) == if id == gone { none } else { before.people.get(id) }
    })
    and every id: SuggestionId {
      after.suggestions.get(id)
        == if before.suggestions.get(id) is some(said) and said.person == gone {
          some(Suggestion { ..said, person: kept, offered_as: said.offered_as else other.name })
        } else {
          before.suggestions.get(id)
        }
    }
}

// Whether each of a record's names leads to the merged person, and has kept any year that it had.
spec fn has_names_of(merged: Person, record: Person) -> Bool {
  merged.has_name(record.name) and every own in record.other_names { holds(merged, own) }
}

spec fn holds(person: Person, own: OtherName) -> Bool {
  if own.since is none {
    person.has_name(own.name)
  } else {
    person.other_names.any(it => is_same_name(it.name, own.name) and it.since == own.since)
  }
}

pub fn merged_life(kept: Lifetime, gone: Lifetime, merge: Merge) -> Lifetime {
  born = chosen_year(kept.born, gone.born, merge.takes_birth)
  died = chosen_year(kept.died, gone.died, merge.takes_death)
  if born is some(birth) and died is some(death) and death < birth {
    fail Refusal.died_before_birth(birth, death)
  }

  Lifetime { born, died }
}

fn chosen_year(kept: Year?, gone: Year?, takes_other: Bool) -> Year? {
  if kept is none or (takes_other and gone is not none) { gone } else { kept }
}

// The kept record, with all of the other's names as well.
pub fn with_names_of(kept: Person, gone: Person) -> Person {
  claim if succeeds {
    result.name == kept.name
      and result.life == kept.life
      and has_names_of(result, kept)
      and has_names_of(result, gone)
  }

  var person = kept
  take_name(edit person, OtherName { name: gone.name })
  for other in gone.other_names { take_name(edit person, other) }
  person
}

fn take_name(edit person: Person, other: OtherName) {
  if is_same_name(person.name, other.name) {
    if other.since is some(year) { fail Refusal.dated_main_name(person.name, year) }
    return
  }

  at = person.other_names.find_where(it => is_same_name(it.name, other.name))
    else return person.other_names.push(other)
  year = other.since else return
  if person.other_names[at].since is some(own) and own != year {
    fail Refusal.two_years(person.other_names[at].name, own, year)
  }

  person.other_names[at].since = year
}
