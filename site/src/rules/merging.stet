// What two records of one person come to when they're merged. album.stet makes the change.
import ./album { Album, Refusal }
import ./chains { fits, never_meet, picture_outside, shared_photo }
import ./names { is_same_name }
import ./records { Chain, FigureId, OtherName, Person, PersonId, PhotoId, Suggestion, SuggestionId }
import ./years { Lifetime, Year }

// The record that's kept gives the main name. It gives the birth and the death too, unless it lacks
// one, or the other record's is chosen.
pub data Merge {
  kept: PersonId,
  gone: PersonId,
  takes_birth: Bool = false,
  takes_death: Bool = false,
} where kept != gone

pub spec fn is_a_merge(before: Album, after: Album) -> Bool {
  any kept, _ in before.people {
    any gone, _ in before.people { kept != gone and loses_nothing(before, after, kept, gone) }
  }
}

// Whether the one record has taken over the other's names and suggestions, and that's all.
pub spec fn loses_nothing(before: Album, after: Album, kept: PersonId, gone: PersonId) -> Bool {
  opaque

  before.people.get(gone) is some(other)
    and after.people.get(kept) is some(merged)
    and unites(before, kept, gone, merged)
    and identical(after.photos, before.photos)
    and identical(after.figures, before.figures)
    and (every id: PersonId {
      id == kept or after.people.get(id) == if id == gone { none } else { before.people.get(id) }
    })
    and every id: SuggestionId {
      after.suggestions.get(id)
        == if before.suggestions.get(id) is some(said) and said.person == gone {
          some(Suggestion { ..said, person: kept, offered_as: said.offered_as else other.name })
        } else {
          before.suggestions.get(id)
        }
    }
}

// Whether a person has the kept record's main name, and all the names of both.
pub spec fn unites(album: Album, kept: PersonId, gone: PersonId, merged: Person) -> Bool {
  album.people.get(kept) is some(one)
    and album.people.get(gone) is some(other)
    and merged.name == one.name
    and has_names_of(merged, one)
    and has_names_of(merged, other)
}

// Whether each of a record's names leads to the merged person, and has kept any year that it had.
spec fn has_names_of(merged: Person, record: Person) -> Bool {
  holds(merged, OtherName { name: record.name })
    and every own in record.other_names { holds(merged, own) }
}

spec fn holds(person: Person, own: OtherName) -> Bool {
  stands_for(OtherName { name: person.name }, own)
    or any it in person.other_names { stands_for(it, own) }
}

spec fn stands_for(kept: OtherName, own: OtherName) -> Bool {
  (kept.name == own.name or is_same_name(kept.name, own.name))
    and (own.since is none or kept.since == own.since)
}

// Whether no picture has both of these people confirmed in it, even through links.
pub spec fn never_side_by_side(album: Album, first: PersonId, second: PersonId) -> Bool {
  every one in confirmed_chains(album, first) {
    every other in confirmed_chains(album, second) { never_meet(album.figures, one, other) }
  }
}

pub fn check_apart(album: Album, first: PersonId, second: PersonId) {
  claim succeeds == never_side_by_side(album, first, second)

  others = confirmed_chains(album, second)
  for one in confirmed_chains(album, first) {
    for other in others {
      photo = shared_photo(album.figures, one, other) else continue
      fail Refusal.merged_twice(figure_in(album, one, photo), figure_in(album, other, photo))
    }
  }
}

// Whether these dates cover every picture that a person is confirmed in, even through links.
pub spec fn is_never_outside(album: Album, person: PersonId, life: Lifetime) -> Bool {
  every chain in confirmed_chains(album, person) { fits(album.photos, album.figures, life, chain) }
}

pub fn check_alive(album: Album, person: PersonId, life: Lifetime) {
  claim succeeds == is_never_outside(album, person, life)

  for chain in confirmed_chains(album, person) {
    photo = picture_outside(album.photos, album.figures, life, chain) else continue
    fail Refusal.merged_outside(figure_in(album, chain, photo), life)
  }
}

fn confirmed_chains(album: Album, person: PersonId) -> List<Chain> {
  claim every chain: Chain { result.has(chain) == (album.confirmed_for(chain) == person) }
  claim every _, said in album.suggestions {
    not said.is_confirmed() or said.person != person or result.has(album.chain_of(said))
  }

  album.suggestions.values()
    .filter(it => it.is_confirmed() and it.person == person)
    .map(it => album.chain_of(it))
}

fn figure_in(album: Album, chain: Chain, photo: PhotoId) -> FigureId {
  for id, figure in album.figures {
    if figure.chain == chain and figure.photo == photo { return id }
  }

  panic("the chain doesn't pass through this picture")
}

pub fn merged_life(kept: Lifetime, gone: Lifetime, merge: Merge) -> Lifetime {
  born = chosen_year(kept.born, gone.born, merge.takes_birth)
  died = chosen_year(kept.died, gone.died, merge.takes_death)
  if born is some(birth) and died is some(death) and death < birth {
    fail Refusal.died_before_birth(birth, death)
  }

  Lifetime { born, died }
}

fn chosen_year(kept: Year?, gone: Year?, takes_other: Bool) -> Year? {
  if kept is none or (takes_other and gone is not none) { gone } else { kept }
}

// The kept record, with all of the other's names as well.
pub fn with_names_of(kept: Person, gone: Person) -> Person {
  claim if succeeds {
    result.name == kept.name
      and result.life == kept.life
      and has_names_of(result, kept)
      and has_names_of(result, gone)
  }

  var person = kept
  take_name(edit person, OtherName { name: gone.name })
  for other in gone.other_names { take_name(edit person, other) }
  person
}

fn take_name(edit person: Person, other: OtherName) {
  claim person.name == old person.name and person.life == old person.life
  claim if succeeds { holds(person, other) }
  claim every own: OtherName { not holds(old person, own) or holds(person, own) }

  if is_same_name(person.name, other.name) {
    if other.since is some(year) { fail Refusal.dated_main_name(person.name, year) }
    return
  }

  at = person.other_names.find_where(it => is_same_name(it.name, other.name))
    else return person.other_names.push(other)
  year = other.since else return
  if person.other_names[at].since is some(own) and own != year {
    fail Refusal.two_years(person.other_names[at].name, own, year)
  }

  person.other_names[at].since = year
}
