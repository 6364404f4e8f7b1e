// Finds the identifications in one picture that can't all be right.
import ./records { FigureId, PersonId }
import ./years { Lifetime, Period, was_alive }

// That a figure is a person, whoever says so.
pub data Naming { figure: FigureId, person: PersonId, life: Lifetime }

pub type Clash =
  | not_alive(figure: FigureId, person: PersonId)
  | rival_names(figure: FigureId)
  | two_places(person: PersonId)
  // Either could be in the picture, but one died before the other was born.
  | never_met(earlier: PersonId, later: PersonId)

// Names and figures pair off, and there's a year in which everyone could have sat for the picture.
spec fn can_all_be_right(namings: [Naming], taken: Period) -> Bool {
  pair_off(namings) and any year in taken.first..=taken.last { were_all_alive(namings, year) }
}

spec fn pair_off(namings: [Naming]) -> Bool {
  every one in namings {
    every other in namings { (one.figure == other.figure) == (one.person == other.person) }
  }
}

spec fn were_all_alive(namings: [Naming], year: Int) -> Bool {
  every naming in namings { was_alive(naming.life, year) }
}

pub fn find_clashes(namings: [Naming], taken: Period) -> List<Clash> {
  claim result.is_empty() == can_all_be_right(namings, taken)

  var clashes = List<Clash>()
  for at, one in namings {
    for other_at, other in namings {
      invariant clashes.is_empty()
        == ((every seen in namings[..at] { is_clear(seen, namings, taken) })
          and every seen in namings[..other_at] { clash_between(one, seen, taken) is none })

      if clash_between(one, other, taken) is some(clash) { clashes.push_unique(clash) }
    }
  }

  proof pairs_are_enough(namings, taken)
  clashes
}

// A naming that's impossible by itself clashes with itself.
fn clash_between(one: Naming, other: Naming, taken: Period) -> Clash? {
  (is_same_figure, is_same_person) = (one.figure == other.figure, one.person == other.person)
  if is_same_figure and not is_same_person { return :rival_names(one.figure) }
  if is_same_person and not is_same_figure { return :two_places(one.person) }
  if one.life.within(taken) is none { return :not_alive(one.figure, one.person) }
  if other.life.within(taken) is not none and one.life.ends_before(other.life) {
    return :never_met(one.person, other.person)
  }

  none
}

spec fn is_clear(one: Naming, namings: [Naming], taken: Period) -> Bool {
  every other in namings { clash_between(one, other, taken) is none }
}

// If every two people could have met, then all were alive in the year that the youngest was born.
proof fn pairs_are_enough(namings: [Naming], taken: Period) {
  claim (every one in namings { is_clear(one, namings, taken) }) == can_all_be_right(namings, taken)

  if every one in namings { is_clear(one, namings, taken) } {
    prove were_all_alive(namings, earliest_year(namings, taken))
  }
}

// The first year of a period by which everyone had been born.
spec fn earliest_year(namings: [Naming], taken: Period) -> Int {
  claim result >= taken.first and every naming in namings { (naming.life.born else 0) <= result }
  claim result == taken.first or any naming in namings { naming.life.born == result }

  last = namings.last() else return taken.first
  max(last.life.born else 0, earliest_year(namings[..namings.size - 1], taken))
}

// Whether naming this figure as this person is one side of the clash.
pub fn Clash.involves(self, figure: FigureId, person: PersonId) -> Bool {
  match self {
    :not_alive(place, named) => figure == place and person == named
    :rival_names(place) => figure == place
    :two_places(named) => person == named
    :never_met(earlier, later) => person == earlier or person == later
  }
}
