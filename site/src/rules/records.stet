// The things that an album holds. album.stet has the rules that tie them together.
import json { Json }
import ./frames { Frame, picture_height }
import ./names { is_same_name, name_key }
import ./scenes { Scene }
import ./years { Lifetime, Period, Year }

pub type PersonId = distinct Int
pub type PhotoId = distinct Int
pub type FigureId = distinct Int
pub type SuggestionId = distinct Int

// Figures that are linked as the same person share a chain. Any other has a chain to itself.
pub type Chain = distinct Int

pub type Words = Text where not it.is_blank(), "can't be blank"

// A married name, a nickname or another spelling, and the year it was taken if that's known.
pub data OtherName { name: Words, since: Year? = none }

pub fn OtherName.label(self) -> Text {
  if @since is some(year) { "{@name}, from {year}" } else { @name }
}

// `name` is the main name.
pub data Person { name: Words, life: Lifetime = Lifetime {}, other_names: List<OtherName> = [] }

// Someone with just one name is saved as they were before there were other names.
pub Person is Json { omits_defaults = true }

// The main name comes first.
pub fn Person.names(self) -> List<Words> { [@name] + @other_names.map(it => it.name) }

pub fn Person.has_name(self, name: Str) -> Bool {
  is_same_name(@name, name) or @other_names.any(it => is_same_name(it.name, name))
}

// The other name that's meant by this one, as it's spelled here.
pub fn Person.other_name_like(self, name: Str) -> Words? {
  @other_names.first_where(it => is_same_name(it.name, name))?.name
}

// The main name, which counts as the oldest, and then those that have a year, from the earliest.
pub fn Person.names_in_turn(self) -> List<OtherName> {
  dated = @other_names.filter(it => it.since is not none)
  [OtherName { name: @name }] + dated.sorted_by(it => it.since else 0)
}

// The latest name that was taken by this year, or else the main name.
pub fn Person.name_in(self, year: Year) -> OtherName {
  claim if result.since is some(since) {
    since <= year and @other_names.has(result)
  } else {
    result.name == @name
  }

  claim every other in @other_names {
    not (other.since is some(since) and (result.since else 0) < since <= year)
  }

  taken = @other_names.filter(it => it.since is some(since) and since <= year)
  taken.max_by(it => it.since else 0) else OtherName { name: @name }
}

// Whether nothing that's recorded tells two people apart.
pub fn Person.could_be(self, other: Person) -> Bool {
  shares_a_name = other.has_name(@name) or @other_names.any(it => other.has_name(it.name))
  shares_a_name and not @life.differs_from(other.life)
}

// Whether no name or year is there twice, and each year is within the lifetime.
pub fn Person.has_sound_names(self) -> Bool {
  every at, own in @other_names {
    not is_same_name(@name, own.name)
      and not (own.since is some(year) and not @life.covers(Period { first: year, last: year }))
      and every before in 0..at {
        not is_same_name(@other_names[before].name, own.name)
          and (own.since is none or @other_names[before].since != own.since)
      }
  }
}

pub type NameFault =
  | name_twice(Words)
  | year_twice(Year)
  | not_alive(name: Words, since: Year, life: Lifetime)

pub fn Person.name_fault(self) -> NameFault? {
  claim (result is none) == @has_sound_names()

  if @has_sound_names() { return none }
  for at, own in @other_names {
    earlier = @other_names[..at]
    if is_same_name(@name, own.name) or earlier.any(it => is_same_name(it.name, own.name)) {
      return :name_twice(own.name)
    }

    year = own.since else continue
    if not @life.covers(Period { first: year, last: year }) {
      return :not_alive(own.name, year, @life)
    }

    if earlier.any(it => it.since == year) { return :year_twice(year) }
  }

  panic("names that aren't sound have a fault")
}

pub data Photo { title: Words, taken: Period, scene: Scene }

// `level` is the height at which to sort a figure into a row, if its box would put it in the wrong
// one.
pub data Figure { photo: PhotoId, frame: Frame, chain: Chain, level: Level? = none }

pub type Level = Int where 0 <= it <= picture_height

pub table Sureness | label: Str    | verb: Str          | weight: Int {
  certain          | "Certain"     | "is certain"       | 4
  fairly_sure      | "Fairly sure" | "is fairly sure"   | 2
  guess            | "A guess"     | "is only guessing" | 1
}

// Who offered a name, how surely, and anything else that they said.
pub data Testimony { source: Words, sureness: Sureness, remark: Text = "" }

pub type Verdict = open | confirmed | rejected(reason: Words)

// `offered_as` is none for a suggestion under the main name, which follows any correction of that.
pub data Suggestion {
  figure: FigureId,
  person: PersonId,
  testimony: Testimony,
  verdict: Verdict = :open,
  offered_as: Words? = none,
}

// Spellings that count as one name are one source.
pub fn Suggestion.source_key(self) -> Text { name_key(@testimony.source) }

pub fn Suggestion.is_open(self) -> Bool { @verdict is :open }
pub fn Suggestion.is_confirmed(self) -> Bool { @verdict is :confirmed }
pub fn Suggestion.is_rejected(self) -> Bool { @verdict is :rejected(_) }
