// The things that an album holds. album.stet has the rules that tie them together.
import ./frames { Frame, picture_height }
import ./names { is_same_name }
import ./scenes { Scene }
import ./years { Lifetime, Period }

pub type PersonId = distinct Int
pub type PhotoId = distinct Int
pub type FigureId = distinct Int
pub type SuggestionId = distinct Int

// Figures that are linked as the same person share a chain. Any other has a chain to itself.
pub type Chain = distinct Int

pub type Words = Text where not it.is_blank(), "can't be blank"

pub data Person { name: Words, life: Lifetime = Lifetime {} }

// Whether nothing that's recorded tells two people apart.
pub fn Person.could_be(self, other: Person) -> Bool {
  is_same_name(@name, other.name) and not @life.differs_from(other.life)
}

pub data Photo { title: Words, taken: Period, scene: Scene }

// `level` is the height at which to sort a figure into a row, if its box would put it in the wrong
// one.
pub data Figure { photo: PhotoId, frame: Frame, chain: Chain, level: Level? = none }

pub type Level = Int where 0 <= it <= picture_height

pub table Sureness | label: Str    | verb: Str          | weight: Int {
  certain          | "Certain"     | "is certain"       | 4
  fairly_sure      | "Fairly sure" | "is fairly sure"   | 2
  guess            | "A guess"     | "is only guessing" | 1
}

// Who offered a name, how surely, and anything else that they said.
pub data Testimony { source: Words, sureness: Sureness, remark: Text = "" }

pub type Verdict = open | confirmed | rejected(reason: Words)

pub data Suggestion {
  figure: FigureId,
  person: PersonId,
  testimony: Testimony,
  verdict: Verdict = :open,
}

pub fn Suggestion.is_open(self) -> Bool { @verdict is :open }
pub fn Suggestion.is_confirmed(self) -> Bool { @verdict is :confirmed }
pub fn Suggestion.is_rejected(self) -> Bool { @verdict is :rejected(_) }
