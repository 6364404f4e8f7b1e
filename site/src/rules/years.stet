// When a picture was taken and when a person lived. Both are known only to the year, if at all.

pub type Year = Int where 1000 <= it <= 9999, "Write the year with four digits."

// A picture was taken in one of these years, but nobody knows which.
pub data Period { first: Year, last: Year } where first <= last

// A year that isn't known rules nothing out.
pub data Lifetime { born: Year? = none, died: Year? = none } where is_in_order(born, died)

pub fn is_in_order(earlier: Year?, later: Year?) -> Bool { (earlier else 0) <= (later else 9999) }

// What it means to have been alive. The claims use this, and the code doesn't.
pub spec fn was_alive(life: Lifetime, year: Int) -> Bool {
  not (life.born is some(born) and year < born) and not (life.died is some(died) and year > died)
}

// The years of a period in which this person was alive.
pub fn Lifetime.within(self, period: Period) -> Period? {
  claim every year in period.first..=period.last {
    was_alive(self, year) == (result is some(part) and part.first <= year <= part.last)
  }

  claim if result is some(part) { period.first <= part.first and part.last <= period.last }

  first = max(period.first, @born else period.first)
  last = min(period.last, @died else period.last)
  if first <= last { Period { first, last } } else { none }
}

// Whether this person was alive for a picture, whichever year of the period it turns out to be.
pub fn Lifetime.covers(self, period: Period) -> Bool {
  claim result == every year in period.first..=period.last { was_alive(self, year) }

  is_in_order(@born, period.first) and is_in_order(period.last, @died)
}

pub type Absence = born_after(Year) | died_before(Year)

// Why this person was alive in no year of a period.
pub fn Lifetime.absence_from(self, period: Period) -> Absence {
  require @within(period) is none
  claim match result {
    :born_after(year) => @born == year and year > period.last
    :died_before(year) => @died == year and year < period.first
  }

  if @born is some(born) and born > period.last { return :born_after(born) }
  :died_before(@died else panic("no year rules this out"))
}

const greatest_likely_age = 110

// How old this person would be in a picture's earliest year, if that's hard to believe and no death
// is recorded to bear it out.
pub fn Lifetime.unlikely_age(self, period: Period) -> Int? {
  age = period.first - try @born
  if @died is none and age > greatest_likely_age { age } else { none }
}

// Whether this person died before the other was born.
pub fn Lifetime.ends_before(self, other: Lifetime) -> Bool { not is_in_order(other.born, @died) }

// Whether what's recorded is true of someone who lived between these years.
pub spec fn Lifetime.describes(self, born: Int, died: Int) -> Bool {
  born <= died and (@born else born) == born and (@died else died) == died
}

// Whether these have to be the dates of two people.
pub fn Lifetime.differs_from(self, other: Lifetime) -> Bool {
  claim result == not any born: Int {
    any died: Int { @describes(born, died) and other.describes(born, died) }
  }

  are_two = are_two_years(@born, other.born)
    or are_two_years(@died, other.died)
    or @ends_before(other)
    or other.ends_before(self)

  // Otherwise each fills in what the other lacks, and that's a life that fits both.
  spec birth = @born else other.born else 0
  spec death = @died else other.died else 9999
  prove are_two or (@describes(birth, death) and other.describes(birth, death))
  are_two
}

fn are_two_years(one: Year?, other: Year?) -> Bool {
  one is not none and other is not none and one != other
}

pub fn Period.label(self) -> Text { span_label(@first, @last) }

pub fn Lifetime.label(self) -> Text {
  match (@born, @died) {
    (some(born), some(died)) => "{born}–{died}"
    (some(born), none) => "born {born}"
    (none, some(died)) => "died {died}"
    (none, none) => "dates unknown"
  }
}

// How old this person turned in the year of a picture, such as "aged 9" or "aged 9–11".
pub fn Lifetime.age_label(self, period: Period) -> Text? {
  born = try @born
  alive = try @within(period)
  "aged {span_label(alive.first - born, alive.last - born)}"
}

fn span_label(low: Int, high: Int) -> Text {
  if low == high { "{low}" } else { "{low}–{high}" }
}
