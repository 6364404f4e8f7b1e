// Reads what's typed into the page's forms, and says what's wrong with it.
import text_search
import unicode
import ./album { Album }
import ./names { is_same_name, name_key }
import ./records { OtherName, PersonId, Words }
import ./scenes { RowSize, most_rows }
import ./sources { listed_spelling, sources }
import ./years { Lifetime, Period, Year, is_in_order }

// How many lines a list shows under a field.
pub const most_offered = 30

pub data Mistake { message: Text }

// Without the stray spaces that would make one name look like two.
pub fn tidy(text: Str) -> Text { unicode.words(text).join(" ") }

pub fn read_words(text: Str, if_blank: Str) -> Words {
  Words.of(tidy(text)) else fail Mistake { message: if_blank }
}

// A blank year is one that isn't known.
fn read_year(text: Str) -> Year? {
  if tidy(text).is_empty() { return none }
  year = Year.of(tidy(text).to_int() else 0)
    else fail Mistake { message: "Write a year with four digits, such as 1912." }

  year
}

pub fn read_lifetime(born_text: Str, died_text: Str) -> Lifetime {
  (born, died) = (read_year(born_text), read_year(died_text))
  if not is_in_order(born, died) {
    fail Mistake { message: "The death comes before the birth." }
  }

  Lifetime { born, died }
}

// A line that's left wholly blank is none.
pub fn read_other_name(name_text: Str, year_text: Str) -> OtherName? {
  since = read_year(year_text)
  if tidy(name_text).is_empty() and since is none { return none }
  OtherName { name: read_words(name_text, "Give the name that goes with each year."), since }
}

// The second year is for a picture whose date isn't known exactly, and may be left blank.
pub fn read_period(first_text: Str, last_text: Str) -> Period {
  first = read_year(first_text)
    else fail Mistake { message: "Give the year, or the earliest that it could be." }
  last = read_year(last_text) else first
  if last < first {
    fail Mistake { message: "The latest year comes before the first." }
  }

  Period { first, last }
}

// Reads how many people are in each row, such as "7, 6, 5".
pub fn read_row_sizes(text: Str) -> List<RowSize>? {
  var sizes = List<RowSize>()
  for word in text.replace(",", " ").words() { sizes.push(try RowSize.of(try word.to_int())) }
  if 1 <= sizes.size <= most_rows { sizes } else { none }
}

pub fn people_named(album: Album, name: Str) -> List<PersonId> {
  album.people.keys().filter(id => album.people[id].has_name(name))
}

// One of a person's names, of either kind.
pub data KnownName { person: PersonId, name: Words }

// The names to offer while one is being typed, unless it can only be the one that's typed.
pub fn names_like(album: Album, typed: Str) -> List<KnownName> {
  wanted = name_key(typed)
  words = wanted.words().list()
  found = album.people.keys()
    .flat_map(person => album.people[person].names().map(name => KnownName { person, name }))
    .filter(it => words.all(word => text_search.contains(name_key(it.name), word)))
  if found is [only] and is_same_name(only.name, typed) { return [] }
  found.sorted_by(it => text_search.fold(it.name))
}

// The sources to offer while one is being typed. Once it's typed in full, a list would only cover
// the rest of the form.
pub fn sources_like(album: Album, typed: Str) -> List<Text> {
  if typed.is_blank() { return [] }
  wanted = name_key(typed)
  found = sources(album).filter(it => text_search.contains(it.id, wanted))
  if found is [only] and is_same_name(only.name, typed) { return [] }
  found.map(it => "{it.name}")
}

// A source that's already in the album keeps the capitals that it has there.
pub fn read_source(album: Album, text: Str) -> Words {
  listed_spelling(album, read_words(text, "Say who offered the name, or where it's written."))
}
