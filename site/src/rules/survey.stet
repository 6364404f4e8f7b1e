// What an album says about one picture: who stands where, who they may be, and what can't be right.
import ./album { Album, Refusal }
import ./clashes { Clash, Naming, find_clashes }
import ./records { Chain, FigureId, Level, PersonId, PhotoId, Suggestion, SuggestionId }
import ./rows { Boxed, into_rows }

part proofs/survey

// How a suggested name stands against the dates and the confirmed names, in every linked picture.
pub type Outlook =
  | confirmed
  | possible
  // The person was alive for only some of the years that this picture may be from.
  | needs_closer_date(photo: PhotoId)
  | ruled_out(why: Refusal)

// A name for a figure, with the unrejected suggestions for it, including those for linked figures.
pub data Candidate { key person: PersonId, suggestions: List<SuggestionId>, outlook: Outlook }

pub data Entry { boxed: Boxed, confirmed: PersonId?, candidates: List<Candidate> }

pub data Survey { key photo: PhotoId, rows: List<List<Entry>>, clashes: List<Clash> }

// Whether a suggestion still offers this person as the figures of a chain.
pub spec fn offers(album: Album, said: Suggestion, person: PersonId, chain: Chain) -> Bool {
  not said.is_rejected()
    and said.person == person
    and album.figures.get(said.figure)?.chain == chain
}

// Whether these are all the suggestions that offer a name, each once, and there's at least one.
pub spec fn is_backing(album: Album, ids: [SuggestionId], person: PersonId, chain: Chain) -> Bool {
  not ids.is_empty() and every id: SuggestionId {
    is_offer = album.suggestions.get(id) is some(said) and offers(album, said, person, chain)
    ids.count(other => other == id) == if is_offer { 1 } else { 0 }
  }
}

pub spec fn Candidate.is_true_to(self, album: Album, chain: Chain) -> Bool {
  is_backing(album, @suggestions, @person, chain)
    and album.people.has(@person)
    and @outlook.is_true_to(album, @person, chain)
}

pub spec fn Outlook.is_true_to(self, album: Album, person: PersonId, chain: Chain) -> Bool {
  (self is :confirmed) == (album.confirmed_for(chain) == person)
    and (self is :confirmed | :possible) == album.has_room(person, chain)
}

// Whether these are just the names on offer for a chain, as they stand in the album.
pub spec fn are_candidates(album: Album, candidates: [Candidate], chain: Chain) -> Bool {
  (every candidate in candidates { candidate.is_true_to(album, chain) })
    and every _, said in album.suggestions {
      not offers(album, said, said.person, chain) or candidates.any(it => it.person == said.person)
    }
}

pub spec fn Entry.is_true_to(self, album: Album) -> Bool {
  chain = @boxed.figure.chain
  @confirmed == album.confirmed_for(chain) and are_candidates(album, @candidates, chain)
}

pub spec fn Survey.has_every_figure(self, album: Album) -> Bool {
  every id, figure in album.figures {
    figure.photo != @photo or @rows.any(row => row.any(entry => entry.boxed.id == id))
  }
}

pub fn Survey.of(album: Album, photo: PhotoId) -> Survey {
  require album.photos.has(photo)
  claim result.photo == photo and result.has_every_figure(album)
  claim result.rows.map(row => row.map(entry => entry.boxed)) == rows_in(album, photo)
  claim every row in result.rows {
    every entry in row { entry.is_true_to(album) }
  }

  rows = rows_in(album, photo).map(row => row.map(boxed => entry_for(album, boxed)))
  namings = rows.flat_map(row => row.flat_map(entry => entry.namings(album)))
  Survey { photo, rows, clashes: find_clashes(namings, album.photos[photo].taken) }
}

pub fn rows_in(album: Album, photo: PhotoId) -> List<List<Boxed>> {
  require album.photos.has(photo)
  claim is_permutation(result.flat_map(row => row), figures_in(album, photo))
  claim every id, figure in album.figures {
    figure.photo != photo or result.any(row => row.any(boxed => boxed.id == id))
  }

  figures = figures_in(album, photo)
  rows = into_rows(figures, album.photos[photo].scene.head_width())
  prove every id, figure in album.figures {
    figure.photo != photo or rows.any(row => row.any(boxed => boxed.id == id))
  } by {
    in_some_row(rows, id)
  }

  rows
}

pub fn figures_in(album: Album, photo: PhotoId) -> List<Boxed> {
  claim every boxed in result { album.figures.get(boxed.id) == boxed.figure }
  claim every id: FigureId {
    result.count(boxed => boxed.id == id)
      == if album.figures.get(id)?.photo == photo { 1 } else { 0 }
  }

  var found = List<Boxed>()
  for id, figure in album.figures {
    if figure.photo == photo { found.push(Boxed { id, figure }) }
  }

  found
}

fn entry_for(album: Album, boxed: Boxed) -> Entry {
  claim result.boxed == boxed and result.is_true_to(album)

  chain = boxed.figure.chain
  Entry { boxed, confirmed: album.confirmed_for(chain), candidates: candidates_for(album, chain) }
}

// The confirmed name comes first, and then the others by how many people are how sure of them.
fn candidates_for(album: Album, chain: Chain) -> List<Candidate> {
  claim are_candidates(album, result, chain)

  suggestions_by_person(album, chain)
    .map((person, suggestions) => Candidate {
      person,
      suggestions,
      outlook: outlook(album, person, chain),
    })
    .sorted_by(it => (it.outlook is not :confirmed, it.is_ruled_out(), -it.support(album)))
}

fn suggestions_by_person(album: Album, chain: Chain) -> Map<PersonId, List<SuggestionId>> {
  claim every person, ids in result {
    album.people.has(person) and is_backing(album, ids, person, chain)
  }

  claim every _, said in album.suggestions {
    not offers(album, said, said.person, chain) or result.has(said.person)
  }

  var by_person = Map<PersonId, List<SuggestionId>>()
  for id, said in album.suggestions {
    invariant every person, ids in by_person {
      album.people.has(person) and not ids.is_empty() and every key: SuggestionId {
        is_offer = album.suggestions.get(key) is some(seen) and offers(album, seen, person, chain)
        ids.count(other => other == key) == if is_offer and not _rest.has(key) { 1 } else { 0 }
      }
    }

    invariant every key, seen in album.suggestions {
      _rest.has(key) or not offers(album, seen, seen.person, chain) or by_person.has(seen.person)
    }

    if not said.is_rejected() and album.chain_of(said) == chain {
      by_person.get_or_insert(said.person, []).push(id)
    }
  }

  by_person
}

fn outlook(album: Album, person: PersonId, chain: Chain) -> Outlook {
  require album.people.has(person)
  claim result.is_true_to(album, person, chain)

  life = album.people[person].life
  for _, figure in album.figures {
    if figure.chain == chain and life.within(album.photos[figure.photo].taken) is none {
      return :ruled_out(:outside_lifetime(person, figure.photo))
    }
  }

  match album.objection(person, chain) {
    none => if album.confirmed_for(chain) == person { :confirmed } else { :possible }
    some(:outside_lifetime(_, photo)) => :needs_closer_date(photo)
    some(refusal) => :ruled_out(refusal)
  }
}

pub fn Candidate.can_confirm(self) -> Bool { @outlook is :possible }
pub fn Candidate.is_ruled_out(self) -> Bool { @outlook is :ruled_out(_) }

// Someone who gives the same name twice, or for two linked figures, is counted once, however their
// own is spelled.
fn Candidate.support(self, album: Album) -> Int {
  var weights = Map<Text, Int>()
  for id in @suggestions {
    said = album.suggestions[id]
    edit weight = weights.get_or_insert(said.source_key(), 0)
    weight = max(weight, said.testimony.sureness.weight)
  }

  weights.values().sum()
}

fn Entry.namings(self, album: Album) -> List<Naming> {
  @candidates.map(it => Naming {
    figure: @boxed.id,
    person: it.person,
    life: album.people[it.person].life,
  })
}

// In the order of the caption.
pub fn Survey.entries(self) -> List<Entry> { @rows.flat_map(row => row) }

// Which row a figure is in, counting from the back, and its place in that row from the left.
pub fn Survey.place_of(self, figure: FigureId) -> (Int, Int) {
  claim @rows.get(result.0)?.get(result.1)?.boxed.id == figure

  for index, row in @rows {
    if row.find_where(entry => entry.boxed.id == figure) is some(place) { return (index, place) }
  }

  panic("the figure isn't in this picture")
}

// The figures are numbered from 1, in the order of the caption.
pub fn Survey.number_of(self, figure: FigureId) -> Int {
  claim @ids().flat_map(row => row).get(result - 1) == figure

  (index, place) = @place_of(figure)
  proof place_among_all(@ids(), index, place)
  @rows[..index].sum(row => row.size) + place + 1
}

pub spec fn Survey.ids(self) -> [[FigureId]] { @rows.map(row => row.map(entry => entry.boxed.id)) }

// The level at which a figure is sorted into this row.
pub fn Survey.level_of(self, index: Int) -> Level {
  claim @rows[index].any(entry => entry.boxed.level() == result)

  levels = @rows[index].map(entry => entry.boxed.level()).sorted()
  levels[levels.size / 2]
}

pub table Standing | label: Str {
  confirmed        | "Confirmed"
  suggested        | "Suggested"
  disputed         | "In dispute"
  unknown          | "Unknown"
}

pub fn Survey.standing_of(self, entry: Entry) -> Standing {
  if entry.confirmed is not none { return :confirmed }
  if entry.candidates.is_empty() { return :unknown }
  if entry.candidates.any(it => @is_disputed(entry, it)) { :disputed } else { :suggested }
}

pub fn Survey.standing_of_name(self, entry: Entry, candidate: Candidate) -> Standing {
  if candidate.outlook is :confirmed { return :confirmed }
  if @is_disputed(entry, candidate) { :disputed } else { :suggested }
}

pub fn Survey.is_disputed(self, entry: Entry, candidate: Candidate) -> Bool {
  candidate.is_ruled_out()
    or @clashes.any(clash => clash.involves(entry.boxed.id, candidate.person))
}

// Every picture, from the oldest.
pub fn survey_all(album: Album) -> List<Survey> {
  claim every id, _ in album.photos { result.any(survey => survey.photo == id) }
  claim every survey in result { survey.has_every_figure(album) }

  oldest_first = album.photos.keys().sorted_by(id => album.photos[id].taken.first)
  oldest_first.map(id => Survey.of(album, id))
}

// The figures that a clash is about.
pub fn Survey.entries_in(self, clash: Clash) -> List<Entry> {
  @entries().filter(entry => entry.candidates.any(it => clash.involves(entry.boxed.id, it.person)))
}
