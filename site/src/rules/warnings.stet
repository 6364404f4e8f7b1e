// What a change would do that the volunteer has to be asked about first. It's found by comparing
// the album before and after, so it doesn't matter which button made the change.
import ./album { Album }
import ./records { Chain, FigureId, PersonId, PhotoId, Suggestion, SuggestionId }
import ./survey { survey_all }
import ./wording { name_of, offered_note, which_figure }

// Whether a figure stays in its chain, and loses its confirmed name as another leaves. The one that
// leaves is in another picture, since no chain passes through a picture twice.
pub spec fn is_stranded(before: Album, after: Album, id: FigureId) -> Bool {
  before.figures.get(id)?.chain is some(chain)
    and after.figures.get(id)?.chain == chain
    and before.confirmed_for(chain) is some(person)
    and after.confirmed_for(chain) != person
    and is_parted(before, after, chain)
}

spec fn is_parted(before: Album, after: Album, chain: Chain) -> Bool {
  any id, figure in before.figures {
    figure.chain == chain and after.figures.get(id)?.chain != chain
  }
}

// Whether every figure outside a picture keeps its name, or else is one that the question lists.
// The album claims this of unlinking and removing.
pub spec fn loses_none_unseen(before: Album, after: Album, photo: PhotoId) -> Bool {
  every id, figure in before.figures {
    figure.photo == photo
      or (after.figures.get(id) is some(kept)
        and after.confirmed_for(kept.chain) == before.confirmed_for(figure.chain))
      or is_stranded(before, after, id)
  }
}

// Whether this is a rejection of a name that its figure, or one that's now linked to it, has newly
// been given.
spec fn is_newly_overruled(
  before: Album,
  after: Album,
  id: SuggestionId,
  said: Suggestion,
) -> Bool {
  said.is_rejected()
    and after.figures.get(said.figure)?.chain is some(chain)
    and after.confirmed_for(chain) == said.person
    and is_new_to_any(before, after, chain, person_before(before, id, said))
}

// Whose record a suggestion was in before a change, since a merge may have moved it.
fn person_before(before: Album, id: SuggestionId, said: Suggestion) -> PersonId {
  before.suggestions.get(id)?.person else said.person
}

// Whether a chain now has a figure that wasn't confirmed as this person before.
fn is_new_to_any(before: Album, after: Album, chain: Chain, person: PersonId) -> Bool {
  any id, figure in after.figures {
    figure.chain == chain
      and not (before.figures.get(id) is some(was) and before.confirmed_for(was.chain) == person)
  }
}

pub spec fn needs_no_warning(before: Album, after: Album) -> Bool {
  opaque

  (every id, _ in before.figures { not is_stranded(before, after, id) })
    and every id, said in after.suggestions { not is_newly_overruled(before, after, id, said) }
}

pub fn stranded(before: Album, after: Album) -> List<FigureId> {
  claim every id: FigureId { result.has(id) == is_stranded(before, after, id) }

  parted = parted_chains(before, after)
  before.figures.keys().filter(id => {
    chain = before.figures[id].chain
    parted.has(chain)
      and after.figures.get(id)?.chain == chain
      and before.confirmed_for(chain) is some(person)
      and after.confirmed_for(chain) != person
  })
}

// The chains that a figure has left.
fn parted_chains(before: Album, after: Album) -> Set<Chain> {
  claim every chain: Chain { result.has(chain) == is_parted(before, after, chain) }

  var parted = Set<Chain>()
  for id, figure in before.figures {
    if after.figures.get(id)?.chain != figure.chain { parted.add(figure.chain) }
  }

  parted
}

// The rejections that a change overrules.
pub fn newly_overruled(before: Album, after: Album) -> List<SuggestionId> {
  claim every id: SuggestionId {
    result.has(id)
      == (after.suggestions.get(id) is some(said) and is_newly_overruled(before, after, id, said))
  }

  named = confirmed_names(after)
  var found = List<SuggestionId>()
  for id, said in after.suggestions {
    invariant every key: SuggestionId {
      found.has(key)
        == (not _rest.has(key)
          and after.suggestions.get(key) is some(seen)
          and is_newly_overruled(before, after, key, seen))
    }

    if not said.is_rejected() { continue }
    chain = after.chain_of(said)
    if named.has((chain, said.person))
        and is_new_to_any(before, after, chain, person_before(before, id, said)) {
      found.push(id)
    }
  }

  found
}

// Every change is checked, so this saves a search of the album for each rejection.
fn confirmed_names(album: Album) -> Set<(Chain, PersonId)> {
  claim every chain: Chain {
    every person: PersonId {
      result.has((chain, person)) == (album.confirmed_for(chain) == person)
    }
  }

  var named = Set<(Chain, PersonId)>()
  for _, said in album.suggestions {
    invariant every pair in named { album.confirmed_for(pair.0) == pair.1 }
    invariant every key, seen in album.suggestions {
      _rest.has(key) or not seen.is_confirmed() or named.has((album.chain_of(seen), seen.person))
    }

    if said.is_confirmed() { named.add((album.chain_of(said), said.person)) }
  }

  named
}

// What the question has to say, or none if there's nothing to ask.
pub fn warning(before: Album, after: Album) -> Text? {
  claim (result is none) == needs_no_warning(before, after)

  (lost, overruled) = (stranded(before, after), newly_overruled(before, after))
  var parts = List<Text>()
  if not lost.is_empty() { parts.push(lost_names(before, lost)) }
  if not overruled.is_empty() {
    parts.push(bulleted("This would confirm a name that was rejected:", reasons(after, overruled)))
  }

  if parts.is_empty() { none } else { parts.join("\n\n") }
}

// They're in the order of the shelf, and then of each caption.
pub fn lost_names(album: Album, lost: [FigureId]) -> Text {
  surveys = survey_all(album)
  entries = surveys.flat_map(survey => survey.entries()).filter(it => lost.has(it.boxed.id))
  bulleted("A confirmed name would be taken from:", entries.map(entry => {
    person = entry.confirmed else panic("only a confirmed name can be lost")
    "{which_figure(album, surveys, entry.boxed.id)} as {name_of(album, person)}"
  }))
}

fn reasons(album: Album, rejected: [SuggestionId]) -> List<Text> {
  surveys = survey_all(album)
  rejected.map(id => {
    said = album.suggestions[id]
    :rejected(reason) = said.verdict else panic("only a rejection can be overruled")
    (figure, name) = (which_figure(album, surveys, said.figure), name_of(album, said.person))
    "{figure} as {name}{offered_note(album, said)}, from {said.testimony.source}. Reason: {reason}"
  })
}

fn bulleted(lead: Str, items: [Text]) -> Text { "{lead}\n• {items.join("\n• ")}" }
