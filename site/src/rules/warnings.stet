// What a change would do that the volunteer has to be asked about first. It's found by comparing
// the album before and after, so it doesn't matter which button made the change. consequences.stet
// puts it into words.
import ./album { Album }
import ./records { Chain, FigureId, PersonId, PhotoId, Suggestion, SuggestionId }

// Whether a figure stays in its chain, and loses its confirmed name as another leaves. The one that
// leaves is in another picture, since no chain passes through a picture twice.
pub spec fn is_stranded(before: Album, after: Album, id: FigureId) -> Bool {
  before.figures.get(id)?.chain is some(chain)
    and after.figures.get(id)?.chain == chain
    and before.confirmed_for(chain) is some(person)
    and after.confirmed_for(chain) != person
    and is_parted(before, after, chain)
}

spec fn is_parted(before: Album, after: Album, chain: Chain) -> Bool {
  any id, figure in before.figures {
    figure.chain == chain and after.figures.get(id)?.chain != chain
  }
}

// Whether every figure outside a picture keeps its name, or else is one that the question lists.
// The album claims this of unlinking and removing.
pub spec fn loses_none_unseen(before: Album, after: Album, photo: PhotoId) -> Bool {
  every id, figure in before.figures {
    figure.photo == photo
      or (after.figures.get(id) is some(kept)
        and after.confirmed_for(kept.chain) == before.confirmed_for(figure.chain))
      or is_stranded(before, after, id)
  }
}

// Whether this is a rejection of a name that its figure, or one that's now linked to it, has newly
// been given.
spec fn is_newly_overruled(
  before: Album,
  after: Album,
  id: SuggestionId,
  said: Suggestion,
) -> Bool {
  said.is_rejected()
    and after.figures.get(said.figure)?.chain is some(chain)
    and after.confirmed_for(chain) == said.person
    and is_new_to_any(before, after, chain, person_before(before, id, said))
}

// Whose record a suggestion was in before a change, since a merge may have moved it.
fn person_before(before: Album, id: SuggestionId, said: Suggestion) -> PersonId {
  before.suggestions.get(id)?.person else said.person
}

// Whether a chain now has a figure that wasn't confirmed as this person before.
fn is_new_to_any(before: Album, after: Album, chain: Chain, person: PersonId) -> Bool {
  any id, figure in after.figures {
    figure.chain == chain
      and not (before.figures.get(id) is some(was) and before.confirmed_for(was.chain) == person)
  }
}

pub spec fn needs_no_warning(before: Album, after: Album) -> Bool {
  opaque

  (every id, _ in before.figures { not is_stranded(before, after, id) })
    and every id, said in after.suggestions { not is_newly_overruled(before, after, id, said) }
}

pub fn stranded(before: Album, after: Album) -> List<FigureId> {
  claim every id: FigureId { result.has(id) == is_stranded(before, after, id) }

  parted = parted_chains(before, after)
  before.figures.keys().filter(id => {
    chain = before.figures[id].chain
    parted.has(chain)
      and after.figures.get(id)?.chain == chain
      and before.confirmed_for(chain) is some(person)
      and after.confirmed_for(chain) != person
  })
}

// The chains that a figure has left.
fn parted_chains(before: Album, after: Album) -> Set<Chain> {
  claim every chain: Chain { result.has(chain) == is_parted(before, after, chain) }

  var parted = Set<Chain>()
  for id, figure in before.figures {
    if after.figures.get(id)?.chain != figure.chain { parted.add(figure.chain) }
  }

  parted
}

// The rejections that a change overrules.
pub fn newly_overruled(before: Album, after: Album) -> List<SuggestionId> {
  claim every id: SuggestionId {
    result.has(id)
      == (after.suggestions.get(id) is some(said) and is_newly_overruled(before, after, id, said))
  }

  named = confirmed_names(after)
  var found = List<SuggestionId>()
  for id, said in after.suggestions {
    invariant every key: SuggestionId {
      found.has(key)
        == (not _rest.has(key)
          and after.suggestions.get(key) is some(seen)
          and is_newly_overruled(before, after, key, seen))
    }

    if not said.is_rejected() { continue }
    chain = after.chain_of(said)
    if named.has((chain, said.person))
        and is_new_to_any(before, after, chain, person_before(before, id, said)) {
      found.push(id)
    }
  }

  found
}

// Every change is checked, so this saves a search of the album for each rejection.
fn confirmed_names(album: Album) -> Set<(Chain, PersonId)> {
  claim every chain: Chain {
    every person: PersonId {
      result.has((chain, person)) == (album.confirmed_for(chain) == person)
    }
  }

  var named = Set<(Chain, PersonId)>()
  for _, said in album.suggestions {
    invariant every pair in named { album.confirmed_for(pair.0) == pair.1 }
    invariant every key, seen in album.suggestions {
      _rest.has(key) or not seen.is_confirmed() or named.has((album.chain_of(seen), seen.person))
    }

    if said.is_confirmed() { named.add((album.chain_of(said), said.person)) }
  }

  named
}
