// The volunteer decides about a name, and that decides each of the suggestions for it.
import ./album { Album, keeps_rejections, keeps_suggestions }
import ./records { Chain, FigureId, Suggestion, SuggestionId, Verdict, Words }
import ./survey { Candidate, offers }
import ./warnings { loses_none_unseen }

// The confirmation rests on the figure's own suggestions if it has any, so it's this figure that
// keeps the name if a link is cut.
pub fn confirm_name(edit album: Album, figure: FigureId, candidate: Candidate) {
  claim if (old album).figures.get(figure)?.chain is some(chain)
      and candidate.is_true_to(old album, chain) {
    succeeds == (old album).has_room(candidate.person, chain)
      and if succeeds {
        album.confirmed_for(chain) == candidate.person
      } else {
        identical(album, old album)
      }
  }

  claim keeps_rejections(old album, album) and keeps_suggestions(old album, album)

  own = candidate.suggestions.filter(id => album.suggestions.get(id)?.figure == figure)
  chosen = if own.is_empty() { candidate.suggestions[..1] } else { own[..] }
  spec own_chain = album.figures.get(figure)?.chain else Chain(0)
  spec is_current = album.figures.has(figure) and candidate.is_true_to(album, own_chain)
  prove if is_current {
    every id in chosen {
      album.suggestions.get(id) is some(said) and offers(album, said, candidate.person, own_chain)
    }
  }

  for at, id in chosen {
    invariant has_decided(old album, album, chosen[..at], :confirmed)
    invariant at > 0 or identical(album, old album)
    invariant if is_current and at > 0 { (old album).has_room(candidate.person, own_chain) }

    prove if is_current {
      (old album).suggestions.get(id) is some(said)
        and offers(old album, said, candidate.person, own_chain)
    }

    prove if is_current and at > 0 {
      album.suggestions.get(chosen[0]) is some(said)
        and said.is_confirmed()
        and offers(album, said, candidate.person, own_chain)
    }

    album.confirm(id)
  }

  prove if is_current {
    album.suggestions.get(chosen[0]) is some(said)
      and said.is_confirmed()
      and offers(album, said, candidate.person, own_chain)
  }
}

pub fn reopen_name(edit album: Album, candidate: Candidate) {
  claim every chain: Chain {
    if candidate.is_true_to(old album, chain) {
      succeeds and album.confirmed_for(chain) != candidate.person
    }
  }

  claim keeps_rejections(old album, album) and keeps_suggestions(old album, album)

  for at, id in candidate.suggestions {
    invariant has_decided(old album, album, candidate.suggestions[..at], :open)

    album.reopen(id)
  }
}

pub fn reject_name(edit album: Album, candidate: Candidate, reason: Words) {
  claim every chain: Chain {
    if candidate.is_true_to(old album, chain) {
      succeeds and every id, said in (old album).suggestions {
        album.suggestions.get(id)
          == if offers(old album, said, candidate.person, chain) {
            Suggestion { ..said, verdict: :rejected(reason) }
          } else {
            said
          }
      }
    }
  }

  claim keeps_rejections(old album, album) and keeps_suggestions(old album, album)

  for at, id in candidate.suggestions {
    invariant has_decided(old album, album, candidate.suggestions[..at], :rejected(reason))

    album.reject(id, reason)
  }
}

// What rejecting a name for this figure also rejects, in the pictures that it's linked to.
pub fn offered_elsewhere(
  album: Album,
  figure: FigureId,
  candidate: Candidate,
) -> List<SuggestionId> {
  claim if album.figures.get(figure)?.chain is some(chain) and candidate.is_true_to(album, chain) {
    every id, said in album.suggestions {
      result.has(id) == (offers(album, said, candidate.person, chain) and said.figure != figure)
    }
  }

  candidate.suggestions.filter(id => album.suggestions.get(id)?.figure != figure)
}

// This is for when the link was the mistake, and the name may still be right in the other pictures.
pub fn unlink_and_reject(edit album: Album, figure: FigureId, candidate: Candidate, reason: Words) {
  claim if succeeds
      and (old album).figures.get(figure)?.chain is some(chain)
      and candidate.is_true_to(old album, chain) {
    every id, said in (old album).suggestions {
      album.suggestions.get(id)
        == if offers(old album, said, candidate.person, chain) and said.figure == figure {
          Suggestion { ..said, verdict: :rejected(reason) }
        } else {
          said
        }
    }
  }

  claim if succeeds {
    every id, other in album.figures {
      (id == figure) == (other.chain == album.figures[figure].chain)
    }
  }

  claim if succeeds and (old album).figures.get(figure)?.photo is some(photo) {
    loses_none_unseen(old album, album, photo)
  }

  claim keeps_rejections(old album, album) and keeps_suggestions(old album, album)

  own = candidate.suggestions.filter(id => album.suggestions.get(id)?.figure == figure)
  prove if album.figures.get(figure)?.chain is some(chain) and candidate.is_true_to(album, chain) {
    every id, said in album.suggestions {
      own.has(id) == (offers(album, said, candidate.person, chain) and said.figure == figure)
    }
  }

  album.unlink(figure)
  spec unlinked = album
  for at, id in own {
    invariant has_decided(unlinked, album, own[..at], :rejected(reason))

    album.reject(id, reason)
  }

  // Only this figure's suggestions were rejected, and by then it had a chain to itself.
  prove every id, other in album.figures {
    id == figure or album.confirmed_for(other.chain) == unlinked.confirmed_for(other.chain)
  } by {
    prove every key, said in album.suggestions {
      said.figure == figure or unlinked.suggestions.get(key) == said
    }
  }
}

// Whether these suggestions have been given a verdict, and nothing else has changed.
spec fn has_decided(before: Album, after: Album, ids: [SuggestionId], verdict: Verdict) -> Bool {
  identical(after.people, before.people)
    and identical(after.photos, before.photos)
    and identical(after.figures, before.figures)
    and every id: SuggestionId {
      after.suggestions.get(id)
        == if ids.has(id) and before.suggestions.get(id) is some(said) {
          some(Suggestion { ..said, verdict })
        } else {
          before.suggestions.get(id)
        }
    }
}

// It's overruled just while its figure is confirmed as the person who was rejected.
pub data Rejection { key id: SuggestionId, said: Suggestion, reason: Text, is_overruled: Bool }

pub spec fn is_overruled(album: Album, said: Suggestion) -> Bool {
  album.figures.get(said.figure) is some(figure)
    and album.confirmed_for(figure.chain) == said.person
}

// What has been rejected for a figure, or for one that's linked to it.
pub fn rejections_for(album: Album, figure: FigureId) -> List<Rejection> {
  require album.figures.has(figure)
  claim every rejection in result {
    album.suggestions.get(rejection.id) == rejection.said
      and rejection.said.verdict is :rejected(reason)
      and reason == rejection.reason
      and album.chain_of(rejection.said) == album.figures[figure].chain
      and rejection.is_overruled == is_overruled(album, rejection.said)
  }

  claim every id, said in album.suggestions {
    not said.is_rejected()
      or album.chain_of(said) != album.figures[figure].chain
      or result.any(rejection => rejection.id == id)
  }

  album.suggestions.filter_map((id, said) => {
    :rejected(reason) = said.verdict else return none
    if album.chain_of(said) == album.figures[figure].chain {
      is_confirmed = album.confirmed_for(album.chain_of(said)) == said.person
      Rejection { id, said, reason, is_overruled: is_confirmed }
    } else {
      none
    }
  })
}
