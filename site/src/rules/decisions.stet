// The volunteer decides about a name, and that decides each of the suggestions for it.
import ./album { Album, keeps_rejections }
import ./records { FigureId, Suggestion, SuggestionId, Words }
import ./survey { Candidate }

// The confirmation rests on the figure's own suggestions if it has any, so it's this figure that
// keeps the name if a link is cut.
pub fn confirm_name(edit album: Album, figure: FigureId, candidate: Candidate) {
  claim keeps_rejections(old album, album)

  own = candidate.suggestions.filter(id => album.suggestions.get(id)?.figure == figure)
  for id in if own.is_empty() { candidate.suggestions[..1] } else { own[..] } { album.confirm(id) }
}

pub fn reopen_name(edit album: Album, candidate: Candidate) {
  claim keeps_rejections(old album, album)

  for id in candidate.suggestions { album.reopen(id) }
}

pub fn reject_name(edit album: Album, candidate: Candidate, reason: Words) {
  claim keeps_rejections(old album, album)

  for id in candidate.suggestions { album.reject(id, reason) }
}

pub data Rejection { key id: SuggestionId, said: Suggestion, reason: Text }

// What has been rejected for a figure, or for one that's linked to it.
pub fn rejections_for(album: Album, figure: FigureId) -> List<Rejection> {
  album.suggestions.filter_map((id, said) => {
    :rejected(reason) = said.verdict else return none
    if album.chain_of(said) == album.figures[figure].chain {
      Rejection { id, said, reason }
    } else {
      none
    }
  })
}
