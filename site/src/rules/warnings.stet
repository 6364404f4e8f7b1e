// What a change would do that the volunteer has to be asked about first. It's found by comparing
// the album before and after, so it doesn't matter which button made the change.
import ./album { Album }
import ./records { FigureId }

// Whether a figure stays in its chain, and loses its confirmed name as another leaves. The one that
// leaves is in another picture, since no chain passes through a picture twice.
pub spec fn is_stranded(before: Album, after: Album, id: FigureId) -> Bool {
  before.figures.get(id)?.chain is some(chain)
    and after.figures.get(id)?.chain == chain
    and before.confirmed_for(chain) is some(person)
    and after.confirmed_for(chain) != person
    and any other, figure in before.figures {
      figure.chain == chain and after.figures.get(other)?.chain != chain
    }
}

pub spec fn strands_nobody(before: Album, after: Album) -> Bool {
  every id, _ in before.figures { not is_stranded(before, after, id) }
}
