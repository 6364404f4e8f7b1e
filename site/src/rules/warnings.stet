// What a change would do that the volunteer has to be asked about first. It's found by comparing
// the album before and after, so it doesn't matter which button made the change.
import ./album { Album }
import ./records { Chain, FigureId, Suggestion }
import ./survey { survey_all }
import ./wording { name_of, which_figure }

// Whether a figure stays in its chain, and loses its confirmed name as another leaves. The one that
// leaves is in another picture, since no chain passes through a picture twice.
pub spec fn is_stranded(before: Album, after: Album, id: FigureId) -> Bool {
  before.figures.get(id)?.chain is some(chain)
    and after.figures.get(id)?.chain == chain
    and before.confirmed_for(chain) is some(person)
    and after.confirmed_for(chain) != person
    and is_parted(before, after, chain)
}

spec fn is_parted(before: Album, after: Album, chain: Chain) -> Bool {
  any id, figure in before.figures {
    figure.chain == chain and after.figures.get(id)?.chain != chain
  }
}

// Whether this is a rejection of a name that its figure, or one that's now linked to it, has newly
// been given.
spec fn is_newly_overruled(before: Album, after: Album, said: Suggestion) -> Bool {
  said.is_rejected()
    and after.figures.get(said.figure)?.chain is some(chain)
    and after.confirmed_for(chain) == said.person
    and any id, figure in after.figures {
      figure.chain == chain
        and not (before.figures.get(id) is some(was)
          and before.confirmed_for(was.chain) == said.person)
    }
}

pub spec fn needs_no_warning(before: Album, after: Album) -> Bool {
  opaque

  (every id, _ in before.figures { not is_stranded(before, after, id) })
    and every _, said in after.suggestions { not is_newly_overruled(before, after, said) }
}

pub fn stranded(before: Album, after: Album) -> List<FigureId> {
  claim every id: FigureId { result.has(id) == is_stranded(before, after, id) }

  parted = parted_chains(before, after)
  before.figures.keys().filter(id => {
    chain = before.figures[id].chain
    parted.has(chain)
      and after.figures.get(id)?.chain == chain
      and before.confirmed_for(chain) is some(person)
      and after.confirmed_for(chain) != person
  })
}

// The chains that a figure has left.
fn parted_chains(before: Album, after: Album) -> Set<Chain> {
  claim every chain: Chain { result.has(chain) == is_parted(before, after, chain) }

  var parted = Set<Chain>()
  for id, figure in before.figures {
    if after.figures.get(id)?.chain != figure.chain { parted.add(figure.chain) }
  }

  parted
}

// What the question has to say, or none if there's nothing to ask.
pub fn warning(before: Album, after: Album) -> Text? {
  claim (result is none) == needs_no_warning(before, after)

  lost = stranded(before, after)
  if lost.is_empty() { return none }
  bulleted("A confirmed name would be taken from:", lost_names(before, lost))
}

// They're in the order of the shelf, and then of each caption.
fn lost_names(album: Album, lost: [FigureId]) -> List<Text> {
  surveys = survey_all(album)
  surveys.flat_map(survey => survey.entries()).filter(it => lost.has(it.boxed.id)).map(entry => {
    person = entry.confirmed else panic("only a confirmed name can be lost")
    "{which_figure(album, surveys, entry.boxed.id)} as {name_of(album, person)}"
  })
}

fn bulleted(lead: Str, items: [Text]) -> Text { "{lead}\n• {items.join("\n• ")}" }
