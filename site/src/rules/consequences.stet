// What a change would do, in the words of the question that comes before it.
import ./album { Album }
import ./records { FigureId, SuggestionId }
import ./sources { Erasure }
import ./survey { survey_all }
import ./warnings { needs_no_warning, newly_overruled, stranded }
import ./wording { name_of, rejection_line, which_figure }

// What the question has to say, or none if there's nothing to ask.
pub fn warning(before: Album, after: Album) -> Text? {
  claim (result is none) == needs_no_warning(before, after)

  (lost, overruled) = (stranded(before, after), newly_overruled(before, after))
  var parts = List<Text>()
  if not lost.is_empty() { parts.push(lost_names(before, lost)) }
  if not overruled.is_empty() {
    parts.push(bulleted("This would confirm a name that was rejected:", reasons(after, overruled)))
  }

  if parts.is_empty() { none } else { parts.join("\n\n") }
}

pub fn erasure_in_words(album: Album, erasure: Erasure) -> Text {
  var words = "{erasure.erased.with_noun("suggestion", "suggestions")} would be erased."
  if erasure.kept > 0 {
    words.add(
      " {erasure.kept.with_noun("rejected suggestion", "rejected suggestions")} would stay on record."
    )
  }

  if erasure.unnamed.is_empty() { words } else { "{words}\n\n{lost_names(album, erasure.unnamed)}" }
}

// They're in the order of the shelf, and then of each caption.
fn lost_names(album: Album, lost: [FigureId]) -> Text {
  surveys = survey_all(album)
  entries = surveys.flat_map(survey => survey.entries()).filter(it => lost.has(it.boxed.id))
  bulleted("A confirmed name would be taken from:", entries.map(entry => {
    person = entry.confirmed else panic("only a confirmed name can be lost")
    "{which_figure(album, surveys, entry.boxed.id)} as {name_of(album, person)}"
  }))
}

fn reasons(album: Album, rejected: [SuggestionId]) -> List<Text> {
  surveys = survey_all(album)
  rejected.map(id => {
    said = album.suggestions[id]
    :rejected(reason) = said.verdict else panic("only a rejection can be overruled")
    rejection_line(album, which_figure(album, surveys, said.figure), said, reason)
  })
}

fn bulleted(lead: Str, items: [Text]) -> Text { "{lead}\n• {items.join("\n• ")}" }
