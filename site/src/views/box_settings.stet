// Corrects a box: the row that it's sorted into, or whether it should be there at all.
import icons { Icon }
import widgets/toasts
import ../rules/records { FigureId, Level }
import ../rules/rows { row_name }
import ../rules/survey { Entry, Survey }
import ../state/archive
import ../state/asking { Asking }
import ../state/changes
import ../state/desk

pub view BoxSettings(survey: Survey, entry: Entry) {
  id = entry.boxed.id
  (own_row, _) = survey.place_of(id)

  <footer class="row">
    if survey.rows.size > 1 {
      <select aria-label="Row" value={own_row} on.change={set_level(id, survey.level_of(value))}>
        for index in 0..survey.rows.size {
          <option value={index}>{row_name(index, survey.rows.size) else ""}</option>
        }
      </select>
    }
    if entry.boxed.figure.level is not none {
      <button class="ghost small" on.click={set_level(id, none)}>"Sort by its box"</button>
    }
    <button class="ghost small end" on.click={remove_box(id)}>
      <Icon name={icons.trash_2}/>"Remove box"
    </button>
  </footer>
}

fn set_level(id: FigureId, level: Level?) { changes.attempt(album => album.set_level(id, level)) }

pub action remove_box(id: FigureId) {
  skip if running

  lost = archive.album.suggestions.count((_, said) => said.figure == id)
  asking = Asking { question: "Remove this box?", yes: "Yes, remove" }
  if not await changes.attempt_if_agreed(asking, album => album.remove_figure(id)) { return }
  desk.close_figure()
  if lost > 0 {
    toasts.show(
      "The box went with {lost.with_noun("suggestion", "suggestions")}. Undo brings it all back."
    )
  }
}
