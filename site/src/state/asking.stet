// The question that comes before a change, if it calls for one.
import widgets/dialog
import ../rules/album { Album }
import ../rules/consequences { warning }
import ../rules/warnings { needs_no_warning }

// A question's heading, and the label of the button that says yes to it. It's asked only if
// there's a warning, unless it has an outcome to show.
pub data Asking { question: Text, yes: Text, outcome: Text? = none }

// Whether the album may go from one state to the other. It's true at once if there's nothing to
// ask.
pub fn agrees(asking: Asking, was: Album, now: Album) -> Bool {
  claim not result
    or (asking.outcome is none and needs_no_warning(was, now))
    or dialog.confirm returned true

  detail = match (asking.outcome, warning(was, now)) {
    (none, none) => return true
    (some(only), none) | (none, some(only)) => only
    (some(outcome), some(warned)) => "{outcome}\n\n{warned}"
  }

  await dialog.confirm(
    asking.question,
    detail: detail,
    accept: asking.yes,
    decline: "No",
    is_destructive: true,
  )
}
