// Says why some work wasn't done: in its form, or in a toast.
import widgets/toasts
import ../rules/album { Refusal }
import ../rules/typed { Mistake }
import ../rules/wording { explain }
import ./archive { SaveRefusal }

table why_unsaved(refusal: SaveRefusal) -> Str {
  :damaged           => "That would overwrite the damaged album. Download it, and then replace it under “Your album”."
  :changed_elsewhere => "Another tab has changed the album, so this wasn't saved. Open it again, and check it first."
  :overtaken         => "That would overwrite what another tab has saved. Download a backup of this tab's album, and then reload the page."
}

// Does the work, and returns what went wrong in words, or none if nothing did.
fn problem_with<E>(work: fn() fails Mistake | Refusal | SaveRefusal | E) -> Text? fails E {
  await work() catch problem {
    return match problem {
      Mistake(mistake) => mistake.message
      Refusal(refusal) => explain(archive.album, refusal)
      SaveRefusal(refusal) => why_unsaved(refusal)
      else => fail problem
    }
  }

  none
}

// What last went wrong in one form. It stays until it's cleared, or something else goes wrong.
pub helper in_form() {
  pub var sentence: Text? = none

  pub fn attempt<E>(work: fn() fails Mistake | Refusal | SaveRefusal | E) fails E {
    if await problem_with(work) is some(problem) { @sentence = problem }
  }

  pub fn clear() { @sentence = none }
}

// Returns the work's outcome, or none if it went wrong.
pub fn in_toast<R: Owned>(work: fn() -> R fails Refusal | SaveRefusal) -> ignorable R? {
  var outcome: R? = none
  if await problem_with(() => outcome = await work()) is some(problem) {
    toasts.show(problem, kind: :error, duration: 8s)
  }

  outcome
}
