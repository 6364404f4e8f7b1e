// Says why some work wasn't done.
import ../rules/album { Refusal }
import ../rules/typed { Mistake }
import ../rules/wording { explain }
import ./archive

// Does the work, and returns what went wrong in words, or none if nothing did.
fn problem_with<E>(work: fn() fails Mistake | Refusal | E) -> Text? fails E {
  await work() catch problem {
    return match problem {
      Mistake(mistake) => mistake.message
      Refusal(refusal) => explain(archive.album, refusal)
      else => fail problem
    }
  }

  none
}

// What last went wrong in one form. It stays until it's cleared, or something else goes wrong.
pub helper in_form() {
  pub var sentence: Text? = none

  pub fn attempt<E>(work: fn() fails Mistake | Refusal | E) fails E {
    if await problem_with(work) is some(problem) { @sentence = problem }
  }

  pub fn clear() { @sentence = none }
}
