// Why a form's work can't be done, if anything stands in its way.
pub view Problem(sentence: Str?) {
  if sentence is some(words) { <p class="problem" role="alert">{words}</p> }
}
