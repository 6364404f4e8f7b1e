// All that's known about the chosen figure.
import icons { Icon }
import ../rules/decisions { rejections_for }
import ../rules/survey { Entry, Survey }
import ../rules/wording { name_of, whereabouts }
import ../state/archive
import ../state/desk
import ../state/drafts
import ./box_settings { BoxSettings }
import ./candidates { CandidateCard }
import ./face { Face }
import ./links { Links }
import ./rejections { Rejections }
import ./suggest_form { SuggestForm }

pub view FigurePanel(survey: Survey, entry: Entry) {
  <Heading survey={survey} entry={entry}/>
  for candidate in entry.candidates {
    <CandidateCard survey={survey} entry={entry} candidate={candidate}/>
  }
  <Rejections rejections={rejections_for(archive.album, entry.boxed.id)}/>
  <Suggesting survey={survey} entry={entry}/>
  <Links boxed={entry.boxed}/>
  <BoxSettings survey={survey} entry={entry}/>
}

// A figure that has no names yet, or has a half-filled suggestion, opens with the form showing.
view Suggesting(survey: Survey, entry: Entry) {
  var is_open = entry.candidates.is_empty() or drafts.of(entry.boxed.id) is not none

  fn close() {
    drafts.forget(entry.boxed.id)
    @is_open = false
  }

  if @is_open {
    <section>
      <h4 class="eyebrow">"Suggest a name"</h4>
      <SuggestForm figure={entry.boxed.id} photo={survey.photo} on.close={close()}/>
    </section>
  } else {
    <button
      on.click={
        @is_open = true
        Window.focus("suggested-name")
      }
    >
      <Icon name={icons.message_square_plus}/>"Suggest a name"
    </button>
  }
}

view Heading(survey: Survey, entry: Entry) {
  id = entry.boxed.id

  <header>
    <Face figure={id}/>
    <div class="who">
      <h3>
        <span class="tag" data-standing={survey.standing_of(entry).name}>
          "{survey.number_of(id)}"
        </span>
        " "
        if entry.confirmed is some(person) {
          {name_of(archive.album, person)}
        } else {
          "Who is this?"
        }
      </h3>
      <p>{whereabouts(survey, id)}</p>
    </div>
  </header>
}

// This stays in place from one figure to the next, so its buttons keep the focus.
pub view Stepper() {
  <div class="row stepper">
    <button class="ghost small" on.click={desk.close_figure()}>
      <Icon name={icons.arrow_left}/>"Disputes"
    </button>
    <button
      class="ghost icon small end"
      aria-label="Previous figure"
      data-tip="Previous figure"
      data-tip-keys="P"
      on.click={desk.step_figure(-1)}
    >
      <Icon name={icons.chevron_left}/>
    </button>
    <button
      class="ghost icon small"
      aria-label="Next figure"
      data-tip="Next figure"
      data-tip-keys="N"
      on.click={desk.step_figure(1)}
    >
      <Icon name={icons.chevron_right}/>
    </button>
  </div>
}
