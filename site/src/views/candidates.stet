// One name for a figure: who offered it, what stands against it, and the buttons that decide it.
import icons { Icon }
import unicode
import ../rules/decisions {
  confirm_name, offered_elsewhere, reject_name, reopen_name, unlink_and_reject,
}
import ../rules/disputes { doubts_about }
import ../rules/records { FigureId, SuggestionId, Words }
import ../rules/survey { Candidate, Entry, Survey }
import ../rules/wording { life_at, name_of, offered_note, title_of, which_figure }
import ../state/archive
import ../state/asking { Asking }
import ../state/changes
import ./problem { Problem }

pub view CandidateCard(survey: Survey, entry: Entry, candidate: Candidate) {
  var is_rejecting = false

  name = name_of(archive.album, candidate.person)
  doubts = doubts_about(archive.album, survey, entry, candidate)

  <section class="candidate" data-standing={survey.standing_of_name(entry, candidate).name}>
    <h4>{name} " " <small>{life_at(archive.album, candidate.person, survey.photo)}</small></h4>
    <ul>
      for id in candidate.suggestions { <Voice id={id} figure={entry.boxed.id}/> }
    </ul>
    for doubt in doubts { <p class="doubt">{doubt}</p> }
    if @is_rejecting {
      <RejectForm
        name={name}
        figure={entry.boxed.id}
        candidate={candidate}
        on.close={@is_rejecting = false}
      />
    } else {
      <div class="row">
        <ConfirmButton name={name} figure={entry.boxed.id} candidate={candidate}/>
        <button class="small ghost" aria-label="Reject {name}" on.click={@is_rejecting = true}>
          "Reject…"
        </button>
      </div>
    }
  </section>
}

view ConfirmButton(name: Str, figure: FigureId, candidate: Candidate) {
  if candidate.outlook is :confirmed {
    <span class="badge success">"Confirmed"</span>
    <button
      class="small ghost"
      on.click={changes.attempt(album => reopen_name(edit album, candidate))}
    >
      "Take back"
    </button>
  } else {
    <button
      class="small"
      aria-label="Confirm {name}"
      disabled={not candidate.can_confirm()}
      on.click={await confirm(name, figure, candidate)}
    >
      <Icon name={icons.check}/>"Confirm"
    </button>
  }
}

fn confirm(name: Str, figure: FigureId, candidate: Candidate) {
  asking = Asking { question: "Confirm {name}?", yes: "Yes, confirm" }
  await changes.attempt_if_agreed(asking, album => confirm_name(edit album, figure, candidate))
}

view Voice(id: SuggestionId, figure: FigureId) {
  said = archive.album.suggestions.get(id) else return
  testimony = said.testimony

  <li>
    <span class="voice">
      <b>{testimony.source}</b>
      " {testimony.sureness.verb}"
      if said.figure != figure {
        ", in {title_of(archive.album, archive.album.figures[said.figure].photo)}"
      }
      {offered_note(archive.album, said)}
      if not testimony.remark.is_empty() { " " <q>{testimony.remark}</q> }
    </span>
    <button
      class="ghost icon small"
      aria-label="Erase {testimony.source}'s suggestion of {name_of(archive.album, said.person)}"
      data-tip="Erase, if it was entered by mistake"
      on.click={changes.attempt(album => album.withdraw(id))}
    >
      <Icon name={icons.eraser}/>
    </button>
  </li>
}

view RejectForm(name: Str, figure: FigureId, candidate: Candidate, on.close) {
  var reason = ""
  var was_sent = false

  live elsewhere = offered_elsewhere(archive.album, figure, candidate)

  fn read_reason() -> Words? {
    @was_sent = true
    Words.of(unicode.trim(@reason))
  }

  fn reject() {
    (offer, why) = (candidate, read_reason() else return)
    changes.attempt(album => reject_name(edit album, offer, why))
  }

  fn reject_only_here() {
    (id, offer, why) = (figure, candidate, read_reason() else return)
    asking = Asking { question: "Unlink this figure, and reject {name}?", yes: "Yes, unlink" }
    await changes.attempt_if_agreed(asking, album => unlink_and_reject(edit album, id, offer, why))
  }

  <form
    on.submit={reject()}
    on.keydown={
      // The page's shortcuts would throw away what has been typed.
      event.stop_propagation()
      if event.key == "Escape" { on.close() }
    }
  >
    <label>"Why isn't it {name}?" <input autofocus value={edit @reason}/></label>
    if @was_sent and unicode.trim(@reason).is_empty() {
      <Problem sentence="Give a reason, so that the name isn't argued over again."/>
    }
    if not @elsewhere.is_empty() { <Elsewhere suggestions={@elsewhere}/> }
    <div class="row">
      <button class="small danger">"Reject"</button>
      if 0 < @elsewhere.size < candidate.suggestions.size {
        <button type="button" class="small" on.click={await reject_only_here()}>
          "Unlink and reject only here"
        </button>
      }
      <button type="button" class="small ghost" on.click={on.close()}>"Cancel"</button>
    </div>
  </form>
}

view Elsewhere(suggestions: [SuggestionId]) {
  <div class="elsewhere">
    <p>"Through this figure's links, Reject will reject the name for:"</p>
    <ul>
      for id in suggestions {
        said = archive.album.suggestions.get(id) else continue
        <li>
          "{which_figure(archive.album, archive.surveys, said.figure)}, from {said.testimony.source}"
        </li>
      }
    </ul>
  </div>
}
