// The identifications in a picture that can't all be right.
import ../rules/disputes { Dispute, disputes }
import ../rules/survey { Survey }
import ../state/archive
import ../state/desk
import ./face { Face }

pub view Disputes(survey: Survey) {
  live found = disputes(archive.album, survey)

  if survey.rows.is_empty() {
    <h3>"Nobody is boxed yet"</h3>
    <p class="muted">
      "Draw a box round each face. Then choose a box to record who people say it is."
    </p>
  } else if @found.is_empty() {
    <h3>"Nothing clashes"</h3>
    <p class="muted">
      "The names in this picture fit its date and each other. Choose a box to add or confirm one."
    </p>
  } else {
    <hgroup>
      <h3>"These can't all be right"</h3>
      <p>"Choose a face, here or in the picture, to weigh up its names."</p>
    </hgroup>
    for i, dispute in @found key i { <DisputeCard dispute={dispute}/> }
  }
}

view DisputeCard(dispute: Dispute) {
  <section class="dispute">
    <h4>{dispute.statement}</h4>
    for i, side in dispute.sides key i {
      <button class="plain side" on.click={desk.open_figure(side.figure)}>
        <Face figure={side.figure}/>
        <span><b>"No. {side.number} as {side.name}"</b> " " <small>{side.backing}</small></span>
      </button>
    }
  </section>
}
