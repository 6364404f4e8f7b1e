// Sets a figure beside the faces from the other pictures, to pick the one that's the same person.
import icons { Icon }
import widgets/dialog { Dialog }
import ../rules/captions { dated_title, name_in_caption }
import ../rules/records { FigureId }
import ../rules/rows { Boxed }
import ../rules/survey { Survey }
import ../rules/wording { explain }
import ../state/archive
import ../state/asking { Asking }
import ../state/changes
import ./face { Face }
import ./problem { Problem }

pub view LinkDialog(boxed: Boxed, on.close) {
  var picked: FigureId? = none

  live pictures =
    archive.surveys.filter(it => it.photo != boxed.figure.photo and not it.rows.is_empty())
  live other = if @picked is some(id) and archive.album.figures.has(id) { id } else { none }
  live problem = if @other is some(id) { objection_to_link(boxed, id) } else { none }

  fn link() {
    (one, two) = (boxed.id, @other else return)
    asking = Asking { question: "Link these two figures?", yes: "Yes, link them" }
    if await changes.attempt_if_agreed(asking, album => album.link(one, two)) { await on.close() }
  }

  <Dialog class="linking" aria-label="Find in another picture" on.close={on.close()}>
    <div class="comparison">
      <Face figure={boxed.id}/>
      <Icon name={if @problem is none { icons.equal } else { icons.equal_not }}/>
      if @other is some(id) { <Face figure={id}/> } else { <span class="blank">"?"</span> }
      <div class="words">
        <h2>"Which is the same person?"</h2>
        <Problem sentence={@problem}/>
        if @problem is none {
          <p class="muted">"Linked figures share their suggestions and their confirmed name."</p>
        }
      </div>
    </div>
    <div class="choices">
      if @pictures.is_empty() { <p class="muted">"No other picture has any boxes yet."</p> }
      for survey in @pictures row_height 180 {
        <Faces survey={survey} boxed={boxed} picked={@other} on.pick={@picked = value}/>
      }
    </div>
    <footer class="row">
      <button class="ghost end" on.click={on.close()}>"Cancel"</button>
      <button
        class="primary"
        disabled={@other is none or @problem is not none}
        on.click={await link()}
      >
        "Link them"
      </button>
    </footer>
  </Dialog>
}

fn objection_to_link(boxed: Boxed, other: FigureId) -> Text? {
  (own, theirs) = (boxed.figure.chain, archive.album.figures[other].chain)
  if own == theirs { return "These two are already linked." }
  explain(archive.album, try archive.album.link_objection(own, theirs))
}

view Faces(survey: Survey, boxed: Boxed, picked: FigureId?, on.pick: FigureId) {
  photo = archive.album.photos.get(survey.photo) else return

  <section>
    <h3 class="eyebrow">{dated_title(photo)}</h3>
    <div class="faces">
      for index, entry in survey.entries() key entry.boxed.id {
        <button
          class="plain choice"
          class.unlikely={objection_to_link(boxed, entry.boxed.id) is not none}
          aria-label="No. {index + 1} in {photo.title}"
          aria-pressed={picked == entry.boxed.id}
          on.click={on.pick(entry.boxed.id)}
        >
          <Face figure={entry.boxed.id}/>
          <small>{name_in_caption(archive.album, entry)}</small>
        </button>
      }
    </div>
  </section>
}
