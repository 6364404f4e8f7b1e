// The figures in other pictures that are the same person as the chosen one.
import icons { Icon }
import ../rules/records { FigureId }
import ../rules/rows { Boxed }
import ../state/archive
import ../state/asking { Asking }
import ../state/changes
import ../state/desk
import ./face { Face }
import ./link_dialog { LinkDialog }

pub view Links(boxed: Boxed) {
  var is_linking = false

  live others = archive.surveys
    .flat_map(survey => survey.entries().map(entry => entry.boxed))
    .filter(other => other.figure.chain == boxed.figure.chain and other.id != boxed.id)

  <section>
    if not @others.is_empty() {
      <h4 class="eyebrow">"The same person"</h4>
      <div class="appearances">
        for other in @others { <Appearance boxed={other}/> }
      </div>
    }
    <div class="row">
      <button class="small" on.click={@is_linking = true}>
        <Icon name={icons.link}/>"Find in another picture"
      </button>
      if not @others.is_empty() {
        <button class="small ghost" on.click={await unlink(boxed.id)}>"Unlink this figure"</button>
      }
    </div>
    if @is_linking {
      <LinkDialog boxed={boxed} on.close={@is_linking = false}/>
    }
  </section>
}

fn unlink(id: FigureId) {
  asking = Asking { question: "Unlink this figure?", yes: "Yes, unlink" }
  await changes.attempt_if_agreed(asking, album => album.unlink(id))
}

view Appearance(boxed: Boxed) {
  photo = archive.album.photos.get(boxed.figure.photo) else return

  <button
    class="plain appearance"
    aria-label="See in {photo.title}"
    data-tip={photo.title}
    on.click={desk.open_figure(boxed.id)}
  >
    <Face figure={boxed.id}/>
    <small>{photo.taken.label()}</small>
  </button>
}
