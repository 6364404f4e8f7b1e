// Everyone and everything that has offered a name, and a button that erases what each one said.
import icons { Icon }
import ../rules/consequences { erasure_in_words }
import ../rules/sources { Erasure, Source, sources }
import ../rules/wording { tally }
import ../state/archive
import ../state/asking { Asking }
import ../state/changes
import ../state/problems

pub view Sources() {
  live all = sources(archive.album)

  <section id="sources" class="sources" aria-label="Sources">
    <header class="screen-header">
      <hgroup>
        <h2>"Sources"</h2>
        <p>
          "Who has offered names, in the whole album. You can erase what one of them said, apart from what's been rejected."
        </p>
      </hgroup>
    </header>
    if @all.is_empty() {
      <p class="empty">"There are no sources, since the album has no suggestions."</p>
    } else {
      <ul class="list">
        for source in @all {
          <li>
            <div><b>{source.name}</b> " " <small>{tally(source)}</small></div>
            <button
              class="ghost small"
              aria-label="Erase suggestions from {source.name}"
              on.click={await erase_if_agreed(source)}
            >
              <Icon name={icons.eraser}/>"Erase…"
            </button>
          </li>
        }
      </ul>
    }
  </section>
}

fn erase_if_agreed(source: Source) {
  erasure = problems.in_toast(() => Erasure.of(archive.album, source)) else return
  asking = Asking {
    question: "Erase the suggestions from {source.name}?",
    yes: "Yes, erase",
    outcome: erasure_in_words(archive.album, erasure),
  }

  await changes.attempt_if_agreed(asking, album => album.erase_source(source.id))
}
