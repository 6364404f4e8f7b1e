// Everyone and everything that has offered a name.
import ../rules/sources { sources }
import ../state/archive

pub view Sources() {
  live all = sources(archive.album)

  <section class="sources" aria-label="Sources">
    <header class="screen-header">
      <hgroup>
        <h2>"Sources"</h2>
        <p>"Who has offered names, in the whole album."</p>
      </hgroup>
    </header>
    if @all.is_empty() {
      <p class="empty">"There are no sources, since the album has no suggestions."</p>
    } else {
      <ul class="list">
        for source in @all {
          <li>
            <div><b>{source.name}</b> " " <small>{source.tally()}</small></div>
          </li>
        }
      </ul>
    }
  </section>
}
