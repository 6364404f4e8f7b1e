// Where the album is kept, and how to copy it to a file or replace it.
import browser
import icons { Icon }
import uploads { FileButton }
import widgets/dialog { Dialog }
import ../rules/album { Album }
import ../rules/backups { backup_text, damaged_backup_text, read_backup }
import ../rules/sample { sample_album }
import ../rules/typed { Mistake }
import ../state/archive
import ../state/changes
import ../state/desk
import ../state/history
import ../state/problems
import ./problem { Problem }

pub view AlbumDialog(on.close) {
  live problem = problems.in_form()

  action replace_with(album: Album, question: Text) {
    skip if running

    @problem.clear()
    detail = if archive.is_unreadable {
      "It takes the place of the damaged album, which Undo can't bring back. Download that first."
    } else {
      "It takes the place of every picture, name and rejection here, so download a backup first. Undo brings them back only until you close or reload the page, change the album in another tab, or make {history.most_steps} more changes."
    }

    await @problem.attempt(() => {
      if not await changes.replace_if_agreed(album, question, detail) { return }
      desk.open_first_photo()
      await on.close()
    })
  }

  action open_file(file: File) {
    restart if running

    @problem.clear()
    await @problem.attempt(() => replace_with(await album_in(file), "Open “{Files.name(file)}”?"))
  }

  <Dialog aria-label="Your album" on.close={on.close()}>
    <div class="stack">
      <h2>"Your album"</h2>
      <p>
        "Every change is saved in this browser, and goes nowhere else. Download a backup to keep it safe, or to pass it to another volunteer."
      </p>
      <div class="row">
        <button class="primary" on.click={download()}>
          <Icon name={icons.download}/>"Download a backup"
        </button>
        <FileButton
          accept=".json,application/json"
          multiple={false}
          on.files={for file in value { open_file(file) }}
        >
          <Icon name={icons.folder_open}/>"Open a backup"
        </FileButton>
      </div>
      <Problem sentence={@problem.sentence}/>
    </div>
    <footer>
      <button class="ghost" on.click={replace_with(Album(), "Start an empty album?")}>
        "Start empty"
      </button>
      <button class="ghost" on.click={replace_with(sample_album(), "Go back to the sample?")}>
        "Restore the sample"
      </button>
      <button on.click={on.close()}>"Done"</button>
    </footer>
  </Dialog>
}

fn album_in(file: File) -> Album {
  if await Files.read_text(file) is some(text) and read_backup(text) is some(album) { return album }
  fail Mistake { message: "That file isn't a backup of an album, or it breaks an album's rules." }
}

pub view DamageWarning() {
  shown = if archive.is_stand_in { "the sample" } else { "how it stood before" }

  <div class="alert warning" role="alert">
    <p>"The album that's saved in this browser is damaged, so this is {shown}."</p>
    <p>
      "Nothing can be changed until you "
      <button class="link" on.click={desk.set_album_dialog(true)}>"replace it"</button>
      ". First "
      <button class="link" on.click={download_damaged()}>"download the damaged album"</button>
      ", since it may be possible to mend it."
    </p>
  </div>
}

// Unlike the slot's own notice, this can't be dismissed while there's still work to lose.
pub view UnsavedWarning() {
  <div class="alert warning unsaved" role="alert">
    <p>
      "Your changes couldn't be saved in this browser, and will be lost when you leave the page. "
      <button class="link" on.click={download()}>"Download a backup"</button>
      " to keep them."
    </p>
  </div>
}

fn download() {
  // The sample that stands in for a damaged album mustn't pass for a backup of it.
  if archive.is_unreadable and archive.is_stand_in { return download_damaged() }
  Files.download(File([backup_text(archive.album)], "names-for-old-photographs.json"))
}

fn download_damaged() {
  text = archive.damaged_text() else return
  Files.download(File([damaged_backup_text(text)], "damaged-album.json"))
}
