// The dialogs that add a picture, and that correct or remove one.
import icons { Icon }
import widgets/dialog { AlertDialog }
import widgets/toasts
import ../drawing/print { Print }
import ../rules/records { Photo, PhotoId }
import ../rules/scenes { Scene, Setting, most_in_a_row, most_rows }
import ../rules/typed { Mistake, read_period, read_row_sizes, read_words }
import ../state/archive { SaveRefusal }
import ../state/asking { Asking }
import ../state/changes
import ../state/desk
import ../state/problems
import ./problem { Problem }

data Details { title: Text = "", first: Text = "", last: Text = "" }

fn Details.of(photo: Photo) -> Details {
  (first, last) = (photo.taken.first, photo.taken.last)
  Details { title: photo.title, first: "{first}", last: if last == first { "" } else { "{last}" } }
}

fn Details.read(self, scene: Scene) -> Photo {
  Photo {
    title: read_words(@title, "Give the picture a title."),
    taken: read_period(@first, @last),
    scene,
  }
}

view DetailFields(edit details: Details) {
  <label>"Title" <input autofocus value={edit @details.title}/></label>
  <div class="pair">
    <label>"Year taken" <input inputmode="numeric" value={edit @details.first}/></label>
    <label>
      "Or as late as"
      <input inputmode="numeric" placeholder="If unsure" value={edit @details.last}/>
    </label>
  </div>
}

const rows_rule = "Give up to {most_rows} rows of 1 to {most_in_a_row} people, such as 7, 6, 5."

pub view NewPhotoDialog(on.close) {
  var details = Details {}
  var setting = Setting.school
  var rows = "6, 5"
  var seed = fresh_seed()

  live problem = problems.in_form()
  live scene = if read_row_sizes(@rows) is some(sizes) {
    Scene.invent(@setting, sizes, @seed)
  } else {
    none
  }

  fn add() {
    photo = @details.read(@scene else fail Mistake { message: rows_rule })
    desk.open_photo(changes.make(album => album.add_photo(photo)))
    on.close()
  }

  <AlertDialog aria-label="Add a picture" on.close={on.close()}>
    <form on.submit={@problem.attempt(() => add())} on.input={@problem.clear()}>
      <h2>"Add a picture"</h2>
      <DetailFields details={edit @details}/>
      <div class="pair">
        <label>
          "Setting"
          <select value={edit @setting}>
            for choice in Setting.all { <option value={choice.name}>{choice.label}</option> }
          </select>
        </label>
        <label>"Rows, from the back" <input value={edit @rows}/></label>
      </div>
      <div class="preview">
        if @scene is some(drawn) {
          <Print scene={drawn}/>
          <button type="button" class="small" on.click={@seed = fresh_seed()}>
            <Icon name={icons.shuffle}/>"Other faces"
          </button>
        } else {
          <p class="muted">{rows_rule}</p>
        }
      </div>
      <Problem sentence={@problem.sentence}/>
      <footer>
        <button type="button" class="ghost" on.click={on.close()}>"Cancel"</button>
        <button class="primary">"Add picture"</button>
      </footer>
    </form>
  </AlertDialog>
}

fn fresh_seed() -> u32 { u32(Random.below(1_000_000)) }

pub view EditPhotoDialog(id: PhotoId, photo: Photo, on.close) {
  var as_opened = photo
  var details = Details.of(photo)

  live problem = problems.in_form()

  // The fields don't follow the album, so they may be out of date.
  fn check_unchanged() {
    if photo != @as_opened { fail SaveRefusal.changed_elsewhere }
  }

  fn save() {
    check_unchanged()
    (target, changed) = (id, @details.read(photo.scene))
    changes.make(album => album.change_photo(target, changed))
    desk.open_photo(target)
    on.close()
  }

  fn remove() {
    check_unchanged()
    await remove_photo(id)
  }

  <AlertDialog aria-label="Title and date" on.close={on.close()}>
    <form on.submit={@problem.attempt(() => save())} on.input={@problem.clear()}>
      <h2>"Title and date"</h2>
      <DetailFields details={edit @details}/>
      <Problem sentence={@problem.sentence}/>
      <footer>
        <button
          type="button"
          class="ghost remove"
          on.click={await @problem.attempt(() => await remove())}
        >
          "Remove picture"
        </button>
        <button type="button" class="ghost" on.click={on.close()}>"Cancel"</button>
        <button class="primary">"Save"</button>
      </footer>
    </form>
  </AlertDialog>
}

fn remove_photo(id: PhotoId) {
  asking = Asking { question: "Remove this picture?", yes: "Yes, remove" }
  if not await changes.make_if_agreed(asking, album => album.remove_photo(id)) { return }
  toasts.show("The picture went with its boxes and suggestions. Undo brings it all back.")
}
