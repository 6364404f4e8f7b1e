import icons { Icon }
import ../state/archive
import ../state/changes
import ../state/desk
import ./album_dialog { AlbumDialog }
import ./keys

pub view Toolbar() {
  <div class="row end tools">
    <UndoButtons/>
    <button
      class="ghost icon wide-only"
      aria-label="Keys"
      data-tip="Keys"
      on.click={keys.show_keys()}
    >
      <Icon name={icons.keyboard}/>
    </button>
    <button class="ghost" aria-label="Your album" on.click={desk.set_album_dialog(true)}>
      <Icon name={icons.archive}/><span class="wide-only">"Your album"</span>
    </button>
    if desk.shows_album_dialog { <AlbumDialog on.close={desk.set_album_dialog(false)}/> }
  </div>
}

pub view UndoButtons() {
  <button
    class="ghost icon"
    aria-label="Undo"
    data-tip="Undo"
    disabled={not changes.can_undo}
    on.click={changes.undo()}
  >
    <Icon name={icons.undo_2}/>
  </button>
  <button
    class="ghost icon"
    aria-label="Redo"
    data-tip="Redo"
    disabled={not changes.can_redo}
    on.click={changes.redo()}
  >
    <Icon name={icons.redo_2}/>
  </button>
}
