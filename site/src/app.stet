import widgets/dialog
import widgets/tabs
import widgets/toasts
import widgets/tooltips
import ./rules/album { erases_one_at_most, keeps_rejections }
import ./rules/merging { is_a_merge }
import ./rules/sources { is_erasure }
import ./rules/warnings { needs_no_warning }
import ./state/archive
import ./state/asking { agrees }
import ./state/changes
import ./state/desk { Screen }
import ./state/presses
import ./views/album_dialog { DamageWarning, UnsavedWarning }
import ./views/keys
import ./views/meeting { Meeting }
import ./views/people { People }
import ./views/pictures { Pictures }
import ./views/toolbar { Toolbar, UndoButtons }

// Whatever a handler changes, what's saved still has every rejection as it was, unless it's a merge
// that loses nothing, and that the volunteer has said yes to.
claim before archive.about_to_save(was, now) {
  keeps_rejections(was, now) or any agrees(asking, from, to) returned true {
    asking.outcome is not none and was == from and identical(now, to) and is_a_merge(from, to)
  }
}

// Unlinking or removing takes a name from another picture, and a rejected name is confirmed, only
// after a yes to the warning about these very two albums.
claim before archive.about_to_save(was, now) {
  needs_no_warning(was, now)
    or any agrees(_, from, to) returned true { was == from and identical(now, to) }
}

// Unless their boxes go too, several suggestions are erased at once only after a yes for these very
// two albums. They're then one source's, and nothing else changes.
claim before archive.about_to_save(was, now) {
  erases_one_at_most(was, now) or any agrees(asking, from, to) returned true {
    asking.outcome is not none
      and was == from
      and identical(now, to)
      and any source_key: Text { is_erasure(from, to, source_key) }
  }
}

// Only these three write. The claims above are about `save`, and the other two write a whole album.
claim never uses Storage.set except [archive.save, archive.overwrite, archive.overwrite_damaged]

// A whole album is written only by Replace, Undo and Redo, and only Replace writes over a damaged
// one.
claim never uses archive.overwrite except [changes.replace, changes.undo, changes.redo]
claim never uses archive.overwrite_damaged except [changes.replace]

// Replace comes only after a yes, and Undo and Redo only from their buttons or the keyboard.
claim before changes.replace(_) { dialog.confirm returned true }
claim never uses changes.undo except [UndoButtons, keys.press]
claim never uses changes.redo except [UndoButtons, keys.press]

// Nothing is written until it has passed a check for another tab's work.
claim before archive.save(_) { archive.album_to_change returned _ }
claim before archive.overwrite(_) { archive.check_not_overtaken returned _ }
claim before archive.overwrite_damaged(_) { archive.check_not_overtaken returned _ }

view Page() {
  <div class="page" on.keydown={keys.press(event)} on.pointerup={presses.note_if_elsewhere(event)}>
    <header id="top" class="masthead">
      <h1>"Names for Old Photographs"</h1>
      <tabs.Tabs
        id="screens"
        aria-label="Screens"
        items={Screen.all}
        selected={desk.screen}
        on.select={desk.show(value)}
      >
        view label(screen) { {screen.label} }
      </tabs.Tabs>
      <Toolbar/>
    </header>
    if archive.is_unreadable {
      <DamageWarning/>
    }
    if archive.is_unsaved { <UnsavedWarning/> }
    <main>
      <tabs.Panel id="screens">
        match desk.screen {
          :pictures => <Pictures/>
          :people => <People/>
          :meeting => <Meeting/>
        }
      </tabs.Panel>
    </main>
    <keys.KeysDialog/>
    <dialog.ConfirmDialog/>
    <toasts.ToastList/>
    <tooltips.Tooltips/>
  </div>
}
