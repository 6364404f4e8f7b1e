import widgets/dialog
import widgets/tabs
import widgets/toasts
import widgets/tooltips
import ./rules/album { erases_one_at_most, keeps_rejections }
import ./rules/merging { is_a_merge }
import ./rules/sources { is_erasure }
import ./rules/warnings { needs_no_warning }
import ./state/archive
import ./state/asking { agrees }
import ./state/desk { Screen }
import ./state/presses
import ./views/album_dialog { DamageWarning, UnsavedWarning }
import ./views/keys
import ./views/meeting { Meeting }
import ./views/people { People }
import ./views/pictures { Pictures }
import ./views/toolbar { Toolbar, UndoButtons }

// Whatever a handler changes, what's saved still has every rejection as it was, unless it's a merge
// that loses nothing, and that the volunteer has said yes to.
claim before archive.about_to_save(was, now) {
  keeps_rejections(was, now) or any agrees(asking, from, to) returned true {
    asking.outcome is not none and was == from and identical(now, to) and is_a_merge(from, to)
  }
}

// Unlinking or removing takes a name from another picture, and a rejected name is confirmed, only
// after a yes to the warning about these very two albums.
claim before archive.about_to_save(was, now) {
  needs_no_warning(was, now)
    or any agrees(_, from, to) returned true { was == from and identical(now, to) }
}

// Unless their boxes go too, several suggestions are erased at once only after a yes for these very
// two albums. They're then one source's, and nothing else changes.
claim before archive.about_to_save(was, now) {
  erases_one_at_most(was, now) or any agrees(asking, from, to) returned true {
    asking.outcome is not none
      and was == from
      and identical(now, to)
      and any source_key: Text { is_erasure(from, to, source_key) }
  }
}

// The only other ways to save are a Replace that the volunteer has agreed to, and Undo and Redo.
claim before archive.replace(_) { dialog.confirm returned true }

claim never uses Storage.set except [
  archive.save,
  archive.replace,
  archive.undo_change,
  archive.redo_change,
]

// Those three write a whole album, and only after finding that no other tab has saved work that
// this one can't take in.
claim before archive.overwrite(_) { archive.is_overtaken returned false }
claim before archive.replace_damaged(_) { archive.is_overtaken returned false }
claim never uses Storage.set except [archive.save, archive.overwrite, archive.replace_damaged]

claim never uses archive.undo_change except [UndoButtons, keys.press]
claim never uses archive.redo_change except [UndoButtons, keys.press]

view Page() {
  <div class="page" on.keydown={keys.press(event)} on.pointerup={presses.note(event)}>
    <header id="top" class="masthead">
      <h1>"Names for Old Photographs"</h1>
      <tabs.Tabs
        id="screens"
        aria-label="Screens"
        items={Screen.all}
        selected={desk.screen}
        on.select={desk.show(value)}
      >
        view label(screen) { {screen.label} }
      </tabs.Tabs>
      <Toolbar/>
    </header>
    if archive.is_unreadable {
      <DamageWarning/>
    }
    if archive.is_unsaved { <UnsavedWarning/> }
    <main>
      <tabs.Panel id="screens">
        match desk.screen {
          :pictures => <Pictures/>
          :people => <People/>
          :meeting => <Meeting/>
        }
      </tabs.Panel>
    </main>
    <keys.KeysDialog/>
    <dialog.ConfirmDialog/>
    <toasts.ToastList/>
    <tooltips.Tooltips/>
  </div>
}
