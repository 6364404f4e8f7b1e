import widgets/dialog
import widgets/tabs
import widgets/toasts
import widgets/tooltips
import ./state/archive
import ./state/desk { Screen }
import ./views/album_dialog { DamageWarning }
import ./views/keys
import ./views/meeting { Meeting }
import ./views/people { People }
import ./views/pictures { Pictures }
import ./views/toolbar { Toolbar }

view Page() {
  <div class="page" on.keydown={keys.press(event)}>
    <header id="top" class="masthead">
      <h1>"Names for Old Photographs"</h1>
      <tabs.Tabs
        id="screens"
        aria-label="Screens"
        items={Screen.all}
        selected={desk.screen}
        on.select={desk.show(value)}
      >
        view label(screen) { {screen.label} }
      </tabs.Tabs>
      <Toolbar/>
    </header>
    if archive.is_unreadable {
      <DamageWarning/>
    }
    <main>
      <tabs.Panel id="screens">
        match desk.screen {
          :pictures => <Pictures/>
          :people => <People/>
          :meeting => <Meeting/>
        }
      </tabs.Panel>
    </main>
    <keys.KeysDialog/>
    <dialog.ConfirmDialog/>
    <toasts.ToastList/>
    <tooltips.Tooltips/>
  </div>
}
