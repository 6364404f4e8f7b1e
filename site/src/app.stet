import widgets/dialog
import widgets/toasts
import widgets/tooltips
import ./state/archive
import ./views/pictures { Pictures }
import ./views/toolbar { Toolbar }

view Page() {
  <div class="page">
    <header class="masthead"><h1>"Names for Old Photographs"</h1><Toolbar/></header>
    if archive.is_unreadable {
      <p class="alert warning" role="alert">
        "The album that's saved in this browser is damaged, so this is the sample."
      </p>
    }
    <main><Pictures/></main>
    <dialog.ConfirmDialog/>
    <toasts.ToastList/>
    <tooltips.Tooltips/>
  </div>
}
