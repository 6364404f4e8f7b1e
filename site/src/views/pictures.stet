// The main screen: the pictures, the open one with its caption, and what's known about it.
import icons { Icon }
import page
import extra/gestures { Motion }
import extra/zoomable { Zoomable }
import extra/zoomable/zoom { Extent, Zoom }
import ../rules/captions { caption_text }
import ../rules/survey { Standing, Survey }
import ../state/archive
import ../state/desk
import ./board { Board }
import ./boxing_bar { BoxingButton, BoxingHint }
import ./caption { Caption }
import ./copying
import ./disputes { Disputes }
import ./figure_panel { FigurePanel, Stepper }
import ./photo_dialogs { EditPhotoDialog, NewPhotoDialog }
import ./shelf { Shelf }

pub view Pictures() {
  var is_adding = false

  <div class="pictures">
    <Shelf on.add={@is_adding = true}/>
    if desk.survey is some(survey) {
      <OpenPicture key={survey.photo} survey={survey}/>
      <aside id="panel" class="panel" tabindex="-1">
        if desk.entry is some(entry) {
          <Stepper/>
          <FigurePanel key={entry.boxed.id} survey={survey} entry={entry}/>
        } else {
          <Disputes survey={survey}/>
          if archive.is_untouched_sample { <SampleNote/> }
        }
      </aside>
    } else {
      <div class="empty">
        <h2>"The album is empty"</h2>
        <p>"Add a picture, box its figures, and start collecting names."</p>
        <button class="primary" on.click={@is_adding = true}>"Add the first picture"</button>
      </div>
    }
    if @is_adding { <NewPhotoDialog on.close={@is_adding = false}/> }
  </div>
}

const most_zoom = 5.0

view OpenPicture(survey: Survey) {
  var is_editing = false
  var zoomed = Zoom.new()

  // While she's boxing, the frame doesn't hear the fingers itself.
  fn pinch(motion: Motion) {
    frame = page.rect(".picture .zoomable-frame") else return
    @zoomed.follow(
      Motion { ..motion, x: motion.x - frame.x, y: motion.y - frame.y },
      Extent.new(frame.width, frame.width),
      Extent.new(frame.height, frame.height),
      most_zoom,
    )
  }

  photo = archive.album.photos.get(survey.photo) else return
  rows = captions.caption(archive.album, survey)

  <article class="picture">
    <header>
      <h2>{photo.title} " " <span class="date">{photo.taken.label()}</span></h2>
      <button class="ghost small" on.click={@is_editing = true}>
        <Icon name={icons.pencil}/>"Title and date"
      </button>
      <BoxingButton/>
    </header>
    <div class="mount">
      <Zoomable label="The picture" most={most_zoom} zoom={edit @zoomed}>
        <Board photo={photo} survey={survey} on.pinch={pinch(value)}/>
      </Zoomable>
    </div>
    if desk.is_boxing { <BoxingHint id={survey.photo} photo={photo}/> }
    <Legend survey={survey}/>
    <div class="words">
      <Caption rows={rows}/>
      if not rows.is_empty() {
        <button class="ghost small" on.click={copying.copy_text(caption_text(photo, rows))}>
          <Icon name={icons.clipboard_copy}/>"Copy caption"
        </button>
      }
    </div>
    if @is_editing {
      <EditPhotoDialog id={survey.photo} photo={photo} on.close={@is_editing = false}/>
    }
  </article>
}

view Legend(survey: Survey) {
  standings = survey.entries().map(entry => survey.standing_of(entry))

  <ul class="legend">
    for standing in Standing.all {
      <li data-standing={standing.name}>
        <span class="tag"></span>
        "{standings.count(other => other == standing)} {standing.label.lower_ascii()}"
      </li>
    }
  </ul>
}

view SampleNote() {
  <p class="sample-note">
    "This village is made up, so try anything. You can "
    <button class="link" on.click={desk.set_album_dialog(true)}>"start your own album"</button>
    " at any time."
  </p>
}
