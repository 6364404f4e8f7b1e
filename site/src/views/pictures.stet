// The main screen: the pictures, the open one with its caption, and what's known about it.
import extra/zoomable { Zoomable }
import ../rules/survey { Standing, Survey }
import ../state/archive
import ../state/desk
import ./board { Board }
import ./boxing_bar { BoxingButton, BoxingHint }
import ./caption { Caption }
import ./disputes { Disputes }
import ./figure_panel { FigurePanel }
import ./shelf { Shelf }

pub view Pictures() {
  <div class="pictures">
    <Shelf/>
    if desk.survey is some(survey) {
      <OpenPicture key={survey.photo} survey={survey}/>
      <aside id="panel" class="panel" tabindex="-1">
        if desk.entry is some(entry) {
          <FigurePanel key={entry.boxed.id} survey={survey} entry={entry}/>
        } else {
          <Disputes survey={survey}/>
        }
      </aside>
    }
  </div>
}

view OpenPicture(survey: Survey) {
  photo = archive.album.photos.get(survey.photo) else return

  <article class="picture">
    <header>
      <h2>{photo.title} " " <span class="date">{photo.taken.label()}</span></h2>
      <BoxingButton/>
    </header>
    <div class="mount">
      <Zoomable label="The picture" most={5.0}><Board photo={photo} survey={survey}/></Zoomable>
    </div>
    if desk.is_boxing { <BoxingHint id={survey.photo} photo={photo}/> }
    <Legend survey={survey}/>
    <Caption survey={survey}/>
  </article>
}

view Legend(survey: Survey) {
  standings = survey.entries().map(entry => survey.standing_of(entry))

  <ul class="legend">
    for standing in Standing.all {
      <li data-standing={standing.name}>
        <span class="tag"></span>
        "{standings.count(other => other == standing)} {standing.label.lower_ascii()}"
      </li>
    }
  </ul>
}
