// The pictures to choose from, each with how far its naming has got.
import icons { Icon }
import ../drawing/print { Print }
import ../rules/disputes { disputes }
import ../rules/survey { Survey }
import ../state/archive
import ../state/desk

pub view Shelf(on.add) {
  <nav class="shelf" aria-label="Pictures">
    for survey in archive.surveys { <Thumbnail survey={survey}/> }
    <button class="ghost add" on.click={on.add()}>
      <Icon name={icons.image_plus}/>"Add a picture"
    </button>
  </nav>
}

view Thumbnail(survey: Survey) {
  photo = archive.album.photos.get(survey.photo) else return
  entries = survey.entries()
  dispute_count = disputes(archive.album, survey).size
  named = entries.count(entry => entry.confirmed is not none)

  <button
    class="plain thumbnail"
    aria-label="Open {photo.title}"
    aria-current={desk.survey?.photo == survey.photo}
    on.click={desk.open_photo(survey.photo)}
  >
    <span class="miniature"><Print scene={photo.scene}/></span>
    if dispute_count > 0 {
      <span class="flag">{dispute_count.with_noun("dispute", "disputes")}</span>
    }
    <strong>{photo.title}</strong>
    <small class="progress">
      "{photo.taken.label()} · "
      if entries.is_empty() { "no boxes yet" } else { "{named} of {entries.size} named" }
    </small>
  </button>
}
