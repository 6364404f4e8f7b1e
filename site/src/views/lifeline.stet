// A life as a bar, across the years of every picture, with a dot on each that the person is named
// in.
import ../rules/register { Sighting, Timeline }
import ../rules/years { Lifetime }
import ../state/archive

pub view Lifeline(timeline: Timeline, life: Lifetime, sightings: [Sighting]) {
  lived = timeline.of_life(life)

  <div class="lifeline" role="img" aria-label={life.label()}>
    for id, photo in archive.album.photos key id {
      taken = timeline.of_period(photo.taken)
      <span class="taken" style.left="{taken.left}%" style.width="{taken.width}%"></span>
    }
    <span
      class="lived"
      class.open-start={life.born is none}
      class.open-end={life.died is none}
      style.left="{lived.left}%"
      style.width="{lived.width}%"
    ></span>
    for sighting in sightings {
      photo = archive.album.photos.get(sighting.photo) else continue

      // If the picture's date is loose, the dot goes in the part of it that the person lived
      // through.
      taken = timeline.of_period(life.within(photo.taken) else photo.taken)
      <span
        class="dot"
        data-standing={sighting.standing.name}
        style.left="{taken.left + taken.width / 2.0}%"
      ></span>
    }
  </div>
}
