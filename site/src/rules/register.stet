// Where each person has been named, and the stretch of years that their lives are drawn along.
import ./album { Album }
import ./records { FigureId, PersonId, PhotoId }
import ./survey { Standing, Survey }
import ./years { Lifetime, Period }

pub data Sighting { key figure: FigureId, photo: PhotoId, number: Int, standing: Standing }

// Each person's are in the order of the surveys. A rejected suggestion isn't a sighting.
pub fn sightings(surveys: [Survey]) -> Map<PersonId, List<Sighting>> {
  var found = Map<PersonId, List<Sighting>>()
  for survey in surveys {
    for index, entry in survey.entries() {
      for candidate in entry.candidates {
        standing = survey.standing_of_name(entry, candidate)
        sighting = Sighting {
          figure: entry.boxed.id,
          photo: survey.photo,
          number: index + 1,
          standing,
        }

        found.get_or_insert(candidate.person, []).push(sighting)
      }
    }
  }

  found
}

// Whole decades, which take in every year that the album mentions.
pub data Timeline { start: Int, end: Int } where start < end

pub fn Timeline.of(album: Album) -> Timeline {
  var years = List<Int>()
  for _, photo in album.photos { years.extend([photo.taken.first, photo.taken.last]) }
  for _, person in album.people {
    if person.life.born is some(year) { years.push(year) }
    if person.life.died is some(year) { years.push(year) }
  }

  Timeline { start: (years.min() else 1900) / 10 * 10, end: (years.max() else 1900) / 10 * 10 + 10 }
}

// A part of the timeline, in percent.
pub data Stretch { left: F64, width: F64 }

pub fn Timeline.of_period(self, period: Period) -> Stretch {
  @stretch(period.first, period.last + 1)
}

// An end that isn't known runs off the timeline.
pub fn Timeline.of_life(self, life: Lifetime) -> Stretch {
  @stretch(life.born else @start, life.died.map(year => year + 1) else @end)
}

fn Timeline.stretch(self, from: Int, to: Int) -> Stretch {
  scale = 100.0 / F64(@end - @start)
  Stretch { left: F64(from - @start) * scale, width: F64(to - from) * scale }
}
