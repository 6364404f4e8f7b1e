// A backup can be edited by hand, so any of its numbers may be anything.
import json
import ./rules/agenda { agenda_text, sheets }
import ./rules/album { Album }
import ./rules/backups { read_album }
import ./rules/fixtures { add_figure, add_name, add_person, add_photo, confirm_as, suggest }
import ./rules/merging { Merge }
import ./rules/register { Timeline }
import ./rules/survey { survey_all }

// It has one of everything that's saved.
fn small_album() -> Album {
  var album = Album()
  boy = add_figure(edit album, add_photo(edit album, 1912))
  groom = add_figure(edit album, add_photo(edit album, 1926))
  album.link(boy, groom)
  album.set_level(boy, 100)
  confirm_as(edit album, boy, add_person(edit album, "Walter", born: 1900, died: 1972))
  album.reject(suggest(edit album, groom, add_person(edit album, "Tom")), "Too tall")
  suggest(edit album, groom, add_person(edit album, "Enoch", born: 1815))
  (walter, wally) = (album.people.keys()[0], add_person(edit album, "Wally"))
  add_name(edit album, wally, "Wally Pryce", since: 1920)
  suggest(edit album, boy, wally)
  album.merge(Merge { kept: walter, gone: wally })
  album
}

// Each way to put another number in the place of one.
fn each_swap(text: Str, number: Int) -> List<Text> {
  var swaps = List<Text>(), start = 0
  for at, byte in text.bytes {
    if byte.is_digit() { continue }
    if start < at { swaps.push("{text[..start]}{number}{text[at..]}") }
    start = at + 1
  }

  swaps
}

// A refusal is fine, and the next change is tried all the same.
fn work_on(take album: Album) {
  (photo, figure, person) =
    (album.photos.keys()[0], album.figures.keys()[0], album.people.keys()[0])
  for _ in 0..2 {
    _ = add_person(edit album, "Rose") catch _ {}
    _ = add_photo(edit album, 1935) catch _ {}
    _ = add_figure(edit album, photo) catch _ {}
    _ = suggest(edit album, figure, person) catch _ {}
    album.unlink(figure) catch _ {}
  }

  album.merge(Merge { kept: album.people.keys()[1], gone: person }) catch _ {}
  expect read_album(json.encode(album)) == album
  expect not agenda_text(sheets(album, survey_all(album))).is_empty()
  _ = Timeline.of(album)
  for _, it in album.photos { _ = it.scene.poses() }
}

test "whichever number is extreme, an album is turned away or can be worked on and saved" {
  extremes = [Int.min_value(), -1, 0, 9999, 4294967295, Int.max_value() - 1, Int.max_value()]
  swaps = extremes.flat_map(number => each_swap(json.encode(small_album()), number))
  opened = swaps.filter_map(text => read_album(text))
  expect 0 < opened.size < swaps.size
  for album in opened { work_on(album) }
}
