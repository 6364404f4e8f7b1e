// An album of the size that a society might reach after some years.
import json
import test_tabs { css, open_tab }
import ./rules/album { Album }
import ./rules/fixtures { add_person, confirm_as, suggest }
import ./rules/records { FigureId, Photo }
import ./rules/scenes { Scene }
import ./rules/years { Period }
import ./steps { captioned, choose, listed_in_question }

// There are 30 pictures of 24 pupils, and each pupil is in two of them. Half are confirmed.
fn large_album() -> Album {
  var album = Album(), last_year = List<FigureId>()
  for year in 1900..1930 {
    scene = Scene.invent(:school, [8, 8, 8], u32(year))
    photo = album.add_photo(Photo {
      title: "Class {year}",
      taken: Period { first: year, last: year },
      scene,
    })

    figures = scene.poses().map(pose => album.add_figure(photo, scene.head_box(pose.face_point())))
    for place, figure in figures {
      if year % 2 == 1 {
        album.link(last_year[place], figure)
        continue
      }

      pupil = add_person(edit album, "Pupil {year}-{place + 1}", born: year - 9, died: year + 60)
      suggest(edit album, figure, pupil, source: "Peter")
      if place % 2 == 0 { confirm_as(edit album, figure, pupil) }
    }

    last_year = figures
  }

  album
}

test "an album of 720 figures can be opened and worked on" with test_tabs {
  set_time_limit(180s)
  tab = open_tab("/")
  tab.store(:local, "album", json.encode(large_album()))
  tab.reload()
  choose(tab, 2)
  tab.click("Confirm Pupil 1900-2")
  tab.click("Find in another picture")
  tab.click("Cancel")
  tab.click("Open Class 1901")
  expect captioned(tab, 2) == "Pupil 1900-2"
  tab.click("People")
  tab.click("Meeting sheet")
  expect tab.texts(css(".meeting hgroup p")) == ["358 questions about 30 pictures"]

  for button in ["Pictures", "Open Class 1900", "Title and date", "Remove picture"] {
    tab.click(button)
  }

  expect listed_in_question(tab) == [1, 2, 3, 5, 7, 9, 11, 13, 15, 17, 19, 21, 23].map(
    it => "No. {it} in “Class 1901” as Pupil 1900-{it}"
  )
  tab.click("Yes, remove")
  expect captioned(tab, 2) == "unknown"
}
