// An album of the size that a society might reach after some years.
import test_tabs { css, open_tab, wait }
import ./rules/album { Album }
import ./rules/fixtures { add_name, add_person, confirm_as, suggest }
import ./rules/records { FigureId, Photo }
import ./rules/scenes { Scene }
import ./rules/years { Period }
import ./steps {
  cancel_refused, captioned, captioned_in, choose, listed_in_question, listed_sources, merge,
  open_with, store_album,
}

// There are 30 pictures of 24 pupils, and each pupil is in two of them. Half are confirmed.
fn large_album() -> Album {
  var album = Album(), last_year = List<FigureId>()
  for year in 1900..1930 {
    scene = Scene.invent(:school, [8, 8, 8], u32(year))
    photo = album.add_photo(Photo {
      title: "Class {year}",
      taken: Period { first: year, last: year },
      scene,
    })

    figures = scene.poses().map(pose => album.add_figure(photo, scene.head_box(pose.face_point())))
    for place, figure in figures {
      if year % 2 == 1 {
        album.link(last_year[place], figure)
        continue
      }

      pupil = add_person(edit album, "Pupil {year}-{place + 1}", born: year - 9, died: year + 60)
      suggest(edit album, figure, pupil, source: "Peter")
      if place % 2 == 0 { confirm_as(edit album, figure, pupil) }
    }

    last_year = figures
  }

  album
}

test "an album of 720 figures can be opened and worked on" with test_tabs {
  set_time_limit(180s)
  tab = open_with(large_album())
  tab.reload()
  choose(tab, 2)
  tab.click("Confirm Pupil 1900-2")
  tab.click("Find in another picture")
  tab.click("Cancel")
  tab.click("Open Class 1901")
  expect captioned(tab, 2) == "Pupil 1900-2"
  tab.click("People")
  tab.click("Meeting sheet")
  expect tab.texts(css(".meeting hgroup p")) == ["358 questions about 30 pictures"]

  for button in ["Pictures", "Open Class 1900", "Title and date", "Remove picture"] {
    tab.click(button)
  }

  expect listed_in_question(tab) == [1, 2, 3, 5, 7, 9, 11, 13, 15, 17, 19, 21, 23].map(
    it => "No. {it} in “Class 1901” as Pupil 1900-{it}"
  )
  tab.click("Yes, remove")
  expect captioned(tab, 2) == "unknown"
}

// Each of the 360 pupils has a nickname and a later name.
fn large_album_with_names() -> Album {
  var album = large_album()
  for id, pupil in copy album.people {
    add_name(edit album, id, pupil.name.replace("Pupil", "Little"))
    add_name(edit album, id, pupil.name.replace("Pupil", "Mrs"), since: 1945)
  }

  album
}

test "in an album of 1,080 names, two records can be found and merged" with test_tabs {
  set_time_limit(240s)
  tab = open_with(large_album_with_names())
  tab.click("People")
  tab.type("Search people", "little 1928-23")
  merge(tab, "Pupil 1928-23", "Mrs 1928-21", ["Pupil 1928-23"])
  expect cancel_refused(tab).ends_with("“Class 1928”, as nos. 21 and 23.")
  merge(tab, "Pupil 1928-23", "Mrs 1928-24", ["Pupil 1928-23"])
  expect cancel_refused(tab) == "One person can't have two names from 1945."

  for button in ["Change Pupil 1928-23", "Remove other name 2", "Save"] { tab.click(button) }
  merge(tab, "Pupil 1928-23", "Mrs 1928-24", ["Pupil 1928-23"])
  tab.click("Yes, merge")
  expect captioned_in(tab, "Class 1929", 23) == "Pupil 1928-23 (later Mrs 1928-24)"
  expect captioned(tab, 24) == "unknown"
}

test "the sources can be reached below 360 people, and one that named 360 figures erased"
    with test_tabs {
  set_time_limit(240s)
  tab = open_tab("/")
  tab.resize(each(1280, 390), 800)
  store_album(tab, large_album())
  expect listed_sources(tab) == ["Joan 180 suggestions", "Peter 360 suggestions"]
  tab.click("Go to sources")
  wait(1s)
  expect 0.0 < tab.bounding_box("Erase suggestions from Joan").y < 800.0
  tab.click("Erase suggestions from Joan")
  expect listed_in_question(tab).size == 360
  expect tab.bounding_box("Yes, erase").y < 800.0
  tab.click("Yes, erase")
  expect captioned_in(tab, "Class 1929", 23) == "possibly Pupil 1928-23"
}
