import ./fixtures { add_person, add_photo }

test "the timeline takes in every life and picture, and places them along it" {
  var album = Album()
  expect Timeline.of(album) == Timeline { start: 1900, end: 1910 }
  _ = add_person(edit album, "Ada", born: 1903)
  _ = add_photo(edit album, 1930, last: 1949)
  timeline = Timeline.of(album)
  expect timeline == Timeline { start: 1900, end: 1950 }
  expect timeline.of_period(Period { first: 1930, last: 1949 })
    == Stretch { left: 60.0, width: 40.0 }
  expect timeline.of_life(Lifetime { born: 1903 }) == Stretch { left: 6.0, width: 94.0 }
  expect timeline.of_life(Lifetime { died: 1909 }) == Stretch { left: 0.0, width: 20.0 }
}
