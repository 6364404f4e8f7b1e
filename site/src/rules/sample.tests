import ./captions { caption, caption_text }
import ./survey { survey_all }

test "the sample has a clash of every kind, and a picture with no boxes yet" {
  [school, harvest, wedding, infants] = survey_all(sample_album()) else panic("four pictures")
  expect school.clashes is [:two_places(_), :rival_names(_), :not_alive(_, _)]
  expect harvest.clashes is [:never_met(_, _)]
  expect wedding.clashes is [:not_alive(_, _)]
  expect infants.rows.is_empty()
}

test "the wedding's caption takes names from the school picture" {
  album = sample_album()
  wedding = survey_all(album)[2]
  expect caption_text(album.photos[wedding.photo], caption(album, wedding)) == """
    The Pryce wedding, 1926.
    Back row, left to right: (1) possibly Rose Tanner; (2) Sidney Cobb; (3) unknown; (4) possibly Josiah Wren; (5) unknown; (6) unknown.
    Front row, left to right: (7) Edith Finch; (8) Walter Pryce; (9) Ada Finch; (10) Martha Finch; (11) unknown.
    """
}
