// The brief's rules about names, in its own terms. Each is proved for every album, and is about
// `confirmed_for`, which is where the page gets every name that it shows as confirmed.
import ./agenda { sheets, tells_of }
import ./album { Album }
import ./captions { CaptionRow, caption, is_fair_name }
import ./records { Chain, FigureId, PersonId, PhotoId, SuggestionId }
import ./rows { Boxed }
import ./sources { is_erasure, rests_only_on }
import ./survey { Survey, rows_in, survey_all }
import ./warnings { needs_no_warning }
import ./years { was_alive }

pub proof fn nobody_is_confirmed_twice_in_a_picture(
  album: Album,
  first: FigureId,
  second: FigureId,
) {
  require album.figures.has(first) and album.figures.has(second) and first != second

  spec one = album.figures[first]
  spec other = album.figures[second]
  claim if one.photo == other.photo and album.confirmed_for(one.chain) is some(person) {
    album.confirmed_for(other.chain) != person
  }
}

pub proof fn nobody_is_confirmed_outside_their_lifetime(album: Album, id: FigureId, year: Int) {
  require album.figures.has(id)

  spec figure = album.figures[id]
  spec taken = album.photos[figure.photo].taken
  claim if taken.first <= year <= taken.last and album.confirmed_for(figure.chain) is some(person) {
    was_alive(album.people[person].life, year)
  }
}

pub proof fn no_name_is_taken_outside_a_lifetime_or_with_another(
  album: Album,
  id: PersonId,
  at: Int,
) {
  require album.people.has(id) and 0 <= at < album.people[id].other_names.size

  spec person = album.people[id]
  claim if person.other_names[at].since is some(year) {
    was_alive(person.life, year)
      and every other, it in person.other_names { other == at or it.since != year }
  }
}

// Whether confirming a person for some linked figures would give them a second name, put the person
// outside their lifetime, or put them twice in a picture.
spec fn would_break_a_rule(album: Album, person: PersonId, chain: Chain) -> Bool {
  (album.confirmed_for(chain) is some(named) and named != person)
    or any _, figure in album.figures {
      figure.chain == chain
        and (may_be_outside(album, person, figure.photo) or any _, other in album.figures {
          other.photo == figure.photo
            and other.chain != chain
            and album.confirmed_for(other.chain) == person
        })
    }
}

spec fn may_be_outside(album: Album, person: PersonId, photo: PhotoId) -> Bool {
  taken = album.photos[photo].taken
  any year in taken.first..=taken.last { not was_alive(album.people[person].life, year) }
}

// `Album.confirm` and `confirm_name` each claim to succeed just when there's room.
pub proof fn there_is_room_unless_a_rule_would_break(album: Album, person: PersonId, chain: Chain) {
  require album.people.has(person)
  claim album.has_room(person, chain) == not would_break_a_rule(album, person, chain)
}

pub proof fn confirm_is_disabled_only_if_it_has_to_be(album: Album, photo: PhotoId) {
  require album.photos.has(photo)
  claim if Survey.of(album, photo) returns survey {
    every row in survey.rows {
      every entry in row {
        every candidate in entry.candidates {
          candidate.can_confirm()
            == (entry.confirmed != candidate.person
              and not would_break_a_rule(album, candidate.person, entry.boxed.figure.chain))
        }
      }
    }
  }

  prove every person, _ in album.people {
    every chain: Chain {
      album.has_room(person, chain) == not would_break_a_rule(album, person, chain)
    }
  } by {
    there_is_room_unless_a_rule_would_break(album, person, chain)
  }
}

// `rejections_for` makes the same claim of a figure's panel.
pub proof fn every_rejection_is_on_the_meeting_sheet(album: Album, id: SuggestionId) {
  require album.suggestions.has(id) and album.suggestions[id].is_rejected()

  spec said = album.suggestions[id]
  claim if survey_all(album) returns surveys and sheets(album, surveys) returns all {
    any sheet in all {
      sheet.id == album.figures[said.figure].photo
        and sheet.rejected.any(line => tells_of(album, line, said))
    }
  }
}

spec fn confirmed_as(album: Album, figure: FigureId) -> PersonId? {
  album.confirmed_for((try album.figures.get(figure)).chain)
}

// app.stet claims that nothing that needs a warning is saved without a yes.
pub proof fn confirming_a_rejected_name_needs_a_warning(
  before: Album,
  after: Album,
  id: SuggestionId,
  figure: FigureId,
) {
  require after.suggestions.has(id) and after.suggestions[id].is_rejected()
  require after.figures.get(figure)?.chain == after.chain_of(after.suggestions[id])

  // The two differ only if a merge has given the rejection to another record.
  spec person = after.suggestions[id].person
  spec was = before.suggestions.get(id)?.person else person
  claim if confirmed_as(after, figure) == person and confirmed_as(before, figure) != was {
    not needs_no_warning(before, after)
  }
}

// `Erasure.of` claims to list just the figures that rest only on the source.
pub proof fn erasing_a_source_takes_just_the_names_that_rest_on_it(
  before: Album,
  after: Album,
  source_key: Str,
  figure: FigureId,
) {
  require is_erasure(before, after, source_key)
  claim confirmed_as(after, figure)
    == if rests_only_on(before, figure, source_key) { none } else { confirmed_as(before, figure) }

  sources.only_its_own_names_go(before, after, source_key)
}

// The figures that a caption mentions, row by row.
spec fn mentioned(rows: [CaptionRow]) -> [[FigureId]] {
  rows.map(row => row.mentions.map(mention => mention.figure))
}

pub proof fn a_caption_lists_every_figure_once(album: Album, photo: PhotoId, id: FigureId) {
  require album.photos.has(photo)
  claim if Survey.of(album, photo) returns survey and caption(album, survey) returns rows {
    mentioned(rows).flat_map(row => row).count(other => other == id)
      == if album.figures.get(id)?.photo == photo { 1 } else { 0 }
  }

  mentions_follow_rows(album, photo)
  counting_ids(rows_in(album, photo), id)
}

pub proof fn a_caption_goes_left_to_right(album: Album, photo: PhotoId) {
  require album.photos.has(photo)
  claim if Survey.of(album, photo) returns survey and caption(album, survey) returns rows {
    every row in mentioned(rows) {
      every i in 1..row.size {
        album.figures.get(row[i - 1]) is some(left)
          and album.figures.get(row[i]) is some(right)
          and left.frame.middle().x <= right.frame.middle().x
      }
    }
  }

  mentions_follow_rows(album, photo)
  entries_are_figures(album, photo)
}

pub proof fn a_caption_gives_a_name_plainly_just_if_it_is_confirmed(album: Album, photo: PhotoId) {
  require album.photos.has(photo)
  claim if Survey.of(album, photo) returns survey and caption(album, survey) returns rows {
    every row in rows {
      every mention in row.mentions {
        album.figures.get(mention.figure) is some(figure)
          and mention.is_confirmed == (album.confirmed_for(figure.chain) is not none)
          and is_fair_name(album, figure.photo, album.confirmed_for(figure.chain), mention.name)
      }
    }
  }

  entries_are_figures(album, photo)
}

pub proof fn a_caption_is_numbered_from_1_without_a_gap(album: Album, photo: PhotoId) {
  require album.photos.has(photo)
  claim if Survey.of(album, photo) returns survey and caption(album, survey) returns rows {
    every at, mention in rows.flat_map(row => row.mentions) { mention.number == at + 1 }
  }

  if Survey.of(album, photo) returns survey and caption(album, survey) returns rows {
    spec ids = mentioned(rows).flat_map(row => row)
    spec mentions = rows.flat_map(row => row.mentions)
    mentions_in_order(rows)
    prove every row in rows {
      every mention in row.mentions { ids.get(mention.number - 1) == mention.figure }
    }

    // A mention's number leads to its own figure, and that figure is in only one place.
    prove every mention in mentions { ids.get(mention.number - 1) == mention.figure }
    prove every at, mention in mentions { mention.number == at + 1 } by {
      a_caption_lists_every_figure_once(album, photo, mention.figure)
    }
  }
}

proof fn mentions_in_order(rows: [CaptionRow]) {
  claim mentioned(rows).flat_map(row => row)
    == rows.flat_map(row => row.mentions).map(it => it.figure)

  if rows.size > 0 { mentions_in_order(rows[..rows.size - 1]) }
}

proof fn entries_are_figures(album: Album, photo: PhotoId) {
  require album.photos.has(photo)
  claim if Survey.of(album, photo) returns survey {
    every row in survey.rows {
      every entry in row { album.figures.get(entry.boxed.id) == entry.boxed.figure }
    }
  }

  spec sorted = rows_in(album, photo)
  prove every row in sorted {
    every boxed in row { album.figures.get(boxed.id) == boxed.figure }
  }
}

proof fn mentions_follow_rows(album: Album, photo: PhotoId) {
  require album.photos.has(photo)
  claim if Survey.of(album, photo) returns survey and caption(album, survey) returns rows {
    mentioned(rows) == rows_in(album, photo).map(row => row.map(boxed => boxed.id))
  }
}

proof fn counting_ids(rows: [List<Boxed>], id: FigureId) {
  claim rows.map(row => row.map(boxed => boxed.id)).flat_map(row => row).count(other => other == id)
    == rows.flat_map(row => row).count(boxed => boxed.id == id)

  if rows.size > 0 { counting_ids(rows[..rows.size - 1], id) }
}
