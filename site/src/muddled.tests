// Reads the page back, for albums that are far more muddled than the sample.
import random
import test_tabs { BrowserTab, css, open_tab }
import ./rules/album { Album }
import ./rules/fixtures { add_figure, add_person, suggest }
import ./rules/records { FigureId, PersonId, SuggestionId, Sureness }
import ./rules/sample { sample_album }
import ./rules/survey { Survey }
import ./rules/wording { name_of }
import ./steps { caption_rows, open_with, saved_album }

with test_tabs

// The sample, after some 100 changes at random. It has a namesake, and boxes in odd places.
fn muddled_album(seed: Int) -> Album {
  var album = sample_album(), dice = random.new(seed)
  _ = add_person(edit album, "Tom Hale", born: 1870)
  for turn in 0..100 {
    (figures, people) = (album.figures.keys(), album.people.keys())
    (figure, other) = (figures[dice.below(figures.size)], figures[dice.below(figures.size)])
    person = people[dice.below(people.size)]
    sureness = Sureness.all[dice.below(3)]
    said = suggest(edit album, figure, person, source: "Villager {turn}", sureness: sureness)
    (photo, left, top) = (album.figures[figure].photo, dice.below(1100), dice.below(700))

    // A change that's refused changes nothing, and the rest go on.
    match dice.below(8) {
      0 | 1 => album.confirm(said) catch _ {}
      2 | 3 => album.reject(said, "Not at turn {turn}")
      4 => album.link(figure, other) catch _ {}
      5 => _ = add_figure(edit album, photo, left: left, top: top)
      else => {}
    }
  }

  album
}

fn copied(tab: BrowserTab, button: Str) -> Text {
  tab.click(button)
  tab.copied() else panic("nothing was copied")
}

// A picture's sheet, as someone would type it out from the screen.
fn typed_out(tab: BrowserTab, place: Int) -> Text {
  sheet = ".sheet:nth-of-type({place})"
  var lines = ["{tab.texts(css("{sheet} h3"))[0]}."].list()
  lines.extend(tab.texts(css("{sheet} .caption p")))
  lines.push("\nQuestions")
  for at, question in tab.texts(css("{sheet} .questions strong")) {
    lines.push("{at + 1}. {question}")
    notes = tab.texts(css("{sheet} .questions li:nth-child({at + 1}) small"))
    lines.extend(notes.map(note => "   {note}"))
  }

  lines.push("\nAlready rejected")
  lines.extend(tab.texts(css("{sheet} .rejected li")))
  lines.join("\n")
}

test "the copied meeting sheet says just what the one on screen does" {
  set_time_limit(120s)
  tab = open_with(muddled_album(each(1..=3)))
  tab.click("Meeting sheet")
  expect tab.count(css(".sheet")) == 3
  expect copied(tab, "Copy as text") == [1, 2, 3].map(it => typed_out(tab, it)).join("\n\n\n")
}

test "the copied caption, the one on screen and the boxes agree on each number and name" {
  set_time_limit(120s)
  album = muddled_album(each(1..=3))
  tab = open_with(album)
  for id, photo in album.photos {
    figures = album.figures.filter_map((key, figure) => if figure.photo == id { key } else { none })
    if figures.is_empty() { continue }
    tab.click("Open {photo.title}")
    expect copied(tab, "Copy caption").cut('\n').1 == caption_rows(tab).join("\n")

    mentions = tab.texts(css(".caption span"))
    expect mentions.size == figures.size
    for figure in figures {
      box = css("#box-{Int(figure)}")
      number = tab.texts(box)[0].to_int() else panic("a box has no number")
      name =
        tab.attribute(box, "aria-label")?.strip_prefix("No. {number}, ").map(it => "{it}") else ""
      expect mentions[number - 1] == "({number}) {name}"
    }
  }
}

fn open_figure(tab: BrowserTab, album: Album, figure: FigureId) {
  tab.click("Open {album.photos[album.figures[figure].photo].title}")

  // The boxes overlap, so a click might land on another.
  tab.press_in(css("#box-{Int(figure)}"), "enter")
}

const in_spite = "Confirmed in spite of this."

test "every rejection is shown with its source and reason, by its figure and on the sheet" {
  set_time_limit(120s)
  album = muddled_album(each(1..=2))
  tab = open_with(album)
  tab.click("Meeting sheet")
  on_sheet = tab.texts(css(".rejected li"))
  tab.click("Pictures")
  for _, said in album.suggestions {
    :rejected(reason) = said.verdict else continue
    (name, source) = (name_of(album, said.person), said.testimony.source)
    is_overruled = album.confirmed_for(album.chain_of(said)) == said.person
    (in_panel, in_line) = if is_overruled { (" {in_spite}", " — {in_spite}") } else { ("", "") }
    open_figure(tab, album, said.figure)
    expect tab.texts(css(".rejections li")).any(line => {
      line.starts_with("{name}, from {source} (") and line.ends_with("Reason: {reason}{in_panel}")
    })

    number = tab.texts(css(".who .tag"))[0]
    expect on_sheet.has("No. {number} as {name}, from {source}. Reason: {reason}{in_line}")
  }
}

fn would_confirm(take album: Album, id: SuggestionId) -> Bool {
  album.confirm(id) catch _ { return false }
  true
}

test "Confirm is disabled just when the album would refuse, and otherwise confirms the name" {
  set_time_limit(240s)
  album = muddled_album(1)
  tab = open_with(album)
  var outcomes = Set<Bool>()
  for id, said in album.suggestions {
    if not said.is_open() or album.confirmed_for(album.chain_of(said)) == said.person { continue }
    (name, is_allowed) = (name_of(album, said.person), would_confirm(album, id))
    outcomes.add(is_allowed)
    open_figure(tab, album, said.figure)
    expect tab.is_disabled("Confirm {name}") == not is_allowed
    if is_allowed {
      tab.click("Confirm {name}")
      was_rejected = album.suggestions.any((_, it) => {
        it.is_rejected() and it.person == said.person and album.chain_of(it) == album.chain_of(said)
      })

      if was_rejected { tab.click("Yes, confirm") }
      expect tab.texts(css(".who h3"))[0].cut(' ').1 == name
      tab.click("Undo")
    }
  }

  expect outcomes.size == 2
}

// Such as "No. 3 in “The Pryce wedding”".
fn placed(album: Album, figure: FigureId) -> Text {
  photo = album.figures[figure].photo
  "No. {Survey.of(album, photo).number_of(figure)} in “{album.photos[photo].title}”"
}

// Each name that's on offer for a linked figure.
fn linked_names(album: Album) -> List<(FigureId, PersonId)> {
  var found = List<(FigureId, PersonId)>()
  for id, figure in album.figures {
    if album.figures.count((_, other) => other.chain == figure.chain) == 1 { continue }
    for _, said in album.suggestions {
      if not said.is_rejected() and album.chain_of(said) == figure.chain {
        found.push_unique((id, said.person))
      }
    }
  }

  found
}

test "the Reject form lists just what it goes on to reject in other pictures" {
  set_time_limit(300s)
  album = muddled_album(1)
  tab = open_with(album)

  // A name may be the figure's own, its links' or both, and two of each kind are tried.
  var tried = List<(Bool, Bool)>()
  for (figure, person) in linked_names(album) {
    offers = album.suggestions.values().filter(said => {
      not said.is_rejected()
        and said.person == person
        and album.chain_of(said) == album.figures[figure].chain
    })

    kind = (offers.any(it => it.figure == figure), offers.any(it => it.figure != figure))
    if tried.count(it => it == kind) == 2 { continue }
    tried.push(kind)
    name = name_of(album, person)
    open_figure(tab, album, figure)
    tab.click("Reject {name}")
    listed = tab.texts(css(".elsewhere li"))
    has_choice = tab.is_visible("Unlink and reject only here")
    tab.type("Why isn't it {name}?", "Too tall")
    tab.press("enter")

    spoiled = saved_album(tab).suggestions
      .values()
      .filter(said => said.verdict == :rejected("Too tall") and said.figure != figure)
    expect listed == spoiled.map(it => "{placed(album, it.figure)}, from {it.testimony.source}")
    expect has_choice == (kind == (true, true))
    tab.click("Undo")
  }

  expect tried.size == 6
}
