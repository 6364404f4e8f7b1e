// Where each box's number is drawn.
import test_tabs { BoundingBox, BrowserTab, css, open_tab }
import ../rules/fixtures { add_person, suggest }
import ../rules/frames { Frame, least_side, picture_height, picture_width }
import ../rules/sample { sample_album }
import ../steps { open_with }

with test_tabs

fn is_inside(inner: BoundingBox, outer: BoundingBox) -> Bool {
  outer.x <= inner.x
    and inner.x + inner.width <= outer.x + outer.width
    and outer.y <= inner.y
    and inner.y + inner.height <= outer.y + outer.height
}

// Each number in one picture is whole, touches its own box, and isn't under a zoom button.
fn expect_numbers_show(tab: BrowserTab, board: Str, count: Int) {
  picture = tab.bounding_box(css(board))
  (boxes, tags) = (tab.bounding_boxes(css("{board} .box")), tab.bounding_boxes(css("{board} .tag")))
  expect tags.size == count
  for at, tag in tags {
    expect is_inside(tag, picture)
    expect tag.overlaps(boxes[at])
    if tab.is_visible("Zoom in") {
      expect not tag.overlaps(tab.bounding_box(css(".zoomable-buttons")))
    }
  }
}

// The picture has to be open, and the album's latest.
fn expect_numbers_show_everywhere(tab: BrowserTab, count: Int) {
  for (width, height) in [(1400, 950), (390, 800)] {
    tab.resize(width, height)
    tab.click("Pictures")
    expect_numbers_show(tab, ".board", count)
    tab.click("Meeting sheet")
    for is_printing in [true, false] {
      tab.set_printing(is_printing)
      expect_numbers_show(tab, ".sheet:last-of-type .board", count)
    }
  }
}

// A suggestion puts a sign after a number, which makes it wider.
fn open_infants_with(frames: [Frame], are_named: Bool = false) -> BrowserTab {
  var album = sample_album()
  infants = album.photos.keys().last() else panic("the sample has pictures")
  for at, frame in frames {
    figure = album.add_figure(infants, frame)
    if are_named {
      suggest(edit album, figure, add_person(edit album, "Child {at}"))
    }
  }

  tab = open_with(album)
  tab.click("Open The infants' class")
  tab
}

test "boxes at the bottom edge, near it and in each corner all keep their numbers" {
  set_time_limit(120s)
  var frames: List<Frame> = [
    Frame { left: 200, top: 300, right: 360, bottom: 800 },
    Frame { left: 410, top: 300, right: 570, bottom: 790 },
  ]

  for (left, top) in [(0, 0), (1176, 0), (0, 776), (1176, 776)] {
    frames.push(Frame { left, top, right: left + 24, bottom: top + 24 })
  }

  expect_numbers_show_everywhere(open_infants_with(frames), 6)
}

// Where a side of some length may start: at each edge, at gaps from it, and half way.
fn starts(length: Int, whole: Int) -> List<Int> {
  room = whole - length
  gaps = [0, 5, 15, 30, 50].filter(gap => gap <= room)
  gaps + [room / 2] + gaps.map(gap => room - gap)
}

test "wherever a box is, and whatever its size, its number shows, and the box is where it was drawn" {
  set_time_limit(240s)
  (width, height) = each((least_side, least_side), (95, 114), (least_side, 800), (1200, 790))
  frames = starts(width, picture_width).flat_map(left => {
    starts(height, picture_height).map(top => {
      Frame { left, top, right: left + width, bottom: top + height }
    })
  })

  tab = open_infants_with(frames, are_named: true)
  picture = tab.bounding_box(css(".board"))
  scale = F64(picture_width) / picture.width
  drawn = tab.bounding_boxes(css(".box")).map(box => {
    [box.x - picture.x, box.y - picture.y, box.width, box.height].map(pixels => {
      (pixels * scale).round().to_int() else panic("it's a few hundred")
    })
  })

  expect drawn.sorted() == frames.map(it => [it.left, it.top, width, height].list()).sorted()
  expect_numbers_show_everywhere(tab, frames.size)
}
