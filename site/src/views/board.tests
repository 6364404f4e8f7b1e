// Where each box's number is drawn.
import json
import test_tabs { BoundingBox, BrowserTab, css, open_tab }
import ../rules/album { Album }
import ../rules/frames { Frame }
import ../rules/sample { sample_album }

with test_tabs

fn is_inside(inner: BoundingBox, outer: BoundingBox) -> Bool {
  outer.x <= inner.x
    and inner.x + inner.width <= outer.x + outer.width
    and outer.y <= inner.y
    and inner.y + inner.height <= outer.y + outer.height
}

// Each number in one picture is whole, touches its own box, and isn't under a zoom button.
fn expect_numbers_show(tab: BrowserTab, board: Str, count: Int) {
  picture = tab.bounding_box(css(board))
  (boxes, tags) = (tab.bounding_boxes(css("{board} .box")), tab.bounding_boxes(css("{board} .tag")))
  expect tags.size == count
  for at, tag in tags {
    expect is_inside(tag, picture)
    expect tag.overlaps(boxes[at])
    if tab.is_visible("Zoom in") {
      expect not tag.overlaps(tab.bounding_box(css(".zoomable-buttons")))
    }
  }
}

// The picture has to be open, and the album's latest.
fn expect_numbers_show_everywhere(tab: BrowserTab, count: Int) {
  for (width, height) in [(1400, 950), (390, 800)] {
    tab.resize(width, height)
    tab.click("Pictures")
    expect_numbers_show(tab, ".board", count)
    tab.click("Meeting sheet")
    for is_printing in [true, false] {
      tab.set_printing(is_printing)
      expect_numbers_show(tab, ".sheet:last-of-type .board", count)
    }
  }
}

fn open_infants_with(frames: [Frame]) -> BrowserTab {
  var album = sample_album()
  infants = album.photos.keys().last() else panic("the sample has pictures")
  for frame in frames { _ = album.add_figure(infants, frame) }
  tab = open_tab("/")
  tab.store(:local, "album", json.encode(album))
  tab.click("Open The infants' class")
  tab
}

test "boxes at the bottom edge, near it and in each corner all keep their numbers" {
  set_time_limit(120s)
  var frames: List<Frame> = [
    Frame { left: 200, top: 300, right: 360, bottom: 800 },
    Frame { left: 410, top: 300, right: 570, bottom: 790 },
  ]

  for (left, top) in [(0, 0), (1176, 0), (0, 776), (1176, 776)] {
    frames.push(Frame { left, top, right: left + 24, bottom: top + 24 })
  }

  expect_numbers_show_everywhere(open_infants_with(frames), 6)
}
