import random
import ./album { Album }
import ./frames { least_side }
import ./records { FigureId, Photo }
import ./survey { Survey }
import ./years { Period }

// Boxes a scene's figures in a shuffled order, and expects to get its rows back.
fn expect_rows_back(scene: Scene, frames: [Frame], seed: u32) {
  var album = Album(), order = List.filled_by(frames.size, at => at), dice = random.new(seed)
  photo =
    album.add_photo(Photo { title: "School", taken: Period { first: 1912, last: 1912 }, scene })
  dice.shuffle(edit order)
  var ids = List.filled(frames.size, FigureId(0))
  for at in order { ids[at] = album.add_figure(photo, frames[at]) }
  survey = Survey.of(album, photo)
  expect survey.rows.map(row => row.size) == scene.rows.map(row => row.size)
  expect survey.entries().map(entry => entry.boxed.id) == ids
}

fn sizes_of(first: RowSize, others: [RowSize]) -> List<RowSize> {
  [first] + others[..min(others.size, most_rows - 1)]
}

// A box that's drawn by hand round a sitter, with its top `off` below the top of the usual box.
fn drawn_box(scene: Scene, pose: Pose, width: Int, height: Int, off: Int) -> Frame {
  face = pose.face_point()
  top = scene.head_box(face).top + off
  half = min(width / 2, min(face.x, picture_width - face.x))
  Frame.between(Point { x: face.x - half, y: top }, Point { x: face.x + half, y: top + height })
    else panic("the box is too small")
}

test "boxing each head of an invented scene gives back its rows" (
  setting: Setting,
  first: RowSize,
  others: List<RowSize>,
  seed: u32,
) {
  scene = Scene.invent(setting, sizes_of(first, others), seed)
  expect_rows_back(scene, scene.poses().map(pose => scene.head_box(pose.face_point())), seed)
}

test "boxes of any size give back the rows, if each top is within a seventh of a head's width" (
  setting: Setting,
  first: RowSize,
  others: List<RowSize>,
  seed: u32,
  widest: u8,
) {
  scene = Scene.invent(setting, sizes_of(first, others), seed)
  most_off = scene.head_width() / 7
  var dice = random.new(seed), frames = List<Frame>()
  for pose in scene.poses() {
    (width, height) = (least_side + dice.below(Int(widest) + 1), 60 + dice.below(400))
    frames.push(drawn_box(scene, pose, width, height, (dice.below(3) - 1) * most_off))
  }

  expect_rows_back(scene, frames, seed)
}

test "boxes 140 wide, with tops up to 15 off, keep a school's rows of 7, 6 and 5 apart" {
  for seed in 0..200 {
    scene = Scene.invent(:school, [7, 6, 5], u32(seed))
    var dice = random.new(seed), frames = List<Frame>()
    for pose in scene.poses() {
      frames.push(drawn_box(scene, pose, 140, 160, dice.below(31) - 15))
    }

    expect_rows_back(scene, frames, u32(seed))
  }
}

test "a wedding has its couple in the middle of the front row" {
  front = Scene.invent(:church, [5, 4], 7).rows[1]
  expect (front[1].role, front[2].role) == (Role.groom, Role.bride)
}
