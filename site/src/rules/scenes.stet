// The drawing that stands in for a photograph: its setting, and the people who stand on its steps.
import random
import ./frames { Frame, Point, picture_width }

pub table Setting | label: Str {
  school          | "Outside the school"
  church          | "At the church door"
  field           | "In the harvest field"
}

pub type Role = boy | girl | man | woman | groom | bride

pub fn Role.is_child(self) -> Bool { self is :boy | :girl }

// The same `face` gives the same features at any age, so a person can be known in two pictures.
pub data Sitter { role: Role, face: u32 }

pub const most_rows = 4
pub const most_in_a_row = 12

pub type RowSize = Int where 1 <= it <= most_in_a_row

// The back row comes first.
pub data Scene { setting: Setting, rows: List<List<Sitter>> }
  where 1 <= rows.size <= most_rows and rows.all(row => 1 <= row.size <= most_in_a_row)

// Where a sitter's face is in the picture, and how large they're drawn.
pub data Pose { sitter: Sitter, x: F64, y: F64, scale: F64 }

const ground = 770.0
const row_rise = 138.0
const elbow_room = 132.0

// These are from the middle of the face to the soles, before scaling.
const adult_height = 330.0
const child_height = 288.0

// Makes up a group with rows of these sizes. The same seed gives the same people.
pub fn Scene.invent(setting: Setting, sizes: [RowSize], seed: u32) -> Scene {
  require 1 <= sizes.size <= most_rows

  rows = List.filled_by(sizes.size, row => {
    var dice = random.stream(seed, sizes.size - row)
    List.filled_by(sizes[row], place => Sitter {
      role: pick_role(setting, sizes, row, place, is_female: dice.chance(0.5)),
      face: u32(dice.below(1_000_000)),
    })
  })

  Scene { setting, rows }
}

fn pick_role(
  setting: Setting,
  sizes: [RowSize],
  row: Int,
  place: Int,
  is_female: Bool = false,
) -> Role {
  if setting == :church and row == sizes.size - 1 {
    if place == sizes[row] / 2 { return :bride }
    if place == sizes[row] / 2 - 1 { return :groom }
  }

  is_pupil = setting == :school and (row, place) != (0, 0)
  if is_pupil {
    return if is_female { :girl } else { :boy }
  }

  if is_female { :woman } else { :man }
}

fn Scene.scale(self) -> F64 {
  widest = @rows.map(row => row.size).max() else 1
  to_fit_height = 660.0 / (adult_height + row_rise * F64(@rows.size - 1))
  to_fit_width = 1080.0 / (elbow_room * F64(widest))
  min(min(to_fit_height, to_fit_width), 1.4)
}

// The height of the step that a row stands on.
pub fn Scene.step_of(self, row: Int) -> F64 {
  ground - row_rise * @scale() * F64(@rows.size - 1 - row)
}

// Those at the back come first, which is the order to draw them in.
pub fn Scene.poses(self) -> List<Pose> {
  scale = @scale()
  var poses = List<Pose>()
  for index, row in @rows {
    gap = min(elbow_room * 1.15 * scale, 1080.0 / F64(row.size))
    for place, sitter in row {
      from_middle = F64(place) - F64(row.size - 1) / 2.0
      size = scale * (0.97 + F64(sitter.face % 7) / 100.0)
      height = if sitter.role.is_child() { child_height } else { adult_height }
      x = F64(picture_width) / 2.0 + gap * from_middle + F64(sitter.face % 11) - 5.0
      poses.push(Pose { sitter, x, y: @step_of(index) - height * size, scale: size })
    }
  }

  poses
}

// The width of the usual box round a head. The heads of one row differ in height by less than
// this, and those of two rows by more.
pub fn Scene.head_width(self) -> Int { (88.0 * @scale()).to_int_clamped(40, 200) }

// A box that suits the heads in this scene, with its middle at a point.
pub fn Scene.head_box(self, middle: Point) -> Frame {
  width = @head_width()
  Frame { left: 0, top: 0, right: width, bottom: width * 6 / 5 }.centered_on(middle)
}

pub fn Pose.face_point(self) -> Point {
  Point { x: @x.to_int_clamped(0, 2000), y: @y.to_int_clamped(0, 2000) }
}

// Whether any of the sitter may show within a box.
pub fn Pose.reaches(self, frame: Frame) -> Bool {
  reach = 80.0 * @scale
  F64(frame.left) - reach < @x < F64(frame.right) + reach
    and F64(frame.top) - 350.0 * @scale < @y < F64(frame.bottom) + reach
}
