// What a press and a drag on the picture do to its boxes.
import ./frames { Frame, Point }
import ./records { FigureId }
import ./rows { Boxed }
import ./scenes { Scene }

// A press that moves no further than this is a click, which allows for an unsteady hand.
const slack = 8

// How near to a box's corner a press has to be to take hold of it.
const grip = 16

type Grasp = nothing | box(Boxed) | corner(Boxed)

pub type Stroke { grasp: Grasp, from: Point, to: Point, has_moved: Bool = false }

pub type Outcome = add(Frame) | reshape(FigureId, Frame) | choose(FigureId) | too_small

// Only the chosen box has a corner to hold. Where boxes overlap, the smallest is picked up.
pub fn Stroke.begin(point: Point, boxes: [Boxed], chosen: FigureId?) -> Stroke {
  under = boxes.filter(boxed => boxed.figure.frame.contains(point))
  grasp = if boxes.first_where(it => it.id == chosen and is_at_corner(it.figure.frame, point))
      is some(boxed) {
    Grasp.corner(boxed)
  } else if under.min_by(it => it.figure.frame.width() * it.figure.frame.height()) is some(boxed) {
    :box(boxed)
  } else {
    :nothing
  }

  Stroke { grasp, from: point, to: point }
}

fn is_at_corner(frame: Frame, point: Point) -> Bool {
  (point.x - frame.right).abs() <= grip and (point.y - frame.bottom).abs() <= grip
}

pub fn Stroke.follow(edit self, point: Point) {
  @to = point
  if max((point.x - @from.x).abs(), (point.y - @from.y).abs()) > slack { @has_moved = true }
}

// What letting go now would do. A click on a bare face gives it a box of the usual size.
pub fn Stroke.outcome(self, scene: Scene) -> Outcome {
  (dx, dy) = (@to.x - @from.x, @to.y - @from.y)
  match @grasp {
    :nothing if not @has_moved => :add(scene.head_box(@from))
    :nothing => :add(Frame.between(@from, @to) else return :too_small)
    :box(boxed) | :corner(boxed) if not @has_moved => :choose(boxed.id)
    :box(boxed) => :reshape(boxed.id, boxed.figure.frame.moved(dx, dy))
    :corner(boxed) => :reshape(boxed.id, boxed.figure.frame.stretched(dx, dy))
  }
}
