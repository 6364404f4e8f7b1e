// The box that's drawn round a figure. Every picture has the same size, in units of its own.

pub const picture_width = 1200
pub const picture_height = 800

// A box any smaller than this couldn't be seen or picked up again.
pub const least_side = 24

pub data Point { x: Int, y: Int }

pub data Frame { left: Int, top: Int, right: Int, bottom: Int }
  where 0 <= left <= picture_width and 0 <= top <= picture_height,
    left + least_side <= right <= picture_width and top + least_side <= bottom <= picture_height

pub const whole_picture = Frame { left: 0, top: 0, right: picture_width, bottom: picture_height }

pub fn Frame.width(self) -> Int { @right - @left }
pub fn Frame.height(self) -> Int { @bottom - @top }

// The claims about "left to right" rest on this, and so does the sorting that they judge.
pub fn Frame.middle(self) -> Point {
  claim 0 <= (@right - result.x) - (result.x - @left) <= 1
  claim 0 <= (@bottom - result.y) - (result.y - @top) <= 1

  Point { x: (@left + @right) / 2, y: (@top + @bottom) / 2 }
}

// The box between two opposite corners, cut off at the picture's edges. It's none if it's too
// small.
pub fn Frame.between(from: Point, to: Point) -> Frame? {
  left = min(from.x, to.x).clamp(0, picture_width)
  right = max(from.x, to.x).clamp(0, picture_width)
  top = min(from.y, to.y).clamp(0, picture_height)
  bottom = max(from.y, to.y).clamp(0, picture_height)
  if right - left < least_side or bottom - top < least_side { return none }
  Frame { left, top, right, bottom }
}

// The same box with its middle at a point, or as near to that as the picture's edges allow.
pub fn Frame.centered_on(self, point: Point) -> Frame {
  @moved(point.x - @middle().x, point.y - @middle().y)
}

pub fn Frame.moved(self, dx: Int, dy: Int) -> Frame {
  claim result.width() == @width() and result.height() == @height()

  across = dx.clamp(-@left, picture_width - @right)
  down = dy.clamp(-@top, picture_height - @bottom)
  Frame { left: @left + across, top: @top + down, right: @right + across, bottom: @bottom + down }
}

// Moves the bottom right corner.
pub fn Frame.stretched(self, dx: Int, dy: Int) -> Frame {
  across = dx.clamp(least_side - @width(), picture_width - @right)
  down = dy.clamp(least_side - @height(), picture_height - @bottom)
  Frame { ..self, right: @right + across, bottom: @bottom + down }
}

pub fn Frame.contains(self, point: Point) -> Bool {
  @left <= point.x <= @right and @top <= point.y <= @bottom
}
