const head = Frame { left: 100, top: 200, right: 160, bottom: 280 }

test "a box can be drawn from any corner, and stops at the picture's edge" {
  expect Frame.between(Point { x: 160, y: 200 }, Point { x: 100, y: 280 }) == head
  expect Frame.between(Point { x: 1100, y: 50 }, Point { x: 1500, y: -90 })
    == Frame { left: 1100, top: 0, right: 1200, bottom: 50 }
}

test "a sliver isn't a box" {
  expect Frame.between(Point { x: 100, y: 200 }, Point { x: 123, y: 280 }) is none
  expect Frame.between(Point { x: 1190, y: 200 }, Point { x: 1400, y: 280 }) is none
}

test "a box that's pushed against an edge keeps its size" {
  expect head.moved(-500, 5) == Frame { left: 0, top: 205, right: 60, bottom: 285 }
  expect head.centered_on(Point { x: 600, y: 800 })
    == Frame { left: 570, top: 720, right: 630, bottom: 800 }
}

test "a box can't be stretched inside out, or off the picture" {
  expect head.stretched(-500, 5000) == Frame { left: 100, top: 200, right: 124, bottom: 800 }
}
