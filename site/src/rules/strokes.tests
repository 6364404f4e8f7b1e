import ./records { Chain, Figure, PhotoId }

fn boxed(id: Int, frame: Frame) -> Boxed {
  Boxed { id: FigureId(id), figure: Figure { photo: PhotoId(0), frame, chain: Chain(id) } }
}

const mother = Frame { left: 100, top: 100, right: 300, bottom: 600 }
const baby = Frame { left: 150, top: 300, right: 220, bottom: 380 }

test "a small box inside a large one can still be picked" {
  stroke = Stroke.begin(Point { x: 180, y: 340 }, [boxed(1, mother), boxed(2, baby)], none)
  expect stroke.outcome(Scene.invent(:church, [2], 0)) == :choose(FigureId(2))
}

test "a drag that comes back to its start isn't taken for a click" {
  var stroke = Stroke.begin(Point { x: 500, y: 500 }, [], none)
  stroke.follow(Point { x: 600, y: 600 })
  stroke.follow(Point { x: 501, y: 501 })
  expect stroke.outcome(Scene.invent(:church, [2], 0)) == :too_small
}
