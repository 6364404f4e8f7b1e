import ./records { Chain, Figure, FigureId, PhotoId }
import ./rows { Boxed, into_rows }

test "boxing each head of an invented scene gives back its rows" (
  setting: Setting,
  first: RowSize,
  others: List<RowSize>,
  seed: u32,
) {
  sizes = [first] + others[..min(others.size, most_rows - 1)]
  scene = Scene.invent(setting, sizes, seed)
  poses = scene.poses()
  figures = List.filled_by(poses.size, i => Boxed {
    id: FigureId(i),
    figure: Figure {
      photo: PhotoId(0),
      frame: scene.head_box(poses[i].face_point()),
      chain: Chain(i),
    },
  })

  rows = into_rows(figures)
  expect rows.map(row => row.size) == sizes.map(size => Int(size))
  expect rows.flat_map(row => row) == figures
}

test "a wedding has its couple in the middle of the front row" {
  front = Scene.invent(:church, [5, 4], 7).rows[1]
  expect (front[1].role, front[2].role) == (Role.groom, Role.bride)
}
