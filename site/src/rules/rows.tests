import ./frames { Frame }
import ./records { Chain, PhotoId }

fn box_at(id: Int, left: Int, top: Int, width: Int = 70, height: Int = 90) -> Boxed {
  frame = Frame { left, top, right: left + width, bottom: top + height }
  Boxed { id: FigureId(id), figure: Figure { photo: PhotoId(0), frame, chain: Chain(id) } }
}

fn ids(figures: [Boxed]) -> List<List<Int>> {
  into_rows(figures, 70).map(row => row.map(boxed => Int(boxed.id)))
}

test "rows run from the back, and each from the left, whatever order they were boxed in" {
  figures = [
    box_at(1, 500, 410), box_at(2, 300, 130), box_at(3, 100, 390),
    box_at(4, 700, 100), box_at(5, 400, 260), box_at(6, 100, 150),
  ]
  expect ids(figures) == [[6, 2, 4], [5], [3, 1]]
  expect ids([]).is_empty()
}

test "a box round a whole body is in the same row as one round a face" {
  figures = [box_at(1, 100, 100, width: 110, height: 500), box_at(2, 300, 105), box_at(3, 200, 240)]
  expect ids(figures) == [[1, 2], [3]]
}

test "one figure halfway between two rows doesn't run them together" {
  figures = [box_at(1, 100, 100), box_at(2, 200, 100), box_at(3, 300, 160), box_at(4, 150, 220)]
  expect ids(figures) == [[1, 2, 3], [4]]
}

test "left to right goes by the middles of the boxes" {
  expect ids([box_at(1, 100, 100, width: 300), box_at(2, 150, 100)]) == [[2, 1]]
}

test "a figure can be given another row's level" {
  var baby = box_at(3, 200, 400)
  baby.figure.level = 100
  expect ids([box_at(1, 100, 100), box_at(2, 300, 100), baby]) == [[1, 3, 2]]
}

test "rows are named as a caption names them" {
  expect row_name(0, 1) is none
  expect [0, 1, 2].filter_map(i => row_name(i, 3)) == ["Back row", "Middle row", "Front row"]
  expect [0, 1, 2, 3].filter_map(i => row_name(i, 4))
    == ["Back row", "3rd row", "2nd row", "Front row"]
  expect [1, 4, 11, 12, 21, 113].map(ordinal) == ["1st", "4th", "11th", "12th", "21st", "113th"]
}
