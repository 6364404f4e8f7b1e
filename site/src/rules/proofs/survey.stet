// Lemmas that relate a picture's rows to the one list of all its figures.
part of survey

proof fn place_among_all(rows: [[FigureId]], index: Int, place: Int) {
  require 0 <= index < rows.size and 0 <= place < rows[index].size
  claim rows.flat_map(row => row).get(rows[..index].sum(row => row.size) + place)
    == rows[index][place]

  if index < rows.size - 1 {
    place_among_all(rows[..rows.size - 1], index, place)
  } else {
    size_of_all(rows[..index])
  }
}

proof fn size_of_all(rows: [[FigureId]]) {
  claim rows.flat_map(row => row).size == rows.sum(row => row.size)

  if rows.size > 0 { size_of_all(rows[..rows.size - 1]) }
}

proof fn in_some_row(rows: [List<Boxed>], id: FigureId) {
  claim rows.flat_map(row => row).count(boxed => boxed.id == id) == 0
    or rows.any(row => row.any(boxed => boxed.id == id))

  if rows.size > 0 { in_some_row(rows[..rows.size - 1], id) }
}
