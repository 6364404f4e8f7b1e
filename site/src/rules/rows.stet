// Sorts a picture's figures into rows, from the back to the front, and each from left to right.
import ./records { Figure, FigureId }

pub data Boxed { key id: FigureId, figure: Figure }

pub fn Boxed.x(self) -> Int { @figure.frame.middle().x }

// The top of a box is the top of a head, whether the box holds a face or a whole body.
pub fn Boxed.level(self) -> Int { @figure.level else @figure.frame.top }

pub spec fn runs_left_to_right(row: [Boxed]) -> Bool {
  every i in 1..row.size {
    row[i - 1].figure.frame.middle().x <= row[i].figure.frame.middle().x
  }
}

// So two figures at the same level are always in the same row.
pub spec fn runs_back_to_front(rows: [List<Boxed>]) -> Bool {
  every front in 0..rows.size {
    every back in 0..front { is_behind(rows[back], rows[front]) }
  }
}

spec fn is_behind(back: [Boxed], front: [Boxed]) -> Bool {
  every one in back {
    every other in front { one.level() < other.level() }
  }
}

// `reach` is how far below a row's average a head can be, and still be in that row. It doesn't come
// from the boxes, since how wide they're drawn says nothing about how far apart the rows are.
pub fn into_rows(figures: [Boxed], reach: Int) -> List<List<Boxed>> {
  claim is_permutation(result.flat_map(row => row), figures)
  claim every row in result { row.size > 0 and runs_left_to_right(row) }
  claim runs_back_to_front(result)

  lines = dividers(figures, reach)
  from_the_top = figures.sorted_by(boxed => boxed.level())
  var rows = List<List<Boxed>>(), row = List<Boxed>()
  for at, boxed in from_the_top {
    invariant is_permutation(rows.flat_map(it => it) + row, from_the_top[..at])
    invariant if at == 0 {
      rows.is_empty() and row.is_empty()
    } else {
      row.last() == from_the_top[at - 1]
    }

    invariant every seen in row { seen.level() <= from_the_top[at - 1].level() }
    invariant runs_back_to_front(rows) and every done in rows { is_behind(done, row) }

    if row.last() is some(last) and lines.any(line => last.level() < line <= boxed.level()) {
      rows.push(left_to_right(row.take()))
    }

    row.push(boxed)
  }

  if not row.is_empty() { rows.push(left_to_right(row)) }
  rows
}

fn left_to_right(row: [Boxed]) -> List<Boxed> {
  claim is_permutation(result, row) and runs_left_to_right(result)

  row.sorted_by(boxed => boxed.x())
}

// The levels that divide the rows, each halfway across a gap. They go by the boxes alone, so
// choosing a row for one figure can't move another.
fn dividers(figures: [Boxed], reach: Int) -> List<Int> {
  var found = List<Int>(), row = List<Int>()
  for top in figures.map(boxed => boxed.figure.frame.top).sorted() {
    // Comparing with the row's average, and not its lowest head, stops one short figure from
    // running two rows together.
    if row.last() is some(lowest) and row.sum(other => top - other) > reach * row.size {
      found.push((lowest + top + 1) / 2)
      row.clear()
    }

    row.push(top)
  }

  found
}

// What a caption calls a row, counting from the back. A lone row needs no name.
pub fn row_name(index: Int, count: Int) -> Text? {
  if count == 1 { return none }
  if index == 0 { return "Back row" }
  if index == count - 1 { return "Front row" }
  if count == 3 { "Middle row" } else { "{ordinal(count - index)} row" }
}

pub fn ordinal(n: Int) -> Text {
  if n % 100 is 11..=13 { return "{n}th" }
  match n % 10 {
    1 => "{n}st"
    2 => "{n}nd"
    3 => "{n}rd"
    else => "{n}th"
  }
}
