// The shape that the finished part should have: a height for each cell, below which nothing may be
// cut. It begins at 0 everywhere, and each region replaces what it covers.
import ./grid { Grid, Span }
import ./units { Coordinate, Height, Length }

// A rectangle seen from above.
pub data Rectangle { left: Coordinate, front: Coordinate, right: Coordinate, back: Coordinate }
  where left < right and front < back

pub type Shape { grid: Grid, heights: List<Height> }

// Such a region would protect nothing, and a cut through it would be called clear.
pub data CoversNoCell {}
pub data OutsideBlock {}

pub fn Shape.new(grid: Grid) -> Shape { Shape { grid, heights: List.filled(grid.cell_count(), 0) } }

pub fn Shape.at(self, column: Int, row: Int) -> Height {
  claim result == @height(column, row)

  @heights[row * @grid.columns + column]
}

// The same for claims, which need a height at any cell.
pub spec fn Shape.height(self, column: Int, row: Int) -> Height {
  opaque

  @heights.get(row * @grid.columns + column) else 0
}

// Says that none of the eight cells around one is more than `step` higher or lower than it. Beyond
// the block's sides, the shape is 0 high.
pub spec fn Shape.is_level_within(self, step: Int, column: Int, row: Int) -> Bool {
  every x in column - 1..=column + 1 {
    every y in row - 1..=row + 1 {
      around = if @grid.area().has(x, y) { @height(x, y) } else { 0 }
      (around - @height(column, row)).abs() <= step
    }
  }
}

// The most that the shape rises or falls from a cell to one of the eight around it.
pub fn Shape.relief(self, column: Int, row: Int) -> Int {
  claim every step: Int { @is_level_within(step, column, row) == (result <= step) }

  middle = Int(@at(column, row))
  var most = 0
  for x in column - 1..=column + 1 {
    for y in row - 1..=row + 1 {
      around = if @grid.area().has(x, y) { @at(x, y) } else { 0 }
      most = max(most, (around - middle).abs())
    }
  }

  most
}

pub fn Shape.set_box(edit self, box: Rectangle, height: Height) {
  columns = @grid.columns_between(F64(box.left), F64(box.right))
  rows = @grid.rows_between(F64(box.front), F64(box.back))
  if columns.size() == 0 or rows.size() == 0 { fail CoversNoCell {} }
  for row in rows.first..rows.end { @fill(row, columns, height) }
}

pub fn Shape.set_disc(edit self, x: Coordinate, y: Coordinate, diameter: Length, height: Height) {
  radius = F64(diameter) / 2.0
  rows = @grid.rows_between(F64(y) - radius, F64(y) + radius)
  var covered = 0
  for row in rows.first..rows.end {
    offset = @grid.center(row) - F64(y)
    half_width = (radius * radius - offset * offset).sqrt()
    columns = @grid.columns_between(F64(x) - half_width, F64(x) + half_width)
    @fill(row, columns, height)
    covered += columns.size()
  }

  if covered == 0 { fail CoversNoCell {} }
}

// Sets the cell that contains a point, and those to its right.
pub fn Shape.set_row(edit self, x: Coordinate, y: Coordinate, heights: [Height]) {
  (column, row) = (x.floor_div(@grid.cell), y.floor_div(@grid.cell))
  area = @grid.area()
  if not (area.has(column, row) and area.has(column + heights.size - 1, row)) {
    fail OutsideBlock {}
  }

  for i, height in heights { @heights[row * @grid.columns + column + i] = height }
}

fn Shape.fill(edit self, row: Int, columns: Span, height: Height) {
  start = row * @grid.columns
  for edit cell in @heights[start + columns.first..start + columns.end] { cell = height }
}

test "later regions replace earlier ones" {
  var shape = Shape(Grid { columns: 5, rows: 3, cell: 10, top: 9 })
  shape.set_box(Rectangle { left: -99, front: 0, right: 40, back: 30 }, 7)
  shape.set_disc(15, 15, 20, 2)
  shape.set_row(30, 29, [4, 5])
  expect shape.heights == [7, 2, 7, 7, 0, 2, 2, 2, 7, 0, 7, 2, 7, 4, 5]
  expect shape.set_row(30, 0, [1, 1, 1]) fails OutsideBlock {}
  expect shape.set_disc(10, 10, 12, 1) fails CoversNoCell {}
}
