// The square cells that a block is divided into. The block's lower front left corner is at 0 0 0.
// Columns run along x and rows along y, and each cell stands for the point at its center.
import ./units { Height, Length }

pub const max_cells_per_side = 8192
pub const max_cells = 1 << 22

pub type CellCount = Int where 1 <= it <= max_cells_per_side

// `top` is the height of the uncut block.
pub data Grid { columns: CellCount, rows: CellCount, cell: Length, top: Height }

pub fn Grid.cell_count(self) -> Int { @columns * @rows }

// A volume is counted in grid units, each of which is one micrometer of one cell's height.
pub fn Grid.uncut_volume(self) -> Int { @cell_count() * Int(@top) }

pub fn Grid.volume_text(self, volume: Int) -> Text {
  units.cubic_mm(i128(volume) * i128(@cell * @cell))
}

// A run of columns or rows, from `first` up to but not including `end`.
pub data Span { first: Boundary, end: Boundary } where first <= end

type Boundary = Int where 0 <= it <= max_cells_per_side

pub fn Span.size(self) -> Int { @end - @first }

pub fn Span.has(self, index: Int) -> Bool { @first <= index < @end }

pub fn Span.contains(self, other: Span) -> Bool { @first <= other.first and other.end <= @end }

pub fn Span.overlap(self, other: Span) -> Span {
  first = max(@first, other.first)
  Span { first, end: max(first, min(@end, other.end)) }
}

pub data Area { columns: Span, rows: Span }

pub fn Area.has(self, column: Int, row: Int) -> Bool { @columns.has(column) and @rows.has(row) }

pub spec fn Area.is_empty(self) -> Bool { @columns.size() == 0 or @rows.size() == 0 }

pub fn Area.contains(self, other: Area) -> Bool {
  @columns.contains(other.columns) and @rows.contains(other.rows)
}

pub fn Grid.area(self) -> Area {
  Area { columns: Span { first: 0, end: @columns }, rows: Span { first: 0, end: @rows } }
}

// The x of a column's center, or the y of a row's.
pub fn Grid.center(self, index: Int) -> F64 { (F64(index) + 0.5) * F64(@cell) }

// The columns whose centers lie from x = `low` to x = `high`.
pub fn Grid.columns_between(self, low: F64, high: F64) -> Span { @between(low, high, @columns) }

pub fn Grid.rows_between(self, low: F64, high: F64) -> Span { @between(low, high, @rows) }

fn Grid.between(self, low: F64, high: F64, count: CellCount) -> Span {
  first = (low / F64(@cell) - 0.5).ceil().to_int_clamped(0, count)
  end = (high / F64(@cell) + 0.5).floor().to_int_clamped(first, count)
  Span { first, end }
}

test "a span holds the cells whose centers are in range, and stops at the block's edge" {
  grid = Grid { columns: 10, rows: 4, cell: 1000, top: 1 }
  expect grid.columns_between(1500.0, 3500.0) == Span { first: 1, end: 4 }
  expect grid.columns_between(1501.0, 3499.0) == Span { first: 2, end: 3 }
  expect grid.rows_between(-9000.0, 9000.0) == Span { first: 0, end: 4 }
  expect grid.rows_between(-9000.0, -1.0).size() == 0
}
