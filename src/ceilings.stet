// How high the metal stands in each square tile of cells. A holder covers far more cells than its
// cutter, so it's only compared with those in the tiles that stand high enough to meet it.
import ./grid { Area, Grid, Span }
import ./move { Move }
import ./surface { Surface }
import ./sweep { Sweep }
import ./units { Height }

const side = 16  // The cells along a tile's side.

pub data Tile { column: Int, row: Int }

pub spec fn tile_of(column: Int, row: Int) -> Tile {
  Tile { column: column / side, row: row / side }
}

pub fn Tile.cells(self) -> Area {
  claim every column: Int, row: Int {
    if column >= 0 and row >= 0 { result.has(column, row) == (tile_of(column, row) == self) }
  }

  Area { columns: cells_along(@column), rows: cells_along(@row) }
}

// The columns or rows of cells in one column or row of tiles.
fn cells_along(tile: Int) -> Span { Span { first: tile * side, end: (tile + 1) * side } }

// The columns or rows of the tiles that have some columns or rows of cells.
fn tiles_along(cells: Span) -> Span {
  claim every index: Int {
    if cells.has(index) { result.has(index / side) }
  }

  first = cells.first / side
  Span { first, end: if cells.size() > 0 { cells.end.ceil_div(side) } else { first } }
}

// Metal never grows back, so these hold however much is cut after they're measured.
pub type Ceilings { rows: List<List<Height>> }

spec fn Ceilings.at(self, tile: Tile) -> Int { @rows.get(tile.row)?.get(tile.column) else 0 }

pub spec fn Ceilings.cover(self, metal: Surface) -> Bool {
  every column: Int, row: Int {
    if metal.area.has(column, row) { metal.at(column, row) <= @at(tile_of(column, row)) }
  }
}

pub fn Ceilings.new(metal: Surface) -> Ceilings {
  require metal.area.columns.first == 0 and metal.area.rows.first == 0

  claim result.cover(metal)

  (width, length) = (metal.area.columns.end, metal.area.rows.end)
  var rows = List<List<Height>>()
  for band in 0..length.ceil_div(side) {
    highest = highest_in_each_column(metal.rows[band * side..min((band + 1) * side, length)], width)
    rows.push(List.filled_by(width.ceil_div(side), tile => {
      highest[tile * side..min((tile + 1) * side, width)].max() else panic("a tile has a cell")
    }))
  }

  Ceilings { rows }
}

fn highest_in_each_column(rows: [List<Height>], width: Size) -> List<Height> {
  require every row in rows { row.size == width }

  claim result.size == width and every row in rows {
    every column, height in row { height <= result[column] }
  }

  var highest = List.filled(width, Height(0))
  for row in rows {
    for column, height in row { highest[column] = max(highest[column], height) }
  }

  highest
}

// Says that a holder passes near a cell, and may get lower than the ceiling of its tile.
pub spec fn Ceilings.is_in_reach(self, holder: Sweep, column: Int, row: Int) -> Bool {
  opaque

  tile = tile_of(column, row)
  holder.can_be_bounded()
    and holder.is_near(column, row)
    and holder.lowest < @at(tile)
    and holder.lowest_over(tile.cells()) is some(lowest)
    and lowest < @at(tile)
}

// The tiles in which a holder might hit metal.
pub fn Ceilings.in_reach(self, holder: Sweep) -> List<Tile> {
  require holder.can_be_bounded()

  claim every x: Int, y: Int {
    if @is_in_reach(holder, x, y) { result.has(tile_of(x, y)) }
  }

  var tiles = List<Tile>()
  rows = tiles_along(holder.area.rows)
  for row in rows.first..rows.end {
    invariant every x: Int, y: Int {
      if y / side < row and @is_in_reach(holder, x, y) { tiles.has(tile_of(x, y)) }
    }

    columns = tiles_along(holder.columns_in_any(cells_along(row)))
    ceilings = @rows[row][..columns.end]
    var column = columns.first
    while column < columns.end {
      invariant every x: Int, y: Int {
        is_done = y / side < row or (y / side == row and x / side < column)
        if is_done and @is_in_reach(holder, x, y) { tiles.has(tile_of(x, y)) }
      }

      // Most tiles are too low, and a loop of their own skips them faster.
      column += ceilings[column..].find_where(ceiling => ceiling > holder.lowest) else break
      tile = Tile { column, row }
      if holder.lowest_over(tile.cells()) is some(lowest) and lowest < ceilings[column] {
        tiles.push(tile)
      }

      column += 1
    }
  }

  tiles
}

// Roughly how many cells and tiles it takes to check a move's holder. It stops counting at `limit`.
pub fn Ceilings.holder_work(self, grid: Grid, move: Move, limit: Int) -> Int {
  if min(move.from.z, move.to.z) + move.tool.length >= grid.top { return 0 }

  // A thin holder covers only part of each tile.
  most = move.work(grid, move.tool.holder_diameter)
  if most <= side * side * move.stroke_count() { return most }
  var work = 0
  for index in 0..move.stroke_count() {
    if work > min(most, limit) { break }
    holder = move.holder_sweep(grid, index)
    work += tiles_along(holder.area.columns).size() * tiles_along(holder.area.rows).size()
    work += side * side * @in_reach(holder).size
  }

  min(work, most)
}
