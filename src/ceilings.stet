// How high the metal stands in each square tile of cells. A holder covers far more cells than its
// cutter, so it's only compared with those in the tiles that stand high enough to meet it.
import ./grid { Area, Grid, Span }
import ./move { Move }
import ./surface { Surface }
import ./sweep { Sweep }
import ./units { Height, max_length }

const side = 16  // The cells along a tile's side.

pub data Tile { column: Int, row: Int }

pub spec fn tile_of(column: Int, row: Int) -> Tile {
  Tile { column: column / side, row: row / side }
}

pub fn Tile.cells(self) -> Area {
  claim every column: Int, row: Int {
    if column >= 0 and row >= 0 { result.has(column, row) == (tile_of(column, row) == self) }
  }

  Area {
    columns: Span { first: @column * side, end: (@column + 1) * side },
    rows: Span { first: @row * side, end: (@row + 1) * side },
  }
}

// The grid whose cells are another's tiles. No block is longer than max_length, so where that's the
// limit, one tile still covers it.
fn tiles_of(grid: Grid) -> Grid {
  Grid {
    columns: grid.columns.ceil_div(side),
    rows: grid.rows.ceil_div(side),
    cell: min(side * grid.cell, max_length),
    top: grid.top,
  }
}

// The sweep of a holder that's wider by more than half a tile's diagonal. So over a tile's center,
// it gets as low as the real one does over any of that tile's cells.
pub fn holder_over_tiles(grid: Grid, move: Move, index: Int) -> Sweep {
  tiles = tiles_of(grid)
  Sweep(tiles, move.stroke(index), move.tool.holder(-0.71 * F64(tiles.cell)))
}

// Metal never grows back, so these hold however much is cut after they're measured.
pub type Ceilings { rows: List<List<Height>> }

spec fn Ceilings.at(self, tile: Tile) -> Int { @rows.get(tile.row)?.get(tile.column) else 0 }

pub spec fn Ceilings.cover(self, metal: Surface) -> Bool {
  every column: Int, row: Int {
    if metal.area.has(column, row) { metal.at(column, row) <= @at(tile_of(column, row)) }
  }
}

pub fn Ceilings.new(metal: Surface) -> Ceilings {
  require metal.area.columns.first == 0 and metal.area.rows.first == 0

  claim result.cover(metal)

  (width, length) = (metal.area.columns.end, metal.area.rows.end)
  var rows = List<List<Height>>()
  for band in 0..length.ceil_div(side) {
    highest = highest_in_each_column(metal.rows[band * side..min((band + 1) * side, length)], width)
    rows.push(List.filled_by(width.ceil_div(side), tile => {
      highest[tile * side..min((tile + 1) * side, width)].max() else panic("a tile has a cell")
    }))
  }

  Ceilings { rows }
}

fn highest_in_each_column(rows: [List<Height>], width: Size) -> List<Height> {
  require every row in rows { row.size == width }

  claim result.size == width and every row in rows {
    every column, height in row { height <= result[column] }
  }

  var highest = List.filled(width, Height(0))
  for row in rows {
    for column, height in row { highest[column] = max(highest[column], height) }
  }

  highest
}

pub spec fn Ceilings.is_in_reach(self, holder: Sweep, tile: Tile) -> Bool {
  holder.cut_at(tile.column, tile.row) is some(floor) and floor < @at(tile)
}

// The tiles in which the holder might hit metal. `holder` is what holder_over_tiles returned.
pub fn Ceilings.in_reach(self, holder: Sweep) -> List<Tile> {
  claim every tile: Tile { result.has(tile) == @is_in_reach(holder, tile) }

  var tiles = List<Tile>()
  for row in holder.area.rows.first..holder.area.rows.end {
    (columns, ceilings) = (holder.columns_in(row), @rows[row])
    for column in columns.first..columns.end {
      invariant every tile: Tile {
        is_done = tile.row < row or (tile.row == row and tile.column < column)
        tiles.has(tile) == (is_done and @is_in_reach(holder, tile))
      }

      if ceilings[column] > holder.lowest
          and holder.floor(column, row) is some(floor)
          and floor < ceilings[column] {
        tiles.push(Tile { column, row })
      }
    }
  }

  tiles
}

// Roughly how many cells and tiles it takes to check a move's holder. It stops counting at `limit`.
pub fn Ceilings.holder_work(self, grid: Grid, move: Move, limit: Int) -> Int {
  if min(move.from.z, move.to.z) + move.tool.length >= grid.top { return 0 }

  // A thin holder covers only part of each tile.
  most = move.work(grid, move.tool.holder_diameter)
  if most <= side * side * move.stroke_count() { return most }
  var work = 0
  for index in 0..move.stroke_count() {
    if work > min(most, limit) { break }
    holder = holder_over_tiles(grid, move, index)
    work += holder.area.columns.size() * holder.area.rows.size()
    work += side * side * @in_reach(holder).size
  }

  min(work, most)
}
