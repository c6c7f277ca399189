// The heights of the metal in a rectangle of cells.
import ./grid { Area }
import ./sweep { Sweep }
import ./units { Height }

pub type Surface { pub readonly area: Area, pub readonly rows: List<List<Height>> }
  claim @rows.size == @area.rows.size()
  claim every row in @rows { row.size == @area.columns.size() }

pub fn Surface.level(area: Area, height: Height) -> Surface {
  claim result.area == area
  claim every row in result.rows {
    every cell in row { cell == height }
  }

  Surface { area, rows: List.filled(area.rows.size(), List.filled(area.columns.size(), height)) }
}

pub fn Surface.at(self, column: Int, row: Int) -> Height {
  require @area.has(column, row)

  @rows[row - @area.rows.first][column - @area.columns.first]
}

pub fn Surface.crop(self, area: Area) -> Surface {
  require @area.contains(area)

  claim result.area == area
  claim every column: Int, row: Int {
    if area.has(column, row) { result.at(column, row) == @at(column, row) }
  }

  (left, front) = (area.columns.first - @area.columns.first, area.rows.first - @area.rows.first)
  rows =
    @rows[front..front + area.rows.size()].map(row => copy row[left..left + area.columns.size()])
  Surface { area, rows }
}

// The metal that's left, in grid units.
pub spec fn Surface.volume(self) -> Int { @rows.sum(row => row.sum()) }

pub fn Surface.measure(self) -> Int {
  claim result == @volume()

  @rows.sum(row => row.sum(height => Int(height)))
}

// This gives the lemma below a term by which to name each cell.
pub spec fn agree_at(a: Surface, b: Surface, column: Int, row: Int) -> Bool {
  opaque

  if a.area.has(column, row) and b.area.has(column, row) { a.at(column, row) == b.at(column, row) }
}

pub proof fn same_heights_same_volume(a: Surface, b: Surface) {
  require a.area == b.area, every column: Int, row: Int { agree_at(a, b, column, row) }

  claim a.volume() == b.volume()

  prove every j in 0..a.rows.size { a.rows[j] == b.rows[j] } by {
    prove every i in 0..a.rows[j].size { a.rows[j][i] == b.rows[j][i] } by {
      prove agree_at(a, b, a.area.columns.first + i, a.area.rows.first + j)
    }
  }
}

// What's left of a cell once a tool has been down to `floor` over it.
pub spec fn lowered(height: Int, floor: Height?) -> Int { min(height, floor else height) }

// Cuts away what the sweep passes through, and returns its volume.
pub fn Surface.cut(edit self, sweep: Sweep) -> Int {
  claim @area == old @area
  claim result >= 0 and result == old @volume() - @volume()
  claim every column: Int, row: Int {
    if @area.has(column, row) {
      @at(column, row) == lowered((old self).at(column, row), sweep.cut_at(column, row))
    }
  }

  if @area.columns.overlap(sweep.area.columns).size() == 0 { return 0 }
  rows = @area.rows.overlap(sweep.area.rows)
  var removed = 0
  for row in rows.first..rows.end {
    removed += cut_row(edit @rows[row - @area.rows.first], @area.columns, row, sweep)
  }

  removed
}

fn cut_row(edit heights: [Height], columns: grid.Span, row: Int, sweep: Sweep) -> Int {
  require heights.size == columns.size(), sweep.area.rows.has(row)

  claim result >= 0 and result == (old heights).sum() - heights.sum()
  claim every i in 0..heights.size {
    heights[i] == lowered((old heights)[i], sweep.cut_at(columns.first + i, row))
  }

  reach = columns.overlap(sweep.columns_in(row))
  var removed = 0
  for column in reach.first..reach.end {
    edit height = heights[column - columns.first]
    if height > sweep.lowest and sweep.floor(column, row) is some(floor) and floor < height {
      removed += height - floor
      height = floor
    }
  }

  removed
}
