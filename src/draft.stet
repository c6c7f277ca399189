// A job that is still arriving, one line at a time.
import ./grid { CellCount, Grid, max_cells, max_cells_per_side }
import ./job { Job }
import ./units { Height, Length }
import ./words { BadLine }

pub unique type Draft { job: Job }

// Begins a job from the words that follow `block`.
pub fn Draft.new(sizes: [Str]) -> Draft {
  [width, length, height, cell_size] = sizes
    else fail BadLine { why: "expected block WIDTH LENGTH HEIGHT CELL" }
  cell = words.length(cell_size)
  grid = Grid {
    columns: cells_along(words.length(width), cell),
    rows: cells_along(words.length(length), cell),
    cell,
    top: Height(words.length(height)),
  }

  if grid.cell_count() > max_cells {
    fail BadLine { why: "a block can have at most {max_cells} cells" }
  }

  Draft { job: Job { grid } }
}

fn cells_along(side: Length, cell: Length) -> CellCount {
  if side % cell != 0 {
    fail BadLine { why: "a side has to be a whole number of cells" }
  }

  CellCount.of(side / cell)
    else fail BadLine { why: "a side can have at most {max_cells_per_side} cells" }
}

pub fn Draft.finish(take self) -> Job { take @job }
