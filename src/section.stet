// Cross sections. Only the section's own line of cells is replayed from a checkpoint.
import ./block { Block, height_after }
import ./grid { Area, Grid, Span }
import ./job { Job }
import ./units { Coordinate, Height }

// A section at some `x` is a column of cells, and one at some `y` is a row.
pub type Axis = x | y

// Returns the line of cells that contains a position, or none if it's outside the block.
pub fn line_at(grid: Grid, axis: Axis, position: Coordinate) -> Area? {
  claim if result is some(line) { grid.area().contains(line) }

  count = if axis is :x { grid.columns } else { grid.rows }
  if not (0 <= position <= count * grid.cell) { return none }
  index = min(position / grid.cell, count - 1)  // The far face belongs to the last cell.
  one = Span { first: index, end: index + 1 }
  if axis is :x { Area { ..grid.area(), columns: one } } else { Area { ..grid.area(), rows: one } }
}

// Returns the heights in `line` after `count` moves, as rows. With no checkpoint, it starts from
// the uncut block.
pub fn replay(
  job: Frozen<Job>,
  checkpoint: Frozen<Block>?,
  line: Area,
  count: Size,
) -> List<List<Height>> {
  require count <= job.moves.size
  require if checkpoint is some(saved) {
    saved.moves_done <= count and saved.surface.area.contains(line)
  }

  claim result.size == line.rows.size()
  claim every row in result { row.size == line.columns.size() }
  claim if is_for(checkpoint, job) {
    every j, row in result {
      every i, height in row {
        height == height_after(job.value, count, line.columns.first + i, line.rows.first + j)
      }
    }
  }

  var slice = if checkpoint is some(saved) { saved.crop(line) } else { Block.uncut(job, line) }
  while slice.moves_done < count { _ = slice.cut_next() }

  slice.surface.rows
}

pub spec fn is_for(checkpoint: Frozen<Block>?, job: Frozen<Job>) -> Bool {
  if checkpoint is some(saved) { saved.job == job }
}

pub proof fn any_checkpoint_gives_the_same_section(
  job: Frozen<Job>,
  a: Frozen<Block>?,
  b: Frozen<Block>?,
  line: Area,
  count: Size,
) {
  require count <= job.moves.size, is_for(a, job), is_for(b, job)
  require if a is some(saved) {
    saved.moves_done <= count and saved.surface.area.contains(line)
  }

  require if b is some(saved) {
    saved.moves_done <= count and saved.surface.area.contains(line)
  }

  claim if replay(job, a, line, count) returns from_a {
    if replay(job, b, line, count) returns from_b { from_a == from_b }
  }
}
