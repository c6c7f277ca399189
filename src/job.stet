// All that a machinist sends for one dry run.
import ./clamp { Clamp }
import ./grid { Grid }
import ./memory
import ./move { Move }
import ./repeats { Window }
import ./shape { Shape }
import ./units { Height }

const max_checkpoints = 32
const max_checkpoint_cells = 8 * grid.max_cells

pub data Job {
  grid: Grid,
  intended: Shape,
  tolerance: Height = 0,  // How far a cut may go into the intended shape.
  quiet: Window = 0,
  clamps: List<Clamp> = [],
  moves: List<Move> = [],
  moves_before_program: Size = 0,
  program_lines: List<Size> = [],  // For each move of a G-code program, the line that made it.
}

// The line of the program that made a move, or none for a plain move. Both are numbered from 1.
pub fn Job.program_line(self, number: Int) -> Size? {
  @program_lines.get(number - 1 - @moves_before_program)
}

// The most checkpoints that a run keeps. A larger block gets fewer.
fn Job.checkpoint_count(self) -> Int {
  min(max_checkpoints, max_checkpoint_cells / @grid.cell_count())
}

// A checkpoint is saved after every so many moves.
pub fn Job.checkpoint_interval(self) -> Int { max(@moves.size.ceil_div(@checkpoint_count()), 1) }

// A generous guess at the bytes that the job's run will hold. Besides its checkpoints, it has the
// intended shape, and the block and its gouges before and after the batch that's being cut. The
// last checkpoint is one of those blocks.
pub fn Job.footprint(self) -> Int {
  grids = min(@checkpoint_count(), @moves.size) + 4
  grids * (memory.per_cell * @grid.cell_count() + memory.per_row * @grid.rows)
    + memory.most_per_move * @moves.size
}
