// One move of the tool path, and the straight strokes that it's simulated as.
import ./grid { Grid }
import ./sweep { Position, Stroke, Sweep }
import ./tool { Tool }
import ./units { Coordinate }

// A tool has to get this many micrometers into something to count as cutting or hitting it.
// Otherwise rounding would decide what happens to a wall that it only touches.
const cutting_skin = 0.25
pub const crash_skin = 0.5

pub data Point { x: Coordinate, y: Coordinate, z: Coordinate }
pub type Motion = rapid | line
pub data Move { tool: Tool, from: Point, to: Point, motion: Motion }

fn Point.position(self) -> Position { Position { x: F64(@x), y: F64(@y), z: F64(@z) } }

pub fn Move.stroke_count(self) -> Size { 1 }

pub fn Move.stroke(self, _index: Int) -> Stroke {
  Stroke { from: @from.position(), to: @to.position() }
}

// The thickness that's taken off the cutter's sides on this move.
pub fn Move.skin(self) -> F64 {
  if @motion is :rapid { crash_skin } else { cutting_skin }
}

// What the cutter passes through on one of the move's strokes.
pub fn Move.sweep(self, grid: Grid, index: Int) -> Sweep {
  Sweep(grid, @stroke(index), @tool.cutter(@skin()))
}

// Roughly how many cells it takes to simulate the move.
pub fn Move.work(self, grid: Grid) -> Int {
  Stroke { from, to } = @stroke(0)
  width = F64(@tool.diameter) / F64(grid.cell)
  length = width + (to.x - from.x).hypot(to.y - from.y) / F64(grid.cell)
  @stroke_count() * (100 + (width * length).to_int_clamped(0, grid.cell_count()))
}
