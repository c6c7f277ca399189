// One move of the tool path, and the straight strokes that it's simulated as.
import ./arc { Arc }
import ./grid { Grid }
import ./sweep { Position, Stroke, Sweep }
import ./tool { Tool }
import ./units { Coordinate, Height, Length }

// A tool has to get this many micrometers into something to count as cutting or hitting it.
// Otherwise rounding would decide what happens to a wall that it only touches.
const cutting_skin = 0.25

// This exceeds cutting_skin by more than arc.chord_error, so a rapid can go wherever a cut has
// been.
pub const crash_skin = 0.5

// Rounding a program's points can put a rapid more than a micrometer beside the slot that it
// follows. So in a job with a tolerance, it may touch up to this much of the block.
const max_rapid_skin = 5.0

pub data Point { x: Coordinate, y: Coordinate, z: Coordinate }
pub type Motion = rapid | line | arc(center_x: Coordinate, center_y: Coordinate, is_clockwise: Bool)
pub data Move { tool: Tool, from: Point, to: Point, motion: Motion }

fn Point.position(self) -> Position { Position { x: F64(@x), y: F64(@y), z: F64(@z) } }

// Returns none for a straight move.
pub fn Move.arc(self) -> Arc? {
  :arc(center_x, center_y, is_clockwise) = @motion else return none
  Arc(@from.position(), @to.position(), (F64(center_x), F64(center_y)), is_clockwise)
}

pub fn Move.stroke_count(self) -> Size { @arc()?.chord_count() else 1 }

pub fn Move.stroke(self, index: Int) -> Stroke {
  curve = @arc() else return Stroke { from: @from.position(), to: @to.position() }
  count = F64(curve.chord_count())
  Stroke { from: curve.at(F64(index) / count), to: curve.at((F64(index) + 1.0) / count) }
}

// The thickness that's taken off the cutter's sides on this move.
pub fn Move.skin(self) -> F64 {
  if @motion is :rapid { crash_skin } else { cutting_skin }
}

// What the cutter passes through on one of the move's strokes.
pub fn Move.sweep(self, grid: Grid, index: Int) -> Sweep {
  Sweep(grid, @stroke(index), @tool.cutter(@skin()))
}

// What one of the move's strokes takes out of the block. That's its sweep, apart from any metal
// that a rapid only touches.
pub fn Move.cut(self, grid: Grid, tolerance: Height, index: Int) -> Sweep {
  claim if @motion is not :rapid { identical(result, @sweep(grid, index)) }
  claim result.is_inside(Sweep(grid, @stroke(index), @tool.holder(crash_skin)))

  proof a_cutter_is_inside_its_holder(grid, @stroke(index), @tool, cutting_skin)
  if @motion is not :rapid { return @sweep(grid, index) }
  skin = sideways_tolerance(grid, tolerance).clamp(crash_skin, max_rapid_skin)
  proof a_cutter_is_inside_its_holder(grid, @stroke(index), @tool, skin)
  Sweep(grid, @stroke(index), @tool.cutter(skin))
}

proof fn a_cutter_is_inside_its_holder(grid: Grid, stroke: Stroke, tool: Tool, skin: F64) {
  require cutting_skin <= skin <= max_rapid_skin

  claim Sweep(grid, stroke, tool.cutter(skin))
    .is_inside(Sweep(grid, stroke, tool.holder(crash_skin)))

  prove F64(tool.diameter) + 0.9 <= F64(tool.holder_diameter)
  prove tool.cutter(skin).radius <= tool.holder(crash_skin).radius
}

// The tolerance also applies sideways, or a wall that's shaved by a micrometer would be a gouge of
// its whole height. It's kept to a part of a cell, so that a cutter with this much taken off can't
// slip between cells.
pub fn sideways_tolerance(grid: Grid, tolerance: Height) -> F64 {
  claim 0.0 <= result <= F64(tolerance)

  min(F64(tolerance), F64(grid.cell) / 5.0)
}

// Roughly how many cells it takes to simulate the move, for a part of its tool that's this wide.
pub fn Move.work(self, grid: Grid, diameter: Length) -> Int {
  Stroke { from, to } = @stroke(0)
  width = F64(diameter) / F64(grid.cell)
  length = width + (to.x - from.x).hypot(to.y - from.y) / F64(grid.cell)
  @stroke_count() * (100 + (width * length).to_int_clamped(0, grid.cell_count()))
}
