// The solids that stand for a move's tool, and what each is for. Each has a skin taken off its
// sides. Otherwise rounding would decide what happens to a wall that the tool only touches.
//
// The cutter has three widths on the block:
// - The whole cutter has only that skin off. A gouge is as deep as this gets, since anything
//   thinner would add to the tolerance.
// - The removing cutter is what takes metal, so it's also what a rapid crashes with, and what
//   clears the way for the holder. On a cut it's the whole cutter. On a rapid in a job with a
//   tolerance it's thinner, and so leaves the metal that the rapid may touch.
// - The core has the sideways tolerance off too. It only decides whether a cut below the intended
//   shape is a gouge, or just shaves a wall.
//
// The holder has one width, and so does the cutter at a clamp. No tolerance applies to those.
//
// A sweep is what one of these passes through on the move's stroke `index`.
part of move

// A cut has to get this many micrometers into the metal to take it.
const cutting_skin = 0.25

// Anything else has to get this far in to hit it. That exceeds cutting_skin by more than
// arc.chord_error, so a rapid can go wherever a cut has been.
pub const crash_skin = 0.5

// Rounding a program's points can put a rapid more than a micrometer beside the slot that it
// follows. So in a job with a tolerance, it may touch up to this much of the block.
const max_rapid_skin = 5.0

pub fn Move.whole_cutter_sweep(self, grid: Grid, index: Int) -> Sweep {
  Sweep(grid, @stroke(index), @tool.cutter(@whole_cutter_skin()))
}

pub fn Move.removing_sweep(self, grid: Grid, tolerance: Height, index: Int) -> Sweep {
  claim if @motion is not :rapid { identical(result, @whole_cutter_sweep(grid, index)) }
  claim result.is_inside(@holder_sweep(grid, index))

  skin = @removing_skin(grid, tolerance)
  proof a_cutter_is_inside_its_holder(grid, @stroke(index), @tool, skin)
  Sweep(grid, @stroke(index), @tool.cutter(skin))
}

pub fn Move.core_sweep(self, grid: Grid, tolerance: Height, index: Int) -> Sweep {
  claim if tolerance == 0 { identical(result, @whole_cutter_sweep(grid, index)) }

  skin = @whole_cutter_skin() + sideways_tolerance(grid, tolerance)
  prove if tolerance == 0 { identical(skin, @whole_cutter_skin()) }
  Sweep(grid, @stroke(index), @tool.cutter(skin))
}

pub fn Move.holder_sweep(self, grid: Grid, index: Int) -> Sweep {
  Sweep(grid, @stroke(index), @holder())
}

pub fn Move.holder(self) -> Solid { @tool.holder(crash_skin) }

pub fn Move.cutter_at_clamps(self) -> Solid { @tool.cutter(crash_skin) }

fn Move.whole_cutter_skin(self) -> F64 {
  if @motion is :rapid { crash_skin } else { cutting_skin }
}

fn Move.removing_skin(self, grid: Grid, tolerance: Height) -> F64 {
  if @motion is not :rapid { return cutting_skin }
  sideways_tolerance(grid, tolerance).clamp(crash_skin, max_rapid_skin)
}

// The tolerance also applies sideways, or a wall that's shaved by a micrometer would be a gouge of
// its whole height. It's kept to a part of a cell, so that a cutter with this much taken off can't
// slip between cells.
fn sideways_tolerance(grid: Grid, tolerance: Height) -> F64 {
  claim 0.0 <= result <= F64(tolerance)

  min(F64(tolerance), F64(grid.cell) / 5.0)
}

proof fn a_cutter_is_inside_its_holder(grid: Grid, stroke: Stroke, tool: Tool, skin: F64) {
  require cutting_skin <= skin <= max_rapid_skin

  spec holder = Sweep(grid, stroke, tool.holder(crash_skin))
  claim Sweep(grid, stroke, tool.cutter(skin)).is_inside(holder)
}
