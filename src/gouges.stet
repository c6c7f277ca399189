// Finds cuts that go into the intended shape by more than the tolerance. The metal can't show which
// cells are gouged already, since shaving a wall within the tolerance lowers a cell just as far.
import ./crashes { gouged_before, is_deepest, is_met_by, new_gouge }
import ./findings { Spot }
import ./grid { Grid }
import ./job { Job }
import ./move { Move }
import ./surface { Surface }
import ./sweep { Sweep }
import ./units { Height }

// Each step keeps half of a stroke, so this many leave far less than a micrometer.
const search_steps = 40

// How far below the intended shape each cell has been gouged. A row is empty until it has a gouge,
// so a sound job has next to nothing to copy for each batch.
pub type Gouges { rows: List<List<Height>> }

pub fn Gouges.new(grid: Grid) -> Gouges {
  claim every column: Int, row: Int { result.at(column, row) == 0 }

  Gouges { rows: List.filled(grid.rows, []) }
}

pub spec fn Gouges.at(self, column: Int, row: Int) -> Int { @rows.get(row)?.get(column) else 0 }

// Says that these are the gouges of all that comes before a stroke.
pub spec fn Gouges.precede(self, job: Job, done: Int, stroke: Int) -> Bool {
  every column: Int, row: Int {
    if job.grid.area().has(column, row) {
      @at(column, row) == gouged_before(job, done, stroke, column, row)
    }
  }
}

// Records the cells that a stroke gouges deeper than before, and returns the worst. It uses all
// three of the cutter's widths, which solids.stet explains.
pub fn Gouges.add_stroke(edit self, job: Job, done: Int, index: Int, metal: Surface) -> Spot? {
  // A stroke that gets no warning leaves nothing on record to excuse a later one.
  claim if result is none { self == old self }

  claim if is_met_by(metal, job, done, index) and (old self).precede(job, done, index) {
    @precede(job, done, index + 1) and is_deepest(result, :gouge, job, done, index, index + 1)
  }

  spec is_in_step = is_met_by(metal, job, done, index) and @precede(job, done, index)
  move = job.moves[done]
  cutter = move.whole_cutter_sweep(job.grid, index)
  if cutter.lowest >= job.grid.top { return none }
  core = move.core_sweep(job.grid, job.tolerance, index)
  removing = move.removing_sweep(job.grid, job.tolerance, index)
  var worst: Spot? = none
  for row in cutter.area.rows.first..cutter.area.rows.end {
    invariant if is_in_step { is_partway(self, old self, worst, job, done, index, 0, row) }

    columns = cutter.columns_in(row)
    for column in columns.first..columns.end {
      invariant if is_in_step {
        is_partway(self, old self, worst, job, done, index, column, row)
      }

      prove if is_in_step {
        crashes.depth(:gouge, job, done, index, column, row)
          == new_gouge(job, done, index, column, row, @at(column, row))
      }

      intended = job.intended.at(column, row)
      if cutter.lowest >= intended { continue }
      edit depths = @rows[row]
      earlier = if depths.is_empty() { 0 } else { depths[column] }
      allowed = intended - max(job.tolerance, earlier)
      if cutter.lowest >= allowed { continue }
      floor = cutter.floor(column, row) else continue
      if floor >= allowed { continue }

      // On a ramp, the cutter may be lowest while it only shaves the cell. That part of the stroke
      // doesn't count unless it takes metal, or going back along a ramp could be a new gouge.
      height = metal.at(column, row)
      is_inside = (core.floor(column, row) else intended) < intended
        and (takes_metal(move, removing, column, row, height, floor)
          or floor_while_inside(cutter, core, column, row, intended) < allowed)

      // Being off sideways can only explain a cut as deep as the wall or the slope that's there.
      depth = intended - floor
      if is_inside or depth - job.tolerance > job.intended.relief(column, row) {
        prove if is_in_step {
          depth == crashes.depth(:gouge, job, done, index, column, row)
        }

        if depths.is_empty() { depths = List.filled(job.grid.columns, 0) }
        depths[column] = depth
        if depth > (worst?.depth else 0) { worst = Spot { column, row, depth } }
      }
    }
  }

  worst
}

// Says that a stroke has been added for the cells that come before `column` and `row`.
spec fn is_partway(
  now: Gouges,
  before: Gouges,
  worst: Spot?,
  job: Job,
  done: Int,
  stroke: Int,
  column: Int,
  row: Int,
) -> Bool {
  is_real = if worst is some(spot) {
    spot.depth > 0
      and job.grid.area().has(spot.column, spot.row)
      and crashes.depth(:gouge, job, done, stroke, spot.column, spot.row) == spot.depth
  }

  is_real and every x: Int, y: Int {
    if job.grid.area().has(x, y) {
      found = if y < row or (y == row and x < column) {
        crashes.depth(:gouge, job, done, stroke, x, y)
      } else {
        0
      }

      now.at(x, y) == max(before.at(x, y), found) and found <= (worst?.depth else 0)
    }
  }
}

// Says whether a stroke lowers a cell that's `height` high, where its whole cutter gets down to
// `floor`. A cut takes all that it reaches. A rapid may reach metal and only touch it, so its
// thinner removing cutter has to get there too.
fn takes_metal(
  move: Move,
  removing: Sweep,
  column: Int,
  row: Int,
  height: Height,
  floor: Height,
) -> Bool {
  floor < height
    and (move.motion is not :rapid or (removing.floor(column, row) else height) < height)
}

// The lowest that the cutter gets over a cell while its core is below `intended` there. The caller
// has found that it is at some time.
pub fn floor_while_inside(
  cutter: Sweep,
  core: Sweep,
  column: Int,
  row: Int,
  intended: Height,
) -> Height {
  cutter_pass = cutter.pass(column, row) else panic("the cutter passes over this cell")
  core_pass = core.pass(column, row) else panic("the core passes over this cell")

  // Both undersides are convex in time, so this looks for the time inside that's nearest the
  // lowest.
  var inside = core.lowest_time(core_pass)
  var lowest = cutter.lowest_time(cutter_pass).clamp(core_pass.enter, core_pass.leave)
  if core.underside(core_pass, lowest) < intended { return cutter.underside(cutter_pass, lowest) }
  for _ in 0..search_steps {
    middle = (inside + lowest) / 2.0
    if core.underside(core_pass, middle) < intended { inside = middle } else { lowest = middle }
  }

  cutter.underside(cutter_pass, inside)
}
