// What it is for a move to crash, in terms of its job alone. These are only for claims. They share
// the code's geometry for one stroke at one cell or clamp, which is only tested, but not its loops
// or what it remembers. They spell out the holder's solid, and the cutter's at a clamp, so the
// code's are checked against them. A move is named by `done`, the number of moves before it.
import bitset { BitSet }
import ./block { height_after, height_partway }
import ./clamp { Clamp }
import ./findings { Findings, Spot, deeper }
import ./gouges { floor_while_inside }
import ./inspection { holder_depth }
import ./job { Job }
import ./move { Move, crash_skin }
import ./surface { Surface }
import ./sweep { Sweep }
import ./tool { Solid }
import ./units { Height }

// Says that a solid hits a clamp on one of a move's first `strokes`.
pub spec fn hits_clamp(solid: Solid, clamp: Clamp, move: Move, strokes: Int) -> Bool {
  any stroke in 0..min(strokes, move.stroke_count()) { clamp.is_hit_by(solid, move.stroke(stroke)) }
}

// Says that `found` has just the clamps that the solid hits.
pub spec fn are_clamps_hit(
  found: BitSet,
  solid: Solid,
  job: Job,
  move: Move,
  strokes: Int,
) -> Bool {
  every index: Int {
    found.has(index)
      == (job.clamps.get(index) is some(clamp) and hits_clamp(solid, clamp, move, strokes))
  }
}

// The crashes that happen at a cell, and have a depth.
pub type BlockCrash = rapid | holder | gouge

// How deep a crash is at one cell on one stroke. It's 0 or less if there's none.
pub spec fn depth(
  kind: BlockCrash,
  job: Job,
  done: Int,
  stroke: Int,
  column: Int,
  row: Int,
) -> Int {
  opaque

  move = job.moves.get(done) else return 0
  if not (0 <= stroke < move.stroke_count()) { return 0 }
  height = height_partway(job, done, stroke, column, row)
  cutter = move.removing_sweep(job.grid, job.tolerance, stroke)
  match kind {
    :rapid => if move.motion is :rapid {
      height - (cutter.cut_at(column, row) else height)
    } else {
      0
    }
    :holder => {
      holder = Sweep(job.grid, move.stroke(stroke), move.tool.holder(crash_skin))
      if not holder.is_near(column, row) or height <= holder.lowest { return 0 }
      holder_depth(holder, cutter, column, row, Height(height)) else 0
    }
    :gouge =>
      new_gouge(job, done, stroke, column, row, gouged_before(job, done, stroke, column, row))
  }
}

// Says that a cut is beyond the tolerance by more than any wall or slope at its cell is high. Then
// it's beyond the sideways tolerance too, however little of the cutter makes it.
pub spec fn has_no_wall(job: Job, cut_depth: Int, column: Int, row: Int) -> Bool {
  job.intended.is_level_within(cut_depth - job.tolerance - 1, column, row)
}

// How far below the intended shape a stroke's cutter gets at a cell, if at some time it's beyond
// the sideways tolerance there. Otherwise it's 0, as it is for a stroke that stays above the block.
pub spec fn overcut(job: Job, move: Move, stroke: Int, column: Int, row: Int) -> Int {
  cutter = move.whole_cutter_sweep(job.grid, stroke)
  floor = cutter.cut_at(column, row) else return 0
  intended = job.intended.height(column, row)
  is_beyond = (move.core_sweep(job.grid, job.tolerance, stroke).floor(column, row) else intended)
      < intended
    or has_no_wall(job, intended - floor, column, row)
  if cutter.lowest < job.grid.top and is_beyond { intended - floor } else { 0 }
}

// The same, but counting only the time during which it's beyond the sideways tolerance.
pub spec fn overcut_at_once(job: Job, move: Move, stroke: Int, column: Int, row: Int) -> Int {
  whole = overcut(job, move, stroke, column, row)
  if whole <= 0 { return 0 }
  if has_no_wall(job, whole, column, row) { return whole }
  intended = job.intended.height(column, row)
  cutter = move.whole_cutter_sweep(job.grid, stroke)
  min(
    whole,
    intended - floor_while_inside(
      cutter,
      move.core_sweep(job.grid, job.tolerance, stroke),
      column,
      row,
      intended,
    ),
  )
}

// The depth of a stroke's gouge at a cell, if it's deeper than the `earlier` ones, and otherwise 0.
pub spec fn new_gouge(
  job: Job,
  done: Int,
  stroke: Int,
  column: Int,
  row: Int,
  earlier: Int,
) -> Int {
  opaque

  claim result == 0 or result > max(job.tolerance, earlier)

  move = job.moves.get(done) else return 0
  if not (0 <= stroke < move.stroke_count() and job.grid.area().has(column, row)) { return 0 }
  (whole, allowed) = (overcut(job, move, stroke, column, row), max(job.tolerance, earlier))
  if whole <= allowed { return 0 }

  // A rapid takes none of the metal that it only touches.
  height = height_partway(job, done, stroke, column, row)
  takes_metal = job.intended.height(column, row) - whole < height
    and (move.motion is not :rapid
      or (move.removing_sweep(job.grid, job.tolerance, stroke).floor(column, row) else height)
        < height)
  if takes_metal or overcut_at_once(job, move, stroke, column, row) > allowed { whole } else { 0 }
}

// The depth of a cell's deepest gouge before a stroke, in its own move or an earlier one.
pub spec fn gouged_before(job: Job, done: Int, stroke: Int, column: Int, row: Int) -> Int {
  decreases (max(done, 0), max(stroke, 0))
  claim result >= 0

  if stroke <= 0 {
    last = job.moves.get(done - 1) else return 0
    return gouged_before(job, done - 1, last.stroke_count(), column, row)
  }

  earlier = gouged_before(job, done, stroke - 1, column, row)
  max(earlier, new_gouge(job, done, stroke - 1, column, row, earlier))
}

// Says that `found` is the deepest crash of its kind in the strokes from `first` up to `end`, or is
// none if they have none.
pub spec fn is_deepest(
  found: Spot?,
  kind: BlockCrash,
  job: Job,
  done: Int,
  first: Int,
  end: Int,
) -> Bool {
  opaque

  is_real = if found is some(spot) {
    spot.depth > 0 and job.grid.area().has(spot.column, spot.row) and any stroke in first..end {
      depth(kind, job, done, stroke, spot.column, spot.row) == spot.depth
    }
  }

  is_real and every stroke: Int, column: Int, row: Int {
    if first <= stroke < end and job.grid.area().has(column, row) {
      depth(kind, job, done, stroke, column, row) <= (found?.depth else 0)
    }
  }
}

pub proof fn one_more_stroke(
  so_far: Spot?,
  next: Spot?,
  kind: BlockCrash,
  job: Job,
  done: Int,
  stroke: Int,
) {
  claim if 0 <= stroke
      and is_deepest(so_far, kind, job, done, 0, stroke)
      and is_deepest(next, kind, job, done, stroke, stroke + 1) {
    is_deepest(deeper(so_far, next), kind, job, done, 0, stroke + 1)
  }
}

// Says that these are the findings on a move's first `strokes`.
pub spec fn are_findings_of_strokes(found: Findings, job: Job, done: Int, strokes: Int) -> Bool {
  move = job.moves.get(done) else return false
  is_deepest(found.rapid, :rapid, job, done, 0, strokes)
    and is_deepest(found.holder, :holder, job, done, 0, strokes)
    and is_deepest(found.gouge, :gouge, job, done, 0, strokes)
    and are_clamps_hit(found.cutter_clamps, move.tool.cutter(crash_skin), job, move, strokes)
    and are_clamps_hit(found.holder_clamps, move.tool.holder(crash_skin), job, move, strokes)
}

// Says that these are the findings on all of a move's strokes.
pub spec fn are_findings_of_move(found: Findings, job: Job, done: Int) -> Bool {
  opaque

  move = job.moves.get(done) else return false
  are_findings_of_strokes(found, job, done, move.stroke_count())
}

// Says that `metal` is the whole block, as a stroke meets it.
pub spec fn is_met_by(metal: Surface, job: Job, done: Int, stroke: Int) -> Bool {
  job.moves.get(done) is some(move)
    and 0 <= stroke < move.stroke_count()
    and metal.area == job.grid.area()
    and every column: Int, row: Int {
      if metal.area.has(column, row) {
        metal.at(column, row) == height_partway(job, done, stroke, column, row)
      }
    }
}

pub proof fn a_clear_rapid_takes_nothing(job: Job, done: Int, column: Int, row: Int) {
  require 0 <= done < job.moves.size, job.moves[done].motion is :rapid
  require is_deepest(none, :rapid, job, done, 0, job.moves[done].stroke_count())

  claim if job.grid.area().has(column, row) {
    height_after(job, done + 1, column, row) == height_after(job, done, column, row)
  }

  // A rapid has one stroke, and its crash at a cell is as deep as the metal that it takes there.
  prove if job.grid.area().has(column, row) { depth(:rapid, job, done, 0, column, row) <= 0 }
}
