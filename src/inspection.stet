// Looks for crashes. Each stroke is inspected just before it's cut, so that it meets the metal as
// the strokes before it left it.
import bitset { BitSet }
import ./ceilings { Ceilings, tile_of }
import ./crashes { are_findings_of_strokes, is_deepest, is_met_by, one_more_stroke }
import ./findings { Findings, Spot, deeper }
import ./gouges { Gouges }
import ./grid { Area }
import ./job { Job }
import ./surface { Surface }
import ./sweep { Stroke, Sweep }
import ./tool { Solid }
import ./units { Height }

// Adds what's found on the stroke `index` of the move that comes after `done` others.
pub fn inspect_stroke(
  edit found: Findings,
  edit gouges: Gouges,
  job: Job,
  done: Int,
  index: Int,
  metal: Surface,
  ceilings: Ceilings,
) {
  claim if are_findings_of_strokes(old found, job, done, index)
      and ceilings.cover(metal)
      and is_met_by(metal, job, done, index)
      and (old gouges).precede(job, done, index) {
    are_findings_of_strokes(found, job, done, index + 1) and gouges.precede(job, done, index + 1)
  }

  move = job.moves[done]
  rapid = rapid_crash(job, done, index, metal)
  proof one_more_stroke(found.rapid, rapid, :rapid, job, done, index)
  found.rapid = deeper(found.rapid, rapid)

  holder = holder_crash(job, done, index, metal, ceilings)
  proof one_more_stroke(found.holder, holder, :holder, job, done, index)
  found.holder = deeper(found.holder, holder)

  gouge = gouges.add_stroke(job, done, index, metal)
  proof one_more_stroke(found.gouge, gouge, :gouge, job, done, index)  // Just as for the other two.
  found.gouge = deeper(found.gouge, gouge)

  stroke = move.stroke(index)
  add_clamps_hit(edit found.cutter_clamps, job, move.cutter_at_clamps(), stroke)
  add_clamps_hit(edit found.holder_clamps, job, move.holder(), stroke)
}

fn rapid_crash(job: Job, done: Int, index: Int, metal: Surface) -> Spot? {
  claim if is_met_by(metal, job, done, index) {
    is_deepest(result, :rapid, job, done, index, index + 1)
  }

  move = job.moves[done]
  if move.motion is not :rapid { return none }
  cutter = move.removing_sweep(job.grid, job.tolerance, index)
  deepest(
    cutter,
    metal,
    cutter.area,
    (column, row, height) => height - (try cutter.floor(column, row)),
  )
}

fn holder_crash(job: Job, done: Int, index: Int, metal: Surface, ceilings: Ceilings) -> Spot? {
  claim if is_met_by(metal, job, done, index) and ceilings.cover(metal) {
    is_deepest(result, :holder, job, done, index, index + 1)
  }

  move = job.moves[done]
  holder = move.holder_sweep(job.grid, index)
  if holder.lowest >= job.grid.top { return none }
  cutter = move.removing_sweep(job.grid, job.tolerance, index)
  prove if is_met_by(metal, job, done, index) {
    every column: Int, row: Int {
      if metal.area.has(column, row) {
        crashes.depth(:holder, job, done, index, column, row)
          == depth_in(metal, holder, cutter, column, row)
      }
    }
  }

  deepest_in_any_tile(metal, holder, cutter, ceilings)
}

// How deep a holder's crash is at one cell of the metal. It's 0 or less if there's none.
spec fn depth_in(metal: Surface, holder: Sweep, cutter: Sweep, column: Int, row: Int) -> Int {
  opaque

  if not (metal.area.has(column, row) and holder.is_near(column, row)) { return 0 }
  height = metal.at(column, row)
  if height <= holder.lowest { 0 } else { holder_depth(holder, cutter, column, row, height) else 0 }
}

// Finds what looking at every cell would, but only looks in the tiles that stand high enough.
fn deepest_in_any_tile(metal: Surface, holder: Sweep, cutter: Sweep, ceilings: Ceilings) -> Spot? {
  proved require cutter.is_inside(holder)

  claim if result is some(spot) {
    spot.depth > 0
      and metal.area.has(spot.column, spot.row)
      and depth_in(metal, holder, cutter, spot.column, spot.row) == spot.depth
  }

  claim every column: Int, row: Int {
    if ceilings.cover(metal) {
      depth_in(metal, holder, cutter, column, row) <= (result?.depth else 0)
    }
  } by {
    a_crash_is_in_reach(metal, holder, cutter, ceilings, column, row)
  }

  var worst: Spot? = none
  tiles = ceilings.in_reach(holder)
  for at, tile in tiles {
    invariant if worst is some(spot) {
      spot.depth > 0
        and metal.area.has(spot.column, spot.row)
        and depth_in(metal, holder, cutter, spot.column, spot.row) == spot.depth
    }

    invariant every i in 0..at {
      every x: Int, y: Int {
        if metal.area.has(x, y) and tile_of(x, y) == tiles[i] {
          depth_in(metal, holder, cutter, x, y) <= (worst?.depth else 0)
        }
      }
    }

    found = deepest_in_tile(metal, holder, cutter, tile.cells())
    if found is some(spot) and spot.outranks(worst) { worst = spot }
  }

  worst
}

fn deepest_in_tile(metal: Surface, holder: Sweep, cutter: Sweep, cells: Area) -> Spot? {
  proved require holder.can_be_bounded(), cutter.is_inside(holder), not cells.is_empty()

  claim if result is some(spot) {
    spot.depth > 0
      and metal.area.has(spot.column, spot.row)
      and depth_in(metal, holder, cutter, spot.column, spot.row) == spot.depth
  }

  claim every column: Int, row: Int {
    if cells.has(column, row) {
      depth_in(metal, holder, cutter, column, row) <= (result?.depth else 0)
    }
  }

  proof no_crash_below_the_bound(holder, cutter, cells)  // So lower metal needs no closer look.
  lowest = try holder.lowest_over(cells)
  deepest(holder, metal, cells, (column, row, height) => {
    if height > lowest { holder_depth(holder, cutter, column, row, height) } else { none }
  })
}

proof fn a_crash_is_in_reach(
  metal: Surface,
  holder: Sweep,
  cutter: Sweep,
  ceilings: Ceilings,
  column: Int,
  row: Int,
) {
  require holder.can_be_bounded(), cutter.is_inside(holder)

  claim if ceilings.cover(metal) and depth_in(metal, holder, cutter, column, row) > 0 {
    metal.area.has(column, row) and ceilings.is_in_reach(holder, column, row)
  }
}

// Asks for the depth of a crash at each cell of `area` whose metal stands high enough for the sweep
// to reach.
inline fn deepest(
  sweep: Sweep,
  metal: Surface,
  area: Area,
  depth_at: fn(Int, Int, Height) -> Int?,
) -> Spot? {
  claim if result is some(spot) {
    spot.depth > 0
      and area.has(spot.column, spot.row)
      and sweep.is_near(spot.column, spot.row)
      and metal.area.has(spot.column, spot.row)
      and metal.at(spot.column, spot.row) > sweep.lowest
      and depth_at(spot.column, spot.row, metal.at(spot.column, spot.row)) == spot.depth
  }

  claim every column: Int, row: Int {
    if metal.area.has(column, row)
        and area.has(column, row)
        and sweep.is_near(column, row)
        and metal.at(column, row) > sweep.lowest {
      (depth_at(column, row, metal.at(column, row)) else 0) <= (result?.depth else 0)
    }
  }

  var worst: Spot? = none
  rows = area.rows.overlap(sweep.area.rows)
  for row in rows.first..rows.end {
    invariant every x: Int, y: Int {
      if y < row
          and metal.area.has(x, y)
          and area.has(x, y)
          and sweep.is_near(x, y)
          and metal.at(x, y) > sweep.lowest {
        (depth_at(x, y, metal.at(x, y)) else 0) <= (worst?.depth else 0)
      }
    }

    columns = area.columns.overlap(sweep.columns_in(row))
    for column in columns.first..columns.end {
      invariant every x: Int, y: Int {
        if (y < row or (y == row and x < column))
            and metal.area.has(x, y)
            and area.has(x, y)
            and sweep.is_near(x, y)
            and metal.at(x, y) > sweep.lowest {
          (depth_at(x, y, metal.at(x, y)) else 0) <= (worst?.depth else 0)
        }
      }

      height = metal.at(column, row)
      if height > sweep.lowest
          and depth_at(column, row, height) is some(depth)
          and depth > (worst?.depth else 0) {
        worst = Spot { column, row, depth }
      }
    }
  }

  worst
}

// The holder is wider than the cutter, so it gets to a cell first, and leaves it last. It meets the
// cell's whole height until the cutter arrives, and after that only what the cutter leaves.
pub fn holder_depth(holder: Sweep, cutter: Sweep, column: Int, row: Int, height: Height) -> Int? {
  pass = try holder.pass(column, row)
  (arriving, leaving) = (holder.underside(pass, pass.enter), holder.underside(pass, pass.leave))
  cut = cutter.pass(column, row) else return height - min(arriving, leaving)
  left = min(height, cutter.floor(column, row) else panic("the cutter passes over this cell"))
  max(height - min(arriving, holder.underside(pass, cut.enter)), left - leaving)
}

// This is why a tile can be skipped, or any cell of it whose metal is low enough.
proof fn no_crash_below_the_bound(holder: Sweep, cutter: Sweep, area: Area) {
  require holder.can_be_bounded(), cutter.is_inside(holder), not area.is_empty()

  claim every column: Int, row: Int, height: Height {
    if area.has(column, row) and height <= (holder.lowest_over(area) else height) {
      (holder_depth(holder, cutter, column, row, height) else 0) <= 0
    }
  }

  prove holder.is_inside(holder)
}

fn add_clamps_hit(edit hit: BitSet, job: Job, solid: Solid, stroke: Stroke) {
  claim every index: Int {
    hit.has(index)
      == ((old hit).has(index)
        or (job.clamps.get(index) is some(clamp) and clamp.is_hit_by(solid, stroke)))
  }

  for index, clamp in job.clamps {
    if not hit.has(index) and clamp.is_hit_by(solid, stroke) { hit.add(index) }
  }
}
