// The space that a solid passes through on one straight stroke. It's worked out for each cell in
// closed form, and not by stepping the tool along, so a stroke can't skip a cell or leave ridges.
part bounds, bounds_lemmas

import ./grid { Area, Grid, Span }
import ./interval { Interval }
import ./tool { Solid }
import ./units { Height, max_length }

pub data Position { x: F64, y: F64, z: F64 }

// A straight movement of the tool's tip. Its time runs from 0 at `from` to 1 at `to`.
pub data Stroke { from: Position, to: Position }

pub fn Stroke.at(self, time: F64) -> Position {
  Position {
    x: @from.x + (@to.x - @from.x) * time,
    y: @from.y + (@to.y - @from.y) * time,
    z: @from.z + (@to.z - @from.z) * time,
  }
}

pub type Sweep {
  grid: Grid,
  stroke: Stroke,
  solid: Solid,
  travel: F64,  // The stroke's length, seen from above.
  heading: (F64, F64),
  pub readonly area: Area,      // The solid passes over no cell outside this.
  pub readonly lowest: Height,  // It gets no lower than this over any cell.
}

// The times at which a cell comes under the solid and leaves it. The rest says where the cell is:
// `along` the stroke from its start, `aside` from its line, and how wide the solid is there.
pub data Pass { enter: F64, leave: F64, along: F64, aside: F64, half_width: F64 }

pub fn Sweep.new(grid: Grid, stroke: Stroke, solid: Solid) -> Sweep {
  Stroke { from, to } = stroke
  (dx, dy) = (to.x - from.x, to.y - from.y)
  travel = (dx * dx + dy * dy).sqrt()
  radius = solid.radius
  Sweep {
    grid,
    stroke,
    solid,
    travel,
    heading: if travel > 0.0 { (dx / travel, dy / travel) } else { (1.0, 0.0) },
    area: Area {
      columns: grid.columns_between(min(from.x, to.x) - radius, max(from.x, to.x) + radius),
      rows: grid.rows_between(min(from.y, to.y) - radius, max(from.y, to.y) + radius),
    },
    lowest: to_height(min(from.z, to.z) + solid.lift),
  }
}

// Rounds to the nearest micrometer. There's no metal below the block's bottom, or above max_length.
fn to_height(z: F64) -> Height { Height((z + 0.5).to_int_clamped(0, max_length)) }

// The columns that the solid may pass over in one row. On a long diagonal, that's few of `area`'s.
pub fn Sweep.columns_in(self, row: Int) -> Span {
  Stroke { from, to } = @stroke
  if from.y == to.y { return @area.columns }
  (offset, radius) = (@grid.center(row) - from.y, @solid.radius)
  (a, b) = (@x_at(offset - radius), @x_at(offset + radius))
  @area.columns.overlap(@grid.columns_between(min(a, b) - radius, max(a, b) + radius))
}

// The tip's x when it's nearest to being `y` beyond the stroke's start.
fn Sweep.x_at(self, y: F64) -> F64 {
  @stroke.at((y / (@stroke.to.y - @stroke.from.y)).clamp(0.0, 1.0)).x
}

// Returns none if the solid never passes over the cell.
pub fn Sweep.pass(self, column: Int, row: Int) -> Pass? {
  (x, y) = (@grid.center(column) - @stroke.from.x, @grid.center(row) - @stroke.from.y)
  along = x * @heading.0 + y * @heading.1
  aside = (y * @heading.0 - x * @heading.1).abs()
  if aside >= @solid.radius { return none }
  half_width = (@solid.radius * @solid.radius - aside * aside).sqrt()
  (near, far) = (along - half_width, along + half_width)
  if far <= 0.0 or near >= @travel { return none }
  enter = if near <= 0.0 { 0.0 } else { near / @travel }
  leave = if far >= @travel { 1.0 } else { far / @travel }
  Pass { enter, leave, along, aside, half_width }
}

// The lowest that the solid's underside gets over a cell, or none if it never passes over it.
pub fn Sweep.floor(self, column: Int, row: Int) -> Height? {
  claim if result is some(floor) { floor >= @lowest }

  pass = try @pass(column, row)
  max(@underside(pass, @lowest_time(pass)), @lowest)
}

// Says that a cell is among those that are looked at for this sweep.
pub fn Sweep.is_near(self, column: Int, row: Int) -> Bool {
  @area.has(column, row) and @columns_in(row).has(column)
}

// The floor of a cell that a cut looks at. It doesn't depend on which other cells are being cut.
pub fn Sweep.cut_at(self, column: Int, row: Int) -> Height? {
  if @is_near(column, row) { @floor(column, row) } else { none }
}

// The height of the solid's underside over a cell, at a time during its pass.
pub fn Sweep.underside(self, pass: Pass, time: F64) -> Height {
  ahead = time * @travel - pass.along
  to_height(@stroke.at(time).z + @solid.underside(ahead * ahead + pass.aside * pass.aside))
}

// The underside's height is convex in time. So it's lowest where the tip's slope cancels the
// stroke's, or else at the nearer end of the pass.
pub fn Sweep.lowest_time(self, pass: Pass) -> F64 {
  rise = @stroke.to.z - @stroke.from.z
  lower_end = if rise < 0.0 { pass.leave } else { pass.enter }
  if @travel == 0.0 { return lower_end }
  behind = match @solid.profile {
    :flat => return lower_end
    :ball => rise * pass.half_width / (@travel * @travel + rise * rise).sqrt()
    :cone(slope) => {
      excess = slope * slope * @travel * @travel - rise * rise
      if excess <= 0.0 { return lower_end }  // The stroke is steeper than the cone.
      rise * pass.aside / excess.sqrt()
    }
  }

  min(max((pass.along - behind) / @travel, pass.enter), pass.leave)
}
