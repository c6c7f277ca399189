// Bounds on what a holder's sweep does at many cells at once, so that ceilings.stet can skip tiles.
// They take the same steps as the code for one cell, but on intervals. So they're proved to hold of
// just what that code works out, with its rounding.
part of sweep

// Says that the solid is flat, and that no number is near overflow. A job's are far smaller.
pub fn Sweep.can_be_bounded(self) -> Bool {
  @solid.profile is :flat
    and @stroke.from.is_modest()
    and @stroke.to.is_modest()
    and is_modest(@heading.0)
    and is_modest(@heading.1)
    and is_modest(@solid.lift)
    and 0.0 <= @solid.radius <= 1e9
    and 0.0 <= @travel <= 1e9
}

fn Position.is_modest(self) -> Bool { is_modest(@x) and is_modest(@y) and is_modest(@z) }

fn is_modest(number: F64) -> Bool { number.abs() <= 1e9 }

// Says that this sweep is along the same stroke as another, and is no wider.
pub spec fn Sweep.is_inside(self, outer: Sweep) -> Bool {
  @grid == outer.grid
    and identical(@stroke, outer.stroke)
    and identical(@travel, outer.travel)
    and identical(@heading, outer.heading)
    and @solid.radius <= outer.solid.radius
}

// The height of a flat solid's underside.
pub fn Sweep.height_at(self, time: F64) -> Height { to_height(@stroke.at(time).z + @solid.lift) }

// The solid gets no lower than this over any cell of `area`. If it's none, it passes over none.
pub fn Sweep.lowest_over(self, area: Area) -> Height? {
  proved require @can_be_bounded(), not area.is_empty()

  // It's no lower when it gets to a cell or leaves it, or when a cutter inside it does.
  claim every inner: Sweep, column: Int, row: Int {
    if inner.is_inside(self) and area.has(column, row) and inner.pass(column, row) is some(pass) {
      result is some(lowest)
        and lowest <= @height_at(pass.enter)
        and lowest <= @height_at(pass.leave)
    }
  }

  stretch = try @stretch_over(area)
  if stretch.high <= 0.0 or stretch.low >= @travel { return none }
  lower_end = if @stroke.to.z - @stroke.from.z < 0.0 { stretch.high } else { stretch.low }
  lowest = @height_at(@time_at(lower_end))
  prove every distance: F64 {
    if stretch.has(distance) { lowest <= @height_at(@time_at(distance)) }
  } by {
    heights_are_in_order(self, stretch.low, distance)
    heights_are_in_order(self, distance, stretch.high)
  }

  lowest
}

// How far along the stroke's line the tip may be while the solid is over a cell of `area`.
fn Sweep.stretch_over(self, area: Area) -> Interval? {
  proved require @can_be_bounded(), not area.is_empty()

  claim every inner: Sweep, column: Int, row: Int {
    if inner.is_inside(self) and area.has(column, row) and inner.pass(column, row) is some(pass) {
      result is some(stretch)
        and stretch.has(pass.along - pass.half_width)
        and stretch.has(pass.along + pass.half_width)
    }
  }

  x = offsets(@grid, area.columns, @stroke.from.x)
  y = offsets(@grid, area.rows, @stroke.from.y)
  along = x.times(@heading.0).plus(y.times(@heading.1))
  aside = y.times(@heading.0).minus(x.times(@heading.1)).distance_from_zero()
  prove every inner: Sweep, column: Int, row: Int {
    if inner.is_inside(self) and area.has(column, row) and inner.pass(column, row) is some(pass) {
      along.has(pass.along) and aside <= pass.aside < inner.solid.radius
    }
  }

  if aside >= @solid.radius { return none }
  half_width = widest(@solid.radius, aside)
  prove every inner: Sweep, column: Int, row: Int {
    if inner.is_inside(self) and area.has(column, row) and inner.pass(column, row) is some(pass) {
      0.0 <= pass.half_width <= half_width
    }
  }

  along.widened(half_width)
}

// The most that a circle's half width can be, at least `aside` from its center. The extra
// micrometer covers the square root's rounding.
fn widest(radius: F64, aside: F64) -> F64 {
  proved require 0.0 <= aside < radius <= 1e9

  claim 0.0 <= result <= 1e10
  claim every smaller: F64, farther: F64 {
    if aside <= farther < smaller <= radius {
      0.0 <= (smaller * smaller - farther * farther).sqrt() <= result
    }
  } by {
    is_no_wider(smaller, farther, radius, aside)
  }

  (radius * radius - aside * aside).sqrt() + 1.0
}

// Has every column that `columns_in` has for any of these rows.
pub fn Sweep.columns_in_any(self, rows: Span) -> Span {
  proved require @can_be_bounded(), rows.size() > 0

  claim every column: Int, row: Int {
    if rows.has(row) and @columns_in(row).has(column) { result.has(column) }
  }

  // A stroke that crosses so few rows passes over nearly all of its area.
  if (@stroke.to.y - @stroke.from.y).abs() < F64(rows.size() * @grid.cell) { return @area.columns }
  xs = @xs_at(offsets(@grid, rows, @stroke.from.y).widened(@solid.radius))
  columns = columns_near(@grid, xs, @solid.radius)
  prove @stroke.from.y != @stroke.to.y
  prove every column: Int, row: Int {
    if rows.has(row) and @columns_in(row).has(column) { columns.has(column) }
  } by {
    spec y = @grid.center(row) - @stroke.from.y
    spec a = @x_at(y - @solid.radius)
    spec b = @x_at(y + @solid.radius)
    prove xs.has(a) and xs.has(b)
    prove @grid.columns_between(min(a, b) - @solid.radius, max(a, b) + @solid.radius).has(column)
  }

  @area.columns.overlap(columns)
}

// Has all that `x_at` returns for any of `ys`.
fn Sweep.xs_at(self, ys: Interval) -> Interval {
  proved require @can_be_bounded(), (@stroke.to.y - @stroke.from.y).abs() >= 1.0, ys.is_within(1e24)

  claim result.is_within(1e10) by { x_is_between(self, ys.low, ys.low, ys.high) }
  claim every y: F64 {
    if ys.has(y) { result.has(@x_at(y)) }
  } by {
    if ys.has(y) { x_is_between(self, ys.low, y, ys.high) }
  }

  (a, b) = (@x_at(ys.low), @x_at(ys.high))
  Interval { low: min(a, b), high: max(a, b) }
}

// The columns whose centers are within `radius` of some of `xs`.
fn columns_near(grid: Grid, xs: Interval, radius: F64) -> Span {
  proved require xs.is_within(1e10), 0.0 <= radius <= 1e9

  claim every a: F64, b: F64, column: Int {
    inner = grid.columns_between(min(a, b) - radius, max(a, b) + radius)
    if xs.has(a) and xs.has(b) and inner.has(column) { result.has(column) }
  } by {
    if xs.has(a) and xs.has(b) {
      spec low = min(a, b) - radius
      spec high = max(a, b) + radius
      prove -1e11 <= xs.low - radius <= low <= 1e11
      prove -1e11 <= high <= xs.high + radius <= 1e11
      a_wider_range_has_more(grid, low, high, xs.low - radius, xs.high + radius)
    }
  }

  grid.columns_between(xs.low - radius, xs.high + radius)
}

// How far some columns' or rows' centers are beyond `origin`.
fn offsets(grid: Grid, cells: Span, origin: F64) -> Interval {
  proved require cells.size() > 0, is_modest(origin)

  claim result.is_within(1e12)
  claim every index: Int {
    if cells.has(index) { result.has(grid.center(index) - origin) }
  }

  Interval { low: grid.center(cells.first) - origin, high: grid.center(cells.end - 1) - origin }
}

// When the tip is nearest to a point that's this far along the stroke's line.
fn Sweep.time_at(self, distance: F64) -> F64 {
  if distance <= 0.0 { 0.0 } else if distance >= @travel { 1.0 } else { distance / @travel }
}
