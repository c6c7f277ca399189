// Steps for the proofs in bounds.stet. Each says that a little arithmetic keeps numbers in order.
part of sweep

proof fn is_no_wider(smaller: F64, farther: F64, radius: F64, aside: F64) {
  spec inner = smaller * smaller - farther * farther
  spec outer = radius * radius - aside * aside
  claim if 0.0 <= aside <= farther < smaller <= radius <= 1e9 {
    0.0 <= inner.sqrt() <= outer.sqrt() + 1.0 <= 1e10
  } by {
    prove 0.0 <= inner <= outer <= 1e19
    roots_are_in_order(inner, outer)
  }
}

proof fn roots_are_in_order(a: F64, b: F64) {
  require 0.0 <= a <= b <= 1e19

  claim 0.0 <= a.sqrt() <= b.sqrt() + 1.0 <= 1e10
}

proof fn heights_are_in_order(sweep: Sweep, near: F64, far: F64) {
  require sweep.can_be_bounded(), near <= far

  spec first = sweep.height_at(sweep.time_at(near))
  spec last = sweep.height_at(sweep.time_at(far))
  claim if sweep.stroke.to.z - sweep.stroke.from.z < 0.0 { last <= first } else { first <= last }

  spec early = sweep.time_at(near)
  spec late = sweep.time_at(far)
  times_are_in_order(sweep, near, far)
  places_are_in_order(sweep.stroke.from.z, sweep.stroke.to.z, early, late)
  rounding_keeps_order(sweep.stroke.at(early).z, sweep.stroke.at(late).z, sweep.solid.lift)
  rounding_keeps_order(sweep.stroke.at(late).z, sweep.stroke.at(early).z, sweep.solid.lift)
}

proof fn times_are_in_order(sweep: Sweep, near: F64, far: F64) {
  require 0.0 <= sweep.travel <= 1e9, near <= far

  claim 0.0 <= sweep.time_at(near) <= sweep.time_at(far) <= 1.0
}

// This is `Stroke.at`, along one axis.
proof fn places_are_in_order(from: F64, to: F64, early: F64, late: F64) {
  require is_modest(from), is_modest(to), 0.0 <= early <= late <= 1.0

  spec first = from + (to - from) * early
  spec last = from + (to - from) * late
  claim first.abs() <= 1e10 and last.abs() <= 1e10
  claim if to - from < 0.0 { last <= first } else { first <= last }
}

proof fn rounding_keeps_order(a: F64, b: F64, lift: F64) {
  require a.abs() <= 1e10, b.abs() <= 1e10, is_modest(lift)

  claim if a <= b { to_height(a + lift) <= to_height(b + lift) }
}

proof fn x_is_between(sweep: Sweep, low: F64, y: F64, high: F64) {
  spec whole = sweep.stroke.to.y - sweep.stroke.from.y

  require sweep.can_be_bounded(), whole.abs() >= 1.0, -1e24 <= low <= y <= high <= 1e24

  spec a = sweep.x_at(low)
  spec b = sweep.x_at(high)
  claim -1e10 <= min(a, b) <= sweep.x_at(y) <= max(a, b) <= 1e10

  fractions_are_in_order(low, y, whole)
  fractions_are_in_order(y, high, whole)
  spec early = (if whole > 0.0 { low / whole } else { high / whole }).clamp(0.0, 1.0)
  spec late = (if whole > 0.0 { high / whole } else { low / whole }).clamp(0.0, 1.0)
  spec time = (y / whole).clamp(0.0, 1.0)
  places_are_in_order(sweep.stroke.from.x, sweep.stroke.to.x, early, time)
  places_are_in_order(sweep.stroke.from.x, sweep.stroke.to.x, time, late)
}

proof fn fractions_are_in_order(a: F64, b: F64, whole: F64) {
  require -1e24 <= a <= b <= 1e24, 1.0 <= whole.abs() <= 1e10

  spec first = (a / whole).clamp(0.0, 1.0)
  spec last = (b / whole).clamp(0.0, 1.0)
  claim if whole > 0.0 { 0.0 <= first <= last <= 1.0 } else { 0.0 <= last <= first <= 1.0 }
}

proof fn a_wider_range_has_more(grid: Grid, low: F64, high: F64, lower: F64, higher: F64) {
  require -1e11 <= lower <= low <= 1e11, -1e11 <= high <= higher <= 1e11

  spec inner = grid.columns_between(low, high)
  spec outer = grid.columns_between(lower, higher)
  claim inner.size() == 0 or outer.contains(inner)

  prove (lower / F64(grid.cell) - 0.5).ceil() <= (low / F64(grid.cell) - 0.5).ceil()
  prove (high / F64(grid.cell) + 0.5).floor() <= (higher / F64(grid.cell) + 0.5).floor()
}
