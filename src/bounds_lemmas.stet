// Steps for the proofs in bounds.stet. Each says that a little arithmetic keeps numbers in order.
part of sweep

proof fn is_no_wider(smaller: F64, farther: F64, radius: F64, aside: F64) {
  spec inner = smaller * smaller - farther * farther
  spec outer = radius * radius - aside * aside
  claim if 0.0 <= aside <= farther < smaller <= radius <= 1e9 {
    0.0 <= inner.sqrt() <= outer.sqrt() + 1.0 <= 1e10
  } by {
    prove 0.0 <= inner <= outer <= 1e19
    roots_are_in_order(inner, outer)
  }
}

proof fn roots_are_in_order(a: F64, b: F64) {
  require 0.0 <= a <= b <= 1e19

  claim 0.0 <= a.sqrt() <= b.sqrt() + 1.0 <= 1e10
}

proof fn heights_are_in_order(sweep: Sweep, near: F64, far: F64) {
  require sweep.can_be_bounded(), near <= far

  spec first = sweep.height_at(sweep.time_at(near))
  spec last = sweep.height_at(sweep.time_at(far))
  claim if sweep.stroke.to.z - sweep.stroke.from.z < 0.0 { last <= first } else { first <= last }

  spec early = sweep.time_at(near)
  spec late = sweep.time_at(far)
  times_are_in_order(sweep, near, far)
  places_are_in_order(sweep.stroke.from.z, sweep.stroke.to.z, early, late)
  rounding_keeps_order(sweep.stroke.at(early).z, sweep.stroke.at(late).z, sweep.solid.lift)
  rounding_keeps_order(sweep.stroke.at(late).z, sweep.stroke.at(early).z, sweep.solid.lift)
}

proof fn times_are_in_order(sweep: Sweep, near: F64, far: F64) {
  require 0.0 <= sweep.travel <= 1e9, near <= far

  claim 0.0 <= sweep.time_at(near) <= sweep.time_at(far) <= 1.0
}

// This is `Stroke.at`, along one axis.
proof fn places_are_in_order(from: F64, to: F64, early: F64, late: F64) {
  require is_modest(from), is_modest(to), 0.0 <= early <= late <= 1.0

  spec first = from + (to - from) * early
  spec last = from + (to - from) * late
  claim first.abs() <= 1e10 and last.abs() <= 1e10
  claim if to - from < 0.0 { last <= first } else { first <= last }
}

proof fn rounding_keeps_order(a: F64, b: F64, lift: F64) {
  require a.abs() <= 1e10, b.abs() <= 1e10, is_modest(lift)

  claim if a <= b { to_height(a + lift) <= to_height(b + lift) }
}
