// Finds the center of a program's arc from its unrounded ends, and refuses an arc that rounding
// would spoil.
import ./ticks { Place, Ticks, rounded, rounds_to, ticks_per_micrometer }
import ./units { Coordinate }
import ./words { BadLine }

// An arc's R may be this much less than half the distance between its ends.
const max_shortfall = 10 * ticks_per_micrometer

// A program gives a center by I and J, or by R.
pub type Center = at(Place) | radius(Ticks)

// An arc as it's written.
pub data ExactArc { from: Place, to: Place, center: Center, is_clockwise: Bool }

// How far an arc goes round. A sliver is less than a quarter turn, and one that's nearly full is
// more than three quarters. A full circle's ends are on one straight line out from its center.
type Turn = sliver | between | nearly_full | full

pub fn ExactArc.rounded_center(self) -> (Coordinate, Coordinate) {
  // If rounding joins its ends, then either they were the same, or the arc is left with no radius.
  claim if succeeds and (@center is :radius(_) or @from.x != @to.x or @from.y != @to.y) {
    every x: Int, y: Int {
      if rounds_to(@from.x, x)
          and rounds_to(@from.y, y)
          and rounds_to(@to.x, x)
          and rounds_to(@to.y, y) {
        result.0 == x and result.1 == y
      }
    }
  }

  axis = match @center {
    :at(center) => center.rounded_xy()
    :radius(radius) => @center_for(radius)
  }

  @check_rounding(axis)
  axis
}

// Rounding can join ends that are a micrometer apart, or swap their order around the center.
// Machines differ on such an arc. One may hardly move, and another go right round.
fn ExactArc.check_rounding(self, axis: (Coordinate, Coordinate)) {
  (start, end) = (@from.rounded_xy(), @to.rounded_xy())
  checked = turn_around(axis, start, end, @is_clockwise)
  is_swapped =
    (@written_turn(), checked) is (:sliver, :nearly_full | :full) | (:nearly_full | :full, :sliver)

  if @center is :radius(_) {
    if is_swapped or checked is :full { fail never_full() }
  } else if start == end and (@from.x, @from.y) != (@to.x, @to.y) {
    fail BadLine { why: "an arc's ends differ, but round to the same X and Y" }
  } else if is_swapped {
    fail BadLine { why: "rounding would confuse a tiny arc with a whole turn" }
  }
}

// R's sign only says which side of half a turn an arc is on, so this takes the extreme on that
// side.
fn ExactArc.written_turn(self) -> Turn {
  match @center {
    :at(center) =>
      turn_around((center.x, center.y), (@from.x, @from.y), (@to.x, @to.y), @is_clockwise)
    :radius(radius) => if radius < 0 { :nearly_full } else { :sliver }
  }
}

fn turn_around(center: (Int, Int), from: (Int, Int), to: (Int, Int), is_clockwise: Bool) -> Turn {
  claim extent(from.0 - center.0, from.1 - center.1, to.0 - center.0, to.1 - center.1, is_clockwise)
    == match result {
      :sliver => :sliver
      :between => :between
      :nearly_full | :full => :whole
    }

  claim if from == to and from != center { result is :full }

  (ax, ay) = (i128(from.0 - center.0), i128(from.1 - center.1))
  (bx, by) = (i128(to.0 - center.0), i128(to.1 - center.1))
  if ax * bx + ay * by <= 0 { return :between }
  leftward = ax * by - ay * bx
  if leftward == 0 { return :full }
  if (leftward < 0) == is_clockwise { :sliver } else { :nearly_full }
}

// Two circles of this radius pass through both ends, and its sign picks one.
fn ExactArc.center_for(self, radius: Ticks) -> (Coordinate, Coordinate) {
  (dx, dy) = (@to.x - @from.x, @to.y - @from.y)
  chord_squared = squared(dx) + squared(dy)
  if chord_squared == 0 { fail never_full() }
  if chord_squared > squared(2 * (radius.abs() + max_shortfall)) {
    fail BadLine { why: "R is too short to reach the arc's end" }
  }

  // The center is `lean` half chords to the left of the chord's middle.
  side = if @is_clockwise == (radius < 0) { 1.0 } else { -1.0 }
  lean = side * (F64(max(squared(2 * radius) - chord_squared, 0)) / F64(chord_squared)).sqrt()
  x = rounded((@from.x + @to.x - nearest(lean * F64(dy))).floor_div(2))
  y = rounded((@from.y + @to.y + nearest(lean * F64(dx))).floor_div(2))
  (x, y)
}

fn never_full() -> BadLine { BadLine { why: "an arc with R can't end where it began" } }

fn squared(length: i128) -> i128 { length * length }

fn nearest(ticks: F64) -> Int {
  ticks.round().to_int() else panic("it's no more than a diameter")
}

// The rest is for claims. A sliver is less than a quarter of a turn, and a whole one is more than
// three quarters.
pub type Extent = sliver | whole | between

// How far an arc goes round, given its ends as measured from its center.
pub spec fn extent(ax: Int, ay: Int, bx: Int, by: Int, is_clockwise: Bool) -> Extent {
  opaque

  if ax * bx + ay * by <= 0 { return :between }
  is_ahead = if is_clockwise { ax * by < ay * bx } else { ax * by > ay * bx }
  if is_ahead { :sliver } else { :whole }
}
