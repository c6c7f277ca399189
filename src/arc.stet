// Curved moves, which are simulated as short chords. An arc turns about a vertical axis, and it's a
// helix if its ends are at different heights.
import math { tau }
import ./sweep { Position }

// How far a chord may stray from its arc, in micrometers.
pub const chord_error = 0.2

// Programs round their numbers, so an arc's ends are seldom at just the same radius. Within this
// many micrometers, the radius changes evenly along the way.
const max_radius_change = 10.0

// `from` and `to` are measured from the axis, apart from z. `turn` is counterclockwise radians.
pub type Arc { axis: (F64, F64), from: Position, to: Position, turn: F64 }

// An arc that ends where it began, seen from above, is a full circle.
pub fn Arc.new(start: Position, end: Position, axis: (F64, F64), is_clockwise: Bool) -> Arc {
  from = Position { x: start.x - axis.0, y: start.y - axis.1, z: start.z }
  to = Position { x: end.x - axis.0, y: end.y - axis.1, z: end.z }
  angle = (from.x * to.y - from.y * to.x).atan2(from.x * to.x + from.y * to.y)
  turn = if is_clockwise {
    if angle < 0.0 { angle } else { angle - tau }
  } else {
    if angle > 0.0 { angle } else { angle + tau }
  }

  Arc { axis, from, to, turn }
}

fn radius(offset: Position) -> F64 { (offset.x * offset.x + offset.y * offset.y).sqrt() }

pub fn Arc.is_round(self) -> Bool {
  (first, last) = (radius(@from), radius(@to))
  first > 0.0 and last > 0.0 and (last - first).abs() <= max_radius_change
}

// A chord across a small angle strays by about radius * angle² / 8.
pub fn Arc.chord_count(self) -> Size {
  widest = max(radius(@from), radius(@to)) + max_radius_change
  count = (@turn.abs() * (widest / (8.0 * chord_error)).sqrt()).ceil()
  Size(count.to_int(1, Size.largest()) else panic("an arc's turn and radius are finite, and not 0"))
}

// The position after a fraction of the arc, from 0 to 1.
pub fn Arc.at(self, fraction: F64) -> Position {
  scale = 1.0 + (radius(@to) / radius(@from) - 1.0) * fraction
  (sin, cos) = ((@turn * fraction).sin(), (@turn * fraction).cos())
  Position {
    x: @axis.0 + (@from.x * cos - @from.y * sin) * scale,
    y: @axis.1 + (@from.x * sin + @from.y * cos) * scale,
    z: @from.z + (@to.z - @from.z) * fraction,
  }
}
