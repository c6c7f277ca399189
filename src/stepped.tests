// A tool that's stepped along its path, for other tests to compare with. It follows an arc's true
// curve, and shares no geometry with the code that it checks.
import math { tau }
import ./move { Move }
import ./sweep { Position }
import ./tool { Tool }

// The places that a move's tip passes through, from end to end, no more than `step` apart.
pub fn steps_of(move: Move, step: F64) -> List<Position> {
  var count = 8
  loop {
    steps = List.filled_by(count + 1, i => tip_at(move, F64(i) / F64(count)))
    var longest = 0.0
    for i in 0..count {
      (a, b) = (steps[i], steps[i + 1])
      longest = max(longest, (a.x - b.x).hypot(a.y - b.y).hypot(a.z - b.z))
    }

    if longest <= step { return steps }
    count = 1 + ((F64(count) * longest / step).ceil().to_int() else panic("a move is finite"))
  }
}

fn tip_at(move: Move, fraction: F64) -> Position {
  (from, to) = (move.from, move.to)
  z = between(F64(from.z), F64(to.z), fraction)
  :arc(center_x, center_y, is_clockwise) = move.motion else {
    x = between(F64(from.x), F64(to.x), fraction)
    return Position { x, y: between(F64(from.y), F64(to.y), fraction), z }
  }

  (first_radius, first_angle) = polar(from.x - center_x, from.y - center_y)
  (last_radius, end_angle) = polar(to.x - center_x, to.y - center_y)
  var last_angle = end_angle
  if is_clockwise and last_angle >= first_angle { last_angle -= tau }
  if not is_clockwise and last_angle <= first_angle { last_angle += tau }
  radius = between(first_radius, last_radius, fraction)
  angle = between(first_angle, last_angle, fraction)
  Position { x: F64(center_x) + radius * angle.cos(), y: F64(center_y) + radius * angle.sin(), z }
}

fn between(first: F64, last: F64, fraction: F64) -> F64 { first + (last - first) * fraction }

fn polar(x: Int, y: Int) -> (F64, F64) { (F64(x).hypot(F64(y)), F64(y).atan2(F64(x))) }

// How far above its tip a tool is at a distance from its axis, with a layer `trim` off its sides.
pub fn rise(tool: Tool, distance: F64, trim: F64) -> F64 {
  radius = F64(tool.diameter) / 2.0 - trim
  if distance >= radius { return F64.infinity() }
  match tool.tip {
    :flat => 0.0
    :ball => radius + trim - (radius * radius - distance * distance).sqrt()
    :cone(angle) => (distance + trim) / (F64(angle) / 2.0).to_radians().tan()
  }
}

// The same for its holder.
pub fn holder_rise(tool: Tool, distance: F64, trim: F64) -> F64 {
  if distance < F64(tool.holder_diameter) / 2.0 - trim { F64(tool.length) } else { F64.infinity() }
}

// How far a tool's axis is from the center of a cell that's `size` wide.
pub fn distance_to_cell(tip: Position, column: Int, row: Int, size: Int) -> F64 {
  (tip.x - F64(column * size + size / 2)).hypot(tip.y - F64(row * size + size / 2))
}
