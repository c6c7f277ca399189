// Clamps are boxes that a tool mustn't touch. They aren't sampled on the grid, so one may stand
// beside the block, or be thinner than a cell.
import ./shape { Rectangle }
import ./sweep { Position, Stroke }
import ./tool { Solid }
import ./units { Coordinate }

// Each step keeps two thirds of the stroke, so this many leave far less than a micrometer.
const search_steps = 60

// Everything under `top` counts as part of the clamp, since a tool can only come from above.
pub data Clamp { outline: Rectangle, top: Coordinate }

pub fn Clamp.is_hit_by(self, solid: Solid, stroke: Stroke) -> Bool {
  if not @is_near(solid.radius, stroke) { return false }

  // Only the part of the stroke in which the solid reaches below the top matters.
  (first, last) = (@dip(solid, stroke.from), @dip(solid, stroke.to))
  if first <= 0.0 and last <= 0.0 { return false }
  var early = if first < 0.0 { first / (first - last) } else { 0.0 }
  var late = if last < 0.0 { first / (first - last) } else { 1.0 }

  // There the gap is convex in time, so a ternary search finds its least.
  for _ in 0..search_steps {
    third = (late - early) / 3.0
    (a, b) = (@gap(solid, stroke.at(early + third)), @gap(solid, stroke.at(late - third)))
    if min(a, b) < 0.0 { return true }
    if a < b { late -= third } else { early += third }
  }

  false
}

fn Clamp.is_near(self, radius: F64, stroke: Stroke) -> Bool {
  Stroke { from, to } = stroke
  min(from.x, to.x) - radius < F64(@outline.right)
    and max(from.x, to.x) + radius > F64(@outline.left)
    and min(from.y, to.y) - radius < F64(@outline.back)
    and max(from.y, to.y) + radius > F64(@outline.front)
}

// How far the solid reaches below the clamp's top.
fn Clamp.dip(self, solid: Solid, tip: Position) -> F64 { F64(@top) - tip.z - solid.lift }

// The distance from the solid to the clamp, at the level of the clamp's top. It's negative in a
// crash.
fn Clamp.gap(self, solid: Solid, tip: Position) -> F64 {
  dx = tip.x - tip.x.clamp(F64(@outline.left), F64(@outline.right))
  dy = tip.y - tip.y.clamp(F64(@outline.front), F64(@outline.back))
  (dx * dx + dy * dy).sqrt() - solid.radius_at(@dip(solid, tip))
}
