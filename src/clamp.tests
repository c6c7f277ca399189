import random
import ./tool { Tip, Tool }

const post = Clamp { outline: Rectangle { left: 0, front: 0, right: 300, back: 1 }, top: 0 }

fn any_position(edit rng: random.Rng) -> Position {
  Position {
    x: F64(rng.below(2000) - 900),
    y: F64(rng.below(2000) - 1000),
    z: F64(rng.below(900) - 600),
  }
}

// Steps a solid along a stroke, and says whether its underside is ever below the post's top.
fn stepped_hit(solid: Solid, stroke: Stroke) -> Bool {
  for step in 0..=3000 {
    tip = stroke.at(F64(step) / 3000.0)
    distance = max(max(-tip.x, tip.x - 300.0), 0.0).hypot(max(max(-tip.y, tip.y - 1.0), 0.0))
    if distance < solid.radius and tip.z + solid.underside(distance * distance) < 0.0 {
      return true
    }
  }

  false
}

test "a clamp is hit just when a tool that's stepped along hits it" {
  var rng = random.new(7), hits = 0
  tip: Tip = each(:flat, :ball, :cone(60), :cone(150))
  tool = Tool { tip, diameter: 700, length: 9999, holder_diameter: 9999 }
  for _ in 0..300 {
    stroke = Stroke { from: any_position(edit rng), to: any_position(edit rng) }
    if post.is_hit_by(tool.cutter(0.0), stroke) {
      expect stepped_hit(Solid { ..tool.cutter(-2.0), lift: tool.cutter(-2.0).lift - 1.0 }, stroke)
      hits += 1
    } else {
      expect not stepped_hit(tool.cutter(0.0), stroke)
    }
  }

  expect 30 < hits < 270
}
