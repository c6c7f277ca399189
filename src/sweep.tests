import random
import ./tool { Tip, Tool }

const small_grid = Grid { columns: 12, rows: 12, cell: 100, top: 2000 }

fn sweep_of(tip: Tip, diameter: Int, stroke: Stroke) -> Sweep {
  Sweep(
    small_grid,
    stroke,
    Tool { tip, diameter, length: 9999, holder_diameter: 9999 }.cutter(0.25),
  )
}

test "a flat tool on a ramp is lowest as it leaves a cell" {
  from = Position { x: 50.0, y: 550.0, z: 1500.0 }
  sweep = sweep_of(:flat, 400, Stroke { from, to: Position { ..from, x: 1050.0, z: 500.0 } })
  expect sweep.floor(3, 5) == 1000
  expect sweep.floor(11, 5) == 500
  expect sweep.floor(3, 7) is none  // Its side only touches this cell.
}

// Steps a tool along a stroke, and returns the lowest that it gets over a point.
fn stepped_floor(tip: Tip, radius: F64, stroke: Stroke, x: F64, y: F64) -> F64 {
  var lowest = F64.infinity()
  for step in 0..=2000 {
    at = stroke.at(F64(step) / 2000.0)
    distance = (at.x - x).hypot(at.y - y)
    if distance >= radius { continue }
    rise = match tip {
      :flat => 0.0
      :ball => radius - (radius * radius - distance * distance).sqrt()
      :cone(angle) => distance / (F64(angle) / 2.0).to_radians().tan()
    }

    lowest = min(lowest, at.z + rise)
  }

  lowest
}

fn any_position(edit rng: random.Rng) -> Position {
  Position { x: F64(rng.below(1600) - 200), y: F64(rng.below(1600) - 200), z: F64(rng.below(1500)) }
}

// A step is about a micrometer at most. So a sweep's floor lies between those of two stepped tools,
// one that much wider and one that much thinner, give or take a step's height and the rounding.
test "a sweep agrees with a tool that's stepped along" {
  var rng = random.new(each(0..15))
  tip: Tip = each(:flat, :ball, :cone(60), :cone(150))
  diameter = 200 + rng.below(700)
  from = any_position(edit rng)
  far = any_position(edit rng)
  stroke = Stroke {
    from,
    to: each(far, Position { ..far, z: from.z }, Position { ..from, z: far.z }),
  }

  sweep = sweep_of(tip, diameter, stroke)
  for row in 0..12 {
    for column in 0..12 {
      (x, y) = (F64(column * 100 + 50), F64(row * 100 + 50))
      outer = stepped_floor(tip, F64(diameter) / 2.0 + 1.0, stroke, x, y)
      inner = stepped_floor(tip, F64(diameter) / 2.0 - 1.0, stroke, x, y)
      if sweep.floor(column, row) is some(floor) {
        expect outer - 3.0 <= F64(floor) <= inner + 2.0
        expect sweep.area.has(column, row) and sweep.columns_in(row).has(column)
      } else {
        expect inner == F64.infinity()
      }
    }
  }
}

// The claims only say that a bound is safe. A loose one would make a short tool slow.
test "a flat solid's bound over one cell is its floor there, near enough" {
  var rng = random.new(each(0..15))
  from = any_position(edit rng)
  to = Position { ..any_position(edit rng), z: from.z + each(-200.0, 0.0, 200.0) }
  diameter = 200 + rng.below(700)
  stroke = Stroke { from, to }
  (sweep, wider) = (sweep_of(:flat, diameter, stroke), sweep_of(:flat, diameter + 4, stroke))
  for row in 0..12 {
    for column in 0..12 {
      cell = Area {
        columns: Span { first: column, end: column + 1 },
        rows: Span { first: row, end: row + 1 },
      }

      bound = sweep.lowest_over(cell) else 9999
      expect (wider.floor(column, row) else 9999) <= bound <= (sweep.floor(column, row) else 9999)
    }
  }
}

test "on a long diagonal, a few rows have few of the area's columns" {
  from = Position { x: 0.0, y: each(0.0, 1200.0), z: 0.0 }
  sweep =
    sweep_of(:flat, 200, Stroke { from, to: Position { x: 1200.0, y: 1200.0 - from.y, z: 0.0 } })
  expect sweep.area.columns == Span { first: 0, end: 12 }
  expect sweep.columns_in_any(Span { first: 5, end: 7 }) == Span { first: 4, end: 8 }
}
