import math { pi }

fn at(x: F64, y: F64, z: F64 = 0.0) -> Position { Position { x, y, z } }

fn distance(a: Position, b: Position) -> F64 { (a.x - b.x).hypot(a.y - b.y).hypot(a.z - b.z) }

test "an arc goes the way that it's told" {
  (east, north) = (at(1000.0, 0.0), at(0.0, 1000.0))
  origin = (0.0, 0.0)
  expect Arc(east, north, origin, false).turn.is_near(pi / 2.0, 1e-9)
  expect Arc(east, north, origin, true).turn.is_near(-pi * 1.5, 1e-9)
  expect Arc(east, at(-1000.0, 0.0), origin, true).turn.is_near(-pi, 1e-9)
  expect Arc(at(-1000.0, 0.0), east, origin, false).turn.is_near(pi, 1e-9)
  expect Arc(east, east, origin, false).turn == tau and Arc(east, east, origin, true).turn == -tau
}

test "a helix drops evenly, and ends where it should" {
  end = at(1505.0, 500.0, -800.0)
  helix = Arc(at(1500.0, 500.0), end, (500.0, 500.0), false)
  expect distance(helix.at(0.25), at(500.0, 1501.25, -200.0)) < 1e-6
  expect distance(helix.at(1.0), end) < 1e-6
}

test "no chord strays far from its arc" {
  start = each(1.0, 7.0, 500.0, 1e7)
  arc = Arc(at(start, 0.0), at(0.0, start + each(0.0, 10.0)), (0.0, 0.0), each(true, false))
  count = F64(arc.chord_count())
  for index in 0..arc.chord_count() {
    chord = sweep.Stroke { from: arc.at(F64(index) / count), to: arc.at(F64(index + 1) / count) }
    expect distance(chord.at(0.5), arc.at((F64(index) + 0.5) / count)) <= chord_error
  }
}
