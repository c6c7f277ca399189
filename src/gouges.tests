// Draws jobs whose cuts lie close to the tolerance, and says which of their moves are gouges.
import random
import ./batch { Report }
import ./move { Point }
import ./samples { job_of, reports_on, xyz }
import ./stepped { distance_to_cell, rise, steps_of }
import ./sweep { Position, Stroke }
import ./tool { Tool }
import ./units { mm }

// A ledge that's 2 high, and behind it a wall that's 3.5 high. A tool at y 1.25 touches the wall.
const ledge = """
  block 3 3 4 0.5
  part box 0 0 3 3 2
  part box 0 2.25 3 3 3.5
  tool 0 flat 2 9 5
  tool 1 ball 2 9 5
  tool 2 cone 2 9 5 90
  """

fn gouge_in(report: Report) -> Spot? {
  for warning in report.warnings {
    if warning is :gouge(spot) { return spot }
  }

  none
}

// Here a tool is near the wall, and near the ledge, the wall's top or some height between them.
fn near_the_wall(edit rng: random.Rng, tolerance: Int) -> Point {
  spread = 3 * tolerance / 2 + 20
  levels = [2000, 2000 + rng.below(1500), 3500]
  Point {
    x: rng.below(4000) - 500,
    y: 1240 + rng.below(min(spread, 200)),
    z: levels[rng.below(3)] + 10 - rng.below(spread),
  }
}

// Five passes, each of which is one straight move, a shallow curve or many short moves.
fn passes_along_the_wall(seed: Int, tolerance: Int) -> Job {
  var rng = random.new(seed)
  var from = near_the_wall(edit rng, tolerance)
  var text = "{ledge}\ntolerance {mm(tolerance)}\nstart {xyz(from)}"
  for _ in 0..5 {
    text.add("\nuse {rng.below(4) % 3}")
    var to = near_the_wall(edit rng, tolerance)
    match rng.below(3) {
      0 => text.add("\nline {xyz(to)}")
      1 => {
        half = if from.x < 1500 { 800 } else { -800 }
        to = Point { x: from.x + 2 * half, y: from.y, z: to.z }
        center = "{mm(from.x + half)} {mm(from.y - 1000 - rng.below(9000))}"
        text.add("\n{if half > 0 { "cw" } else { "ccw" }} {xyz(to)} {center}")
      }
      else => for i in 1..=60 {
        at = Point {
          x: from.x + (to.x - from.x) * i / 60,
          y: from.y + (to.y - from.y) * i / 60,
          z: from.z + (to.z - from.z) * i / 60,
        }

        text.add("\nline {xyz(at)}")
      }
    }

    from = to
  }

  job_of(text)
}

const step = 4.0  // The model moves a tool by at most this many micrometers at a time.

// The depth of a gouge, as closely as stepping can tell it. It's 0 for no gouge.
data Depth { least: F64 = 0.0, most: F64 = 0.0 }

// This looks at the tool and the intended shape alone, and never at the metal.
fn stepped_gouge(job: Job, tool: Tool, steps: [Position], column: Int, row: Int) -> Depth {
  intended = F64(job.intended.at(column, row))
  (downward, sideways) = (F64(job.tolerance), min(F64(job.tolerance), 100.0))
  var least = 0.0, most = 0.0, may_be_inside = false
  for at in steps {
    distance = distance_to_cell(at, column, row, job.grid.cell)
    dip = intended - at.z
    deepest = dip - rise(tool, distance, -step) + step
    if deepest <= 0.0 { continue }
    most = max(most, deepest)
    if dip - rise(tool, distance, sideways - step) > -step { may_be_inside = true }
    if dip - rise(tool, distance, sideways + 1.0) > 1.0 {
      least = max(least, dip - rise(tool, distance, 1.0) - 1.0)
    }
  }

  Depth {
    least: if least > downward { least } else { 0.0 },
    most: if most > downward and may_be_inside { most } else { 0.0 },
  }
}

test "a move is a gouge just when it's beyond the tolerance at a cell, and deeper than any before" {
  job = passes_along_the_wall(each(0..150), each(0, 30, 100, 300))
  var earlier = List.filled(job.grid.cell_count(), Depth {})
  for index, report in reports_on(job) {
    (move, found) = (job.moves[index], gouge_in(report))
    steps = steps_of(move, step)
    for cell, edit before in earlier {
      (column, row) = (cell % job.grid.columns, cell / job.grid.columns)
      now = stepped_gouge(job, move.tool, steps, column, row)
      if now.least > before.most { expect F64(found?.depth else 0) >= now.least }
      if found is some(spot) and spot.column == column and spot.row == row {
        expect before.least < F64(spot.depth) <= now.most
      }

      before = Depth { least: max(before.least, now.least), most: max(before.most, now.most) }
    }
  }
}

test "going back along a ramp is no gouge, however each way is split into moves" {
  var rng = random.new(each(0..60))
  from = Point { x: rng.below(1000), y: 1000 + rng.below(1000), z: 3000 + rng.below(1000) }
  (dx, dy, dz) = (rng.below(30), rng.below(30) - 15, -rng.below(30))
  var points = List.filled_by(61, i => {
    Point { x: from.x + i * dx, y: from.y + i * dy, z: from.z + i * dz }
  })

  if rng.below(2) == 0 { points.reverse() }
  var text = "{ledge}\ntolerance {each("0.05", "0.3")}\nuse {each(0..3)}\nstart {xyz(points[0])}"
  (there, back) = each((60, 1), (1, 60), (3, 2))
  for i in 1..=there { text.add("\nline {xyz(points[i * 60 / there])}") }

  for i in reverse 0..back { text.add("\nline {xyz(points[i * 60 / back])}") }

  expect reports_on(job_of(text))[there..].filter_map(gouge_in) == []
}

// This ball's core grazes the cell at 2733, and is rising again before the ball is at its lowest.
test "only the part of a ramp where the core is inside counts toward its floor" {
  grid = Grid { columns: 1, rows: 1, cell: 500, top: 4000 }
  tool = Tool { tip: :ball, diameter: 2000, length: 9000, holder_diameter: 5000 }
  from = Position { x: 250.0, y: 1130.0, z: 2000.0 }
  stroke = Stroke { from, to: Position { ..from, x: 750.0, z: 1500.0 } }
  (cutter, core) = (Sweep(grid, stroke, tool.cutter(0.0)), Sweep(grid, stroke, tool.cutter(100.0)))
  intended: Height = each(2735, 2750, 2780, 3000)
  var lowest = F64.infinity()
  for i in 0..=1000 {
    at = stroke.at(F64(i) / 1000.0)
    distance = (at.x - 250.0).hypot(at.y - 250.0)
    if (at.z + rise(tool, distance, 100.0)).round() < F64(intended) {
      lowest = min(lowest, at.z + rise(tool, distance, 0.0))
    }
  }

  expect (F64(floor_while_inside(cutter, core, 0, 0, intended)) - lowest).abs() <= 1.0
}
