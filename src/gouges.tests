// Which moves are gouges. Cases that were worked out by hand come first, and then drawn jobs whose
// cuts lie close to the tolerance.
import random
import ./move { Point }
import ./samples {
  CheckedMove, any_tool, checked_moves, job_of, nearest, random_job, reports_on, spot_in,
  warnings_for, xyz,
}
import ./stepped { distance_to_cell, rise, steps_of }
import ./sweep { Position, Stroke }
import ./tool { Tool }
import ./units { mm }

// A tool at y 5.5 touches this wall, which stands from 7 to 10.
const tall_wall = "tolerance 0.1\npart box 0 0 20 10 7\npart box 0 6.5 20 10 10"

test "a cut may reach the intended shape, but not go below it" {
  pocket = "part box 0 0 20 10 10\npart box 4 4 16 6 8\nstart 5 5 12\nline 5 5 8"
  expect warnings_for("{pocket}\nline 15 5 8").is_empty()
  expect warnings_for("{pocket}\nline 16 5 8") == ["warning 2 gouge x 16.5 y 4.5 depth 2"]

  // Leaving a gouge isn't another one.
  expect warnings_for("{pocket}\nline 5 5 7.999\nrapid 5 5 12")
    == ["warning 2 gouge x 4.5 y 4.5 depth 0.001"]
}

test "the tolerance applies downward and sideways" {
  wall = "tolerance 0.01\npart box 0 0 20 10 8\npart box 0 6 20 10 10"
  expect warnings_for("{wall}\nstart -5 5.51 7.99\nline 25 5.51 7.99").is_empty()
  expect warnings_for("{wall}\nstart -5 5 7.989\nline 25 5 7.989")
    == ["warning 1 gouge x 0.5 y 4.5 depth 0.011"]
  expect warnings_for("{wall}\nstart -5 5.511 8\nline 25 5.511 8")
    == ["warning 1 gouge x 0.5 y 6.5 depth 2"]
}

test "a gouge's depth stops at the block's bottom" {
  drill = "tolerance 0.1\nstart 10 5 12\ntool 2 flat 2 30 6\nuse 2\nline 10 5 -5"
  expect warnings_for("part box 0 0 20 10 0.1\n{drill}").is_empty()
  expect warnings_for("part box 0 0 20 10 0.101\n{drill}")
    == ["warning 1 gouge x 9.5 y 4.5 depth 0.101"]
}

test "passes that creep into a wall or a floor are a gouge once they're beyond the tolerance" {
  expect warnings_for(
    "{tall_wall}\nstart 9.5 5 7\nline 9.5 5.55 7\nline 9.5 5.6 7\nline 9.5 5.601 7"
  ) == ["warning 3 gouge x 9.5 y 6.5 depth 3"]
  expect warnings_for("{tall_wall}\nstart 9 3 7\nline 9 3 6.95\nline 9 3 6.9\nline 9 3 6.899")
    == ["warning 3 gouge x 8.5 y 2.5 depth 0.101"]
}

test "a wall's top and its side may each be shaved" {
  expect warnings_for("{tall_wall}\nstart 9.5 7 9.9\nline 9.5 5.6 9.9\nline 9.5 5.6 7").is_empty()
}

test "a gouge that goes deeper is another one, even above where the wall was shaved to" {
  shave = "start 9.5 5.55 7\nline 9.5 5.55 9"
  expect warnings_for("{tall_wall}\n{shave}\nline 9.5 5.7 9\nrapid 9.5 5.7 8\nrapid 9.5 5.7 12")
    == ["warning 2 gouge x 9.5 y 6.5 depth 1", "warning 3 gouge x 9.5 y 6.5 depth 2"]
}

test "one ramp that cuts a cell beyond each tolerance in turn is a gouge" {
  expect warnings_for("{tall_wall}\nstart 9.5 5.65 10\nline 9.5 5.45 9.8")
    == ["warning 1 gouge x 9.5 y 6.5 depth 0.15"]
}

test "a rapid that takes no metal from a ramp isn't a gouge for being beyond each tolerance in turn" {
  ramp = "start 9.5 5.65 10\nline 9.5 5.6 9.95\nline 9.5 5.45 9.8"
  expect warnings_for("{tall_wall}\n{ramp}\nline 9.5 5.452 9.8\nrapid 9.5 5.652 10").is_empty()
}

test "what a rapid may touch isn't added to the tolerance, sideways or downward" {
  shaved = "{tall_wall}\nstart 9.5 5 7\nline 9.5 5.6 7"
  expect warnings_for("{shaved}\nrapid 9.5 5.601 7") == ["warning 2 gouge x 9.5 y 6.5 depth 3"]

  face = "tolerance 0.01\npart box 0 0 20 10 10\ntool 2 cone 2 9 6 30\nuse 2\nstart 9.5 5.5 12"
  expect warnings_for("{face}\nrapid 9.5 5.5 9.99").is_empty()
  expect warnings_for("{face}\nrapid 9.5 5.5 9.985") == ["warning 1 gouge x 9.5 y 5.5 depth 0.013"]
}

test "a move is called a gouge just when it takes metal that the part needs" {
  job = random_job(each(0..30))
  for CheckedMove { report, before, after, .. } in checked_moves(job) {
    var has_gouged = false
    for row, heights in after.rows {
      for column, height in heights {
        if height < before.at(column, row) and height < job.intended.at(column, row) {
          has_gouged = true
        }
      }
    }

    expect (spot_in(report, :gouge) is not none) == has_gouged
  }
}

// A ledge that's 2 high, and behind it a wall that's 3.5 high. A tool at y 1.25 touches the wall.
const ledge = """
  block 3 3 4 0.5
  part box 0 0 3 3 2
  part box 0 2.25 3 3 3.5
  tool 0 flat 2 9 5
  tool 1 ball 2 9 5
  tool 2 cone 2 9 5 90
  """

// Here a tool is near the wall, and near the ledge, the wall's top or some height between them.
fn near_the_wall(edit rng: random.Rng, tolerance: Int) -> Point {
  spread = 3 * tolerance / 2 + 20
  levels = [2000, 2000 + rng.below(1500), 3500]
  Point {
    x: rng.below(4000) - 500,
    y: 1240 + rng.below(min(spread, 200)),
    z: levels[rng.below(3)] + 10 - rng.below(spread),
  }
}

// Five passes, each of which is one straight move, a shallow curve or many short moves.
fn passes_along_the_wall(seed: Int, tolerance: Int) -> Job {
  var rng = random.new(seed)
  var from = near_the_wall(edit rng, tolerance)
  var text = "{ledge}\ntolerance {mm(tolerance)}\nstart {xyz(from)}"
  for _ in 0..5 {
    text.add("\nuse {rng.below(4) % 3}")
    var to = near_the_wall(edit rng, tolerance)
    match rng.below(3) {
      0 => text.add("\nline {xyz(to)}")
      1 => {
        half = if from.x < 1500 { 800 } else { -800 }
        to = Point { x: from.x + 2 * half, y: from.y, z: to.z }
        center = "{mm(from.x + half)} {mm(from.y - 1000 - rng.below(9000))}"
        text.add("\n{if half > 0 { "cw" } else { "ccw" }} {xyz(to)} {center}")
      }
      else => for i in 1..=60 {
        at = Point {
          x: from.x + (to.x - from.x) * i / 60,
          y: from.y + (to.y - from.y) * i / 60,
          z: from.z + (to.z - from.z) * i / 60,
        }

        text.add("\nline {xyz(at)}")
      }
    }

    from = to
  }

  job_of(text)
}

// Four circles or helixes in a bore or around a boss, with a drawn tool. The wall is 1.5 high, and
// its center is drawn too, so that its cells are at all distances from it.
fn circles_along_a_round_wall(seed: Int, tolerance: Int) -> Job {
  var rng = random.new(seed)
  (x, y, is_bore) = (1750 + rng.below(500), 1750 + rng.below(500), rng.below(2) == 0)
  (outside, inside, radius) = if is_bore { (3500, 2000, 1700) } else { (2000, 3500, 800) }
  setup = """
    block 4 4 4 0.5
    tolerance {mm(tolerance)}
    part box 0 0 4 4 {mm(outside)}
    part disc {mm(x)} {mm(y)} {mm(2 * radius)} {mm(inside)}
    tool 1 {any_tool(edit rng)}
    use 1
    """
  tool = job_of("{setup}\nstart 0 0 0\nline 0 0 0").moves[0].tool

  // On this circle, a tool on the floor touches the wall's top edge.
  var reach = tool.diameter / 2
  while rise(tool, F64(reach), 0.0) > 1500.0 { reach -= 1 }

  touching = if is_bore { radius - reach } else { radius + reach }
  var text = "{setup}\nstart {mm(x + touching)} {mm(y)} 2"
  for _ in 0..4 {
    into_wall = rng.below(min(tolerance, 100) * 3 / 2 + 40) - 30
    east = x + touching + if is_bore { into_wall } else { -into_wall }
    heights = List.filled_by(2, _ => mm(2030 - rng.below(tolerance * 21 / 20 + 32)))
    text.add("\nline {mm(east)} {mm(y)} {heights[0]}")
    way = if rng.below(2) == 0 { "cw" } else { "ccw" }
    text.add("\n{way} {mm(east)} {mm(y)} {heights[1]} {mm(x)} {mm(y)}")
  }

  job_of(text)
}

// A drawn tool's path of two lines and a half circle. The intended shape is just what that leaves,
// so it has slopes, corners and curved walls.
data Carving { setup: Text, points: List<Point>, way: Text }

fn carving(edit rng: random.Rng) -> Carving {
  points = List.filled_by(4, _ => {
    Point { x: 2 * rng.below(1500), y: 2 * rng.below(1500), z: 2000 + rng.below(2000) }
  })

  setup = "block 3 3 4 0.5\ntool 1 {any_tool(edit rng)}\nuse 1"
  var carved = Carving { setup, points, way: if rng.below(2) == 0 { "cw" } else { "ccw" } }
  moves = job_of("{setup}\nstart 0 0 4{carved.pass(0, 0, 0)}").moves
  steps = moves.flat_map(move => steps_of(move, 1.0))
  for row in 0..6 {
    carved.setup.add("\npart row 0 {mm(500 * row)}")
    for column in 0..6 {
      var height = 4000.0
      for at in steps {
        distance = distance_to_cell(at, column, row, 500)
        height = min(height, at.z + rise(moves[0].tool, distance, 0.0))
      }

      carved.setup.add(" {mm(nearest(height))}")
    }
  }

  carved
}

// The moves that follow the path at some offset, coming from above and going back up.
fn Carving.pass(self, dx: Int, dy: Int, dz: Int) -> Text {
  [a, b, c, d] = @points.map(at => Point { x: at.x + dx, y: at.y + dy, z: at.z + dz })
    else panic("a path has four points")
  center = "{mm((c.x + d.x) / 2)} {mm((c.y + d.y) / 2)}"
  "\nline {xyz(Point { ..a, z: 4000 })}\nline {xyz(a)}\nline {xyz(b)}\nline {xyz(c)}"
    + "\n{@way} {xyz(d)} {center}\nline {xyz(Point { ..d, z: 4000 })}"
}

fn Carving.job(self, tolerance: Int, passes: Str) -> Job {
  job_of("{@setup}\ntolerance {mm(tolerance)}\nstart 0 0 4{passes}")
}

// Three passes, each of which is off its path by about the tolerance.
fn passes_over_a_carving(seed: Int, tolerance: Int) -> Job {
  var rng = random.new(seed)
  carved = carving(edit rng)
  (aside, down) = (min(tolerance, 100) + 10, 5 * tolerance / 4 + 20)
  passes = List.filled_by(3, _ => {
    carved.pass(rng.below(2 * aside) - aside, rng.below(2 * aside) - aside, 10 - rng.below(down))
  })

  carved.job(tolerance, passes.join(""))
}

const step = 4.0  // The model moves a tool by at most this many micrometers at a time.

// The depth of a gouge, as closely as stepping can tell it. It's 0 for no gouge.
data Depth { least: F64 = 0.0, most: F64 = 0.0 }

// The highest step from a cell of the intended shape to one that it touches, or off the block.
fn highest_step(job: Job, column: Int, row: Int) -> F64 {
  var heights = List<Int>()
  for y in max(row - 1, 0)..min(row + 2, job.grid.rows) {
    for x in max(column - 1, 0)..min(column + 2, job.grid.columns) {
      heights.push(job.intended.at(x, y))
    }
  }

  heights.grow_to(9, 0)
  heights.sort()
  own = job.intended.at(column, row)
  F64(max(own - heights[0], heights[8] - own))
}

// This looks at the tool and the intended shape alone, and never at the metal.
fn stepped_gouge(job: Job, tool: Tool, steps: [Position], column: Int, row: Int) -> Depth {
  intended = F64(job.intended.at(column, row))
  (downward, sideways) = (F64(job.tolerance), min(F64(job.tolerance), 100.0))
  past_any_wall = downward + highest_step(job, column, row)
  var least = 0.0, most = 0.0, may_be_inside = false
  for at in steps {
    distance = distance_to_cell(at, column, row, job.grid.cell)
    dip = intended - at.z
    deepest = dip - rise(tool, distance, -step) + step
    if deepest <= 0.0 { continue }
    most = max(most, deepest)
    if dip - rise(tool, distance, sideways - step) > -step or deepest > past_any_wall {
      may_be_inside = true
    }

    surely = dip - rise(tool, distance, 1.0) - 1.0
    if dip - rise(tool, distance, sideways + 1.0) > 1.0 or surely > past_any_wall {
      least = max(least, surely)
    }
  }

  Depth {
    least: if least > downward { least } else { 0.0 },
    most: if most > downward and may_be_inside { most } else { 0.0 },
  }
}

fn compare_gouges_with_stepped_tool(job: Job) {
  var earlier = List.filled(job.grid.cell_count(), Depth {})
  for index, report in reports_on(job) {
    (move, found) = (job.moves[index], spot_in(report, :gouge))
    steps = steps_of(move, step)
    for cell, edit before in earlier {
      (column, row) = (cell % job.grid.columns, cell / job.grid.columns)
      now = stepped_gouge(job, move.tool, steps, column, row)
      if now.least > before.most { expect F64(found?.depth else 0) >= now.least }
      if found is some(spot) and spot.column == column and spot.row == row {
        expect before.least < F64(spot.depth) <= now.most
      }

      before = Depth { least: max(before.least, now.least), most: max(before.most, now.most) }
    }
  }
}

test "a move is a gouge just when it's beyond the tolerance at a cell, and deeper than any before" {
  compare_gouges_with_stepped_tool(passes_along_the_wall(each(0..150), each(0, 30, 100, 300)))
}

test "gouges agree with a stepped tool's at a round wall, and on slopes and corners, for any tool" {
  tolerance = each(0, 30, 100, 300)
  jobs = if each(true, false) {
    List.filled_by(100, seed => circles_along_a_round_wall(seed, tolerance))
  } else {
    List.filled_by(100, seed => passes_over_a_carving(seed, tolerance))
  }

  for job in jobs { compare_gouges_with_stepped_tool(job) }

  expect 10 < jobs.count(has_gouge) < 100
}

fn has_gouge(job: Job) -> Bool {
  reports_on(job).any(report => spot_in(report, :gouge) is not none)
}

// This doesn't ask how a gouge is defined, but only how far the tool is from its proper path.
test "passes that are off by less than the tolerance, downward or sideways, are no gouge" {
  var rng = random.new(each(0..150))
  carved = carving(edit rng)
  offsets = [(0, 0, -47), (47, 0, 0), (-47, 0, 0), (0, 47, 0), (0, -47, 0), (33, -33, 0)]
  passes = offsets.map(((dx, dy, dz)) => carved.pass(dx, dy, dz))
  expect not has_gouge(carved.job(50, passes.join("")))
}

// Says whether a plunge at a cell's center, into a floor, is a gouge at a tolerance of 0.05. In the
// next cell, the floor is lower by `drop`.
fn is_plunge_a_gouge(tool: Str, depth: Int, drop: Int = 0) -> Bool {
  floor = "part box 0 0 2 2 20\npart row 1.25 0.75 {mm(20_000 - drop)}"
  setup = "block 1.5 1.5 30 0.5\ntolerance 0.05\n{floor}\ntool 1 {tool}\nuse 1"
  has_gouge(job_of("{setup}\nstart 0.75 0.75 40\nline 0.75 0.75 {mm(20_000 - depth)}"))
}

test "a blunt tool may go into a floor by just the tolerance" {
  cones = List.filled_by(90, i => "cone 2 200 5 {90 + i}")
  for tool in cones + ["flat 2 9 5", "ball 2 9 5"] {
    expect not is_plunge_a_gouge(tool, 50) and is_plunge_a_gouge(tool, 51)
  }
}

// A cone's own side is rounded off by a quarter of a micrometer, which lifts its point a little.
test "a sharp point may go into a floor by about the tolerance" {
  (angle, deepest) = each((60, 50), (30, 51), (10, 53), (1, 79))
  tool = "cone 2 200 5 {angle}"
  expect not is_plunge_a_gouge(tool, deepest) and is_plunge_a_gouge(tool, deepest + 1)
}

test "on a slope, a point may also go as far as the slope rises or falls in a cell" {
  (tool, drop) = ("cone 2 200 5 30", each(20, -20))
  expect not is_plunge_a_gouge(tool, 71, drop) and is_plunge_a_gouge(tool, 72, drop)
}

// This and the next are the exceptions that README.md and NOTES.md give for a sharp point.
test "beside a wall, a point may go in until it's as wide there as the tolerance allows" {
  (angle, deepest) = each((60, 87), (30, 188), (10, 574), (1, 5758))
  tool = "cone 2 200 5 {angle}"
  expect not is_plunge_a_gouge(tool, deepest, 9000) and is_plunge_a_gouge(tool, deepest + 1, 9000)
}

test "a groove that lies between cells gives no sideways tolerance" {
  face = "block 3 3 4 0.25\ntolerance 0.05\npart box 0 0 3 3 4\ntool 1 cone 2 9 5 30\nuse 1"
  expect not has_gouge(job_of("{face}\nstart 1 1.535 3.7\nline 2 1.535 3.7"))
  expect has_gouge(job_of("{face}\nstart 1 1.575 3.7\nline 2 1.575 3.7"))
}

test "going back along a ramp is no gouge, however each way is split into moves" {
  var rng = random.new(each(0..60))
  from = Point { x: rng.below(1000), y: 1000 + rng.below(1000), z: 3000 + rng.below(1000) }
  (dx, dy, dz) = (rng.below(30), rng.below(30) - 15, -rng.below(30))
  var points = List.filled_by(61, i => {
    Point { x: from.x + i * dx, y: from.y + i * dy, z: from.z + i * dz }
  })

  if rng.below(2) == 0 { points.reverse() }
  var text = "{ledge}\ntolerance {each("0.05", "0.3")}\nuse {each(0..3)}\nstart {xyz(points[0])}"
  (there, back) = each((60, 1), (1, 60), (3, 2))
  for i in 1..=there { text.add("\nline {xyz(points[i * 60 / there])}") }

  for i in reverse 0..back { text.add("\nline {xyz(points[i * 60 / back])}") }

  expect reports_on(job_of(text))[there..].filter_map(report => spot_in(report, :gouge)) == []
}

// This ball's core grazes the cell at 2733, and is rising again before the ball is at its lowest.
test "only the part of a ramp where the core is inside counts toward its floor" {
  grid = Grid { columns: 1, rows: 1, cell: 500, top: 4000 }
  tool = Tool { tip: :ball, diameter: 2000, length: 9000, holder_diameter: 5000 }
  from = Position { x: 250.0, y: 1130.0, z: 2000.0 }
  stroke = Stroke { from, to: Position { ..from, x: 750.0, z: 1500.0 } }
  (cutter, core) = (Sweep(grid, stroke, tool.cutter(0.0)), Sweep(grid, stroke, tool.cutter(100.0)))
  intended: Height = each(2735, 2750, 2780, 3000)
  var lowest = F64.infinity()
  for i in 0..=1000 {
    at = stroke.at(F64(i) / 1000.0)
    distance = (at.x - 250.0).hypot(at.y - 250.0)
    if (at.z + rise(tool, distance, 100.0)).round() < F64(intended) {
      lowest = min(lowest, at.z + rise(tool, distance, 0.0))
    }
  }

  expect (F64(floor_while_inside(cutter, core, 0, 0, intended)) - lowest).abs() <= 1.0
}
