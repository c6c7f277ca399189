// Tests README.md's table of how far a tool can go unseen between the cells' centers.
import random
import ./move { Point }
import ./samples { job_of, nearest, reports_on, xyz }
import ./units { mm }

// The table's columns, and then its rows. All are in micrometers.
const cell_sizes = [50, 100, 250, 500]

table Target | depths: [Int; 4] {
  side       | [40, 70, 160, 320]
  wall       | [60, 120, 290, 570]
  corner     | [80, 150, 360, 710]
}

// `touch` is how much deeper a rapid can go in a job with a tolerance.
table Plunge | tool: Str        | depths: [Int; 4]      | touch: Int {
  flat       | "flat 1 9 9"     | [0, 0, 0, 0]          | 0
  ball_6     | "ball 6 9 9"     | [1, 1, 6, 21]         | 7
  ball_3     | "ball 3 9 9"     | [1, 2, 11, 43]        | 7
  ball_1     | "ball 1 9 9"     | [2, 6, 33, 147]       | 7
  cone_118   | "cone 2 9 9 118" | [22, 43, 107, 213]    | 3
  cone_90    | "cone 2 9 9 90"  | [36, 71, 177, 354]    | 5
  cone_60    | "cone 2 9 9 60"  | [62, 123, 307, 613]   | 9
  cone_30    | "cone 2 9 9 30"  | [134, 266, 662, 1321] | 19
}

// Says whether a rapid and a cut from one point to another are clear, on a part that fills a block
// of 5 by 5 by 5 beyond `corner`.
fn are_clear(cell: Int, tool: Str, corner: (Int, Int), from: Point, to: Point) -> (Bool, Bool) {
  part = "part box {mm(corner.0)} {mm(corner.1)} 5 5 5"
  setup = "block 5 5 5 {mm(cell)}\n{part}\ntool 1 {tool}\nuse 1\nstart {xyz(from)}"
  [rapid, cut] = ["rapid", "line"].map(motion => {
    reports_on(job_of("{setup}\n{motion} {xyz(to)}"))[0].to_send().is_empty()
  }) else panic("there are two motions")

  (rapid, cut)
}

// Says whether a rapid is clear when it goes straight down into the block's top, in a job with a
// tolerance and no part.
fn is_plunge_clear(cell: Int, tool: Str, x: Int, y: Int, depth: Int) -> Bool {
  setup = "block 5 5 5 {mm(cell)}\ntolerance 0.05\ntool 1 {tool}\nuse 1"
  job = job_of("{setup}\nstart {mm(x)} {mm(y)} 6\nrapid {mm(x)} {mm(y)} {mm(5000 - depth)}")
  not reports_on(job)[0].is_warned
}

// Says whether the thinnest tool's cut is clear when it goes `depth` into a target. That begins
// `offset` beyond a cell's center, in x and y.
fn is_unseen(target: Target, cell: Int, offset: (Int, Int), depth: Int) -> Bool {
  (x, y) = (2000 + cell / 2 + offset.0, 2000 + cell / 2 + offset.1)
  diagonal = nearest(F64(depth - cell) / F64(2).sqrt())
  (corner, to) = match target {
    :side => ((0, 0), Point { x: depth - cell, y: y + cell / 2, z: 4000 })
    :wall => ((x, 0), Point { x: x + depth - cell, y: y + cell / 2, z: 4000 })
    :corner => ((x, y), Point { x: x + diagonal, y: y + diagonal, z: 4000 })
  }

  are_clear(cell, "flat {mm(2 * cell)} 9 9", corner, Point { ..to, z: 6000 }, to).1
}

test "a tool goes unseen no farther sideways than README.md says" {
  target = each(Target.all)
  depths = target.depths
  var rng = random.new(1)
  for column, cell in cell_sizes {
    // The figures are rounded up to a hundredth.
    expect is_unseen(target, cell, (1, 1), depths[column] - 12)

    for draw in 0..20 {
      offset = if draw == 0 { (1, 1) } else { (rng.below(cell), rng.below(cell)) }
      expect not is_unseen(target, cell, offset, depths[column])
    }
  }
}

test "a tool goes unseen no deeper than README.md says" {
  plunge = each(Plunge.all)
  (tool, depths) = (plunge.tool, plunge.depths)
  var rng = random.new(1)
  for column, cell in cell_sizes {
    worst = Point { x: 2000, y: 2000, z: 5000 - depths[column] }
    expect are_clear(cell, tool, (0, 0), Point { ..worst, z: 6000 }, worst).0

    for draw in 0..20 {
      (dx, dy) = if draw == 0 { (0, 0) } else { (rng.below(cell), rng.below(cell)) }
      to = Point { x: worst.x + dx, y: worst.y + dy, z: worst.z - 1 }
      expect are_clear(cell, tool, (0, 0), Point { ..to, z: 6000 }, to) == (false, false)
    }
  }
}

test "with a tolerance, a rapid goes unseen no deeper than README.md says" {
  plunge = each(Plunge.all)
  (tool, depths, more) = (plunge.tool, plunge.depths, plunge.touch)
  for column, cell in cell_sizes {
    expect not is_plunge_clear(cell, tool, 2000, 2000, depths[column] + more + 1)
    expect not is_plunge_clear(cell, tool, 2000 + cell / 2, 2000 + cell / 2, more + 1)
  }
}
