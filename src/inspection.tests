// Rapids, holders and clamps. Cases that were worked out by hand come first, and then drawn jobs
// are compared with a stepped tool. Gouges are in gouges.tests.
import decimal
import random
import ./clamp { Clamp }
import ./findings { Warning }
import ./move { Move }
import ./samples {
  CheckedMove, checked_moves, job_of, one_cell_job, random_job, reports_on, spot_in, warnings_for,
}
import ./stepped { distance_to_cell, holder_rise, rise, steps_of }
import ./sweep { Position }
import ./tool { Tool }
import ./units { mm }

test "a rapid may skim the block, but not dip into it" {
  expect warnings_for("start -5 5 10\nrapid 25 5 10").is_empty()
  expect warnings_for("start -5 5 9.999\nrapid 25 5 9.999")
    == ["warning 1 rapid x 0.5 y 4.5 depth 0.001"]
}

test "a rapid may go back along a slot, but not beside it" {
  slot = "start -5 5 8\nline 25 5 8"
  expect warnings_for("{slot}\nrapid -5 5 8").is_empty()
  expect warnings_for("{slot}\nrapid 25 6 8\nrapid -5 6 8")
    == ["warning 3 rapid x 0.5 y 6.5 depth 2"]
}

test "a rapid may drop into any part of a curved groove" {
  tip = each("flat 3 9 6", "ball 3 9 6", "cone 3 9 6 60")
  point = each("13 14", "6 13", "8.6 5.2", "14.8 8.6")
  job = job_of("""
    block 20 20 10 0.025
    tool 1 {tip}
    use 1
    start 15 10 6
    cw 15 10 6 10 10
    rapid 15 10 12
    rapid {point} 12
    rapid {point} 6
    """)
  for report in reports_on(job) { expect report.to_send().is_empty() }
}

// A point some tenths of the way along a line, in inches. Its ends have four decimals.
fn tenths_along(ends: [Int], tenths: Int) -> Text {
  at = [0, 1].map(axis => decimal.text(ends[axis] * (10 - tenths) + ends[axis + 2] * tenths, 5))
  "X{at[0]} Y{at[1]}"
}

test "with a tolerance, a rapid may go along a drawn slot or down into it, however it's rounded" {
  var rng = random.new(each(0..4))
  for _ in 0..50 {
    ends = List.filled_by(4, _ => rng.below(4000))
    [back, down, on] =
      List.filled_by(3, _ => tenths_along(ends, rng.below(11))) else panic("there are three")
    job = job_of("""
      block 10 10 10 0.05
      tolerance {mm(2 + rng.below(50))}
      tool 1 {samples.any_tool(edit rng)}
      use 1
      start 0 0 50
      gcode 0 0 10
      G20 G0 {tenths_along(ends, 0)}
      G1 Z-.2
      {tenths_along(ends, 10)}
      G0 {back}
      Z1
      {down}
      Z-.2
      {on}
      M30
      end
      """)
    for report in reports_on(job)[3..] {
      expect report.removed == 0 and not report.to_send().any(warning => warning is :rapid(_))
    }
  }
}

test "a rapid hits what it gets 5 micrometers into, or the sideways tolerance if that's less" {
  (cell, tolerance, allowed) = each(
    (500, 0, 0),
    (500, 1, 1),
    (500, 4, 4),
    (500, 5, 5),
    (500, 900, 5),
    (20, 50, 4),
    (10, 50, 2),
  )
  for depth in 0..=8 {
    x = mm(cell / 2 - 1000 + depth)
    job = job_of("""
      block {mm(cell)} {mm(cell)} 5 {mm(cell)}
      tolerance {mm(tolerance)}
      tool 1 flat 2 9 9
      use 1
      start {x} -2 1
      rapid {x} 2 1
      line {x} -2 1
      """)
    [rapid, cut] = reports_on(job) else panic("there are two moves")
    is_hit = depth > allowed
    expect rapid.is_warned == is_hit and rapid.removed == if is_hit { 4000 } else { 0 }
    expect rapid.removed + cut.removed == if depth > 0 { 4000 } else { 0 }
  }
}

test "a tolerance doesn't let a holder touch the block, or a rapid touch a clamp" {
  expect warnings_for("tolerance 0.1\nstart -2.5 5.5 5\nrapid -2.499 5.5 5")
    == ["warning 1 holder x 0.5 y 5.5 depth 1"]
  expect warnings_for("tolerance 0.1\nclamp 30 0 31 10 12\nstart 25 5 11\nrapid 29.001 5 11")
    == ["warning 1 clamp 1 cutter"]
}

test "a holder hits the metal that its rapid only touched" {
  job = job_of(
    "block 1 1 10 1\ntolerance 0.1\ntool 1 flat 2 4 6\nuse 1\nstart 1.497 0.5 12\nrapid 1.497 0.5 1"
  )
  expect reports_on(job)[0].to_send() == [:holder(Spot { column: 0, row: 0, depth: 5000 })]
}

test "a holder hits the block once the cut is deeper than the tool is long" {
  expect warnings_for("start 10 5 12\nline 10 5 6").is_empty()
  expect warnings_for("start 10 5 12\nline 10 5 5.5") == ["warning 1 holder x 8.5 y 2.5 depth 0.5"]
}

test "a holder hits metal that its own cutter is about to remove" {
  job = job_of("block 4 1 10 1\ntool 1 flat 2 4 6\nuse 1\nstart -9 0.5 5\nline 13 0.5 5")
  expect reports_on(job)[0].to_send() == [:holder(Spot { column: 0, row: 0, depth: 1000 })]
}

test "a holder doesn't hit metal that its own cutter has removed" {
  job = job_of("block 1 1 10 1\ntool 1 flat 2 4 6\nuse 1\nstart 0.5 0.5 12\nline 0.5 0.5 1")
  expect reports_on(job)[0].to_send().is_empty()
}

test "a tool may touch a clamp, but neither its cutter nor its holder may enter one" {
  clamps = "clamp 90 90 99 99 50\nclamp 30 0 30.001 10 15"
  expect warnings_for("{clamps}\nstart 25 5 15\nrapid 40 5 15").is_empty()
  expect warnings_for("{clamps}\nstart 25 5 14.999\nrapid 40 5 14.999")
    == ["warning 1 clamp 2 cutter"]
  expect warnings_for("{clamps}\nstart 25 5 11\nline 29 5 11").is_empty()
  expect warnings_for("{clamps}\nstart 25 5 10.999\nline 29 5 10.999")
    == ["warning 1 clamp 2 holder"]
}

test "a holder may touch the side of a cell or a clamp, but not get a micrometer into it" {
  expect warnings_for("start -2.5 4.5 5\nline -2.5 5.5 5\nline -2.499 5.5 5")
    == ["warning 2 holder x 0.5 y 5.5 depth 1"]
  expect warnings_for("clamp 30 0 31 10 20\nstart 25 5 11\nline 27 5 11\nline 27.001 5 11")
    == ["warning 2 clamp 1 holder"]
}

test "the longest rapid misses neither the smallest cell nor the smallest clamp" {
  setup = "block 0.01 0.01 1 0.01\ntool 1 flat 0.02 9 1\nuse 1"
  x = each(-9876, -3, 3333, 9999)
  job = job_of(
    "{setup}\nclamp {x} 0.014 {x}.001 0.015 1\nstart -10000 0.005 0\nrapid 10000 0.005 0"
  )
  expect reports_on(job)[0].to_send()
    == [:rapid(Spot { column: 0, row: 0, depth: 1000 }), :cutter_on_clamp(0)]
}

test "an arc hits a clamp that neither of its ends is near" {
  clamp = "clamp 49 9 51 11 30\nstart 40 0 20"
  expect warnings_for("{clamp}\nccw 60 0 20 50 0").is_empty()
  expect warnings_for("{clamp}\ncw 60 0 20 50 0")
    == ["warning 1 clamp 1 cutter", "warning 1 clamp 1 holder"]
}

test "a clamp at height 0 stands for the machine's table" {
  bed = "clamp -999 -999 999 999 0\nstart -9 5 20"
  expect warnings_for("{bed}\nline -9 5 0\nline -9 5 -0.001") == ["warning 2 clamp 1 cutter"]
}

// The model moves a tool by at most this many micrometers at a time. So the truth lies between what
// it finds for two tools that are this much thinner and wider, give or take a step's height.
const step = 8.0
const margin = step + 1.0

// What a stepped tool does at one cell. Its holder is wider by `slack`, and its cutter is thinner.
data Visit { height_after: F64, holder_depth: F64 }

fn visit(
  tool: Tool,
  steps: [Position],
  column: Int,
  row: Int,
  before: Height,
  slack: F64,
) -> Visit {
  var height = F64(before), depth = 0.0
  for at in steps {
    distance = distance_to_cell(at, column, row, 500)
    depth = max(depth, height - max(at.z + holder_rise(tool, distance, -slack), 0.0))
    height = min(height, max(at.z + rise(tool, distance, slack), 0.0))
  }

  Visit { height_after: height, holder_depth: depth }
}

// Returns the moves whose holders hit the block.
fn compare_cuts_with_stepped_tool(job: Job) -> List<Move> {
  var crashed = List<Move>()
  for CheckedMove { move, report, before, after } in checked_moves(job) {
    (holder, rapid) = (spot_in(report, :holder), spot_in(report, :rapid))
    steps = steps_of(move, step)
    var deepest_cut = 0
    for row, heights in before.rows {
      for column, height in heights {
        least = visit(move.tool, steps, column, row, height, -margin)
        most = visit(move.tool, steps, column, row, height, margin)
        left = after.at(column, row)
        expect least.height_after - margin <= F64(left) <= most.height_after + margin
        deepest_cut = max(deepest_cut, height - left)

        expect least.holder_depth - margin <= F64(holder?.depth else 0)
        if holder is some(spot) and spot.column == column and spot.row == row {
          expect F64(spot.depth) <= most.holder_depth + margin
        }
      }
    }

    expect (rapid?.depth else 0) == if move.motion is :rapid { deepest_cut } else { 0 }
    if holder is not none { crashed.push(move) }
  }

  crashed
}

test "cuts, rapids and a holder's crashes agree with those of a tool that's stepped along" {
  _ = compare_cuts_with_stepped_tool(random_job(each(0..12)))
}

test "cuts and crashes agree with a stepped tool's at a single cell, for any tool on any helix" {
  crashed = List.filled_by(500, one_cell_job).flat_map(compare_cuts_with_stepped_tool)
  expect 150 < crashed.count(move => move.motion is :arc(..)) < 750
  expect 150 < crashed.count(move => move.motion is not :arc(..)) < 750
}

type ToolPart = cutter | holder

// Says whether a part of a stepped tool gets into a clamp, once it's thinner and higher by `trim`.
fn enters(clamp: Clamp, tool: Tool, part: ToolPart, steps: [Position], trim: F64) -> Bool {
  box = clamp.outline
  steps.any(at => {
    dx = max(max(F64(box.left) - at.x, at.x - F64(box.right)), 0.0)
    dy = max(max(F64(box.front) - at.y, at.y - F64(box.back)), 0.0)
    above_tip = match part {
      :cutter => rise(tool, dx.hypot(dy), trim)
      :holder => holder_rise(tool, dx.hypot(dy), trim)
    }

    at.z + above_tip + trim < F64(clamp.top)
  })
}

fn clamps_named(warnings: [Warning], part: ToolPart) -> List<Int> {
  warnings.filter_map(warning => match warning {
    :cutter_on_clamp(index) if part is :cutter => index
    :holder_on_clamp(index) if part is :holder => index
    else => none
  })
}

test "a move names just the clamps that a stepped tool hits, in order" {
  part: ToolPart = each(:cutter, :holder)
  var hits = List<Move>(), misses = 0, several = 0
  for job in List.filled_by(200, random_job) + List.filled_by(500, one_cell_job) {
    for number, report in reports_on(job) {
      move = job.moves[number]
      (steps, named) = (steps_of(move, step), clamps_named(report.to_send(), part))
      expect every i in 1..named.size { named[i - 1] < named[i] }
      for index, clamp in job.clamps {
        if named.has(index) {
          expect enters(clamp, move.tool, part, steps, -margin)
        } else {
          expect not enters(clamp, move.tool, part, steps, 1.0)
        }
      }

      if named.is_empty() { misses += 1 } else { hits.push(move) }
      if named.size > 1 { several += 1 }
    }
  }

  expect misses > 500 and several > 50 and hits.count(move => move.motion is :arc(..)) > 200
  expect hits.count(move => move.motion is :rapid) > 50
}
