// Jobs for the other tests, and ways to check them.
import random
import ./batch { Progress }
import ./crashes { BlockCrash }
import ./draft { Draft }
import ./findings { Spot }
import ./job { Job }
import ./move { Move, Point }
import ./replies
import ./report { Report }
import ./surface { Surface }
import ./units { mm }
import ./words

// Reads a job's text, which begins with its `block` line and has no `run`.
pub fn job_of(text: Str) -> Job {
  lines = text.lines()
  var draft = Draft(words.split(lines[0])[1..])
  for line in lines[1..] {
    if draft.next_program_line() is none {
      draft.add_line(words.split(line))
    } else {
      draft.add_program_line(line)
    }
  }

  draft.finish()
}

// Checks all of a job's moves, in as few batches as it can.
pub fn reports_on(job: Job) -> List<Report> {
  var progress = Progress(Frozen.of(job)), reports = List<Report>()
  while reports.size < job.moves.size {
    (after, checked) = progress.next_batch(job.moves.size)
    reports.extend(checked.reports)
    progress = after
  }

  reports
}

// Returns the warnings for some moves in a block of 20 by 10 by 10, with a 2 mm tool that sticks
// out 4 mm from a 6 mm holder.
pub fn warnings_for(lines: Str) -> List<Text> {
  job = job_of("block 20 10 10 1\ntool 1 flat 2 4 6\nuse 1\n{lines}")
  var found = List<Text>()
  for index, report in reports_on(job) {
    for warning in report.to_send() { found.push(replies.warning(job, index + 1, warning).trim()) }
  }

  found
}

pub data CheckedMove { move: Move, report: Report, before: Surface, after: Surface }

// Checks a job's moves one at a time, and keeps the metal on each side of them.
pub fn checked_moves(job: Job) -> List<CheckedMove> {
  var progress = Progress(Frozen.of(job)), moves = List<CheckedMove>()
  for done, move in job.moves {
    (next, checked) = progress.next_batch(done + 1)
    (before, after) = (progress.block.surface, next.block.surface)
    moves.push(CheckedMove { move, report: checked.reports[0], before, after })
    progress = next
  }

  moves
}

// The place and depth in a report's rapid, holder or gouge warning.
pub fn spot_in(report: Report, crash: BlockCrash) -> Spot? {
  for warning in report.to_send() {
    match (crash, warning) {
      (:rapid, :rapid(spot)) | (:holder, :holder(spot)) | (:gouge, :gouge(spot)) => return spot
      else => {}
    }
  }

  none
}

pub fn random_job(seed: Int) -> Job { job_of(random_job_text(seed, 8)) }

// A job of wild moves, in and around a block of 24 by 24 cells and its three clamps.
pub fn random_job_text(seed: Int, move_count: Int) -> Text {
  var rng = random.new(seed)
  var text = """
    block 12 12 6 0.5
    tool 0 flat 2 3 5
    tool 1 ball 3 4 6
    tool 2 cone 3 2.5 4 90
    part box 0 0 12 12 1
    part disc 4 4 6 4
    start 6 6 8
    """
  var x = 6000, y = 6000
  for _ in 0..move_count {
    text.add("\nuse {rng.below(3)}\n")
    z = rng.below(9000) - 500
    kind = rng.below(5)
    if kind < 3 {
      x = rng.below(16_000) - 2000
      y = rng.below(16_000) - 2000
      text.add("{if kind == 0 { "rapid" } else { "line" }} {mm(x)} {mm(y)} {mm(z)}")
    } else {
      // The end is a quarter turn counterclockwise from the start.
      (dx, dy) = (rng.below(3000) + 1, rng.below(6000) - 3000)
      center = "{mm(x - dx)} {mm(y - dy)}"
      x += -dx - dy
      y += dx - dy
      text.add("{if kind == 3 { "cw" } else { "ccw" }} {mm(x)} {mm(y)} {mm(z)} {center}")
    }
  }

  for _ in 0..3 { text.add("\n{any_clamp(edit rng, -3000, 15_000)}") }

  text
}

// A clamp with a corner from `low` to `high` in x and y. Some are far thinner than a cell.
fn any_clamp(edit rng: random.Rng, low: Int, high: Int) -> Text {
  (x, y) = (low + rng.below(high - low), low + rng.below(high - low))
  sizes = [1, -1, 1 + rng.below(2000), -1 - rng.below(2000)]
  (width, length) = (sizes[rng.below(4)], sizes[rng.below(4)])
  "clamp {mm(x)} {mm(y)} {mm(x + width)} {mm(y + length)} {mm(rng.below(9000) - 1000)}"
}

// A job of six moves around two clamps and a block of one cell. A warning only tells of a move's
// worst cell, and here no other can hide a mistake. The tools are drawn too.
pub fn one_cell_job(seed: Int) -> Job {
  var rng = random.new(seed)
  var text = "block 0.5 0.5 6 0.5"
  for number in 0..3 { text.add("\ntool {number} {any_tool(edit rng)}") }

  var at = near_the_cell(edit rng, 7000)
  text.add("\nstart {xyz(at)}")
  for _ in 0..6 {
    text.add("\nuse {rng.below(3)}\n")
    var to = near_the_cell(edit rng, at.z)
    match rng.below(6) {
      0 => text.add("rapid {xyz(to)}")
      1 => text.add("line {xyz(to)}")
      2 => {
        to = Point { ..at, z: to.z }
        text.add("line {xyz(to)}")
      }
      else => {
        (center_x, center_y) = (at.x + (to.x - at.x) / 2 + 10, at.y + (to.y - at.y) / 2)
        (dx, dy) = (F64(at.x - center_x), F64(at.y - center_y))
        turn = if rng.below(3) == 0 { 0.0 } else { F64(rng.below(360)).to_radians() }
        to.x = center_x + nearest(dx * turn.cos() - dy * turn.sin())
        to.y = center_y + nearest(dx * turn.sin() + dy * turn.cos())
        way = if rng.below(2) == 0 { "cw" } else { "ccw" }
        text.add("{way} {xyz(to)} {mm(center_x)} {mm(center_y)}")
      }
    }

    at = to
  }

  for _ in 0..2 { text.add("\n{any_clamp(edit rng, -4000, 4500)}") }

  job_of(text)
}

// The tool tends to sink, so that there's metal left for the later moves to meet.
fn near_the_cell(edit rng: random.Rng, last_z: Int) -> Point {
  Point { x: rng.below(4000) - 1750, y: rng.below(4000) - 1750, z: last_z + 1500 - rng.below(5000) }
}

// The words that follow `tool N`, for a tool that sticks out a little more than its tip.
pub fn any_tool(edit rng: random.Rng) -> Text {
  (diameter, spare) = (1000 + rng.below(2000), 1 + rng.below(1500))
  holder = mm(diameter + 1 + rng.below(2500))
  match rng.below(3) {
    0 => "flat {mm(diameter)} {mm(spare)} {holder}"
    1 => "ball {mm(diameter)} {mm(diameter / 2 + spare)} {holder}"
    else => {
      angle = 20 + rng.below(160)
      tip = nearest(F64(diameter) / 2.0 / (F64(angle) / 2.0).to_radians().tan())
      "cone {mm(diameter)} {mm(tip + spare)} {holder} {angle}"
    }
  }
}

pub fn nearest(length: F64) -> Int { length.round().to_int() else panic("a length is finite") }

pub fn xyz(point: Point) -> Text { "{mm(point.x)} {mm(point.y)} {mm(point.z)}" }
