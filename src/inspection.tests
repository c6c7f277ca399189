import ./batch
import ./block { Block }
import ./replies
import ./samples { job_of, random_job, reports_on }

// Returns the warnings for some moves in a block of 20 by 10 by 10, with a 2 mm tool that sticks
// out 4 mm from a 6 mm holder.
fn warnings_for(lines: Str) -> List<Text> {
  job = job_of("block 20 10 10 1\ntool 1 flat 2 4 6\nuse 1\n{lines}")
  var found = List<Text>()
  for index, report in reports_on(job) {
    for warning in report.warnings {
      found.push(replies.warning(job.grid, index + 1, warning).trim())
    }
  }

  found
}

test "a rapid may skim the block, but not dip into it" {
  expect warnings_for("start -5 5 10\nrapid 25 5 10").is_empty()
  expect warnings_for("start -5 5 9.999\nrapid 25 5 9.999")
    == ["warning 1 rapid x 0.5 y 4.5 depth 0.001"]
}

test "a rapid may go back along a slot, but not beside it" {
  slot = "start -5 5 8\nline 25 5 8"
  expect warnings_for("{slot}\nrapid -5 5 8").is_empty()
  expect warnings_for("{slot}\nrapid 25 6 8\nrapid -5 6 8")
    == ["warning 3 rapid x 0.5 y 6.5 depth 2"]
}

test "a rapid may drop into any part of a curved groove" {
  tip = each("flat 3 9 6", "ball 3 9 6", "cone 3 9 6 60")
  point = each("13 14", "6 13", "8.6 5.2", "14.8 8.6")
  job = job_of("""
    block 20 20 10 0.025
    tool 1 {tip}
    use 1
    start 15 10 6
    cw 15 10 6 10 10
    rapid 15 10 12
    rapid {point} 12
    rapid {point} 6
    """)
  for report in reports_on(job) { expect report.warnings.is_empty() }
}

test "a holder hits the block once the cut is deeper than the tool is long" {
  expect warnings_for("start 10 5 12\nline 10 5 6").is_empty()
  expect warnings_for("start 10 5 12\nline 10 5 5.5") == ["warning 1 holder x 8.5 y 2.5 depth 0.5"]
}

test "a holder hits metal that its own cutter is about to remove" {
  job = job_of("block 4 1 10 1\ntool 1 flat 2 4 6\nuse 1\nstart -9 0.5 5\nline 13 0.5 5")
  expect reports_on(job)[0].warnings == [:holder(Spot { column: 0, row: 0, depth: 1000 })]
}

test "a holder doesn't hit metal that its own cutter has removed" {
  job = job_of("block 1 1 10 1\ntool 1 flat 2 4 6\nuse 1\nstart 0.5 0.5 12\nline 0.5 0.5 1")
  expect reports_on(job)[0].warnings.is_empty()
}

test "a tool may touch a clamp, but neither its cutter nor its holder may enter one" {
  clamps = "clamp 90 90 99 99 50\nclamp 30 0 30.001 10 15"
  expect warnings_for("{clamps}\nstart 25 5 15\nrapid 40 5 15").is_empty()
  expect warnings_for("{clamps}\nstart 25 5 14.999\nrapid 40 5 14.999")
    == ["warning 1 clamp 2 cutter"]
  expect warnings_for("{clamps}\nstart 25 5 11\nline 29 5 11").is_empty()
  expect warnings_for("{clamps}\nstart 25 5 10.999\nline 29 5 10.999")
    == ["warning 1 clamp 2 holder"]
}

test "an arc hits a clamp that neither of its ends is near" {
  clamp = "clamp 49 9 51 11 30\nstart 40 0 20"
  expect warnings_for("{clamp}\nccw 60 0 20 50 0").is_empty()
  expect warnings_for("{clamp}\ncw 60 0 20 50 0")
    == ["warning 1 clamp 1 cutter", "warning 1 clamp 1 holder"]
}

test "a clamp at height 0 stands for the machine's table" {
  bed = "clamp -999 -999 999 999 0\nstart -9 5 20"
  expect warnings_for("{bed}\nline -9 5 0\nline -9 5 -0.001") == ["warning 2 clamp 1 cutter"]
}

test "a cut may reach the intended shape, but not go below it" {
  pocket = "part box 0 0 20 10 10\npart box 4 4 16 6 8\nstart 5 5 12\nline 5 5 8"
  expect warnings_for("{pocket}\nline 15 5 8").is_empty()
  expect warnings_for("{pocket}\nline 16 5 8") == ["warning 2 gouge x 16.5 y 4.5 depth 2"]

  // Leaving a gouge isn't another one.
  expect warnings_for("{pocket}\nline 5 5 7.999\nrapid 5 5 12")
    == ["warning 2 gouge x 4.5 y 4.5 depth 0.001"]
}

test "the tolerance applies downward and sideways" {
  wall = "tolerance 0.01\npart box 0 0 20 10 8\npart box 0 6 20 10 10"
  expect warnings_for("{wall}\nstart -5 5.51 7.99\nline 25 5.51 7.99").is_empty()
  expect warnings_for("{wall}\nstart -5 5 7.989\nline 25 5 7.989")
    == ["warning 1 gouge x 0.5 y 4.5 depth 0.011"]
  expect warnings_for("{wall}\nstart -5 5.511 8\nline 25 5.511 8")
    == ["warning 1 gouge x 0.5 y 6.5 depth 2"]
}

// A tool at y 5.5 touches this wall, which stands from 7 to 10.
const tall_wall = "tolerance 0.1\npart box 0 0 20 10 7\npart box 0 6.5 20 10 10"

test "passes that creep into a wall or a floor are a gouge once they're beyond the tolerance" {
  expect warnings_for(
    "{tall_wall}\nstart 9.5 5 7\nline 9.5 5.55 7\nline 9.5 5.6 7\nline 9.5 5.601 7"
  ) == ["warning 3 gouge x 9.5 y 6.5 depth 3"]
  expect warnings_for("{tall_wall}\nstart 9 3 7\nline 9 3 6.95\nline 9 3 6.9\nline 9 3 6.899")
    == ["warning 3 gouge x 8.5 y 2.5 depth 0.101"]
}

test "a wall's top and its side may each be shaved" {
  expect warnings_for("{tall_wall}\nstart 9.5 7 9.9\nline 9.5 5.6 9.9\nline 9.5 5.6 7").is_empty()
}

test "a gouge that goes deeper is another one, even above where the wall was shaved to" {
  shave = "start 9.5 5.55 7\nline 9.5 5.55 9"
  expect warnings_for("{tall_wall}\n{shave}\nline 9.5 5.7 9\nrapid 9.5 5.7 8\nrapid 9.5 5.7 12")
    == ["warning 2 gouge x 9.5 y 6.5 depth 1", "warning 3 gouge x 9.5 y 6.5 depth 2"]
}

test "one ramp that cuts a cell beyond each tolerance in turn is a gouge" {
  expect warnings_for("{tall_wall}\nstart 9.5 5.65 10\nline 9.5 5.45 9.8")
    == ["warning 1 gouge x 9.5 y 6.5 depth 0.15"]
}

test "a move is called a gouge just when it takes metal that the part needs" {
  job = random_job(each(0..30))
  var block = Block.uncut(Frozen.of(job), job.grid.area()), gouges = Gouges(job.grid)
  for _ in job.moves {
    before = block.surface
    report = batch.check_next(edit block, edit gouges)
    var has_gouged = false
    for row, heights in block.surface.rows {
      for column, height in heights {
        if height < before.at(column, row) and height < job.intended.at(column, row) {
          has_gouged = true
        }
      }
    }

    expect report.warnings.any(warning => warning is :gouge(_)) == has_gouged
  }
}

// Steps the tool along a straight move over one cell, cutting as it goes, and returns how far the
// holder gets into the cell. The holder is wider by `margin`, and the cutter is thinner by as much.
fn stepped_holder_depth(move: Move, x: F64, y: F64, before: Height, margin: F64) -> F64 {
  stroke = move.stroke(0)
  radius = F64(move.tool.diameter) / 2.0 - margin
  var height = F64(before), depth = 0.0
  for step in 0..=1000 {
    at = stroke.at(F64(step) / 1000.0)
    distance = (at.x - x).hypot(at.y - y)
    if distance < F64(move.tool.holder_diameter) / 2.0 + margin {
      depth = max(depth, height - max(at.z + F64(move.tool.length), 0.0))
    }

    if distance >= radius { continue }
    rise = match move.tool.tip {
      :flat => 0.0
      :ball => radius + margin - (radius * radius - distance * distance).sqrt()
      :cone(_) => distance + margin  // The samples' cone has a right angle.
    }

    height = min(height, at.z + rise)
  }

  depth
}

// A step is at most 23 micrometers sideways, and 9 up or down.
test "a holder's crashes agree with those of a tool that's stepped along" {
  job = random_job(each(0..12))
  var block = Block.uncut(Frozen.of(job), job.grid.area()), gouges = Gouges(job.grid)
  for move in job.moves {
    before = block.surface
    var found = 0.0, least = 0.0, most = 0.0
    for warning in batch.check_next(edit block, edit gouges).warnings {
      if warning is :holder(spot) { found = F64(spot.depth) }
    }

    if move.motion is :arc(..) { continue }
    for row, heights in before.rows {
      for column, height in heights {
        (x, y) = (F64(column * 500 + 250), F64(row * 500 + 250))
        least = max(least, stepped_holder_depth(move, x, y, height, -25.0))
        most = max(most, stepped_holder_depth(move, x, y, height, 25.0))
      }
    }

    expect least - 10.0 <= found <= most + 10.0
  }
}
