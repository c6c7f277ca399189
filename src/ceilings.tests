import random
import ./batch { Progress }
import ./block { Block }
import ./findings { Spot, deeper }
import ./inspection { holder_depth }
import ./job { Job }
import ./move { Point, crash_skin }
import ./samples { job_of, spot_in, xyz }
import ./units { mm }

// A block of up to 70 by 70 cells of any size. A wide tool clears some of it, and then a short one
// plunges, ramps and turns there. Its level moves give many cells the same depth.
fn job_with_a_low_holder(seed: Int) -> Job {
  var rng = random.new(seed)
  cell = [10, 37, 500, 100_000, 700_000][rng.below(5)]
  most = min(70, 4_200_000 / cell)
  (width, length) = (cell * (1 + rng.below(most)), cell * (1 + rng.below(most)))
  var at = Point { x: rng.below(width), y: rng.below(length), z: 3000 }
  var text = """
    block {mm(width)} {mm(length)} 9 {mm(cell)}
    tool 0 flat {mm(2 * cell + rng.below(most * cell))} 9 9999
    tool 1 flat {mm(2 * cell)} 2 {mm(cell * (3 + rng.below(most / 2)))}
    start {xyz(at)}
    """
  for number in 0..12 {
    text.add("\nuse {if number < 3 { 0 } else { 1 }}\n")
    z = if number < 3 or rng.below(2) == 0 { at.z } else { 500 + rng.below(7000) }
    kind = rng.below(4)
    if kind > 1 { at = Point { x: rng.below(width), y: rng.below(length), z } } else { at.z = z }
    text.add(
      if kind == 0 and cell < 1000 {
        "cw {xyz(at)} {mm(at.x + 1 + rng.below(200))} {mm(at.y)}"
      } else {
        "line {xyz(at)}"
      }
    )
  }

  job_of(text)
}

// Looks at every cell of the block in order, with no tiles.
fn deepest_of_all_cells(holder: Sweep, cutter: Sweep, metal: Surface) -> Spot? {
  var worst: Spot? = none
  for row, heights in metal.rows {
    for column, height in heights {
      if holder_depth(holder, cutter, column, row, height) is some(depth) {
        worst = deeper(worst, Spot { column, row, depth })
      }
    }
  }

  worst
}

// Makes a block's next move, and returns its holder's crash.
fn cut_and_look_at_every_cell(edit model: Block) -> Spot? {
  job = model.job
  move = job.moves[model.moves_done]
  var worst: Spot? = none
  _ = model.cut_next((index, metal) => {
    holder = Sweep(job.grid, move.stroke(index), move.tool.holder(crash_skin))
    cutter = move.removing_sweep(job.grid, job.tolerance, index)
    worst = deeper(worst, deepest_of_all_cells(holder, cutter, metal))
  })

  worst
}

// The ceilings are measured as each batch begins.
test "a holder's crash is the one that looking at every cell finds, however old the ceilings are" {
  batch_ends: List<Size> = if each(true, false) { List.filled_by(12, i => i + 1) } else { [2, 12] }
  var crashes = 0, low_misses = 0
  for job in List.filled_by(300, job_with_a_low_holder) {
    var progress = Progress(Frozen.of(job)), model = copy progress.block.value
    for end in batch_ends {
      (after, checked) = progress.next_batch(end)
      expect checked.end() == end
      for i, report in checked.reports {
        (number, wanted) = (checked.first + i, cut_and_look_at_every_cell(edit model))
        expect spot_in(report, :holder) == wanted
        if wanted is not none {
          crashes += 1
        } else if number >= 3 and job.moves[number].to.z < 7000 {
          low_misses += 1
        }
      }

      progress = after
    }
  }

  expect crashes > 500 and low_misses > 500
}

test "a holder gets no lower over any cell than it's said to over the cell's tile" {
  for job in List.filled_by(300, job_with_a_low_holder) {
    for move in job.moves {
      holder = Sweep(job.grid, move.stroke(0), move.tool.holder(crash_skin))
      expect holder.can_be_bounded()
      for row in 0..job.grid.rows {
        for column in 0..job.grid.columns {
          floor = holder.cut_at(column, row) else continue
          tile = Tile { column: column / side, row: row / side }
          expect holder.lowest_over(tile.cells()) is some(lowest) and lowest <= floor
          expect holder.columns_in_any(tile.cells().rows).has(column)
        }
      }
    }
  }
}

// `in_reach` requires this, so a run would fail without it.
test "a holder can be bounded on the longest moves and the shortest" {
  tool = each("flat 0.02 0.001 0.021", "flat 9999.999 10000 10000")
  (start, line) = each(
    ("-10000 -10000 -10000", "line 10000 10000 10000"),
    ("10000 10000 10000", "cw 10000 10000 -10000 -10000 -10000"),
    ("10000 10000 0", "ccw 10000 10000 0 9999.999 10000"),
    ("0 0 0", "cw 0 0 0 0.001 0"),
    ("0 0 0", "rapid 0 0 0"),
  )
  job = job_of("block 1 1 1 0.01\ntool 1 {tool}\nuse 1\nstart {start}\n{line}")
  move = job.moves[0]
  for index in 0..move.stroke_count() { expect move.holder_sweep(job.grid, index).can_be_bounded() }
}
