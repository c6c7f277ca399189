// Checks a job's moves a few at a time, so that results reach clients while the run goes on.
import ./block { Block }
import ./ceilings { Ceilings }
import ./crashes { are_findings_of_strokes, are_findings_of_move, is_met_by }
import ./findings { Findings }
import ./gouges { Gouges }
import ./grid { Grid }
import ./inspection { inspect_stroke }
import ./job { Job }
import ./move { Move }
import ./quiet { each_sends_all_but_repeats }
import ./repeats { Recent }
import ./report { Report }
import ./surface

// About how many cells a batch looks at. Each batch also copies the block, so it can't be small.
const work_per_batch = 10_000_000

// The reports on some moves in a row, from index `first`, and the block's volume around them.
pub type Batch {
  pub readonly job: ProofOnly<Job>,
  pub readonly earlier: ProofOnly<List<Report>>,  // The reports that its repeats were judged by.
  pub readonly first: Size,
  pub readonly reports: List<Report>,
  pub readonly volume_before: Int,
  pub readonly volume_after: Int,
}
  claim @reports.sum(report => report.removed) == @volume_before - @volume_after
  claim every i, report in @reports { are_findings_of_move(report.found, @job, @first + i) }
  claim each_sends_all_but_repeats(@earlier + @reports, @job.quiet)

pub fn Batch.end(self) -> Int { @first + @reports.size }

// A run's block, its gouges and its recent warnings, after the same moves.
pub type Progress {
  pub readonly block: Frozen<Block>,
  gouges: Frozen<Gouges>,
  pub readonly recent: Recent,
}
  claim @gouges.precede(@block.job.value, @block.moves_done, 0)
  claim @recent.window == @block.job.quiet

pub fn Progress.new(job: Frozen<Job>) -> Progress {
  claim result.block.job == job and identical(result.recent.history, [])

  block = Block.uncut(job, job.grid.area())
  Progress {
    block: Frozen.of(block),
    gouges: Frozen.of(Gouges(job.grid)),
    recent: Recent(job.quiet),
  }
}

// Checks a batch on a copy, since this block may be a checkpoint.
pub fn Progress.next_batch(self, limit: Size) -> (Progress, Frozen<Batch>) {
  claim result.0.block.job == @block.job and result.1.job == @block.job.value
  claim identical(result.1.earlier, @recent.history)
  claim identical(result.0.recent.history, @recent.history + result.1.reports)

  var block = copy @block.value, gouges = copy @gouges.value, recent = copy @recent
  batch = check_moves(edit block, edit gouges, edit recent, limit)
  (Progress { block: Frozen.of(block), gouges: Frozen.of(gouges), recent }, Frozen.of(batch))
}

// Checks the block's next move, and more of them up to index `limit` while the work allows.
fn check_moves(edit block: Block, edit gouges: Gouges, edit recent: Recent, limit: Size) -> Batch {
  require block.moves_done < limit <= block.job.moves.size, recent.window == block.job.quiet
  proved require gouges.precede(block.job.value, block.moves_done, 0)

  claim gouges.precede(block.job.value, block.moves_done, 0) and block.job == old block.job
  claim result.job == block.job.value
  claim result.first == old block.moves_done and result.end() == block.moves_done
  claim old block.moves_done < block.moves_done <= limit
  claim result.volume_before == old block.surface.volume()
  claim result.volume_after == block.surface.volume()
  claim recent.window == old recent.window and identical(result.earlier, old recent.history)
  claim identical(recent.history, result.earlier + result.reports)

  // No report is held back while a long move is checked.
  claim every later in result.first + 1..block.moves_done {
    work_of(block.job.moves[later], block.job.grid, Ceilings(old block.surface)) <= work_per_batch
  }

  first = block.moves_done
  earlier = recent.history
  volume_before = block.surface.measure()
  ceilings = Ceilings(block.surface)
  var reports = List<Report>(), work = 0
  while block.moves_done < limit and work < work_per_batch {
    invariant reports.sum(report => report.removed) == volume_before - block.surface.volume()

    next_work = work_of(block.job.moves[block.moves_done], block.job.grid, ceilings)
    if next_work > work_per_batch and block.moves_done > first { break }
    work += next_work
    (removed, found) = check_next(edit block, edit gouges, ceilings)
    reports.push(recent.report_on(removed, found))
  }

  Batch {
    job: proof_only(block.job.value),
    earlier,
    first,
    reports,
    volume_before,
    volume_after: block.surface.measure(),
  }
}

fn work_of(move: Move, grid: Grid, ceilings: Ceilings) -> Int {
  move.work(grid, move.tool.diameter) + ceilings.holder_work(grid, move, work_per_batch)
}

// Makes the block's next move, and returns the volume that it removed and its crashes. `gouges` has
// those of the moves before it.
fn check_next(edit block: Block, edit gouges: Gouges, ceilings: Ceilings) -> (Int, Findings) {
  require block.moves_done < block.job.moves.size, block.surface.area == block.job.grid.area()
  proved require gouges.precede(block.job.value, block.moves_done, 0), ceilings.cover(block.surface)

  claim block.job == old block.job and block.moves_done == old block.moves_done + 1
  claim result.0 == old block.surface.volume() - block.surface.volume()
  claim are_findings_of_move(result.1, block.job.value, old block.moves_done)
  claim gouges.precede(block.job.value, block.moves_done, 0) and ceilings.cover(block.surface)

  // A rapid move that takes any metal at all gets a warning.
  claim if block.job.moves[old block.moves_done].motion is :rapid
      and block.surface.volume() != old block.surface.volume() {
    result.1.rapid is not none
  }

  (job, done) = (block.job, block.moves_done)
  var found = Findings {}
  spec var strokes = 0
  removed = block.cut_next((index, metal) => {
    invariant are_findings_of_strokes(found, job.value, done, strokes)
    invariant gouges.precede(job.value, done, strokes)

    prove index == strokes
    prove is_met_by(metal, job.value, done, index)
    inspect_stroke(edit found, edit gouges, job.value, done, index, metal, ceilings)
    spec strokes += 1
  })

  prove if job.moves[done].motion is :rapid and found.rapid is none { removed == 0 } by {
    prove every column: Int, row: Int {
      surface.agree_at(block.surface, old block.surface, column, row)
    } by {
      crashes.a_clear_rapid_takes_nothing(job.value, done, column, row)
    }

    surface.same_heights_same_volume(block.surface, old block.surface)
  }

  (removed, found)
}
