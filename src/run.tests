import ./gouges { Gouges }
import ./repeats { Recent }
import ./samples { random_job }

test "batches that arrive after their run has ended are ignored" {
  job = Frozen.of(random_job(1))
  var run = Run(job), block = Block.uncut(job, job.grid.area()), gouges = Gouges(job.grid)
  var recent = Recent(job.quiet)
  run.record(Frozen.of(batch.check_moves(edit block, edit gouges, edit recent, 1)))
  if each(true, false) { run.cancel() } else { run.fail_if_running() }

  run.record(Frozen.of(batch.check_moves(edit block, edit gouges, edit recent, 2)))
  run.record(Frozen.of(batch.check_moves(edit block, edit gouges, edit recent, job.moves.size)))
  expect run.checked == 1 and run.move_verdict(2) == :unchecked and run.verdict() != :clear
}
