import ./batch { Progress }
import ./samples { random_job }

test "batches that arrive after their run has ended are ignored" {
  job = Frozen.of(random_job(1))
  (after_one, first) = Progress(job).next_batch(1)
  (after_two, second) = after_one.next_batch(2)
  (_, rest) = after_two.next_batch(job.moves.size)
  var run = Run(job)
  run.record(first)
  if each(true, false) { run.cancel() } else { run.fail_if_running() }

  run.record(second)
  run.record(rest)
  expect run.checked == 1 and run.move_verdict(2) == :unchecked and run.verdict() != :clear
}
