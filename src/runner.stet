// Simulates the runs in the background. They all go on at once, and share the machine's cores.
import cores
import shared_state
import tasks
import uuid { Uuid }
import ./batch { Progress }
import ./job { Job }
import ./state { Shared }

const keep_for = 8h  // How long a run can be asked about after it has ended.

// With a `pace`, each move takes at least that long.
pub fn work_through_runs(pace: Duration?) {
  tasks.workers(
    max_tasks: tasks.unlimited,
    () => state.run_added.wait_for_item(
      () => shared_state.change(Shared, (shared, _) => shared.next_to_start())
    ),
    ((id, job)) => look_after(id, job, pace),
  )
}

// Sees one run through its life. However the simulation ends, even by a panic, the run doesn't stay
// `running` with clients waiting for it.
fn look_after(id: Uuid, job: Frozen<Job>, pace: Duration?) {
  tasks.isolated(
    () => tasks.cancel_when(() => simulate(id, job, pace), () => wait_for_end(id))
  ) catch tasks.StopReport(report) {
    Log.line("a run failed: {report}")
  }

  state.change_if_kept(id, run => run.fail_if_running())
  _ = state.run_changed(id).wait_until(keep_for, () => not state.has(id))
  _ = state.drop(id)
}

fn wait_for_end(id: Uuid) {
  _ = state.run_changed(id)
    .wait_until(forever, () => state.is_wait_over(id, run => run.phase is not :running))
}

// Returns early if this task is canceled, even from the middle of a long move.
fn simulate(id: Uuid, job: Frozen<Job>, pace: Duration?) {
  interval = job.checkpoint_interval()
  var progress = cores.compute(() => Progress(job)) else return
  while progress.block.moves_done < job.moves.size {
    if pace is some(delay) and tasks.sleep(delay) is not :woke { return }
    (before, done) = (progress, progress.block.moves_done)
    next_checkpoint = min((done + 1).round_up(interval), job.moves.size)
    limit: Size = if pace is none { next_checkpoint } else { done + 1 }
    (after, checked) = cores.compute(() => before.next_batch(limit)) else return
    progress = after
    state.change_if_kept(id, run => {
      run.record(checked)
      if after.block.moves_done == next_checkpoint { run.save_checkpoint(after.block) }
    })
  }
}
