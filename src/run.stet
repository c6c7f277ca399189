// What the server knows about one dry run, and what it may say of it.
import ./batch { Batch }
import ./block { Block }
import ./crashes { are_findings_of_move }
import ./job { Job }
import ./memory
import ./quiet { each_sends_all_but_repeats }
import ./report { Report }

pub type Phase = running | finished | canceled | failed
pub type Verdict = clear | warned | unchecked

// Moves are numbered from 1, and the first `checked` of them have been simulated.
pub type Run {
  pub readonly job: Frozen<Job>,
  pub readonly phase: Phase,
  pub readonly checked: Size = 0,
  pub readonly left: Int,               // The block's volume after those moves.
  pub readonly count_to_send: Int = 0,  // How many of their warnings aren't repeats.
  warned_moves: Int = 0,
  batches: List<Frozen<Batch>> = [],
  checkpoints: List<Frozen<Block>> = [],
}
  claim @checked == @reports().size and @checked <= @job.moves.size
  claim (@phase is :finished) == (@checked == @job.moves.size)
  claim @warned_moves == @reports().count(report => report.is_warned)

  // The moves' amounts and the metal that's left add up to the uncut block.
  claim @reports().sum(report => report.removed) + @left == @job.grid.uncut_volume()
  claim every batch in @batches {
    batch.first + batch.reports.size <= @checked
      and every i, report in batch.reports { identical(report, @reports()[batch.first + i]) }
  }
  claim every saved in @checkpoints { saved.job == @job }

  // Each move's warnings are just those of its crashes.
  claim if @has_own_batches() {
    every done, report in @reports() { are_findings_of_move(report.found, @job.value, done) }
  }

  // What has been said of a move stands, and nothing more is checked once a run has ended.
  claim every method {
    (old @reports()).is_prefix_of(@reports()) and @job == old @job
  }
  claim every method {
    if old @phase is not :running { @phase == old @phase and @checked == old @checked }
  }
  claim every method except [record] { @has_own_batches() == (old self).has_own_batches() }

pub spec fn Run.reports(self) -> [Report] { @batches.flat_map(batch => batch.reports) }

// Says that the run was given no other job's results. To check that of each batch would mean
// comparing up to a million moves, so it's only checked of the block at each checkpoint.
pub spec fn Run.has_own_batches(self) -> Bool {
  every batch in @batches { batch.job == @job.value }
}

pub fn Run.new(take job: Frozen<Job>) -> Run {
  claim result.has_own_batches()

  phase: Phase = if job.moves.is_empty() { :finished } else { :running }
  left = job.grid.uncut_volume()
  Run { job, phase, left }
}

// Adds the next batch, unless the run was stopped while the batch was being worked out.
pub fn Run.record(edit self, take batch: Frozen<Batch>) {
  require batch.end() <= @job.moves.size
  require if @phase is :running { batch.first == @checked and batch.volume_before == @left }

  claim if old @phase is :running {
    identical(@reports(), old @reports() + (old batch).reports)
  } else {
    identical(self, old self)
  }

  claim if (old self).has_own_batches() and (old batch).job == @job.value { @has_own_batches() }

  // Just the repeats are dropped, if the batch goes on from this run's own reports.
  claim if old @phase is :running
      and (old batch).job == @job.value
      and identical((old batch).earlier, old @reports()) {
    each_sends_all_but_repeats(@reports(), @job.quiet)
  }

  if @phase is not :running { return }
  @checked = batch.end()
  @left = batch.volume_after
  @warned_moves += batch.reports.count(report => report.is_warned)
  @count_to_send += batch.reports.sum(report => report.count_to_send())
  @batches.push(batch)
  prove identical(@reports(), old @reports() + (old batch).reports)

  prove if @has_own_batches() {
    every done, report in @reports() { are_findings_of_move(report.found, @job.value, done) }
  } by {
    one_more_batch(old @reports(), (old batch).value, @job.value)
  }

  if @checked == @job.moves.size { @phase = :finished }
}

proof fn one_more_batch(earlier: [Report], batch: Batch, job: Job) {
  require batch.job == job, batch.first == earlier.size
  require every done, report in earlier { are_findings_of_move(report.found, job, done) }

  claim every done, report in earlier + batch.reports {
    are_findings_of_move(report.found, job, done)
  }
}

pub fn Run.save_checkpoint(edit self, take block: Frozen<Block>) {
  require block.job == @job

  @checkpoints.push(block)
}

// The latest checkpoint that has had no more than `count` moves.
pub fn Run.checkpoint_for(self, count: Int) -> Frozen<Block>? {
  claim if result is some(saved) { saved.job == @job and saved.moves_done <= count }

  @checkpoints.last_where(saved => saved.moves_done <= count)
}

// A low guess at the memory that forgetting the run would free: its intended shape, its
// checkpoints, its moves and their reports. A run that was stopped early holds far less than its
// job's footprint.
pub fn Run.bytes_held(self) -> Int {
  reports = @batches.sum(batch => batch.reports.sum(report => report.bytes_held()))
  grids = (1 + @checkpoints.size) * memory.per_cell * @job.grid.cell_count()
  grids + memory.per_move * @job.moves.size + reports
}

pub fn Run.cancel(edit self) {
  claim identical(@reports(), old @reports()) and @phase is not :running

  if @phase is :running { @phase = :canceled }
}

pub fn Run.fail_if_running(edit self) {
  if @phase is :running { @phase = :failed }
}

pub fn Run.removed(self) -> Int {
  claim result == @reports().sum(report => report.removed)

  @job.grid.uncut_volume() - @left
}

// Returns none for a move that hasn't been checked.
pub fn Run.report(self, number: Int) -> Report? {
  claim identical(result, @reports().get(number - 1))

  if not (1 <= number <= @checked) { return none }
  batch = @batches[@batches.partition_point(earlier => earlier.end() < number)]
  batch.reports[number - 1 - batch.first]
}

// Says that there's nothing more to wait for about a move.
pub fn Run.is_settled(self, number: Int) -> Bool { number <= @checked or @phase is not :running }

pub fn Run.move_verdict(self, number: Int) -> Verdict {
  claim (result is :unchecked) == not (1 <= number <= @reports().size)
  claim (result is :clear) == (@reports().get(number - 1) is some(kept) and kept.found.is_empty())

  report = @report(number) else return :unchecked
  if report.is_warned { :warned } else { :clear }
}

pub fn Run.verdict(self) -> Verdict {
  claim (result is :clear)
    == (@reports().size == @job.moves.size
      and every report in @reports() { report.found.is_empty() })
  claim (result is :warned) == any report in @reports() { not report.found.is_empty() }

  if @warned_moves > 0 { return :warned }
  if @phase is :finished { :clear } else { :unchecked }
}

pub proof fn a_canceled_run_calls_nothing_unchecked_clear(run: Run, number: Int) {
  require run.phase is :canceled | :failed, number > run.checked

  claim if run.move_verdict(number) returns verdict { verdict is :unchecked }
  claim run.verdict() is not :clear
}
