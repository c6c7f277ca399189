// What a machinist may conclude from a verdict: rules 5, 7, 8 and 18 of NOTES.md. Nothing here is
// run.
import ./block { height_after, height_partway }
import ./crashes {
  are_findings_of_move, depth, gouged_before, hits_clamp, overcut, overcut_at_once,
}
import ./findings { Findings }
import ./job { Job }
import ./move { crash_skin }
import ./quiet
import ./run { Run }
import ./surface { lowered }
import ./sweep { Sweep }

// Says that no stroke of a move has a crash of any kind. A gouge has to be a new one.
pub spec fn is_harmless(job: Job, done: Int) -> Bool {
  move = job.moves.get(done) else return false
  misses_clamps = every clamp in job.clamps {
    not hits_clamp(move.tool.cutter(crash_skin), clamp, move, move.stroke_count())
      and not hits_clamp(move.tool.holder(crash_skin), clamp, move, move.stroke_count())
  }

  misses_clamps and every kind: crashes.BlockCrash, stroke: Int, column: Int, row: Int {
    if job.grid.area().has(column, row) { depth(kind, job, done, stroke, column, row) <= 0 }
  }
}

pub proof fn a_move_is_clear_just_when_it_was_checked_and_is_harmless(run: Run, done: Size) {
  require run.has_own_batches()

  claim if run.move_verdict(done + 1) returns verdict {
    (verdict is :clear) == (done < run.checked and is_harmless(run.job.value, done))
  }

  if done < run.checked {
    no_warning_means_harmless(run.reports()[done].found, run.job.value, done)
  }
}

proof fn no_warning_means_harmless(found: Findings, job: Job, done: Int) {
  require are_findings_of_move(found, job, done)

  claim found.is_empty() == is_harmless(job, done)

  prove if is_harmless(job, done) { found.cutter_clamps.first_from(0) is none }
  prove if is_harmless(job, done) { found.holder_clamps.first_from(0) is none }
  prove if is_harmless(job, done) {
    found.cutter_clamps.is_empty() and found.holder_clamps.is_empty()
  }
}

// With a `quiet` line or without one, a warning about the clamp is sent, and no later than this
// move.
pub proof fn every_clamp_that_is_hit_is_named(run: Run, done: Size, index: Size) {
  require run.has_own_batches(), quiet.each_sends_all_but_repeats(run.reports(), run.job.quiet)
  require done < run.checked, index < run.job.clamps.size

  spec move = run.job.moves[done]
  spec clamp = run.job.clamps[index]
  claim if hits_clamp(move.tool.cutter(crash_skin), clamp, move, move.stroke_count()) {
    any at in 0..=done { run.reports()[at].sends(:cutter_on_clamp(index)) }
  }

  claim if hits_clamp(move.tool.holder(crash_skin), clamp, move, move.stroke_count()) {
    any at in 0..=done { run.reports()[at].sends(:holder_on_clamp(index)) }
  }

  quiet.one_as_deep_is_sent_no_later(run.reports(), run.job.quiet, done, :cutter_on_clamp(index))
  quiet.one_as_deep_is_sent_no_later(run.reports(), run.job.quiet, done, :holder_on_clamp(index))
}

// This doesn't ask when the holder gets to a cell, but only whether it goes through what's left.
pub proof fn a_clear_move_keeps_its_holder_above_the_metal(
  run: Run,
  done: Size,
  stroke: Size,
  column: Int,
  row: Int,
) {
  require run.has_own_batches(), run.job.grid.area().has(column, row)
  require done < run.job.moves.size, stroke < run.job.moves[done].stroke_count()

  spec move = run.job.moves[done]
  spec holder = Sweep(run.job.grid, move.stroke(stroke), move.tool.holder(crash_skin))
  spec height = height_partway(run.job.value, done, stroke, column, row)
  claim if run.move_verdict(done + 1) returns :clear and holder.cut_at(column, row) is some(floor) {
    lowered(height, move.removing_sweep(run.job.grid, run.job.tolerance, stroke).floor(column, row))
      <= floor
  }

  a_move_is_clear_just_when_it_was_checked_and_is_harmless(run, done)
  prove if is_harmless(run.job.value, done) {
    depth(:holder, run.job.value, done, stroke, column, row) <= 0
  }
}

// The cutter of a clear move is never beyond the tolerance, except within an earlier move's gouge.
pub proof fn a_clear_move_gouges_nothing_new(
  run: Run,
  done: Size,
  stroke: Size,
  column: Int,
  row: Int,
) {
  require run.has_own_batches(), run.job.grid.area().has(column, row)
  require done < run.job.moves.size, stroke < run.job.moves[done].stroke_count()

  claim if run.move_verdict(done + 1) returns :clear {
    overcut_at_once(run.job.value, run.job.moves[done], stroke, column, row)
      <= max(run.job.tolerance, gouged_before(run.job.value, done, 0, column, row))
  }

  a_move_is_clear_just_when_it_was_checked_and_is_harmless(run, done)
  a_harmless_move_adds_no_gouge(run.job.value, done, stroke, column, row)
  prove if is_harmless(run.job.value, done) {
    depth(:gouge, run.job.value, done, stroke, column, row) <= 0
  }
}

proof fn a_harmless_move_adds_no_gouge(job: Job, done: Int, strokes: Int, column: Int, row: Int) {
  require job.grid.area().has(column, row), strokes >= 0
  decreases strokes

  claim if is_harmless(job, done) {
    gouged_before(job, done, strokes, column, row) == gouged_before(job, done, 0, column, row)
  }

  if strokes > 0 {
    a_harmless_move_adds_no_gouge(job, done, strokes - 1, column, row)
    prove if is_harmless(job, done) { depth(:gouge, job, done, strokes - 1, column, row) <= 0 }
  }
}

// In a clear run it never is, however the path is split into curves, moves and passes.
pub proof fn a_clear_run_stays_within_the_tolerance(
  run: Run,
  done: Size,
  stroke: Size,
  column: Int,
  row: Int,
) {
  require run.has_own_batches(), run.verdict() is :clear, run.job.grid.area().has(column, row)
  require done < run.job.moves.size, stroke < run.job.moves[done].stroke_count()

  claim overcut_at_once(run.job.value, run.job.moves[done], stroke, column, row)
    <= run.job.tolerance

  a_clear_run_is_harmless(run, done, stroke, column, row)
}

proof fn a_clear_run_is_harmless(run: Run, done: Int, stroke: Int, column: Int, row: Int) {
  require run.has_own_batches(), run.verdict() is :clear, run.job.grid.area().has(column, row)
  require 0 <= done < run.job.moves.size, stroke >= 0
  decreases done

  claim gouged_before(run.job.value, done, stroke, column, row) == 0
  claim depth(:gouge, run.job.value, done, stroke, column, row) <= 0
  claim depth(:rapid, run.job.value, done, stroke, column, row) <= 0

  no_warning_means_harmless(run.reports()[done].found, run.job.value, done)
  a_harmless_move_adds_no_gouge(run.job.value, done, stroke, column, row)
  if done > 0 {
    a_clear_run_is_harmless(run, done - 1, run.job.moves[done - 1].stroke_count(), column, row)
  }
}

// This is about the metal that's left, and not about how gouges are found.
pub proof fn at_tolerance_0_a_clear_run_leaves_the_whole_part(
  run: Run,
  count: Size,
  column: Int,
  row: Int,
) {
  require run.has_own_batches(), run.verdict() is :clear, run.job.tolerance == 0
  require count <= run.job.moves.size, run.job.grid.area().has(column, row)
  decreases count

  claim height_after(run.job.value, count, column, row)
    >= min(run.job.intended.height(column, row), run.job.grid.top)

  if count > 0 {
    at_tolerance_0_a_clear_run_leaves_the_whole_part(run, count - 1, column, row)
    strokes_leave_the_part(run, count - 1, run.job.moves[count - 1].stroke_count(), column, row)
  }
}

proof fn strokes_leave_the_part(run: Run, done: Int, strokes: Int, column: Int, row: Int) {
  require run.has_own_batches(), run.verdict() is :clear, run.job.tolerance == 0
  require 0 <= done < run.job.moves.size,
    0 <= strokes <= run.job.moves[done].stroke_count(),
    run.job.grid.area().has(column, row)
  decreases strokes

  claim height_partway(run.job.value, done, strokes, column, row)
    >= min(run.job.intended.height(column, row), height_after(run.job.value, done, column, row))

  if strokes > 0 {
    strokes_leave_the_part(run, done, strokes - 1, column, row)
    a_clear_run_is_harmless(run, done, strokes - 1, column, row)
    prove identical(
      run.job.moves[done].core_sweep(run.job.grid, run.job.tolerance, strokes - 1),
      run.job.moves[done].whole_cutter_sweep(run.job.grid, strokes - 1),
    )
  }
}

// So is this. On a flat face `step` is 0, and no tool of any shape takes more than the tolerance.
pub proof fn a_clear_run_leaves_a_face_within_the_tolerance(
  run: Run,
  count: Size,
  step: Size,
  column: Int,
  row: Int,
) {
  require run.has_own_batches(), run.verdict() is :clear
  require count <= run.job.moves.size, run.job.grid.area().has(column, row)
  require run.job.intended.is_level_within(step, column, row)
  decreases count

  claim height_after(run.job.value, count, column, row)
    >= min(run.job.intended.height(column, row), run.job.grid.top) - run.job.tolerance - step

  if count > 0 {
    a_clear_run_leaves_a_face_within_the_tolerance(run, count - 1, step, column, row)
    strokes = run.job.moves[count - 1].stroke_count()
    strokes_leave_a_face(run, count - 1, strokes, step, column, row)
  }
}

proof fn strokes_leave_a_face(
  run: Run,
  done: Int,
  strokes: Int,
  step: Size,
  column: Int,
  row: Int,
) {
  require run.has_own_batches(), run.verdict() is :clear
  require 0 <= done < run.job.moves.size,
    0 <= strokes <= run.job.moves[done].stroke_count(),
    run.job.grid.area().has(column, row),
    run.job.intended.is_level_within(step, column, row)
  decreases strokes

  claim height_partway(run.job.value, done, strokes, column, row) >= min(
    run.job.intended.height(column, row) - run.job.tolerance - step,
    height_after(run.job.value, done, column, row),
  )

  if strokes > 0 {
    strokes_leave_a_face(run, done, strokes - 1, step, column, row)
    a_clear_run_is_harmless(run, done, strokes - 1, column, row)
  }
}

// A gouge warning names a cell at which one stroke went beyond both tolerances, and by how much.
pub proof fn a_gouge_warning_is_never_within_the_tolerance(run: Run, done: Size) {
  require run.has_own_batches(), done < run.checked

  claim if run.reports()[done].found.gouge is some(spot) {
    spot.depth > run.job.tolerance and any stroke in 0..run.job.moves[done].stroke_count() {
      overcut(run.job.value, run.job.moves[done], stroke, spot.column, spot.row) == spot.depth
    }
  }

  prove are_findings_of_move(run.reports()[done].found, run.job.value, done)

  if run.reports()[done].found.gouge is some(spot) {
    prove crashes.is_deepest(
      spot,
      :gouge,
      run.job.value,
      done,
      0,
      run.job.moves[done].stroke_count(),
    )
    prove every stroke in 0..run.job.moves[done].stroke_count() {
      if depth(:gouge, run.job.value, done, stroke, spot.column, spot.row) == spot.depth {
        overcut(run.job.value, run.job.moves[done], stroke, spot.column, spot.row) == spot.depth
      }
    }
  }
}
