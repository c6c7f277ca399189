// Finds the warnings that a job's `quiet` line keeps from being sent.
import ./findings { Findings, Spot, Warning }
import ./quiet { each_sends_all_but_repeats, has_as_bad, sends_all_but_repeats, is_repeat }
import ./report { Report }

pub const max_window = 100

// How many moves back a warning may be repeated from. It's 0 without a `quiet` line.
pub type Window = Int where 0 <= it <= max_window

// The warnings of the moves just before the next one, including the repeats.
pub type Recent {
  pub readonly window: Window,
  moves: List<Findings> = [],
  // The reports on all moves so far.
  pub readonly history: ProofOnly<List<Report>> = proof_only([]),
}
  claim each_sends_all_but_repeats(@history, @window)
  claim @moves.size == min(@window, @history.size)
  claim every i, found in @moves {
    identical(found, @history[@history.size - @moves.size + i].found)
  }

pub fn Recent.new(window: Window) -> Recent {
  claim result.window == window and identical(result.history, [])

  Recent { window }
}

// Makes the next move's report, which doesn't send its repeats.
pub fn Recent.report_on(edit self, removed: Int, found: Findings) -> Report {
  claim @window == old @window and identical(@history, old @history + [result])
  claim result.removed == removed and identical(result.found, found)

  report = Report(removed, found, @without_repeats(found))
  @history = proof_only(@history + [report])
  if @window > 0 {
    if @moves.size == @window { _ = @moves.remove(0) }
    @moves.push(found)
  }

  report
}

fn Recent.without_repeats(self, found: Findings) -> Findings {
  claim every warning: Warning {
    result.has(warning) == (found.has(warning) and not is_repeat(warning, @history, @window))
  }

  var kept = found
  for at, earlier in @moves {
    invariant every warning: Warning {
      kept.has(warning)
        == (found.has(warning) and not any i in 0..at { has_as_bad(@moves[i], warning) })
    }

    if kept.is_empty() { break }
    drop_repeats(edit kept, earlier)
  }

  kept
}

fn drop_repeats(edit found: Findings, earlier: Findings) {
  claim every warning: Warning {
    found.has(warning) == ((old found).has(warning) and not has_as_bad(earlier, warning))
  }

  if repeats(found.rapid, earlier.rapid) { found.rapid = none }
  if repeats(found.holder, earlier.holder) { found.holder = none }
  if repeats(found.gouge, earlier.gouge) { found.gouge = none }
  found.cutter_clamps.remove_all(earlier.cutter_clamps)
  found.holder_clamps.remove_all(earlier.holder_clamps)
}

fn repeats(crash: Spot?, earlier: Spot?) -> Bool {
  crash is some(spot) and earlier is some(before) and before.depth >= spot.depth
}
