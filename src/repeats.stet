// Finds the warnings that a job's `quiet` line keeps from being sent.
import ./batch { Report }
import ./inspection { Warning, max_per_move }
import ./quiet { are_marked, is_as_bad, is_marked, is_repeat }

pub const max_window = 100

// How many moves back a warning may be repeated from. It's 0 without a `quiet` line.
pub type Window = Int where 0 <= it <= max_window

// Says of each of a move's warnings, in order, whether it's a repeat.
pub type Marks = [Bool; max_per_move]

// The warnings of the moves just before the next one, including the repeats.
pub type Recent {
  pub readonly window: Window,
  moves: List<List<Warning>> = [],
  // The reports on all moves so far.
  pub readonly history: ProofOnly<List<Report>> = proof_only([]),
}
  claim are_marked(@history, @window)
  claim @moves.size == min(@window, @history.size)
  claim every i, warnings in @moves {
    warnings == @history[@history.size - @moves.size + i].warnings
  }

pub fn Recent.new(window: Window) -> Recent {
  claim result.window == window and result.history == []

  Recent { window }
}

// Marks the repeats in the next move's report.
pub fn Recent.mark(edit self, edit report: Report) {
  claim @window == old @window and @history == old @history + [report]
  claim report.removed == old report.removed and report.warnings == old report.warnings

  report.is_repeat = @marks_for(report.warnings)
  @history = proof_only(@history + [report])
  if @window == 0 { return }
  if @moves.size == @window { _ = @moves.remove(0) }
  @moves.push(report.warnings)
}

fn Recent.marks_for(self, warnings: [Warning]) -> Marks {
  require warnings.size <= max_per_move

  claim every i, mark in result {
    mark == (i < warnings.size and is_repeat(warnings[i], @history, @window))
  }

  var marks: Marks = [false; max_per_move]
  for index, warning in warnings { marks[index] = @has_as_bad(warning) }

  marks
}

fn Recent.has_as_bad(self, warning: Warning) -> Bool {
  claim result == is_repeat(warning, @history, @window)

  @moves.any(move => move.any(earlier => repeats(warning, earlier)))
}

fn repeats(warning: Warning, earlier: Warning) -> Bool {
  claim result == is_as_bad(earlier, warning)

  match warning {
    :rapid(spot) => earlier is :rapid(before) and before.depth >= spot.depth
    :holder(spot) => earlier is :holder(before) and before.depth >= spot.depth
    :gouge(spot) => earlier is :gouge(before) and before.depth >= spot.depth
    :cutter_on_clamp(_) | :holder_on_clamp(_) => earlier == warning
  }
}
