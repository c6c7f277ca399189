// Finds the warnings that a job's `quiet` line keeps from being sent.
import ./inspection { Warning, max_per_move }

pub const max_window = 100

// How many moves back a warning may be repeated from. It's 0 without a `quiet` line.
pub type Window = Int where 0 <= it <= max_window

// Says of each of a move's warnings, in order, whether it's a repeat.
pub type Marks = [Bool; max_per_move]

// The warnings of the moves just before the next one, including the repeats.
pub type Recent { window: Window, moves: List<List<Warning>> = [] }

pub fn Recent.new(window: Window) -> Recent { Recent { window } }

// Takes the next move's warnings, and says which of them are repeats.
pub fn Recent.add(edit self, warnings: [Warning]) -> Marks {
  var marks: Marks = [false; max_per_move]
  if @window == 0 { return marks }
  for index, warning in warnings {
    marks[index] = @moves.any(move => move.any(earlier => repeats(warning, earlier)))
  }

  if @moves.size == @window { _ = @moves.remove(0) }
  @moves.push(copy warnings)
  marks
}

fn repeats(warning: Warning, earlier: Warning) -> Bool {
  match warning {
    :rapid(spot) => earlier is :rapid(before) and before.depth >= spot.depth
    :holder(spot) => earlier is :holder(before) and before.depth >= spot.depth
    :gouge(spot) => earlier is :gouge(before) and before.depth >= spot.depth
    :cutter_on_clamp(_) | :holder_on_clamp(_) => earlier == warning
  }
}
