// What `Program.follow` claims of each line that it accepts, including rules 10 to 12 of NOTES.md.
// `before` and `after` are the program on each side of the line, and `steps` are the line's moves.
// Nothing here is run.
part of program

// Rounding never adds up. An increment is added exactly, and a line's last move ends at that sum,
// rounded once.
spec fn rounds_only_once(before: Program, line: Line, after: Program, steps: [Step]) -> Bool {
  is_exact = if after.is_incremental and not line.has(:g28) {
    after.position.x == before.position.x + length_in(line, 'X', after.is_inches)
      and after.position.y == before.position.y + length_in(line, 'Y', after.is_inches)
      and after.position.z == before.position.z + length_in(line, 'Z', after.is_inches)
  }

  is_exact
    and if steps.last() is some(step) {
      after.is_at(step.to)
    } else {
      after.position == before.position
    }
}

// The ticks in a line's word, or 0 if it has none. A millionth of an inch is 25.4 nm, and one of a
// millimeter is 1 nm.
spec fn length_in(line: Line, letter: u8, is_inches: Bool) -> Int {
  millionths = line.numbers.get(letter) else 0
  if is_inches { 254 * millionths } else { 10 * millionths }
}

// No line with an axis is passed over, and no word whose letter means nothing here.
spec fn uses_every_word(line: Line, steps: [Step]) -> Bool {
  every letter, _ in line.numbers {
    letter is 'N' | 'O' | 'F' | 'S' | 'T' | 'H' | 'P' | 'Q'
      or (letter is 'X' | 'Y' | 'Z' | 'I' | 'J' | 'R' and steps.size > 0)
  }
}

// Once M3, M4 or M5 has been seen, the spindle is stopped after M5, or after a change of tool,
// until it's started again.
spec fn follows_the_spindle(before: Program, line: Line, after: Program) -> Bool {
  is_started = line.has(:m3) or line.has(:m4)
  if before.spindle is :unmentioned and not (is_started or line.has(:m5)) {
    after.spindle is :unmentioned
  } else if line.has(:m5) or (not is_started and (line.has(:m6) or before.spindle is :stopped)) {
    after.spindle is :stopped
  } else {
    after.spindle is :running
  }
}

// Says that rounding has joined an arc's ends into a full circle. An arc that ends on its own
// center is left for the draft to refuse.
spec fn joins_ends(from: Place, to: Place, step: Step) -> Bool {
  step.motion is :arc(x, y, _)
    and (x != step.to.x or y != step.to.y)
    and rounds_to(from.x, step.to.x)
    and rounds_to(from.y, step.to.y)
    and (from.x != to.x or from.y != to.y)
}

// Says that an arc is a sliver as it's written and a whole turn once it's rounded, or the reverse.
spec fn is_confused(line: Line, is_inches: Bool, from: Place, to: Place, step: Step) -> Bool {
  :arc(x, y, is_clockwise) = step.motion else return false
  (i, j) = (length_in(line, 'I', is_inches), length_in(line, 'J', is_inches))
  written: Extent = if line.numbers.get('R') is some(radius) {
    if radius < 0 { :whole } else { :sliver }  // It may be less extreme, but is never the other.
  } else {
    extent(-i, -j, to.x - from.x - i, to.y - from.y - j, is_clockwise)
  }

  (from_x, from_y) = ((from.x + 5000).floor_div(10_000), (from.y + 5000).floor_div(10_000))
  checked = extent(from_x - x, from_y - y, step.to.x - x, step.to.y - y, is_clockwise)
  (written, checked) is (:sliver, :whole) | (:whole, :sliver)
}
