// Follows a G-code program as a machine would, and turns each line into the moves that it makes.
part program_rules

import ./centers { Center, ExactArc, Extent, extent }
import ./gcode { Line }
import ./move { Motion, Point }
import ./ticks { Place, Ticks, rounds_to, ticks_per_millionth_inch, ticks_per_millionth_mm }
import ./words { BadLine }

// What a line with an axis does.
type Mode = rapid | line | arc(is_clockwise: Bool) | drilling

// What a drilling cycle keeps from hole to hole. `initial` is the height before its first.
data Cycle { initial: Ticks, r: Ticks, z: Ticks }

// It's taken as running until a program's first M3, M4 or M5, even through a change of tool.
type Spindle = unmentioned | running | stopped

// One move, as a plain line would give it.
pub data Step { motion: Motion, to: Point }

pub type Program {
  zero: Place,
  home: Place,
  position: Place,
  mode: Mode? = none,
  cycle: Cycle? = none,
  is_inches: Bool = false,
  is_incremental: Bool = false,
  retracts_to_r: Bool = false,
  spindle: Spindle = :unmentioned,
  pub readonly tool: Size,    // The number of the tool in use.
  picked_tool: Size? = none,  // The one that M6 would change to.
  pub readonly has_ended: Bool = false,
}

// Says that a point is where the program is, to the nearest micrometer, with halves upward.
pub spec fn Program.is_at(self, point: Point) -> Bool {
  rounds_to(@position.x, point.x)
    and rounds_to(@position.y, point.y)
    and rounds_to(@position.z, point.z)
}

pub fn Program.new(zero: Point, home: Point, position: Point, tool: Size) -> Program {
  claim result.is_at(position) and not result.has_ended and result.spindle is :unmentioned

  Program { zero: Place.at(zero), home: Place.at(home), position: Place.at(position), tool }
}

// Returns the moves that a line makes. The terms in its claims are defined in program_rules.stet.
pub fn Program.follow(edit self, line: Line) -> List<Step> {
  claim if succeeds { rounds_only_once(old self, line, self, result) }
  claim if succeeds { uses_every_word(line, result) }
  claim if succeeds { follows_the_spindle(old self, line, self) }
  claim if succeeds and @spindle is :stopped {
    every step in result { step.motion is :rapid }
  }

  claim if succeeds and line.has(:g4) { result.is_empty() }
  claim if succeeds and result.last() is some(step) {
    not joins_ends(old @position, @position, step)
      and not is_confused(line, @is_inches, old @position, @position, step)
  }

  claim if succeeds {
    @has_ended == (old @has_ended or line.has(:m2) or line.has(:m30))
  }

  claim if old @has_ended and (line.codes.size > 0 or line.numbers.size > 0) { fails }

  if line.is_empty() { return [] }
  if @has_ended { fail BadLine { why: "no words may follow M2 or M30" } }
  @set_modes(line)
  @check_words(line)
  @change_tool(line)
  @switch_spindle(line)
  @has_ended = line.has(:m2) or line.has(:m30)

  if not line.has_any_letter("XYZIJR") { return [] }

  // Some machines take a dwell's X for its time, and stay where they are.
  if line.has(:g4) {
    fail BadLine { why: "G4 can't be on a line that makes a move" }
  }

  if line.has(:g28) { return @go_home(line) }
  mode = @mode else fail BadLine { why: "a move needs a code such as G0 or G1" }
  if mode is not :rapid and @spindle is :stopped {
    fail BadLine { why: "the spindle is stopped, so a cut needs M3 or M4 first" }
  }

  match mode {
    :rapid => [@go(:rapid, @target(line))]
    :line => [@go(:line, @target(line))]
    :arc(is_clockwise) => [@turn(line, is_clockwise)]
    :drilling => @drill(line)
  }
}

fn Program.set_modes(edit self, line: Line) {
  if line.has(:g80) { @mode = none }  // This comes first, since `G0 G80` means G0.
  for code in line.codes {
    match code {
      :g0 => @mode = :rapid
      :g1 => @mode = :line
      :g2 | :g3 => @mode = :arc(code is :g2)
      :g73 | :g81 | :g82 | :g83 => @mode = :drilling
      :g98 | :g99 => @retracts_to_r = code is :g99
      :g20 | :g21 => @is_inches = code is :g20
      :g90 | :g91 => @is_incremental = code is :g91
      :g17 | :g40 | :g49 | :g54 | :g94 | :m0 | :m1 | :m7 | :m8 | :m9 => {}

      // These are dealt with elsewhere.
      :g4 | :g28 | :g43 | :g53 | :g80 | :m2 | :m3 | :m4 | :m5 | :m6 | :m30 => {}
    }
  }

  if @mode is not some(:drilling) { @cycle = none }
}

// A word that nothing here uses might mean something to the machine.
fn Program.check_words(self, line: Line) {
  if line.has(:g4) and not line.numbers.has('P') { fail BadLine { why: "G4 needs a P" } }
  if (line.has(:g28) or line.has(:g53)) and not line.has_any_letter("XYZ") {
    fail BadLine { why: "G28 and G53 need X, Y or Z" }
  }

  if line.has(:g53) and (@is_incremental or @mode is not some(:rapid | :line)) {
    fail BadLine { why: "G53 needs G90, and G0 or G1" }
  }

  for letter, _ in line.numbers {
    if not @uses(line, letter) {
      fail BadLine { why: "nothing on this line uses {Char(letter)}" }
    }
  }
}

fn Program.uses(self, line: Line, letter: u8) -> Bool {
  mode = if line.has(:g28) { none } else { @mode }  // G28 takes its line's axes for itself.
  match letter {
    'N' | 'O' | 'F' | 'S' | 'T' | 'X' | 'Y' | 'Z' => true
    'H' => line.has(:g43)
    'I' | 'J' => mode is some(:arc(_))
    'R' if mode is some(:drilling) => line.has_any_letter("XYZ")
    'R' => mode is some(:arc(_)) and not line.has_any_letter("IJ")
    'P' => mode is some(:drilling) or line.has(:g4)
    'Q' => mode is some(:drilling)
    else => false
  }
}

fn Program.change_tool(edit self, line: Line) {
  @picked_tool = line.whole_number('T') else @picked_tool
  if line.has(:m6) {
    @tool = @picked_tool else fail BadLine { why: "M6 needs a T to pick a tool" }
  }

  // Another tool's length would put the tip somewhere else than where it's checked.
  if line.has(:g43) and line.whole_number('H') != @tool {
    fail BadLine { why: "G43 needs H{@tool}, for the tool in use" }
  }
}

// On one line, M6 comes before M3 to M5.
fn Program.switch_spindle(edit self, line: Line) {
  if line.has(:m6) and @spindle is :running { @spindle = :stopped }
  if line.has(:m3) or line.has(:m4) { @spindle = :running }
  if line.has(:m5) { @spindle = :stopped }
}

// The place that a line's X, Y and Z name.
fn Program.target(self, line: Line) -> Place {
  origin = if line.has(:g53) { @home } else if @is_incremental { @position } else { @zero }
  Place {
    x: @measure(line, 'X', origin.x) else @position.x,
    y: @measure(line, 'Y', origin.y) else @position.y,
    z: @measure(line, 'Z', origin.z) else @position.z,
  }
}

// Adds a word's length to `origin`. Returns none if the line doesn't have the word.
fn Program.measure(self, line: Line, letter: u8, origin: Ticks) -> Ticks? {
  millionths = try line.numbers.get(letter)
  scale = if @is_inches { ticks_per_millionth_inch } else { ticks_per_millionth_mm }
  Ticks.of(origin + i128(millionths) * scale) else fail words.bad_coordinate()
}

fn Program.go(edit self, motion: Motion, to: Place) -> Step {
  @position = to
  Step { motion, to: to.rounded() }
}

fn Program.drill(edit self, line: Line) -> List<Step> {
  if @is_incremental { fail BadLine { why: "drilling needs G90" } }
  r = @measure(line, 'R', @zero.z) else @cycle?.r else fail BadLine { why: "a hole needs an R" }
  z = @measure(line, 'Z', @zero.z) else @cycle?.z else fail BadLine { why: "a hole needs a Z" }
  if z > r { fail BadLine { why: "a hole's Z can't be above its R" } }
  initial = @cycle?.initial else @position.z
  @cycle = Cycle { initial, r, z }

  above = Place { ..@target(line), z: @position.z }
  [
    @go(:rapid, above),
    @go(:rapid, Place { ..above, z: r }),
    @go(:line, Place { ..above, z }),
    @go(:rapid, Place { ..above, z: if @retracts_to_r { r } else { max(r, initial) } }),
  ]
}

fn Program.go_home(edit self, line: Line) -> List<Step> {
  via = @target(line)
  home = Place {
    x: if line.numbers.has('X') { @home.x } else { via.x },
    y: if line.numbers.has('Y') { @home.y } else { via.y },
    z: if line.numbers.has('Z') { @home.z } else { via.z },
  }

  [@go(:rapid, via), @go(:rapid, home)]
}

fn Program.turn(edit self, line: Line, is_clockwise: Bool) -> Step {
  claim if succeeds {
    not is_confused(line, @is_inches, old @position, @position, result)
  }

  if not line.has_any_letter("IJR") { fail BadLine { why: "an arc needs I, J or R" } }
  (from, to) = (@position, @target(line))
  center: Center = if @measure(line, 'R', 0) is some(radius) {
    :radius(radius)
  } else {
    :at(Place {
      ..from,
      x: @measure(line, 'I', from.x) else from.x,
      y: @measure(line, 'J', from.y) else from.y,
    })
  }

  (x, y) = ExactArc { from, to, center, is_clockwise }.rounded_center()
  @go(:arc(x, y, is_clockwise), to)
}
