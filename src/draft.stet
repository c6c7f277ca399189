// A job that is still arriving, one line at a time.
import ./clamp { Clamp }
import ./gcode
import ./grid { CellCount, Grid, max_cells, max_cells_per_side }
import ./job { Job }
import ./move { Motion, Move, Point }
import ./program { Program, Step }
import ./repeats { max_window }
import ./shape { CoversNoCell, OutsideBlock, Rectangle, Shape }
import ./tool { PointAngle, Tip, Tool }
import ./units { Height, Length }
import ./words { BadLine }

const min_cell = 10  // The layer that a tool may touch without cutting has to be much thinner.
const max_moves = 1_000_000
const max_tools = 1000
const max_clamps = 256

pub unique type Draft {
  job: Job,
  tools: Map<Int, Tool> = Map(),
  tool: Size? = none,       // The number of the tool in use.
  home: Point? = none,      // The job's `start`.
  position: Point? = none,  // Where the next move begins.
  has_tolerance: Bool = false,
  program: Program? = none,  // The G-code program, from its `gcode` line until its `end`.
  lines_followed: Size = 0,  // How many of the program's lines there have been.
}
  // Nothing that's sent after a move changes the tolerance that it's checked against, or the move.
  claim every method {
    @job.moves.starts_with(old @job.moves)
      and (old @job.moves.size == 0 or @job.tolerance == old @job.tolerance)
  }

// Begins a job from the words that follow `block`.
pub fn Draft.new(sizes: [Str]) -> Draft {
  [width, length, height, cell_size] = sizes
    else fail BadLine { why: "expected block WIDTH LENGTH HEIGHT CELL" }
  cell = words.length(cell_size)
  if cell < min_cell {
    fail BadLine { why: "a cell has to be at least {units.mm(min_cell)} wide" }
  }

  grid = Grid {
    columns: cells_along(words.length(width), cell),
    rows: cells_along(words.length(length), cell),
    cell,
    top: Height(words.length(height)),
  }

  if grid.cell_count() > max_cells {
    fail BadLine { why: "a block can have at most {max_cells} cells" }
  }

  Draft { job: Job { grid, intended: Shape(grid) } }
}

fn cells_along(side: Length, cell: Length) -> CellCount {
  if side % cell != 0 {
    fail BadLine { why: "a side has to be a whole number of cells" }
  }

  CellCount.of(side / cell)
    else fail BadLine { why: "a side can have at most {max_cells_per_side} cells" }
}

pub fn Draft.add_line(edit self, line: [Str]) {
  match line {
    [] => {}
    ["tool", number, "flat", diameter, length, holder] =>
      @add_tool(number, read_tool(:flat, diameter, length, holder))
    ["tool", number, "ball", diameter, length, holder] =>
      @add_tool(number, read_tool(:ball, diameter, length, holder))
    ["tool", number, "cone", diameter, length, holder, angle] =>
      @add_tool(number, read_tool(read_cone(angle), diameter, length, holder))
    ["part", ..] => @add_region(line[1..]) catch e {
      match e {
        CoversNoCell(_) => fail BadLine { why: "that covers no cell's center" }
        OutsideBlock(_) => fail BadLine { why: "that row doesn't fit in the block" }
        BadLine(bad) => fail bad
      }
    }
    ["clamp", x1, y1, x2, y2, top] =>
      @add_clamp(Clamp { outline: read_rectangle(x1, y1, x2, y2), top: words.coordinate(top) })
    ["tolerance", depth] => @set_tolerance(read_height(depth, @job.grid))
    ["quiet", count] => @set_quiet(words.whole_number(count))
    ["use", number] => @use_tool(words.whole_number(number))
    ["start", x, y, z] => {
      // A second start would be a jump that nothing checks.
      if @position is not none { fail BadLine { why: "a job has only one start" } }
      @home = read_point(x, y, z)
      @position = @home
    }
    ["gcode", x, y, z] => @begin_program(read_point(x, y, z))
    ["rapid", x, y, z] => @add_move(:rapid, read_point(x, y, z))
    ["line", x, y, z] => @add_move(:line, read_point(x, y, z))
    ["cw" | "ccw", x, y, z, center_x, center_y] => @add_move(
      :arc(words.coordinate(center_x), words.coordinate(center_y), line[0] == "cw"),
      read_point(x, y, z),
    )
    else => fail BadLine { why: "not a line of a job, or the wrong number of words" }
  }
}

fn Draft.add_region(edit self, region: [Str]) {
  grid = @job.grid
  match region {
    ["box", x1, y1, x2, y2, z] =>
      @job.intended.set_box(read_rectangle(x1, y1, x2, y2), read_height(z, grid))
    ["disc", x, y, diameter, z] => @job.intended.set_disc(
      words.coordinate(x),
      words.coordinate(y),
      words.length(diameter),
      read_height(z, grid),
    )
    ["row", x, y, _, ..] => @job.intended.set_row(
      words.coordinate(x),
      words.coordinate(y),
      region[3..].map(z => read_height(z, grid)),
    )
    else => fail BadLine { why: "expected part box, disc or row, and its numbers" }
  }
}

fn read_height(word: Str, grid: Grid) -> Height {
  z = words.coordinate(word)
  if not (0 <= z <= grid.top) {
    fail BadLine { why: "that has to be from 0 to the block's height" }
  }

  Height(z)
}

// Any two opposite corners will do.
fn read_rectangle(x1: Str, y1: Str, x2: Str, y2: Str) -> Rectangle {
  (ax, ay) = (words.coordinate(x1), words.coordinate(y1))
  (bx, by) = (words.coordinate(x2), words.coordinate(y2))
  if ax == bx or ay == by {
    fail BadLine { why: "a rectangle needs a width and a length" }
  }

  Rectangle { left: min(ax, bx), front: min(ay, by), right: max(ax, bx), back: max(ay, by) }
}

fn read_point(x: Str, y: Str, z: Str) -> Point {
  Point { x: words.coordinate(x), y: words.coordinate(y), z: words.coordinate(z) }
}

fn read_cone(angle: Str) -> Tip {
  degrees = PointAngle.of(words.whole_number(angle))
    else fail BadLine { why: "a cone's angle has to be from 1 to 179" }
  :cone(degrees)
}

fn read_tool(tip: Tip, diameter_word: Str, length_word: Str, holder_word: Str) -> Tool {
  (diameter, length) = (words.length(diameter_word), words.length(length_word))
  holder_diameter = words.length(holder_word)
  if holder_diameter <= diameter {
    fail BadLine { why: "a holder has to be wider than its tool" }
  }

  tool = Tool { tip, diameter, length, holder_diameter }
  if tool.tip_height().round() > F64(tool.length) {
    fail BadLine { why: "a tool's whole tip has to stick out of its holder" }
  }

  tool
}

fn Draft.add_tool(edit self, number_word: Str, tool: Tool) {
  number = words.whole_number(number_word)
  if @tools.has(number) { fail BadLine { why: "that tool is already defined" } }
  if @tools.size >= max_tools {
    fail BadLine { why: "a job can have at most {max_tools} tools" }
  }

  // A thinner tool could pass between the cells' centers, and its crashes would be called clear.
  if tool.diameter < 2 * @job.grid.cell {
    fail BadLine { why: "a tool has to be at least two cells wide" }
  }

  @tools[number] = tool
}

fn Draft.use_tool(edit self, number: Size) {
  if not @tools.has(number) { fail BadLine { why: "no such tool" } }
  @tool = number
}

fn Draft.add_clamp(edit self, added: Clamp) {
  if @job.clamps.size >= max_clamps {
    fail BadLine { why: "a job can have at most {max_clamps} clamps" }
  }

  @job.clamps.push(added)
}

fn Draft.set_tolerance(edit self, depth: Height) {
  if @has_tolerance {
    fail BadLine { why: "a job has only one `tolerance` line, before its first move" }
  }

  if not @job.moves.is_empty() {
    fail BadLine { why: "a `tolerance` line has to come before the first move" }
  }

  @job.tolerance = depth
  @has_tolerance = true
}

fn Draft.set_quiet(edit self, count: Size) {
  claim succeeds == (old @job.quiet == 0 and 1 <= count <= 100)
  claim if succeeds { identical(@job, Job { ..old @job, quiet: count }) }

  if @job.quiet > 0 { fail BadLine { why: "a job has only one `quiet` line" } }
  if not (1 <= count <= max_window) {
    fail BadLine { why: "`quiet` needs a number from 1 to {max_window}" }
  }

  @job.quiet = count
}

spec fn Draft.is_plain_move(self, made: Move, from: Point?, motion: Motion, to: Point) -> Bool {
  @tool is some(number)
    and made.tool == @tools.get(number)
    and made.from == from
    and made.motion == motion
    and made.to == to
}

fn Draft.add_move(edit self, motion: Motion, to: Point) {
  number = @tool else fail BadLine { why: "a move needs a `use` line before it" }
  from = @position else fail BadLine { why: "a move needs a `start` line before it" }
  if @job.moves.size >= max_moves {
    fail BadLine { why: "a job can have at most {max_moves} moves" }
  }

  tool = @tools.get(number) else panic("the tool in use is defined")
  added = Move { tool, from, to, motion }
  if added.arc() is some(curve) and not curve.is_round() {
    fail BadLine {
      why: "an arc's ends have to be the same distance from its center, and not on it",
    }
  }

  @job.moves.push(added)
  @position = to
}

fn Draft.begin_program(edit self, zero: Point) {
  claim if succeeds {
    @program is some(begun)
      and @position is some(from)
      and begun.is_at(from)
      and not begun.has_ended
  }

  if not @job.program_lines.is_empty() { fail BadLine { why: "a job has only one program" } }
  tool = @tool else fail BadLine { why: "a program needs a `use` line before it" }
  (some(home), some(position)) = (@home, @position)
    else fail BadLine { why: "a program needs a `start` line before it" }
  @program = Program(zero, home, position, tool)
  @job.moves_before_program = @job.moves.size
}

// The number that the next line has in the program, or none if it's a plain line.
pub fn Draft.next_program_line(self) -> Int? {
  if @program is none { none } else { @lines_followed + 1 }
}

// Adds a line of the program, or the `end` that follows it.
pub fn Draft.add_program_line(edit self, text: [u8]) {
  // Nothing ends a program but an `end` that follows its M2 or M30.
  claim if @program is none {
    old @program is some(last) and last.has_ended and @job.program_lines.size > 0
  }

  // The job's moves keep up with the program, so the last of them ends where the program is.
  claim if succeeds and old @program is some(before) and @program is some(after) {
    if old @position is some(from) and before.is_at(from) {
      @position is some(to) and after.is_at(to)
    }
  }

  edit program = @program else panic("a program is arriving")
  if is_end(text) {
    if not program.has_ended { fail BadLine { why: "a program has to end with M2 or M30" } }
    if @job.program_lines.is_empty() { fail BadLine { why: "a program needs a move" } }
    @program = none
    return
  }

  steps = program.follow(gcode.read(text))
  @use_tool(program.tool)
  @lines_followed += 1
  @add_steps(steps)
}

fn Draft.add_steps(edit self, steps: [Step]) {
  claim @program == old @program
  claim if succeeds { @position == (steps.last()?.to else old @position) }

  // Each step becomes the move that its plain line would, and none is left out.
  claim if succeeds {
    @job.moves.size == old @job.moves.size + steps.size and every i, step in steps {
      from = if i == 0 { old @position } else { steps[i - 1].to }
      @is_plain_move(@job.moves[old @job.moves.size + i], from, step.motion, step.to)
    }
  }

  for step in steps {
    @add_move(step.motion, step.to)
    @job.program_lines.push(@lines_followed)
  }
}

// `end` is a line of the job, and not of the file, so it has a plain line's comments. A line of
// G-code mustn't be split like that, since its own comments may hold anything.
fn is_end(text: [u8]) -> Bool {
  text.trim_start().starts_with("end") and words.split(text) == ["end"]
}

pub spec fn Draft.is_in_program(self) -> Bool { @program is not none }

pub fn Draft.finish(take self) -> Job {
  proved require not @is_in_program()

  take @job
}
