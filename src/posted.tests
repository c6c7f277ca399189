// Draws a tool path, and writes it both as plain lines and as G-code, as a CAM system's post would.
// It works from the path to the words, and uses none of the code that goes the other way.
import decimal
import random
import ./job { Job }
import ./samples { job_of }

// Lengths here are tenths of a nanometer.
const micrometer = 10_000

// Every coordinate is a multiple of this, so it can be written in inches or in millimeters.
const grain = 1270

const setup =
  "block 60 40 20 1\ntool 1 flat 6 25 20\ntool 2 ball 4 25 20\nuse 1\nstart 12.7 -25.4 127"

const home = [127_000_000, -254_000_000, 1_270_000_000]
const zero = [25_400_000, 50_800_000, -76_200_000]

type Post {
  rng: random.Rng,
  at: [Int; 3] = home,
  is_inches: Bool = false,
  is_incremental: Bool = false,
  motion: Text = "",
  words: List<Text> = [],  // The line that's being written.
  program: List<Text> = [],
  plain: Text = "",
  origins: List<Size> = [],  // For each move, the program's line.
}

fn Post.flip(edit self) -> Bool { @rng.below(2) == 0 }

fn Post.any_length(edit self) -> Int {
  reach = [10, 100_000][@rng.below(2)]
  grain * (@rng.below(2 * reach) - reach)
}

fn Post.length_word(edit self, letter: Str, length: Int) {
  number = decimal.text(length / if @is_inches { 254 } else { 10 }, 6)
  @words.push("{letter}{if @flip() { number } else { number.without_trailing_zeros() }}")
}

fn Post.set_motion(edit self, code: Str) {
  if code != @motion or @flip() { @words.push(code) }
  @motion = code
}

fn Post.set_incremental(edit self, is_on: Bool) {
  if is_on != @is_incremental {
    @words.push(if is_on { "G91" } else { "G90" })
  }

  @is_incremental = is_on
}

// Names one axis and perhaps others, and returns the point and which they were.
fn Post.name_point(edit self, origin: [Int; 3]) -> ([Int; 3], List<Int>) {
  sure = @rng.below(3)
  axes = [0, 1, 2].filter(axis => axis == sure or @flip())
  var point = @at
  for axis in axes {
    point[axis] += @any_length()
    @length_word(
      "XYZ"[axis..axis + 1],
      point[axis] - if @is_incremental { @at[axis] } else { origin[axis] },
    )
  }

  (point, axes)
}

fn plain_mm(length: Int) -> Text {
  past = length.floor_mod(micrometer)
  decimal.text((length - past) / micrometer + if 2 * past >= micrometer { 1 } else { 0 }, 3)
}

fn Post.move(edit self, kind: Str, to: [Int; 3], center: [Int] = []) {
  @plain.add("{kind} {(to.map(plain_mm) + center.map(plain_mm)).join(" ")}\n")
  @origins.push(@program.size + 1)
  @at = to
}

fn Post.end_line(edit self) {
  var line = ""
  @rng.shuffle(edit @words)
  for word in replace(edit @words, []) {
    line.add(if @flip() { word } else { word.lower_ascii() })
    line.add(["", " ", "\t", "(G91 X1; #)"][@rng.below(4)])
  }

  @program.push(line + ["", "\r", "; Z-9 ("][@rng.below(3)])
}

fn Post.straight(edit self) {
  (is_rapid, is_from_home) = (@flip(), not @is_incremental and @flip())
  @set_motion(if is_rapid { "G0" } else { "G01" })
  if is_from_home { @words.push("G53") }
  to = @name_point(if is_from_home { home } else { zero }).0
  @move(if is_rapid { "rapid" } else { "line" }, to)
}

fn Post.go_home(edit self) {
  @words.push("G28")
  (via, axes) = @name_point(zero)
  var to = copy via
  for axis in axes { to[axis] = home[axis] }
  @move("rapid", via)
  @move("rapid", to)
}

// Ends a quarter turn counterclockwise from its start. The radius is 5 times a whole length.
fn Post.arc(edit self) {
  (is_clockwise, size) = (@flip(), grain * (100 + @rng.below(10_000)))
  (i, j) = [(3 * size, 4 * size), (-4 * size, 3 * size), (0, -5 * size)][@rng.below(3)]
  center = [@at[0] + i, @at[1] + j]
  to = [center[0] + j, center[1] - i, @at[2] + @any_length()]
  @set_motion(if is_clockwise { "G2" } else { "G3" })
  for axis in 0..3 {
    @length_word(
      "XYZ"[axis..axis + 1],
      to[axis] - if @is_incremental { @at[axis] } else { zero[axis] },
    )
  }

  if @flip() {
    @length_word("R", if is_clockwise { -5 * size } else { 5 * size })
  } else {
    if i != 0 { @length_word("I", i) }
    @length_word("J", j)
  }

  @move(if is_clockwise { "cw" } else { "ccw" }, to, center)
}

fn Post.holes(edit self) {
  @set_incremental(false)
  initial = @at[2]
  var r = initial + @any_length(), z = r
  for hole in 0..1 + @rng.below(4) {
    @set_motion(["G73", "G81", "G82", "G83"][@rng.below(4)])
    if hole == 0 or @flip() {
      r += @any_length().abs()
      @length_word("R", r - zero[2])
    }

    if hole == 0 or @flip() {
      z -= @any_length().abs()
      @length_word("Z", z - zero[2])
    }

    (x, y, stays_low) = (@at[0] + @any_length(), @at[1], @flip())
    @length_word("X", x - zero[0])
    @words.push(if stays_low { "G99" } else { "G98" })
    @move("rapid", [x, y, @at[2]])
    @move("rapid", [x, y, r])
    @move("line", [x, y, z])
    @move("rapid", [x, y, if stays_low or r > initial { r } else { initial }])
    @end_line()
  }

  @set_motion("G80")
}

fn Post.any_line(edit self) {
  if @rng.below(4) == 0 {
    @is_inches = @flip()
    @words.push(if @is_inches { "G20" } else { "G21" })
  }

  if @rng.below(4) == 0 {
    tool = 1 + @rng.below(2)
    @words.extend(["T{tool}", "M6", "G43", "H{tool}", "M3"])
    @plain.add("use {tool}\n")
  }

  kind = @rng.below(6)
  if kind > 0 { @set_incremental(@flip()) }
  match kind {
    0 => @holes()
    1 => @go_home()
    2 => @arc()
    3 => @words.extend(["N10", "F400", "M3"])
    else => @straight()
  }

  @end_line()
}

test "a drawn program makes just the moves of its plain lines, and knows each one's line" (
  seed: Int,
) {
  var post = Post { rng: random.new(seed) }
  post.straight()
  post.end_line()
  for _ in 0..60 { post.any_line() }

  program = "gcode {zero.map(plain_mm).join(" ")}\n{post.program.join("\n")}\nM30\nend"
  job = job_of("{setup}\n{program}\nline 1 2 3")
  plain = job_of("{setup}\n{post.plain}line 1 2 3")
  expect job == Job { ..plain, program_lines: post.origins }
}
