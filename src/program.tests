import decimal
import math { pi }
import random
import ./move { Move }
import ./samples { job_of }
import ./units

const setup = """
  block 60 40 20 1
  tool 1 flat 6 25 20
  tool 2 flat 4 25 20
  use 1
  start 1 2 100
  """

fn job_with(program: Str) -> Text { "{setup}\ngcode 0 0 20\n{program}\nM30\nend" }

// Expects a program to make just the moves of some plain lines.
fn expect_moves(program: Str, plain: Str) {
  expect job_of(job_with(program)).moves == job_of("{setup}\n{plain}").moves
}

// Returns why a program is refused.
fn refusal(program: Str) -> Text {
  _ = job_of(job_with(program)) catch e { return e.why }
  "accepted"
}

test "G0 and G1 last, and an omitted axis stays" {
  expect_moves(
    "G0 X10\nY5 Z1\nG1\nF100\nZ-1\nX10\nY0 G0",
    "rapid 10 2 100\nrapid 10 5 21\nline 10 5 19\nline 10 5 19\nrapid 10 0 19",
  )
}

test "units and increments take effect on their own line, and last" {
  expect_moves(
    "G0 X1 G20\nY2\nX-.5 G91\nZ-1\nG21 X1\nX1 G90",
    """
      rapid 25.4 2 100
      rapid 25.4 50.8 100
      rapid 12.7 50.8 100
      rapid 12.7 50.8 74.6
      rapid 13.7 50.8 74.6
      rapid 1 50.8 74.6
      """,
  )
}

test "a point rounds to the nearest micrometer, and a half goes upward" {
  expect_moves("G0 X.0005 Y-.0005 Z-.0015", "rapid 0.001 0 19.999")
  expect_moves("G0 X.000499 Y-.000501", "rapid 0 -0.001 100")
  expect_moves("G20 G0 X.0025 Y-.0025", "rapid 0.064 -0.063 100")
}

test "steps that are too small to show still add up" {
  expect_moves(
    "G91 G1 X.0004\nX.0004\nY0\nX.0004",
    "line 1 2 100\n" + "line 1.001 2 100\n".repeat(3),
  )
}

test "a point has to be within 10 m of the block's corner" {
  expect refusal("G0 X10000.000499 Y-10000.0005 Z-10020") == "accepted"
  far = each("X10000.0005", "Z9981", "G20 X400", "G20 Y-9000000000000", "G91 X9999\nX.001")
  expect refusal("G0 {far}") == "a coordinate has to be from -10000 to 10000"
}

test "a move needs a code that says what kind it is" {
  expect refusal(each("X5", "G0 X1\nG80 X5", "G0 X1\nG80\nX5"))
    == "a move needs a code such as G0 or G1"
  expect_moves(each("G0 G80 X5", "G80 G0 X5"), "rapid 5 2 100")
}

test "some words change nothing" {
  code = each("G17", "G40", "G49", "G54", "G94", "M0", "M1", "M3", "M4", "M7", "M8", "M9")
  word = each("N10", "O1001", "F400.", "S5000")
  expect_moves("{word} {code}\nG1 {word} X5 {code}\nX6", "line 5 2 100\nline 6 2 100")
  expect_moves("G4 P1.5 {code}\nG1 G4 P1.5 {word}\nX5\nG4 P1\nX6", "line 5 2 100\nline 6 2 100")
}

test "G4 can't be on a line that makes a move of any kind" {
  move = each(
    "G0 X5",
    "G1 X1",
    "G1\nY5",
    "G91 G1\nZ0",
    "G2 I5",
    "G3\nJ5",
    "G2 X9 R5",
    "G28 Z5",
    "G53 G0 Z0",
    "G82 Z-5 R2",
    "G81 Z-5 R2\nX5",
  )
  expect refusal(move) == "accepted"
  expect refusal("{move} G4 P1") == "G4 can't be on a line that makes a move"
}

test "a word has to be used" {
  letter = each("ABCDEHIJKLPQRUVW".char_list())
  expect refusal("G1 X5 {letter}1") == "nothing on this line uses {letter}"
  expect refusal("G0 X1\nG4 X2.") == "G4 needs a P"
}

test "M2 or M30 is on the last line with words, and no earlier" {
  text = "{setup}\ngcode 0 0 0\nG0 X1\nX2 {each("M2", "M30")}\n\n(done)\n%\n"
  expect job_of("{text}end").moves.size == 2
  expect job_of("{text}{each("N9", "M30", "X3")}\nend") fails BadLine { .. }
}

test "an arc's center is I and J from its start, under G90 and G91 alike" {
  expect_moves("G2 X11 Y12 I10\nG3 X1 Y2 Z0 J-10", "cw 11 12 100 11 2\nccw 1 2 20 11 2")
  expect_moves(
    "G91 G20 G3 X1 Y1 I0 J1\nJ-.5",
    "ccw 26.4 27.4 100 1 27.4\nccw 26.4 27.4 100 26.4 14.7",
  )
  expect_moves("G0 X.0004\nG2 I5.0004", "rapid 0 2 100\ncw 0 2 100 5.001 2")
}

test "an arc's R is negative for more than half a turn" {
  (arc, plain) = each(
    ("G2 R5", "cw 9 2 100 5 -1"),
    ("G2 R-5", "cw 9 2 100 5 5"),
    ("G3 R5", "ccw 9 2 100 5 5"),
    ("G3 R-5", "ccw 9 2 100 5 -1"),
  )
  expect_moves("{arc} X9", plain)
}

test "an R that's up to 0.01 too short gives a half circle" {
  sign = each("", "-")
  expect_moves("G2 X13 Y18 R{sign}{each("10", "9.999999", "9.99")}", "cw 13 18 100 7 10")
  expect_moves("G20 G91 G3 X.2501 R{sign}.12505", "ccw 7.353 2 100 4.176 2")
  expect refusal("G2 X13 Y18 R{sign}9.989999") == "R is too short to reach the arc's end"
}

test "an arc has to say where its center is, once" {
  expect refusal("G2 I5\nX11") == "an arc needs I, J or R"
  expect refusal("G2 X11 R5\nX1") == "an arc needs I, J or R"
  expect refusal("G2 X11 {each("I5", "J0")} R5") == "nothing on this line uses R"
}

test "an arc has a plain arc's limits" {
  expect refusal("G2 X11.01 I5") == "accepted"
  expect refusal(each("G2 X11.011 I5", "G2 I0")).starts_with("an arc's ends have to be the same")
  expect refusal(each("G2 I10000", "G2 X2 R10003", "G2 X2 R-40000", "G2 X2 R9000000000000"))
    == "a coordinate has to be from -10000 to 10000"
}

test "an arc with R is never a full circle, even by rounding" {
  arc = each("G2 R5", "G2 Z4 R-5", "G3 X1.0004 R5", "G0 Y2.000499\nG2 X1.0004 Y2.0005 R.05")
  expect refusal(arc) == "an arc with R can't end where it began"
  expect refusal("G2 X1.000001 R0").ends_with("from its center, and not on it")
}

test "an arc with I or J is refused if its ends differ, but round to the same X and Y" {
  arc = each(
    "G2 X1.000499 J5",
    "G3 Y1.9995 I5",
    "G2 X1.000001 Y2.000001 Z4 I3 J4",
    "G91 G20 G3 Y.000001 I1",
    "G0 X1.0004\nG2 X1 J5",
  )
  expect refusal(arc) == "an arc's ends differ, but round to the same X and Y"
}

test "it's a full circle if it ends exactly where it began, and an arc if its ends round apart" {
  expect_moves("G2 X1 Y2 Z4 J5\nZ4.0004 J5", "cw 1 2 24 1 7\ncw 1 2 24 1 7")
  expect_moves("G0 X1.0004\nG2 X1.0004 J5", "rapid 1 2 100\ncw 1 2 100 1 7")
  expect_moves("G3 X1.0005 Y2.0004 J5", "ccw 1.001 2 100 1 7")
  expect_moves("G2 X1.0004 Y2.0005 I5", "cw 1 2.001 100 6 2")
}

// How far an arc turns. Its ends are whole numbers, so those on one line from its center are seen.
fn turn_of(from: [Int], to: [Int], center: [Int], is_clockwise: Bool) -> F64 {
  (ax, ay, bx, by) =
    (from[0] - center[0], from[1] - center[1], to[0] - center[0], to[1] - center[1])
  angle = F64(if is_clockwise { ay * bx - ax * by } else { ax * by - ay * bx })
    .atan2(F64(ax * bx + ay * by))
  if angle > 0.0 { angle } else { angle + 2.0 * pi }
}

test "a drawn arc whose ends almost meet is refused just when rounding would spoil it" {
  var rng = random.new(each(0..4)), spoiled = 0
  for _ in 0..1000 {
    // These are millionths of a millimeter. With a coarse grain, many ends line up exactly.
    (grain, reach) = ([1, 100, 500][rng.below(3)], [20_000, 90_000_000][rng.below(2)])
    from = List.filled_by(2, _ => grain * rng.below(4000 / grain) - 2000)
    to = from.map(at => at + grain * rng.below(4000 / grain) - 2000)
    var offset = [10_000 + rng.below(reach), [0, rng.below(reach)][rng.below(2)]]
    rng.shuffle(edit offset)
    center = List.filled_by(2, axis => from[axis] + offset[axis] * [1, -1][rng.below(2)])
    is_clockwise = rng.below(2) == 0

    [a, b, c] = [from, to, center].map(point => point.map(at => (at + 500).floor_div(1000)))
      else panic("there are three")
    change = turn_of(from, to, center, is_clockwise) - turn_of(a, b, c, is_clockwise)
    [x1, y1, x2, y2, i, j] = (from + to + [center[0] - from[0], center[1] - from[1]]).map(
      length => decimal.text(length, 6)
    ) else panic("there are six")
    program = "G0 X{x1} Y{y1}\nG{if is_clockwise { 2 } else { 3 }} X{x2} Y{y2} I{i} J{j}"
    if a == b and from != to {
      expect refusal(program) == "an arc's ends differ, but round to the same X and Y"
    } else if change.abs() > pi {
      expect refusal(program) == "rounding would confuse a tiny arc with a whole turn"
      spoiled += 1
    } else {
      [start, end, axis] =
        [a, b, c].map(point => point.map(units.mm).join(" ")) else panic("there are three")
      way = if is_clockwise { "cw" } else { "ccw" }
      expect_moves(program, "rapid {start} 100\n{way} {end} 100 {axis}")
    }
  }

  expect spoiled > 50
}

test "a drawn arc with R has that radius, and turns as far as its sign says" (seed: Int) {
  var rng = random.new(seed)
  for _ in 0..50 {
    reach = [2000, 20_000, 50_000_000][rng.below(3)]
    ends = List.filled_by(4, _ => rng.below(reach) - reach / 2)
    chord = F64(ends[2] - ends[0]).hypot(F64(ends[3] - ends[1]))
    radius = samples.nearest(chord / 2.0) + 5000 + rng.below([1, 90_000_000][rng.below(2)])
    (is_clockwise, is_long) = (rng.below(2) == 0, rng.below(2) == 0)
    [x1, y1, x2, y2] = ends.map(end => decimal.text(end, 6)) else panic("there are four")
    r = decimal.text(if is_long { -radius } else { radius }, 6)
    program = "G0 X{x1} Y{y1}\nG{if is_clockwise { 2 } else { 3 }} X{x2} Y{y2} R{r}"
    job = job_of(job_with(program)) catch e {
      expect chord < 3000.0 and e.why == "an arc with R can't end where it began"
      continue
    }

    Move { from, to, motion, .. } = job.moves[1]
    :arc(x, y, turns_clockwise) = motion else panic("that isn't an arc")
    for end in [from, to] {
      expect F64(end.x - x).hypot(F64(end.y - y)).is_near(F64(radius) / 1000.0, 1.5)
    }

    counterclockwise = F64(to.y - y).atan2(F64(to.x - x)) - F64(from.y - y).atan2(F64(from.x - x))
    angle = if turns_clockwise { -counterclockwise } else { counterclockwise }
    turn = if angle > 0.0 { angle } else { angle + 2.0 * pi }
    expect turns_clockwise == is_clockwise and (turn > pi) == is_long
  }
}

test "T picks a tool, and M6 changes to it before its line's move" {
  expect_moves(
    "G0 X5 T2\nX6 M6\nT1\nX7\nT9\nX8 M06 T01\nM6\nX9",
    "rapid 5 2 100\nuse 2\nrapid 6 2 100\nrapid 7 2 100\nuse 1\nrapid 8 2 100\nrapid 9 2 100",
  )
}

test "a change of tool outlasts its program, even after the last move" {
  job = job_of("{job_with("G0 X5\nT2 M6")}\nrapid 6 2 100")
  expect job.moves.map(move => move.tool.diameter) == [6000, 4000]
}

test "M6 needs a tool that's been picked and defined" {
  expect refusal("G0 X5 M6") == "M6 needs a T to pick a tool"
  expect refusal(each("T9 M6", "T0\nM6\nT1 M6 G0 X5")) == "no such tool"
  expect refusal(each("T1.5", "T-1")) == "T needs a whole number"
}

// Looks back through a program's words, in the order in which they take effect.
fn is_stopped_after(words: [Str]) -> Bool {
  first = words.find_where(word => word is "M3" | "M4" | "M5") else return false
  words[first..].last_where(word => word is "M3" | "M4" | "M5" | "M6") is some("M5" | "M6")
}

test "a drawn program is refused just when it cuts with its spindle stopped" {
  cuts = ["G1 X5", "G1 Z90", "G53 G1 Z0", "G2 I5", "G3 J5", "G73 Z-5 R2", "G81 Z-5 R2", "G83 Z0 R0"]
  others = ["", "G1", "G81", "G0 X7", "G28 Z5", "G53 G0 Z0", "G4 P1", "T2", "S0"]
  var rng = random.new(each(0..4)), refused = 0
  for _ in 0..300 {
    var program = "T1 G0 X9", so_far = List<Str>(), is_bad = false
    for _ in 0..1 + rng.below(6) {
      codes = [["", "", "M6"], ["", "", "", "M3", "M4", "M5"], ["", "M0", "M1"]].map(
        choices => choices[rng.below(choices.size)]
      )
      so_far.extend(codes)
      is_cut = rng.below(3) == 0
      if is_cut and is_stopped_after(so_far) { is_bad = true }
      var line = so_far.last_items(3).map(code => "{code}")
      line.push(if is_cut { cuts[rng.below(cuts.size)] } else { others[rng.below(others.size)] })
      rng.shuffle(edit line)
      program.add("\n{line.join(" ")}")
    }

    expect refusal(program)
      == if is_bad { "the spindle is stopped, so a cut needs M3 or M4 first" } else { "accepted" }
    if is_bad { refused += 1 }
  }

  expect 50 < refused < 250
}

test "a cut is refused though its G1 or its cycle began before the spindle stopped" {
  expect refusal("M3 {each("G1 Z-5", "G81 Z-5 R2")}\nM5\nX9")
    == "the spindle is stopped, so a cut needs M3 or M4 first"
}

test "a stopped spindle doesn't stop G28 under G1, or the plain moves after the program" {
  expect job_of("{job_with("M3 G1 X5\nM5 G28 Z90")}\nline 6 2 10").moves.size == 4
}

test "G43 needs the H of the tool in use" {
  expect_moves("T2 G43 H1\nG0 H02 G43 Z5 M6", "use 2\nrapid 1 2 25")
  expect refusal(each("G43", "G43 H2", "T2 G43 H2", "G43 H0"))
    == "G43 needs H1, for the tool in use"
  expect refusal("T2 M6 G43 H1") == "G43 needs H2, for the tool in use"
}

test "G28 makes a rapid to its point, and one home along the axes that it names" {
  (line, plain) = each(
    ("G28 Z5", "rapid 7 8 25\nrapid 7 8 100"),
    ("G0 G91 G28 Z0", "rapid 7 8 29\nrapid 7 8 100"),
    ("G28 G91 G20 X1 Y0", "rapid 32.4 8 29\nrapid 1 2 29"),
    ("G28 X0 Y0 Z0", "rapid 0 0 20\nrapid 1 2 100"),
  )
  expect_moves("G1 X7 Y8 Z9\n{line}", "line 7 8 29\n{plain}")
}

test "G28 needs no mode, and leaves the one that there is" {
  expect_moves("G28 Z90", "rapid 1 2 110\nrapid 1 2 100")
  expect_moves("G2\nG28 Z90\nI1", "rapid 1 2 110\nrapid 1 2 100\ncw 1 2 100 2 2")
  expect refusal("G2\nG28 X1 I1") == "nothing on this line uses I"
}

test "G53 measures just its own line from home" {
  expect_moves("G0 X7 Y8\nG53 X-3 Z0\nZ0", "rapid 7 8 100\nrapid -2 8 100\nrapid -2 8 20")
  expect_moves("G20 G53 G1 Y1", "line 1 27.4 100")
}

test "G28 and G53 need an axis, and G53 a straight move under G90" {
  expect refusal(each("G28", "G0 G53")) == "G28 and G53 need X, Y or Z"
  expect refusal(each("G53 Z0", "G91\nG53 G0 Z0", "G2 G53 Z0 I1")) == "G53 needs G90, and G0 or G1"
}

// The plain lines for a hole. `heights` are those that its four moves end at.
fn hole(xy: Str, heights: [Int]) -> Text {
  List.filled_by(4, i => "{if i == 2 { "line" } else { "rapid" }} {xy} {heights[i]}\n").join("")
}

test "each hole is four moves, and Z and R last" {
  expect_moves(
    "{each("G81", "G82 P1", "G83 Q1", "G73 Q.5 P2")} X5 Z-5 R2\nY6\nQ2\nZ-7 Q1\nG83\nX8 R3",
    hole("5 2", [100, 22, 15, 100])
      + hole("5 6", [100, 22, 15, 100])
      + hole("5 6", [100, 22, 13, 100])
      + hole("8 6", [100, 23, 13, 100]),
  )
}

test "a drill comes out to R under G99, and otherwise as high as before the first hole" {
  expect_moves(
    "G99 G81 Z-5 R2\nX5\nG98 G82 X6\nX7 R90\nX8 R2",
    hole("1 2", [100, 22, 15, 22])
      + hole("5 2", [22, 22, 15, 22])
      + hole("6 2", [22, 22, 15, 100])
      + hole("7 2", [100, 110, 15, 110])
      + hole("8 2", [110, 22, 15, 100]),
  )
}

test "G80 and G0 to G3 end a cycle" {
  ended = "G99 G81 Z-5 R2\n{each("G80", "G0", "G1", "G2", "G3")}\nG98 G81"
  expect refusal("{ended} X5 Z-5") == "a hole needs an R"
  expect refusal("{ended} X5 R1") == "a hole needs a Z"
  expect_moves("{ended} Z-5 R1", hole("1 2", [100, 22, 15, 22]) + hole("1 2", [22, 21, 15, 22]))
}

test "a cycle outlasts G28, and a change of tool or units" {
  expect_moves(
    "G0 Z10\nG81 Z-5 R2\nG91 G28 Z0\nG90 G20 T2 M6 X1",
    "rapid 1 2 30\n{hole("1 2", [30, 22, 15, 30])}rapid 1 2 30\nrapid 1 2 100\nuse 2\n"
      + hole("25.4 2", [100, 22, 15, 30]),
  )
}

test "a hole goes downward, under G90" {
  expect refusal("G81 Z2 R2") == "accepted"
  expect refusal(each("G81 Z3 R2", "G81 Z1 R2\nX5 R0")) == "a hole's Z can't be above its R"
  expect refusal(each("G91 G81 Z-5 R-3", "G81 Z-5 R2\nG91 X5")) == "drilling needs G90"
}

test "a cycle has no use for I, or for R without a hole" {
  expect refusal("G81 Z-5 R2 I1") == "nothing on this line uses I"
  expect refusal(each("G81 R2", "G81 Z-5 R2\nR3", "G81 Z-5 R2\nG28 Z5 R3"))
    == "nothing on this line uses R"
}
