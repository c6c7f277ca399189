import ./samples { job_of }

const setup = """
  block 60 40 20 1
  tool 1 flat 6 25 20
  tool 2 flat 4 25 20
  use 1
  start 1 2 100
  """

fn job_with(program: Str) -> Text { "{setup}\ngcode 0 0 20\n{program}\nM30\nend" }

// Expects a program to make just the moves of some plain lines.
fn expect_moves(program: Str, plain: Str) {
  expect job_of(job_with(program)).moves == job_of("{setup}\n{plain}").moves
}

// Returns why a program is refused.
fn refusal(program: Str) -> Text {
  _ = job_of(job_with(program)) catch e { return e.why }
  "accepted"
}

test "G0 and G1 last, and an omitted axis stays" {
  expect_moves(
    "G0 X10\nY5 Z1\nG1\nF100\nZ-1\nX10\nY0 G0",
    "rapid 10 2 100\nrapid 10 5 21\nline 10 5 19\nline 10 5 19\nrapid 10 0 19",
  )
}

test "units and increments take effect on their own line, and last" {
  expect_moves(
    "G0 X1 G20\nY2\nX-.5 G91\nZ-1\nG21 X1\nX1 G90",
    """
      rapid 25.4 2 100
      rapid 25.4 50.8 100
      rapid 12.7 50.8 100
      rapid 12.7 50.8 74.6
      rapid 13.7 50.8 74.6
      rapid 1 50.8 74.6
      """,
  )
}

test "a point rounds to the nearest micrometer, and a half goes upward" {
  expect_moves("G0 X.0005 Y-.0005 Z-.0015", "rapid 0.001 0 19.999")
  expect_moves("G0 X.000499 Y-.000501", "rapid 0 -0.001 100")
  expect_moves("G20 G0 X.0025 Y-.0025", "rapid 0.064 -0.063 100")
}

test "steps that are too small to show still add up" {
  expect_moves(
    "G91 G1 X.0004\nX.0004\nY0\nX.0004",
    "line 1 2 100\n" + "line 1.001 2 100\n".repeat(3),
  )
}

test "a point has to be within 10 m of the block's corner" {
  expect refusal("G0 X10000.000499 Y-10000.0005 Z-10020") == "accepted"
  far = each("X10000.0005", "Z9981", "G20 X400", "G20 Y-9000000000000", "G91 X9999\nX.001")
  expect refusal("G0 {far}") == "a coordinate has to be from -10000 to 10000"
}

test "a move needs a code that says what kind it is" {
  expect refusal(each("X5", "G0 X1\nG80 X5", "G0 X1\nG80\nX5"))
    == "a move needs a code such as G0 or G1"
  expect_moves(each("G0 G80 X5", "G80 G0 X5"), "rapid 5 2 100")
}

test "some words change nothing" {
  code = each("G17", "G40", "G49", "G54", "G94", "M0", "M1", "M3", "M4", "M5", "M7", "M8", "M9")
  word = each("N10", "O1001", "F400.", "S5000", "G4 P1.5")
  expect_moves("{word} {code}\nG1 {word} X5 {code}\nX6", "line 5 2 100\nline 6 2 100")
}

test "a word has to be used" {
  letter = each("ABCDEHIJKLPQRUVW".char_list())
  expect refusal("G1 X5 {letter}1") == "nothing on this line uses {letter}"
  expect refusal("G0 X1\nG4 X2.") == "G4 needs a P"
}

test "M2 or M30 is on the last line with words, and no earlier" {
  text = "{setup}\ngcode 0 0 0\nG0 X1\nX2 {each("M2", "M30")}\n\n(done)\n%\n"
  expect job_of("{text}end").moves.size == 2
  expect job_of("{text}{each("N9", "M30", "X3")}\nend") fails BadLine { .. }
}
