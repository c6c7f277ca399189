// G-code programs that are refused.
import server/scenarios
import ../main { with_server }
import ./client { last_reply, send }
import ./jobs { bare_block, plate, too_deep, with_program }

with scenarios

test "a program with a line that the server doesn't follow is never run" {
  with_server(() => {
    bad = each([
      "G41 X5",
      "G55",
      "M98 P100",
      "/G1 Z-1",
      "G1 Z-1 #1=5",
      "G1 Z-1 (down",
      "G4 X2.",
      "G1 X5 X6",
      "G0 G1 X5",
      "G1 X5 I2",
      "G80 X5",
      "G28",
      "G43 H2 Z5",
      "T9 M6",
      "G20 X400",
      "G2 X30",
      "G2 X30 R9.98",
      "G2 Z4 R5",
      "G2 X30 I10 R10",
      "G81 Z-5",
      "G81 Z3 R2",
      "G91 G81 Z-5 R-3",
      "G1 Z4 ; down\rG0 Z-9",
      "run",
      "# note",
      "rapid 1 1 30",
      "gcode 0 0 0",
    ])
    reply = last_reply("{with_program(plate, "G0 X10 Y20 Z5\n{bad}\nM30")}\nrun\n")
    expect reply.starts_with("error line 13: program line 2: ") and reply.lines().size == 1
  })
}

test "a program has to be whole, and have a move" {
  with_server(() => {
    (lines, error) = each(
      ("G0 X10", "13: program line 2: a program has to end with M2 or M30"),
      ("M30", "13: program line 2: a program needs a move"),
      ("G0 X10\nM30\nG0 Z-9", "14: program line 3: no words may follow M2 or M30"),
    )
    expect last_reply("{with_program(plate, lines)}\nrun\n") == "error line {error}\n"
  })
}

test "a program's line has the same limit as any other" {
  with_server(() => {
    expect last_reply("{with_program(plate, "\nG0 X10 ;{"x".repeat(20_000)}\nM30")}\nrun\n")
      == "error line 13: program line 2: a line can have at most 16384 bytes\n"
  })
}

test "a second program, or a tolerance after one, is a bad line of the job" {
  with_server(() => {
    (line, why) = each(
      ("gcode 0 0 20", "a job has only one program"),
      ("tolerance 0.5", "a `tolerance` line has to come before the first move"),
    )
    expect last_reply("{with_program(plate, "G0 X10\nM30")}\n{line}\nrun\n")
      == "error line 15: {why}\n"
  })
}

test "a dwell is a bad line if it would move too" {
  with_server(() => {
    good = with_program(too_deep, "G0 Z5\nG4 P1\nM30")
    bad = with_program(too_deep, "G0 Z5\nG4 P1 X5\nM30")
    expect send("bob", "{good}\nrun\n").ends_with(" moves 1\n")
    expect last_reply("{bad}\nrun\n")
      == "error line 8: program line 2: G4 can't be on a line that makes a move\n"
  })
}

test "a line that's bad for two reasons is told just one" {
  with_server(() => {
    (line, why) = each(
      ("G1 G4 P1 X5", "G4 can't be on a line that makes a move"),
      ("G1 X5 Q1", "nothing on this line uses Q"),
      ("G2 X5", "the spindle is stopped, so a cut needs M3 or M4 first"),
    )
    expect last_reply("{with_program(bare_block, "M5\n{line}\nM30")}\nrun\n")
      == "error line 7: program line 2: {why}\n"
  })
}
