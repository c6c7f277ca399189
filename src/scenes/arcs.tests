// Arcs in a program, and those that rounding would spoil.
import server/scenarios
import ../main { with_server }
import ./client { last_reply, moves_and_sections, send, start, watch }
import ./jobs { bare_block, plate, too_deep, with_program }

with scenarios

test "a program of arcs gets the answers of its plain lines, each with its line" {
  with_server(() => {
    program = "g0x10y20\nG1 Z-1\nG2 X20 Y30 R10\nG3 X30 Y20 R-10\nG2 I-10 Z-2\nX10 R9.995\nM2"
    plain = """
      rapid 10 20 100
      line 10 20 19
      cw 20 30 19 20 20
      ccw 30 20 19 20 20
      cw 30 20 18 20 20
      cw 10 20 18 20 20
      """
    _ = start("ann", "{plate}\n{plain}")
    wanted = moves_and_sections(6, ["x 20", "y 20"]).map(answer => match answer.words().list() {
      ["warning" | "move", number, ..] => "{answer} line {number}"
      else => answer
    })

    expect wanted.any(answer => answer.starts_with("warning 5 gouge "))
    _ = start("ann", with_program(plate, program))
    expect moves_and_sections(6, ["x 20", "y 20"]) == wanted
  })
}

test "an arc whose ends are on one straight line out from its center is a full circle" {
  with_server(() => {
    (job, origin) = each(
      (with_program(bare_block, "G1 X30 Y10 Z-1\nG2 Y10.005 J10\nM30"), " line 2"),
      ("{bare_block}\nline 30 10 19\ncw 30 10.005 19 30 20", ""),
    )
    _ = watch(job)
    expect send("ann", "move last 2\n") == "move 2 clear removed 345.3666875{origin}\n"
  })
}

test "an arc whose ends almost meet is checked if rounding keeps their order" {
  with_server(() => {
    (code, removed) = each(("G3", "1129.7280625"), ("G2", "0"))
    program = "G20 G1 X1. Y1. Z-.1\n{code} X1.0001 Y1.0001 I-.3 J-.4\nM30"
    _ = watch(with_program(bare_block, program))
    expect send("ann", "move last 2\n") == "move 2 clear removed {removed} line 2\n"
  })
}

test "an arc is a bad line if only rounding would make it a full circle" {
  with_server(() => {
    good = with_program(too_deep, "G0 Z5\nG2 X-5 J-5\nM30")
    bad = with_program(too_deep, "G0 Z5\nG2 X-5.0004 J-5\nM30")
    expect send("bob", "{good}\nrun\n").ends_with(" moves 2\n")
    expect last_reply("{bad}\nrun\n")
      == "error line 8: program line 2: an arc's ends differ, but round to the same X and Y\n"
  })
}

test "an arc is a bad line if rounding would make a sliver of nearly a whole turn, or the reverse" {
  with_server(() => {
    lines = each(
      "G20 G1 X1.0001 Y1. Z-.1\nG3 X1.0002 Y1.0001 I-.3 J-.4",
      "G20 G1 X1.0001 Y1. Z-.1\nG2 X1.0002 Y1.0001 I-.3 J-.4",
      "G1 X30 Y10.0004 Z-2\nG3 X30.0004 Y10.0005 J5",
    )
    expect send("ann", "{with_program(bare_block, "{lines}\nM30")}\nrun\n")
      == "error line 7: program line 2: rounding would confuse a tiny arc with a whole turn\n"
  })
}
