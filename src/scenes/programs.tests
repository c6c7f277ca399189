// G-code programs that run, and what's said of their moves.
import server/scenarios { write_bytes }
import ../main { with_server, with_slow_server }
import ./client { ask, start, watch }
import ./jobs { plate, slot, with_program }

with scenarios

const slot_and_holes = """
  %
  O1001 (SLOT AND HOLES; PART #7)
  N10 G90 G94 G17 G49 G40 G80 G21
  N20 G28 G91 Z0.
  N30 G90 T1 M06
  N40 S5000 M03 T2
  N50 G54 G00 X-10. Y10.
  N60 G43 Z-4. H01 M08
  N70 G01 X70. F400. ; the slot (all of it
  N80 G28 G91 Z0.
  N90 G90 M06
  N100 G00 X20. Y30. M03
  N110 G43 Z15. H02
  N120 G98 G83 Z-5. R2. Q1.
  N130 X40.
  N140 G80
  N150 G53 G00 Z0.
  N160 M30
  %
  """

const clamp_between_the_holes = "{plate}\nclamp 28 28 32 32 25"

fn with_crlf(program: Str) -> Text { "{program.replace("\n", "\r\n")}\r" }

fn steps_down(count: Int) -> Text {
  with_program(plate, "G0 X10 Y30 Z25.4\nG20 G91\n{"Z-.0001\n".repeat(count)}M30")
}

test "a whole program is checked as it goes to the machine" {
  with_server(() => {
    (_, status) = watch(with_program(clamp_between_the_holes, with_crlf(slot_and_holes)))
    expect status
      == "status finished verdict clear checked 18 of 18 warnings 0 removed 1570 left 46430"
    expect ask("ann", "move last 5\nmove last 16\n", "move 16")
      == ["move 5 clear removed 1440 line 9", "move 16 clear removed 65 line 15"]
  })
}

test "under G99, a program's drill hits the clamp between the holes" {
  with_server(() => {
    program = with_crlf(slot_and_holes.replace("G98", "G99"))
    (warnings, _) = watch(with_program(clamp_between_the_holes, program))
    expect warnings == ["warning 14 clamp 2 cutter line 15"]
  })
}

test "a program that's cut short anywhere before its M30 is whole is never run" {
  with_server(() => {
    whole = (slot_and_holes.find_bytes("M30") else panic("it has an M30")) + 3
    for size in 0..whole {
      job = with_program(clamp_between_the_holes, with_crlf(slot_and_holes[..size]))
      reply = write_bytes("client-{size}", "{job}\nrun\n", 1s)
      expect reply.bytes().starts_with("error line ") and reply.is_closed()
    }
  })
}

test "what's said of a program's move ends with its line, and nothing else does" {
  with_server(() => {
    program = "gcode 0 0 0\n%\nG0 Z0.5\n(up)\nG1 Z9\nM2\nend"
    (warnings, _) = watch("{slot}\nrapid -2 2 1\nrapid 1 2 1\n{program}\nrapid 1 2 0")
    expect warnings == [
      "warning 5 rapid x 0.5 y 1.5 depth 1",
      "warning 6 rapid x 0.5 y 1.5 depth 0.5 line 2",
      "warning 8 rapid x 0.5 y 1.5 depth 0.5",
    ]
    questions = List.filled_by(4, i => "move last {i + 5}\n").join("")
    expect ask("ann", questions, "move 8") == [
      warnings[0],
      "move 5 warned removed 4",
      warnings[1],
      "move 6 warned removed 2 line 2",
      "move 7 clear removed 0 line 4",
      warnings[2],
      "move 8 warned removed 2",
    ]
  })
}

test "a program's move that wasn't checked is answered as any other" {
  with_slow_server(() => {
    _ = start("ann", with_program(plate, "G0 X10\nM30"))
    expect ask("ann", "cancel last\nmove last 1\n", "move")[1] == "move 1 unchecked"
  })
}

test "a program may have plain moves around it, and its home is still the start" {
  with_server(() => {
    job = with_program("{plate}\nrapid 10 30 25", "T2 M6 G0 X20\nG28 Z-1\nM30")
    (warnings, status) = watch("{job}\nrapid 40 30 100\nline 40 30 15")
    expect status.starts_with("status finished verdict warned checked 6 of 6 warnings 1 ")
    expect warnings[0].starts_with("warning 3 rapid ") and warnings[0].ends_with(" depth 1 line 2")
    expect ask("ann", "move last 6\n", "move") == ["move 6 clear removed 65"]
  })
}

test "ten thousand steps of a ten-thousandth make exactly an inch" {
  with_server(() => {
    (_, status) = watch(steps_down(10_000))
    expect status
      == "status finished verdict clear checked 10001 of 10001 warnings 0 removed 0 left 48000"

    (warnings, _) = watch(steps_down(10_001))
    expect warnings.size == 2 and warnings.all(line => line.ends_with(" depth 0.003 line 10003"))
    expect warnings[0].starts_with("warning 10002 rapid ")
    expect warnings[1].starts_with("warning 10002 gouge ")
  })
}
