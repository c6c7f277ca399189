// These tests run the real main on a simulated network and clock, so a wait takes no time and a
// race can be repeated.
import shared_state
import sim
import uuid { Uuid }
import server/scenarios { checkpoint, send_sigterm, write_bytes }
import ./grid { Grid }
import ./job { Job }
import ./samples { job_of }
import ./shape { Shape }
import ./scenes/client { ask, last_reply, moves_and_sections, send, start, watch }
import ./scenes/jobs { bare_block, finished_face, plate, slot, too_deep, with_program }

with scenarios

pub fn with_server(scenario: fn()) {
  scenarios.run(main, settings: ["--listen", "127.0.0.1:8090"], scenario)
}

// Here each move takes ten seconds, so a test can act in the middle of a run.
pub fn with_slow_server(scenario: fn()) {
  scenarios.run(main, settings: ["--listen", "127.0.0.1:8090", "--pace", "10s"], scenario)
}

pub const doomed = Uuid { high: 0, low: 1 }

// No client can send a job that panics, so this server begins with one. Its intended shape lacks
// the block's last row, which only the move after `moves` looks up.
fn serve_a_doomed_run(moves: Str) -> u8 {
  job = job_of("{slot}\n{moves}\nline 4 4 2\nline 4 4 9")
  broken = Frozen.of(Job { ..job, intended: Shape(Grid { ..job.grid, rows: 3 }) })
  with Shared = state.new() {
    shared_state.change(
      Shared,
      (shared, tx) => shared.add(edit tx, doomed, 0, broken, 1 << 30),
    ) catch e {
      panic("the run was refused: {e.why}")
    }

    serve(cli.read<Options>("dryrun"))
  }

  0
}

pub fn with_doomed_run(moves: Str, scenario: fn()) {
  sim.allow_panics(1)
  scenarios.run(
    () => serve_a_doomed_run(moves),
    settings: ["--listen", "127.0.0.1:8090", "--pace", "10s"],
    scenario,
  )
}

test "a shutdown tells a waiting client, and gives it no verdict" {
  with_slow_server(() => {
    _ = start("ann", slot)
    expect send("ann", "move last 3\n") == ""
    send_sigterm()
    expect ask("ann", "", "error") == ["error the server is stopping"]
  })
}

test "a job with a bad line is never run" {
  with_server(() => {
    reply = write_bytes("ann", "block 10 4 5 1\nG1 X5\nrun\n", 1s)
    expect reply.bytes() == "error line 2: not a line of a job, or the wrong number of words\n"
    expect reply.is_closed()

    expect send("bob", "block 10 4 5 1\n{"x".repeat(20_000)}\nrun\n")
      == "error line 2: a line can have at most 16384 bytes\n"
  })
}

test "a bad line anywhere ends its connection, so neither its job nor the next is run" {
  with_server(() => {
    lines = "{slot}\nrun".lines()
    bad: List<u8> =
      each(copy "line 1 2".bytes, copy "run now".bytes, copy "block 1 1 1".bytes, [0xff])
    for at in 0..lines.size {
      before = lines[..at].map(line => "{line}\n").join("")
      after = "\n{lines[at..].join("\n")}\n{slot}\nrun\nstatus last\n"
      reply = write_bytes("client-{at}", concat([before.bytes, bad, after.bytes]), 1s)
      text = reply.bytes().utf8_lossy()
      expect text.starts_with("error line {at + 1}: ") and text.lines().size == 1
      expect reply.is_closed()
    }
  })
}

test "a shutdown doesn't wait for an idle client" {
  with_server(() => {
    _ = start("ann", "block 10 4 5 1")
    since = checkpoint()
    send_sigterm()
    expect since.exit_codes() == [0]
    elapsed_ms = checkpoint().at - since.at
    expect elapsed_ms < 1000
  })
}

const bracket: [u8] = embed "../bracket.job"

test "the README's example finds the bracket's mistakes" {
  with_server(() => {
    lines = ask("ann", bracket.utf8_lossy(), "section")
    expect lines[1..9] == [
      "warning 3 rapid x 59.875 y 13.375 depth 3.389",
      "warning 3 gouge x 59.875 y 13.375 depth 3.389",
      "warning 3 clamp 1 holder",
      "warning 5 holder x 33.625 y 17.125 depth 2",
      "warning 6 holder x 33.625 y 17.125 depth 2",
      "warning 7 clamp 1 cutter",
      "status finished verdict warned checked 7 of 7 warnings 6 removed 3775.0459375 left 44224.9540625",
      "move 2 clear removed 1440",
    ]
  })
}

test "a move that follows a CR in a comment is a bad line" {
  with_server(() => {
    moves = "start 10 10 15\nline 10 10 12 # approach\rrapid 10 10 2\nline 10 10 15"
    expect last_reply("{finished_face}\n{moves}\nrun\n")
      == "error line 6: a comment has text after a CR, so end each line with LF or CR LF\n"
  })
}

test "a command that follows a CR in a comment is a bad line" {
  with_server(() => {
    expect last_reply("{each("", "status last ", "block 1 1 1 1 ")}# next\rcancel last\n")
      == "error line 1: a comment has text after a CR, so end each line with LF or CR LF\n"
  })
}

test "a CR that hides nothing is a space" {
  with_server(() => {
    ending = each("\r\r\n", "\n\r", "\r \t\r \n")
    job = "{finished_face}\nstart 10 10 15\nline 10 10 12 # approach\nline\r10 10 15\nrun\n"
    expect ask("ann", "{job}watch last\n".replace("\n", ending), "status")[1..]
      == ["status finished verdict clear checked 2 of 2 warnings 0 removed 0 left 4000"]
  })
}

test "a program with a line that the server doesn't follow is never run" {
  with_server(() => {
    bad = each([
      "G41 X5",
      "G55",
      "M98 P100",
      "/G1 Z-1",
      "G1 Z-1 #1=5",
      "G1 Z-1 (down",
      "G4 X2.",
      "G1 X5 X6",
      "G0 G1 X5",
      "G1 X5 I2",
      "G80 X5",
      "G28",
      "G43 H2 Z5",
      "T9 M6",
      "G20 X400",
      "G2 X30",
      "G2 X30 R9.98",
      "G2 Z4 R5",
      "G2 X30 I10 R10",
      "G81 Z-5",
      "G81 Z3 R2",
      "G91 G81 Z-5 R-3",
      "G1 Z4 ; down\rG0 Z-9",
      "run",
      "# note",
      "rapid 1 1 30",
      "gcode 0 0 0",
    ])
    reply = last_reply("{with_program(plate, "G0 X10 Y20 Z5\n{bad}\nM30")}\nrun\n")
    expect reply.starts_with("error line 13: program line 2: ") and reply.lines().size == 1
  })
}

test "a program has to be whole, and have a move" {
  with_server(() => {
    (lines, error) = each(
      ("G0 X10", "13: program line 2: a program has to end with M2 or M30"),
      ("M30", "13: program line 2: a program needs a move"),
      ("G0 X10\nM30\nG0 Z-9", "14: program line 3: no words may follow M2 or M30"),
    )
    expect last_reply("{with_program(plate, lines)}\nrun\n") == "error line {error}\n"
  })
}

test "a program's line has the same limit as any other" {
  with_server(() => {
    expect last_reply("{with_program(plate, "\nG0 X10 ;{"x".repeat(20_000)}\nM30")}\nrun\n")
      == "error line 13: program line 2: a line can have at most 16384 bytes\n"
  })
}

test "a second program, or a tolerance after one, is a bad line of the job" {
  with_server(() => {
    (line, why) = each(
      ("gcode 0 0 20", "a job has only one program"),
      ("tolerance 0.5", "a `tolerance` line has to come before the first move"),
    )
    expect last_reply("{with_program(plate, "G0 X10\nM30")}\n{line}\nrun\n")
      == "error line 15: {why}\n"
  })
}

test "what's said of a program's move ends with its line, and nothing else does" {
  with_server(() => {
    program = "gcode 0 0 0\n%\nG0 Z0.5\n(up)\nG1 Z9\nM2\nend"
    (warnings, _) = watch("{slot}\nrapid -2 2 1\nrapid 1 2 1\n{program}\nrapid 1 2 0")
    expect warnings == [
      "warning 5 rapid x 0.5 y 1.5 depth 1",
      "warning 6 rapid x 0.5 y 1.5 depth 0.5 line 2",
      "warning 8 rapid x 0.5 y 1.5 depth 0.5",
    ]
    questions = List.filled_by(4, i => "move last {i + 5}\n").join("")
    expect ask("ann", questions, "move 8") == [
      warnings[0],
      "move 5 warned removed 4",
      warnings[1],
      "move 6 warned removed 2 line 2",
      "move 7 clear removed 0 line 4",
      warnings[2],
      "move 8 warned removed 2",
    ]
  })
}

test "a program's move that wasn't checked is answered as any other" {
  with_slow_server(() => {
    _ = start("ann", with_program(plate, "G0 X10\nM30"))
    expect ask("ann", "cancel last\nmove last 1\n", "move")[1] == "move 1 unchecked"
  })
}

fn steps_down(count: Int) -> Text {
  with_program(plate, "G0 X10 Y30 Z25.4\nG20 G91\n{"Z-.0001\n".repeat(count)}M30")
}

test "ten thousand steps of a ten-thousandth make exactly an inch" {
  with_server(() => {
    (_, status) = watch(steps_down(10_000))
    expect status
      == "status finished verdict clear checked 10001 of 10001 warnings 0 removed 0 left 48000"

    (warnings, _) = watch(steps_down(10_001))
    expect warnings.size == 2 and warnings.all(line => line.ends_with(" depth 0.003 line 10003"))
    expect warnings[0].starts_with("warning 10002 rapid ")
    expect warnings[1].starts_with("warning 10002 gouge ")
  })
}

test "a program of arcs gets the answers of its plain lines, each with its line" {
  with_server(() => {
    program = "g0x10y20\nG1 Z-1\nG2 X20 Y30 R10\nG3 X30 Y20 R-10\nG2 I-10 Z-2\nX10 R9.995\nM2"
    plain = """
      rapid 10 20 100
      line 10 20 19
      cw 20 30 19 20 20
      ccw 30 20 19 20 20
      cw 30 20 18 20 20
      cw 10 20 18 20 20
      """
    _ = start("ann", "{plate}\n{plain}")
    wanted = moves_and_sections(6, ["x 20", "y 20"]).map(answer => match answer.words().list() {
      ["warning" | "move", number, ..] => "{answer} line {number}"
      else => answer
    })

    expect wanted.any(answer => answer.starts_with("warning 5 gouge "))
    _ = start("ann", with_program(plate, program))
    expect moves_and_sections(6, ["x 20", "y 20"]) == wanted
  })
}

test "a program may have plain moves around it, and its home is still the start" {
  with_server(() => {
    job = with_program("{plate}\nrapid 10 30 25", "T2 M6 G0 X20\nG28 Z-1\nM30")
    (warnings, status) = watch("{job}\nrapid 40 30 100\nline 40 30 15")
    expect status.starts_with("status finished verdict warned checked 6 of 6 warnings 1 ")
    expect warnings[0].starts_with("warning 3 rapid ") and warnings[0].ends_with(" depth 1 line 2")
    expect ask("ann", "move last 6\n", "move") == ["move 6 clear removed 65"]
  })
}

const slot_and_holes = """
  %
  O1001 (SLOT AND HOLES; PART #7)
  N10 G90 G94 G17 G49 G40 G80 G21
  N20 G28 G91 Z0.
  N30 G90 T1 M06
  N40 S5000 M03 T2
  N50 G54 G00 X-10. Y10.
  N60 G43 Z-4. H01 M08
  N70 G01 X70. F400. ; the slot (all of it
  N80 G28 G91 Z0.
  N90 G90 M06
  N100 G00 X20. Y30. M03
  N110 G43 Z15. H02
  N120 G98 G83 Z-5. R2. Q1.
  N130 X40.
  N140 G80
  N150 G53 G00 Z0.
  N160 M30
  %
  """

const clamp_between_the_holes = "{plate}\nclamp 28 28 32 32 25"

fn with_crlf(program: Str) -> Text { "{program.replace("\n", "\r\n")}\r" }

test "a whole program is checked as it goes to the machine" {
  with_server(() => {
    (_, status) = watch(with_program(clamp_between_the_holes, with_crlf(slot_and_holes)))
    expect status
      == "status finished verdict clear checked 18 of 18 warnings 0 removed 1570 left 46430"
    expect ask("ann", "move last 5\nmove last 16\n", "move 16")
      == ["move 5 clear removed 1440 line 9", "move 16 clear removed 65 line 15"]
  })
}

test "under G99, a program's drill hits the clamp between the holes" {
  with_server(() => {
    program = with_crlf(slot_and_holes.replace("G98", "G99"))
    (warnings, _) = watch(with_program(clamp_between_the_holes, program))
    expect warnings == ["warning 14 clamp 2 cutter line 15"]
  })
}

test "a program that's cut short anywhere before its M30 is whole is never run" {
  with_server(() => {
    whole = (slot_and_holes.find_bytes("M30") else panic("it has an M30")) + 3
    for size in 0..whole {
      job = with_program(clamp_between_the_holes, with_crlf(slot_and_holes[..size]))
      reply = write_bytes("client-{size}", "{job}\nrun\n", 1s)
      expect reply.bytes().starts_with("error line ") and reply.is_closed()
    }
  })
}

const holes: [u8] = embed "../holes.job"

test "the README's program hits its clamp" {
  with_server(() => {
    lines = ask("ann", holes.utf8_lossy(), "move")
    expect lines[0].ends_with(" moves 12")
      and lines[1..] == [
        "warning 7 clamp 1 cutter line 7",
        "status finished verdict warned checked 12 of 12 warnings 1 removed 130 left 47870",
        "move 5 clear removed 65 line 6",
      ]
  })
}

test "a dwell is a bad line if it would move too" {
  with_server(() => {
    good = with_program(too_deep, "G0 Z5\nG4 P1\nM30")
    bad = with_program(too_deep, "G0 Z5\nG4 P1 X5\nM30")
    expect send("bob", "{good}\nrun\n").ends_with(" moves 1\n")
    expect last_reply("{bad}\nrun\n")
      == "error line 8: program line 2: G4 can't be on a line that makes a move\n"
  })
}

test "an arc is a bad line if only rounding would make it a full circle" {
  with_server(() => {
    good = with_program(too_deep, "G0 Z5\nG2 X-5 J-5\nM30")
    bad = with_program(too_deep, "G0 Z5\nG2 X-5.0004 J-5\nM30")
    expect send("bob", "{good}\nrun\n").ends_with(" moves 2\n")
    expect last_reply("{bad}\nrun\n")
      == "error line 8: program line 2: an arc's ends differ, but round to the same X and Y\n"
  })
}

test "an arc is a bad line if rounding would make a sliver of nearly a whole turn, or the reverse" {
  with_server(() => {
    lines = each(
      "G20 G1 X1.0001 Y1. Z-.1\nG3 X1.0002 Y1.0001 I-.3 J-.4",
      "G20 G1 X1.0001 Y1. Z-.1\nG2 X1.0002 Y1.0001 I-.3 J-.4",
      "G1 X30 Y10.0004 Z-2\nG3 X30.0004 Y10.0005 J5",
    )
    expect send("ann", "{with_program(bare_block, "{lines}\nM30")}\nrun\n")
      == "error line 7: program line 2: rounding would confuse a tiny arc with a whole turn\n"
  })
}

test "an arc whose ends almost meet is checked if rounding keeps their order" {
  with_server(() => {
    (code, removed) = each(("G3", "1129.7280625"), ("G2", "0"))
    program = "G20 G1 X1. Y1. Z-.1\n{code} X1.0001 Y1.0001 I-.3 J-.4\nM30"
    _ = watch(with_program(bare_block, program))
    expect send("ann", "move last 2\n") == "move 2 clear removed {removed} line 2\n"
  })
}

test "a cut is a bad line while the spindle is stopped" {
  with_server(() => {
    lines = "M3 G0 X30 Y20 Z5\n{each("M5", "T1 M6")}\n{each("G1 Z-5", "G2 I5", "G81 Z-5 R2")}"
    expect send("ann", "{with_program(bare_block, "{lines}\nM30")}\nrun\n")
      == "error line 8: program line 3: the spindle is stopped, so a cut needs M3 or M4 first\n"
  })
}

test "a cut is checked if the spindle was started again, or has never been mentioned" {
  with_server(() => {
    lines = each(
      "M3 G0 X30 Y20 Z5\nM5\nM4 G1 Z-5\nM5 G0 Z5",
      "M3 G0 X30 Y20 Z5\nM3 T1 M6\nG1 Z-5",
      "G0 X30 Y20 Z5\nT1 M6\nG1 Z-5",
    )
    (_, status) = watch(with_program(bare_block, "{lines}\nM30"))
    expect status.starts_with("status finished verdict clear ") and status.contains(" removed 140 ")
  })
}

test "a line that's bad for two reasons is told just one" {
  with_server(() => {
    (line, why) = each(
      ("G1 G4 P1 X5", "G4 can't be on a line that makes a move"),
      ("G1 X5 Q1", "nothing on this line uses Q"),
      ("G2 X5", "the spindle is stopped, so a cut needs M3 or M4 first"),
    )
    expect last_reply("{with_program(bare_block, "M5\n{line}\nM30")}\nrun\n")
      == "error line 7: program line 2: {why}\n"
  })
}

test "an arc whose ends are on one straight line out from its center is a full circle" {
  with_server(() => {
    (job, origin) = each(
      (with_program(bare_block, "G1 X30 Y10 Z-1\nG2 Y10.005 J10\nM30"), " line 2"),
      ("{bare_block}\nline 30 10 19\ncw 30 10.005 19 30 20", ""),
    )
    _ = watch(job)
    expect send("ann", "move last 2\n") == "move 2 clear removed 345.3666875{origin}\n"
  })
}
