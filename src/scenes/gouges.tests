// Gouges, the tolerance, and where its line may stand.
import server/scenarios
import ../main { with_server }
import ../units
import ./client { ask, is_gouge, last_reply, watch }
import ./jobs { finished_face }

with scenarios

// A 10 mm tool has plunged into the middle of a 12 mm bore.
const bore = """
  block 40 40 20 0.25
  tolerance 0.05
  part box 0 0 40 40 20
  part disc 20 20 12 15
  tool 1 flat 10 30 20
  use 1
  start 20 20 25
  line 20 20 15
  """

// The one move shaves the wall at y 6.5 within the tolerance.
const shaved_wall = """
  block 20 10 10 1
  tolerance 0.1
  part box 0 0 20 10 8
  part box 0 6.5 20 10 10
  tool 1 flat 2 4 6
  use 1
  start -5 5.55 8
  line 25 5.55 8
  """

const plunge = "start 10 10 15\nline 10 10 9.6"

test "a bore that's cut a millimeter too wide is a gouge" {
  with_server(() => {
    (warnings, status) =
      watch("{bore}\nccw 21.5 20 15 20.75 20\nccw 21.5 20 15 20 20\nccw 20 20 15 20.75 20")
    expect status
      == "status finished verdict warned checked 4 of 4 warnings 2 removed 665 left 31335"
    expect warnings[0].starts_with("warning 2 ") and warnings[1].starts_with("warning 3 ")
    expect warnings.all(warning => is_gouge(warning, "5"))
  })
}

test "a bore whose wall is shaved within the tolerance is clear" {
  with_server(() => {
    (_, status) =
      watch("{bore}\nccw 21.04 20 15 20.52 20\nccw 21.04 20 15 20 20\nccw 20 20 15 20.52 20")
    expect status
      == "status finished verdict clear checked 4 of 4 warnings 0 removed 576.25 left 31423.75"
  })
}

test "a slot through the part is a gouge, however short its moves are" {
  with_server(() => {
    setup = "block 60 40 20 0.25\ntolerance 0.05\npart box 0 0 60 40 20\ntool 1 flat 6 30 20\nuse 1"
    moves = List.filled_by(1360, i => "line {units.mm(50 * i - 3950)} 20 15").join("\n")
    (warnings, status) = watch("{setup}\nstart -4 20 15\n{moves}")
    expect status.starts_with("status finished verdict warned checked 1360 of 1360 ")
    expect status.ends_with(" removed 1800 left 46200")
    expect warnings.all(warning => is_gouge(warning, "5"))
  })
}

test "a pass into a shaved wall is a gouge, though it removes nothing" {
  with_server(() => {
    (warnings, status) = watch("{shaved_wall}\nline 25 6.3 8\nline -5 6.3 8\nline 25 6.3 8")
    expect status == "status finished verdict warned checked 4 of 4 warnings 1 removed 80 left 1920"
    expect warnings == ["warning 3 gouge x 0.5 y 6.5 depth 2"]
    expect ask("ann", "move last 3\n", "move") == warnings + ["move 3 warned removed 0"]
  })
}

test "a wall that's shaved again and again is clear" {
  with_server(() => {
    (_, status) = watch("{shaved_wall}\nline -5 5.55 8\nline 25 5.55 8")
    expect status == "status finished verdict clear checked 3 of 3 warnings 0 removed 80 left 1920"
  })
}

test "a scratch in a flat face is a gouge once it's deeper than the tolerance, whatever the tip" {
  with_server(() => {
    face = "block 20 20 20 0.25\ntolerance 0.05\npart box 0 0 20 20 20"
    (tool, y, z, depth) = each(
      ("cone 6 20 20 30", "10.125", "19.812", "0.187"),
      ("ball 0.5 9 9", "10", "19.85", "0.076"),
    )
    (warnings, status) = watch("{face}\ntool 1 {tool}\nuse 1\nstart {y} {y} 25\nline {y} {y} {z}")
    expect status.starts_with("status finished verdict warned ")
    expect warnings.size == 1 and is_gouge(warnings[0], depth)
  })
}

test "a plunge beyond its job's one tolerance is a gouge" {
  with_server(() => {
    (warnings, status) = watch("{finished_face}\ntolerance 0.01\n{plunge}\nline 10 10 15")
    expect status
      == "status finished verdict warned checked 2 of 2 warnings 1 removed 5.2 left 3994.8"
    expect warnings[0].starts_with("warning 1 ") and is_gouge(warnings[0], "0.4")
  })
}

test "a tolerance may follow the start, and each job on a connection has its own" {
  with_server(() => {
    (_, status) = watch("{finished_face}\nstart 10 10 15\ntolerance 0.5\nline 10 10 9.6")
    expect status
      == "status finished verdict clear checked 1 of 1 warnings 0 removed 5.2 left 3994.8"

    for tolerance in ["tolerance 0.01", ""] {
      (warnings, _) = watch("{finished_face}\nstart 10 10 15\n{tolerance}\nline 10 10 9.6")
      expect warnings.size == 1 and is_gouge(warnings[0], "0.4")
    }
  })
}

test "a second tolerance is a bad line, even if it gives the same depth" {
  with_server(() => {
    (lines, number) = each(
      ("tolerance 0.01\n{plunge}\ntolerance 0.5\nline 10 10 15", 8),
      ("tolerance 0.01\ntolerance 0.01", 6),
      ("tolerance 0\ntolerance 0", 6),
    )
    expect last_reply("{finished_face}\n{lines}\nrun\n")
      == "error line {number}: a job has only one `tolerance` line, before its first move\n"
  })
}

test "a tolerance that follows a move is a bad line" {
  with_server(() => {
    expect last_reply("{finished_face}\n{plunge}\ntolerance 0.5\nrun\n")
      == "error line 7: a `tolerance` line has to come before the first move\n"
  })
}
