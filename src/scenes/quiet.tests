// A job's `quiet` line, and the repeats that it drops.
import server/scenarios { wait }
import ../main { with_server, with_slow_server }
import ../samples { random_job_text }
import ../units
import ./client { ask, is_gouge, last_reply, moves_and_sections, send, start, watch }
import ./jobs {
  bare_block, every_kind_of_crash, every_kind_of_warning, too_deep, two_clamps, with_program,
}

with scenarios

// A gouge that gets deeper on move 3. Move 5 goes up, and has no warning.
const two_depths = """
  line 10 10 17
  line 20 10 17
  line 20 10 16
  line 30 10 16
  line 30 10 17
  line 40 10 17
  """

// A warning as a client reads it. A clamp's has a depth of 0.
data Heard { number: Int, kind: Text, depth: Int }

fn heard_in(line: Str) -> Heard {
  (number, kind, depth) = match line.words().list() {
    ["warning", n, "clamp", clamp, tool_part] => (n, "{clamp} {tool_part}", 0)
    ["warning", n, what, .., "depth", d] => (n, "{what}", units.read_mm(d) else panic("{line}"))
    else => panic("that isn't a warning: {line}")
  }

  Heard { number: number.to_int() else panic("{line}"), kind, depth }
}

// The model for `quiet`. It works on the lines that the job gets without it.
fn without_repeats(lines: [Text], window: Int) -> List<Text> {
  all = lines.map(line => heard_in(line))
  lines.filter(line => {
    this = heard_in(line)
    not all.any(other => {
      1 <= this.number - other.number <= window
        and other.kind == this.kind
        and other.depth >= this.depth
    })
  })
}

test "a quiet line is bad unless it's the first, and has a whole number from 1 to 100" {
  with_server(() => {
    (lines, error) = each(
      ("quiet", "6: not a line of a job, or the wrong number of words"),
      ("quiet 0", "6: `quiet` needs a number from 1 to 100"),
      ("quiet 101", "6: `quiet` needs a number from 1 to 100"),
      ("quiet 1.5", "6: expected a whole number"),
      ("quiet 3\nquiet 3", "7: a job has only one `quiet` line"),
    )
    expect last_reply("{too_deep}\n{lines}\nrun\n") == "error line {error}\n"
  })
}

test "a slot that's too deep is told of once, however many moves cut it" {
  with_server(() => {
    moves = List.filled_by(1400, i => "line {units.mm(50 * i - 4950)} 10 17").join("\n")
    (warnings, status) = watch("{too_deep}\nquiet 10\n{moves}")
    expect warnings == ["warning 43 gouge x 0.125 y 9.625 depth 1"]
    expect status
      == "status finished verdict warned checked 1400 of 1400 warnings 1 removed 1080 left 46920"
    expect watch("{too_deep}\n{moves}").0.size == 1216
  })
}

test "a warning is sent if it's deeper, or the last one is too many moves back" {
  with_server(() => {
    (window, count) = each((1, 3), (2, 2))
    (warnings, status) = watch("{too_deep}\n{two_depths}\nquiet {window}")
    expect warnings.size == count and status.contains(" warnings {count} removed 850 ")
    for index, warning in warnings {
      (number, depth) = [(1, "1"), (3, "2"), (6, "1")][index]
      expect warning.starts_with("warning {number} ") and is_gouge(warning, depth)
    }
  })
}

test "a quiet line looks back just as many moves as it says" {
  with_server(() => {
    (window, is_within) = (each(1, 2, 99, 100), each(true, false))
    pause = "line 10 10 17\n".repeat(if is_within { window - 1 } else { window })
    (warnings, _) = watch("{too_deep}\nquiet {window}\nline 10 10 17\n{pause}line 20 10 17")
    expect warnings.size == if is_within { 1 } else { 2 }
  })
}

test "a move whose warnings are all repeats sends none, and still isn't clear" {
  with_server(() => {
    _ = watch("{too_deep}\n{two_depths}\nquiet 1")
    expect send("ann", "move last 2\nmove last 5\n")
      == "move 2 warned removed 180\nmove 5 clear removed 0\n"
  })
}

test "a repeat doesn't take its move's other warnings with it" {
  with_server(() => {
    (_, status) = watch("{too_deep}\nquiet 2\nline 10 10 17\nrapid 20 10 17")
    expect status.contains(" warnings 2 ")
    expect send("ann", "move last 2\n")
      == "warning 2 rapid x 10.875 y 7.125 depth 3\nmove 2 warned removed 180\n"
  })
}

test "each kind of warning is judged by itself, and by the moves just before" {
  with_server(() => {
    (warnings, status) = watch("{every_kind_of_crash("Z30\nZ-6")}\nquiet 1")
    expect status.contains(" warnings 11 removed 168 ")
    expect warnings[..8] == every_kind_of_warning
    expect warnings[8..] == [
      "warning 4 rapid x 29.375 y 17.125 depth 1 line 4",
      "warning 4 holder x 28.625 y 10.125 depth 2 line 4",
      "warning 4 gouge x 29.375 y 17.125 depth 4 line 4",
    ]
  })
}

test "each clamp's warnings are of their own kind" {
  with_server(() => {
    clamps = "clamp -20 20 -10 24 25\nclamp -20 30 -10 34 25"
    moves = "line -15 22 17\nline -15 23 17\nline -15 26 30\nline -15 32 30\nline -15 32 24"
    expect watch("{too_deep}\nquiet 5\n{clamps}\n{moves}").0
      == ["warning 1 clamp 1 cutter", "warning 5 clamp 2 cutter"]
  })
}

test "a clamp that's a repeat doesn't hide the next one that its move hits" {
  with_server(() => {
    (warnings, status) =
      watch("{bare_block}\n{two_clamps}\nquiet 1\nrapid 12 20 22\nrapid 80 20 22")
    expect warnings == [
      "warning 3 clamp 1 cutter",
      "warning 3 clamp 1 holder",
      "warning 4 clamp 2 cutter",
      "warning 4 clamp 2 holder",
    ]
    expect status.contains(" warnings 4 ")
  })
}

test "the 64th, the 65th and the last of 256 clamps are each named once" {
  with_server(() => {
    clamps = List.filled_by(256, i => {
      if i + 1 is 64 | 65 | 256 { "clamp -1 -1 1 1 50" } else { "clamp 100 100 101 101 1" }
    })

    (warnings, _) = watch("{bare_block}\n{clamps.join("\n")}\nquiet 1\nline 0 0 49\nline 0 0 48")
    expect warnings
      == ["warning 1 clamp 64 cutter", "warning 1 clamp 65 cutter", "warning 1 clamp 256 cutter"]
    expect send("ann", "move last 2\n") == "move 2 warned removed 0\n"
  })
}

test "repeats run on into a program, and out of it" {
  with_server(() => {
    job = with_program("{too_deep}\nquiet 1\nline 10 10 17", "G1 X20\nZ-4\nX30\nM30")
    expect watch("{job}\nline 40 10 16").0 == [
      "warning 1 gouge x 0.125 y 7.125 depth 1",
      "warning 3 gouge x 19.375 y 7.125 depth 2 line 2",
    ]
  })
}

test "a quiet run's watcher gets each warning as it's found, and progress during the repeats" {
  with_slow_server(() => {
    id = start("ann", "{too_deep}\nquiet 1\n{two_depths}")
    first = ask("ann", "watch last\n", "warning")
    expect send("bob", "status {id}\n").contains(" checked 1 of 6 warnings 1 ")
    wait(15s)
    expect send("ann", "").ends_with("progress 2 of 6\n")
    expect send("bob", "status {id}\n").contains(" checked 2 of 6 warnings 1 ")

    second = ask("ann", "", "warning")
    status = send("bob", "cancel {id}\n")
    expect status.starts_with("status canceled verdict warned checked 3 of 6 warnings 2 ")
    expect ask("bob", "watch {id}\n", "status") == first + second + ["{status.trim()}"]
    expect send("bob", "move {id} 4\n") == "move 4 unchecked\n"
  })
}

// With 130 moves, a batch has five, so a window may lie within one batch or reach over many.
test "a drawn job with a quiet line gets the answers that it would without, less its repeats" {
  with_server(() => {
    (job, window) = (random_job_text(each(0..4), 130), each(1, 3, 12, 100))
    (all, status) = watch(job)
    answers = moves_and_sections(130, ["y 6"])
    kept = without_repeats(all, window)
    quiet_status = status.replace(" warnings {all.size} ", " warnings {kept.size} ")
    expect kept.size < all.size and watch("{job}\nquiet {window}") == (kept, quiet_status)

    left = answers.filter(line => line != status and (kept.has(line) or not all.has(line)))
    expect moves_and_sections(130, ["y 6"]) == left + [quiet_status]

    (found, sent) = (all.map(line => heard_in(line)), kept.map(line => heard_in(line)))
    for warning in found {
      expect sent.first_where(other => other.kind == warning.kind)
        == found.first_where(other => other.kind == warning.kind)
      expect sent.any(other => other.kind == warning.kind and other.depth >= warning.depth)
    }
  })
}
