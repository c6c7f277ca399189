import ./samples { job_of, xyz }

// Returns why a job's text is refused.
fn refusal(text: Str) -> Text {
  _ = job_of(text) catch e { return e.why }
  "accepted"
}

// The same, for the lines that follow a block and its tool.
fn line_refusal(lines: Str) -> Text { refusal("block 10 10 5 1\ntool 1 flat 2 10 8\n{lines}") }

test "a block is divided into cells" {
  grid = Draft(["100", "60", "20", "0.25"]).finish().grid
  expect grid == Grid { columns: 400, rows: 240, cell: 250, top: 20_000 }
}

test "a block has to fit its grid" {
  expect refusal("block 10 10 5") == "expected block WIDTH LENGTH HEIGHT CELL"
  expect refusal("block 10 10 5 3") == "a side has to be a whole number of cells"
  expect refusal("block 1 1 5 0.005") == "a cell has to be at least 0.01 wide"
  expect refusal("block 8192 512 5 1") == "accepted"
  expect refusal("block 8193 1 5 1") == "a side can have at most 8192 cells"
  expect refusal("block 8192 513 5 1") == "a block can have at most 4194304 cells"
}

test "each move begins where the last one ended, with the tool that's in use" {
  job = job_of("""
    block 10 10 5 1
    tool 1 flat 2 10 8
    tool 2 cone 4 10 8 90
    start 0 0 9
    use 1
    rapid 1 2 6
    use 2
    line 1 2 -0.5
    """)
  [first, second] = job.moves else panic("there should be two moves")
  expect first.from == Point { x: 0, y: 0, z: 9000 } and first.tool.tip == :flat
  expect second.from == first.to and second.to.z == -500 and second.tool.tip == :cone(90)
}

test "a tool has to be one that can be simulated" {
  expect line_refusal("tool 1 flat 3 10 8") == "that tool is already defined"
  expect line_refusal("tool 2 flat 1.999 10 8") == "a tool has to be at least two cells wide"
  expect line_refusal("tool 2 flat 8 10 8") == "a holder has to be wider than its tool"
  expect line_refusal("tool 2 cone 4 10 8 180") == "a cone's angle has to be from 1 to 179"
  expect line_refusal("tool 2 cone 4 2 8 90") == "accepted"
  expect line_refusal("tool 2 ball 4 1.999 8")
    == "a tool's whole tip has to stick out of its holder"
}

test "a move needs a tool and a place to begin" {
  expect line_refusal("use 2") == "no such tool"
  expect line_refusal("start 0 0 9\nline 1 1 1") == "a move needs a `use` line before it"
  expect line_refusal("use 1\nline 1 1 1") == "a move needs a `start` line before it"
  expect line_refusal("start 0 0 9\nstart 1 1 1") == "a job has only one start"
}

test "an arc has to be round" {
  lopsided = "an arc's ends have to be the same distance from its center, and not on it"
  expect line_refusal("use 1\nstart 5 0 9\ncw 0 5.01 9 0 0") == "accepted"
  expect line_refusal("use 1\nstart 5 0 9\ncw 0 5.011 9 0 0") == lopsided
  expect line_refusal("use 1\nstart 5 0 9\nccw 5 0 9 5 0") == lopsided
}

test "the intended shape has to lie in the block" {
  expect line_refusal("part box 9 9 1 1 5\npart disc 5 5 3 0\npart row 8 0 1 2") == "accepted"
  expect line_refusal("part box 0 0 9 9 5.001") == "that has to be from 0 to the block's height"
  expect line_refusal("part box 0.6 0 1.4 9 5") == "that covers no cell's center"
  expect line_refusal("part box 1 0 1 9 5") == "a rectangle needs a width and a length"
  expect line_refusal("part row 8 0 1 2 3") == "that row doesn't fit in the block"
}

// One line of each kind.
const every_line = """
  block 4 2 5 1
  tool 1 flat 2 10 8
  tool 2 ball 3 11 7
  tool 3 cone 4 12 9 60
  start 1 2 3
  tolerance 0.25
  use 1
  rapid 4 5 6
  use 2
  line 7 8 9
  cw 9 6 1 7 6
  use 3
  ccw 7 8 2 7 6
  part box 0 0 3 2 4
  part disc 0.5 1.5 1 3
  part row 2.5 0.5 1 2
  clamp 9 -1 6 -3 15
  quiet 17
  """

test "every number of a job is read into its place, even after the moves" {
  job = job_of(every_line)
  flat = Tool { tip: :flat, diameter: 2000, length: 10_000, holder_diameter: 8000 }
  ball = Tool { tip: :ball, diameter: 3000, length: 11_000, holder_diameter: 7000 }
  cone = Tool { tip: :cone(60), diameter: 4000, length: 12_000, holder_diameter: 9000 }
  expect job.moves.map(move => (move.tool, move.motion)) == [
    (flat, :rapid),
    (ball, :line),
    (ball, :arc(7000, 6000, true)),
    (cone, :arc(7000, 6000, false)),
  ]
  expect job.moves.map(move => "{xyz(move.from)} to {xyz(move.to)}")
    == ["1 2 3 to 4 5 6", "4 5 6 to 7 8 9", "7 8 9 to 9 6 1", "9 6 1 to 7 8 2"]
  expect List.filled_by(8, i => job.intended.at(i % 4, i / 4) / 1000) == [4, 4, 1, 2, 3, 4, 4, 0]
  outline = Rectangle { left: 6000, front: -3000, right: 9000, back: -1000 }
  expect job.tolerance == 250 and job.clamps == [Clamp { outline, top: 15_000 }]
  expect job.quiet == 17
  expect job_of("{every_line}\ntolerance 0.1") fails BadLine { .. }
}

test "a job is refused if any word of it is garbled, or a line has a word too few or too many" {
  lines = every_line.lines()
  number = each(0..lines.size)
  sound = lines[number].words().map(word => "{word}")
  var damaged = List<List<Text>>()
  for at in 0..sound.size {
    for garbled in ["X5", "1,5", "1.2.3", "0.0001", "-", "nan", "5mm", "99999999999999999999"] {
      // This word is what makes a job of the lines, so the server reads it and not the draft.
      if sound[at] == "block" { continue }
      var line = copy sound
      line[at] = garbled
      damaged.push(line)
    }
  }

  // A row needs one height, and this one ends at the block's edge.
  is_row = sound.has("row")
  damaged.push(copy sound[..sound.size - if is_row { 2 } else { 1 }])
  damaged.push(sound + ["1"])
  for line in damaged {
    text = "{lines[..number].join("\n")}\n{line.join(" ")}\n{lines[number + 1..].join("\n")}"
    expect refusal(text.trim()) != "accepted"
  }
}

test "however a line ends, its job is read whole or refused" {
  lines = every_line.lines()
  number = each(1..lines.size)
  comment = each("", "#", " # note", " # one # two ", "\r# note")
  ending = List.filled_by(3, _ => each("", "\r", "\n", " ", "\t")).join("")
  if not ending.has('\r') and not ending.has('\n') { return }  // No editor ends a line there.

  text = "{lines[..number].join("\n")}{comment}{ending}{lines[number..].join("\n")}"
  if ending.has('\n') {
    expect job_of(text) == job_of(every_line)
  } else {
    expect job_of(text) fails BadLine { .. }
  }
}

test "among any lines, a job may have one tolerance, before its first move" {
  choices = [
    "tolerance 0",
    "tolerance 0.5",
    "rapid 5 0 9",
    "line 5 0 9",
    "cw 5 0 9 0 0",
    "use 1",
    "part box 0 0 9 9 5",
    "clamp 0 0 1 1 1",
  ]
  picks = List.filled_by(4, _ => each(0..choices.size))
  tolerances = picks.filter(pick => pick < 2)
  first_move = picks.find_where(pick => 2 <= pick <= 4) else picks.size
  is_sound = tolerances.size <= 1 and picks[first_move..].all(pick => pick >= 2)

  lines = picks.map(pick => choices[pick]).join("\n")
  text = "block 10 10 5 1\ntool 1 flat 2 10 8\nuse 1\nstart 5 0 9\n{lines}"
  if is_sound {
    expect job_of(text).tolerance == if tolerances == [1] { 500 } else { 0 }
  } else {
    expect job_of(text) fails BadLine { .. }
  }
}

test "a job may have one quiet line, from 1 to 100, anywhere outside its program" {
  lines = every_line.replace("quiet 17", "gcode 0 0 0\nG1 X1\nM2\nend").lines()
  (at, count) = (each(1..=lines.size), each(1, 100))
  text = "{lines[..at].join("\n")}\nquiet {count}\n{lines[at..].join("\n")}"
  if lines[..at].has("gcode 0 0 0") and lines[at..].has("end") {
    expect job_of(text) fails BadLine { .. }
  } else {
    expect job_of(text) == Job { ..job_of(lines.join("\n")), quiet: count }
    expect refusal("{text}\nquiet {count}") == "a job has only one `quiet` line"
  }
}

test "a job has room for 1,000 tools and 256 clamps" {
  tools = List.filled_by(999, i => "tool {i + 2} flat 2 10 8\n").join("")
  clamps = "clamp 0 0 1 1 1\n".repeat(256)
  expect line_refusal(tools + clamps) == "accepted"
  expect line_refusal("{tools}tool 0 flat 2 10 8") == "a job can have at most 1000 tools"
  expect line_refusal("{clamps}clamp 0 0 1 1 1") == "a job can have at most 256 clamps"
}

test "a program needs a tool and a place to begin" {
  expect line_refusal("start 0 0 9\ngcode 0 0 0") == "a program needs a `use` line before it"
  expect line_refusal("use 1\ngcode 0 0 0") == "a program needs a `start` line before it"
}

test "a program goes on from the plain moves before it, and those after it go on from the program" {
  setup = "block 10 10 5 1\ntool 1 flat 2 10 8\nuse 1\nstart 0 0 9\nrapid 1 2 8"
  end = each("end", " end\t\r", "end # of the program")
  job = job_of("{setup}\ngcode 3 4 5\n\nG1 X1\nY1 Z1\nM2\n{end}\nline 7 7 7")
  expect job.moves == job_of("{setup}\nline 4 2 8\nline 4 5 6\nline 7 7 7").moves
  expect job_of("{setup}\ngcode 3 4 5\nG1 X1 M2\nend #\rline 7 7 7") fails BadLine { .. }
}

test "a program's home is the start, and not where the program begins" {
  setup = "block 10 10 5 1\ntool 1 flat 2 10 8\nuse 1\nstart 6 7 9\nrapid 1 2 8"
  expect job_of("{setup}\ngcode 3 4 5\nG28 X0\nG53 G0 Y0 Z0\nM2\nend").moves
    == job_of("{setup}\nrapid 3 2 8\nrapid 6 2 8\nrapid 6 7 9").moves
}
