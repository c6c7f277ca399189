// The jobs that scenes about several subjects send.

// Adds a program whose zero is 20 high, which is on top of each block that it's used with.
pub fn with_program(setup: Str, program: Str) -> Text { "{setup}\ngcode 0 0 20\n{program}\nend" }

// Two passes through a block, and a step down between them. They remove 16, 0 and 32 cubic
// millimeters.
pub const slot = """
  block 8 4 5 1
  tool 1 flat 2 10 8
  use 1
  start -2 2 4
  line 10 2 4
  line 10 2 2
  line -2 2 2
  """

// A block with no intended shape, and a 6 mm tool above its corner.
pub const bare_block = "block 60 40 20 0.25\ntool 1 flat 6 25 20\nuse 1\nstart 0 0 50"

// A 4 mm tool, and a block whose top is a finished face.
pub const finished_face = "block 20 20 10 0.25\npart box 0 0 20 20 10\ntool 1 flat 4 20 10\nuse 1"

// The tool begins beside the block, a millimeter below the top of the part.
pub const too_deep = """
  block 60 40 20 0.25
  part box 0 0 60 40 18
  tool 1 flat 6 25 20
  use 1
  start -5 10 17
  """

// Ten lines: a slot and two holes, with a tool for each.
pub const plate = """
  block 60 40 20 0.25
  part box 0 0 60 40 20
  part box 0 7 60 13 16
  part disc 20 30 4 15
  part disc 40 30 4 15
  clamp 28 36 32 45 25
  tool 1 flat 6 25 20
  tool 2 flat 4 25 20
  use 1
  start 0 0 100
  """

// For the bare block. After these two moves, the tool is in line with both clamps.
pub const two_clamps =
  "clamp 10 18 14 22 50\nclamp 40 18 44 22 50\nrapid -20 20 60\nrapid -20 20 22"

// A rapid plunges into the part with a short tool, among three clamps.
pub fn every_kind_of_crash(more_lines: Str) -> Text {
  setup = """
    part box 0 0 60 40 18
    clamp 32 19 33 21 22
    clamp 36 19 38 21 45
    clamp 27 19 28 21 45
    tool 2 flat 6 4 20
    use 2
    """
  with_program("{bare_block}\n{setup}", "G0 X30 Y20\nZ-5\n{more_lines}\nM30")
}

pub const every_kind_of_warning: List<Text> = [
  "warning 2 rapid x 29.375 y 17.125 depth 5 line 2",
  "warning 2 holder x 28.625 y 10.125 depth 1 line 2",
  "warning 2 gouge x 29.375 y 17.125 depth 3 line 2",
  "warning 2 clamp 1 cutter line 2",
  "warning 2 clamp 3 cutter line 2",
  "warning 2 clamp 1 holder line 2",
  "warning 2 clamp 2 holder line 2",
  "warning 2 clamp 3 holder line 2",
]
