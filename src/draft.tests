import ./samples { job_of }

// Returns why a job's text is refused.
fn refusal(text: Str) -> Text {
  _ = job_of(text) catch e { return e.why }
  "accepted"
}

// The same, for the lines that follow a block and its tool.
fn line_refusal(lines: Str) -> Text { refusal("block 10 10 5 1\ntool 1 flat 2 10 8\n{lines}") }

test "a block is divided into cells" {
  grid = Draft(["100", "60", "20", "0.25"]).finish().grid
  expect grid == Grid { columns: 400, rows: 240, cell: 250, top: 20_000 }
}

test "a block has to fit its grid" {
  expect refusal("block 10 10 5") == "expected block WIDTH LENGTH HEIGHT CELL"
  expect refusal("block 10 10 5 3") == "a side has to be a whole number of cells"
  expect refusal("block 1 1 5 0.005") == "a cell has to be at least 0.01 wide"
  expect refusal("block 8192 512 5 1") == "accepted"
  expect refusal("block 8193 1 5 1") == "a side can have at most 8192 cells"
  expect refusal("block 8192 513 5 1") == "a block can have at most 4194304 cells"
}

test "each move begins where the last one ended, with the tool that's in use" {
  job = job_of("""
    block 10 10 5 1
    tool 1 flat 2 10 8
    tool 2 cone 4 10 8 90
    start 0 0 9
    use 1
    rapid 1 2 6
    use 2
    line 1 2 -0.5
    """)
  [first, second] = job.moves else panic("there should be two moves")
  expect first.from == Point { x: 0, y: 0, z: 9000 } and first.tool.tip == :flat
  expect second.from == first.to and second.to.z == -500 and second.tool.tip == :cone(90)
}

test "a tool has to be one that can be simulated" {
  expect line_refusal("tool 1 flat 3 10 8") == "that tool is already defined"
  expect line_refusal("tool 2 flat 1.999 10 8") == "a tool has to be at least two cells wide"
  expect line_refusal("tool 2 flat 8 10 8") == "a holder has to be wider than its tool"
  expect line_refusal("tool 2 cone 4 10 8 180") == "a cone's angle has to be from 1 to 179"
  expect line_refusal("tool 2 cone 4 2 8 90") == "accepted"
  expect line_refusal("tool 2 ball 4 1.999 8")
    == "a tool's whole tip has to stick out of its holder"
}

test "a move needs a tool and a place to begin" {
  expect line_refusal("use 2") == "no such tool"
  expect line_refusal("start 0 0 9\nline 1 1 1") == "a move needs a `use` line before it"
  expect line_refusal("use 1\nline 1 1 1") == "a move needs a `start` line before it"
  expect line_refusal("start 0 0 9\nstart 1 1 1") == "a job has only one start"
}

test "an arc has to be round" {
  lopsided = "an arc's ends have to be the same distance from its center, and not on it"
  expect line_refusal("use 1\nstart 5 0 9\ncw 0 5.01 9 0 0") == "accepted"
  expect line_refusal("use 1\nstart 5 0 9\ncw 0 5.011 9 0 0") == lopsided
  expect line_refusal("use 1\nstart 5 0 9\nccw 5 0 9 5 0") == lopsided
}

test "the intended shape has to lie in the block" {
  expect line_refusal("part box 9 9 1 1 5\npart disc 5 5 3 0\npart row 8 0 1 2") == "accepted"
  expect line_refusal("part box 0 0 9 9 5.001") == "that has to be from 0 to the block's height"
  expect line_refusal("part box 0.6 0 1.4 9 5") == "that covers no cell's center"
  expect line_refusal("part box 1 0 1 9 5") == "a rectangle needs a width and a length"
  expect line_refusal("part row 8 0 1 2 3") == "that row doesn't fit in the block"
}
