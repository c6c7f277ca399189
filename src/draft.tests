// Returns why a job's text is refused.
fn refusal(text: Str) -> Text {
  _ = Draft(words.split(text)[1..]) catch e { return e.why }
  "accepted"
}

test "a block is divided into cells" {
  grid = Draft(["100", "60", "20", "0.25"]).finish().grid
  expect grid == Grid { columns: 400, rows: 240, cell: 250, top: 20_000 }
}

test "a block has to fit its grid" {
  expect refusal("block 10 10 5") == "expected block WIDTH LENGTH HEIGHT CELL"
  expect refusal("block 10 10 5 3") == "a side has to be a whole number of cells"
  expect refusal("block 8192 512 5 1") == "accepted"
  expect refusal("block 8193 1 5 1") == "a side can have at most 8192 cells"
  expect refusal("block 8192 513 5 1") == "a block can have at most 4194304 cells"
}
