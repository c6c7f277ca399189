import ./samples { job_of }

fn id_of(number: Int) -> Uuid { Uuid { high: 0, low: u64(number) } }

// A job with no moves has ended as soon as it's added.
fn State.add_small(edit self, number: Int, owner: Int, has_moves: Bool) {
  moves = if has_moves { "tool 1 flat 2 9 9\nuse 1\nstart 0 0 0\nline 1 1 1" } else { "" }
  var tx = Tx.for_test()
  @add(edit tx, id_of(number), u64(owner), Frozen.of(job_of("block 1 1 1 1\n{moves}")), 1 << 30)
}

test "a new run takes the place of its owner's oldest that has ended" {
  var state = State {}
  state.add_small(0, 2, false)
  state.add_small(1, 1, true)
  for number in 2..=65 { state.add_small(number, 1, false) }

  expect state.runs.size() == 65 and not state.runs.has(id_of(2))
}

test "a full server forgets nobody else's runs" {
  var state = State {}
  for number in 0..256 { state.add_small(number, number % 8, false) }

  expect state.add_small(256, 9, true) fails :full
  state.add_small(256, 3, true)
  expect state.runs.size() == 256 and not state.runs.has(id_of(3))
}

test "when memory is short, a run takes the place of no more of its owner's runs than it needs" {
  job = Frozen.of(job_of("block 100 100 1 1"))
  var state = State {}, tx = Tx.for_test()
  for number, owner in [2, 1, 1, 1] { state.add(edit tx, id_of(number), u64(owner), job, 1 << 30) }

  // Each of those runs holds 40,000 bytes.
  (shortfall, kept) = each((0, "0 1 2 3"), (1, "0 2 3"), (40_001, "0 3"), (120_000, "0"))
  state.add(edit tx, id_of(4), 1, job, job.footprint() - shortfall)
  expect [0, 1, 2, 3].filter(n => state.runs.has(id_of(n))).map(n => "{n}").join(" ") == kept
  expect state.add(edit tx, id_of(5), 3, job, job.footprint() - 1) fails :full
}
