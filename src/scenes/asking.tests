// Asking about a run: its status, moves, warnings and sections, and waiting for them.
import decimal
import tasks
import server/scenarios { wait, write_bytes }
import ../main { with_server, with_slow_server }
import ../replies as wording
import ../samples { job_of, random_job_text, reports_on }
import ../units
import ./client { ask, send, start }
import ./jobs { slot }

with scenarios

// Every cell of a drawn job's block after a move, in micrometers, as its sections give them.
fn heights_after(connection: Str, id: Str, number: Int) -> List<Int> {
  questions = List.filled_by(24, row => "section {id} {number} y {units.mm(500 * row)}\n")
  lines = ask(connection, "{questions.join("")}status {id}\n", "status")
  lines[..24].flat_map(line => line.words().list()[3..].filter_map(units.read_mm))
}

test "a run is found by its id, or as a connection's last" {
  with_server(() => {
    id = start("ann", "block 10 4 5 1\n\n# nothing to cut")
    status = "status finished verdict clear checked 0 of 0 warnings 0 removed 0 left 200\n"
    expect send("ann", "status last\n") == status
    expect send("bob", "status last\n") == "refused no such run\n"
    expect send("bob", "status {id}\n") == status
    expect send("bob", "status 00000000-0000-4000-8000-000000000000\n") == "refused no such run\n"
  })
}

test "the moves' amounts add up to what the block lost" {
  with_server(() => {
    _ = start("ann", slot)
    expect ask("ann", "move last 1\nmove last 2\nmove last 3\nstatus last\n", "status") == [
      "move 1 clear removed 16",
      "move 2 clear removed 0",
      "move 3 clear removed 32",
      "status finished verdict clear checked 3 of 3 warnings 0 removed 48 left 112",
    ]
    expect send("ann", "move last 0\nmove last 4\n") == "refused no such move\n".repeat(2)
  })
}

test "a question about a later move waits for the run" {
  with_slow_server(() => {
    id = start("ann", slot)
    expect write_bytes("ann", "move last 2\n", 3s).bytes() == "progress 0 of 3\n"
    wait(10s)
    expect send("bob", "status {id}\n")
      == "status running verdict unchecked checked 1 of 3 warnings 0 removed 16 left 144\n"
    expect ask("ann", "", "move") == ["move 2 clear removed 0"]
  })
}

test "a watcher gets each warning as it's found, and a late one gets them all" {
  with_slow_server(() => {
    id = start("ann", "{slot}\nrapid -2 2 1\nrapid 1 2 1\nrapid 1 2 9\nrapid 5 2 9\nrapid 5 2 1.5")
    first = ask("ann", "watch last\n", "warning")
    expect first == ["warning 5 rapid x 0.5 y 1.5 depth 1"]
    expect send("bob", "status {id}\n").starts_with("status running verdict warned checked 5 of 8")

    rest = ask("ann", "", "status")
    expect rest == [
      "warning 8 rapid x 4.5 y 1.5 depth 0.5",
      "status finished verdict warned checked 8 of 8 warnings 2 removed 54 left 106",
    ]
    expect ask("bob", "watch {id}\n", "status") == first + rest
  })
}

test "a watcher gets more than a page of warnings, in order" {
  with_server(() => {
    plunges = List.filled_by(2100, i => "rapid 1 1 {2999 - i}").join("\n")
    _ = start("ann", "block 2 2 3000 1\ntool 1 flat 2 9000 8\nuse 1\nstart 1 1 3000\n{plunges}")
    lines = ask("ann", "watch last\n", "status")
    expect lines.size == 2101
    expect lines[..2100] == List.filled_by(2100, i => "warning {i + 1} rapid x 0.5 y 0.5 depth 1")
  })
}

test "a section shows the block as it was after any move" {
  with_server(() => {
    _ = start("ann", slot)
    expect send("ann", "section last 3 x 4\n") == "section 3 heights 5 2 2 5\n"
    expect send("ann", "section last 1 x 4\n") == "section 1 heights 5 4 4 5\n"
    expect send("ann", "section last 0 x 4\n") == "section 0 heights 5 5 5 5\n"
    expect send("ann", "section last 1 y 1.5\n") == "section 1 heights 4 4 4 4 4 4 4 4\n"
    expect send("ann", "section last 4 x 4\n") == "refused no such move\n"
    expect send("ann", "section last 1 y 4.001\n") == "refused that is outside the block\n"
  })
}

test "a long run has a section at each move between its checkpoints" {
  with_server(() => {
    plunges = List.filled_by(100, i => "line 1 1 {99 - i}").join("\n")
    _ = start("ann", "block 3 2 100 1\ntool 1 flat 2 200 8\nuse 1\nstart 1 1 100\n{plunges}")
    for number in 0..=100 {
      expect send("ann", "section last {number} y 0\n")
        == "section {number} heights {100 - number} {100 - number} 100\n"
    }
  })
}

test "clients that wait for sections at once each get their own" {
  with_slow_server(() => {
    id = start("ann", slot)
    replies = simulate(only: [], () => tasks.map_index(4, number => {
      ask("client-{number}", "section {id} {number} x 0\n", "section")
    }))

    expect replies.flatten() == [
      "section 0 heights 5 5 5 5",
      "section 1 heights 5 4 4 5",
      "section 2 heights 5 4 4 5",
      "section 3 heights 5 2 2 5",
    ]
  })
}

// With 70 moves, a batch has three, so most of these sections lie between checkpoints.
test "what clients are told of a drawn job adds up, and is what checking it in one go finds" {
  with_server(() => {
    text = random_job_text(each(0..3), 70)
    (job, id) = (job_of(text), start("ann", text))
    blocks = tasks.map_index(10, number => heights_after("client-{number}", id, number))
    expect blocks[0] == List.filled(24 * 24, 6000)

    var all_warnings = List<Text>()
    for done, report in reports_on(job) {
      warnings = report.to_send().map(found => "{wording.warning(job, done + 1, found).trim()}")
      all_warnings.extend(warnings)
      if done + 1 >= blocks.size { continue }
      (before, after) = (blocks[done], blocks[done + 1])
      expect every cell, height in after { height <= before[cell] }

      verdict = if warnings.is_empty() { "clear" } else { "warned" }
      removed = decimal.text((before.sum() - after.sum()) * 25, 5).without_trailing_zeros()
      expect ask("ann", "move last {done + 1}\n", "move")
        == warnings + ["move {done + 1} {verdict} removed {removed}"]
    }

    left = heights_after("ann", id, 70).sum() * 25
    amounts = [86_400_000 - left, left].map(n => decimal.text(n, 5).without_trailing_zeros())
    status = "status finished verdict warned checked 70 of 70 warnings {all_warnings.size}"
    expect ask("ann", "watch last\n", "status")
      == all_warnings + ["{status} removed {amounts[0]} left {amounts[1]}"]
  })
}
