// Tries the built server over real sockets, at its largest sizes. Tests of behavior and races are
// in src/scenes.
import decimal
import exec
import net
import random
import settings
import tasks

const largest_block = "block 204.8 204.8 50 0.1\n"

unique type Client { socket: net.Conn, input: List<u8> = [] }

fn Client.new(port: net.Port) -> Client { Client { socket: net.connect("127.0.0.1", port) } }

// Returns the next line that isn't a progress line.
fn Client.line(edit self) -> Text {
  loop {
    if @input.find('\n') is some(end) {
      line = @input[..end].utf8_lossy()
      @input.remove_range(0, end + 1)
      if not line.starts_with("progress ") { return line }
    } else {
      @input.extend(@socket.next() else panic("the server hung up"))
    }
  }
}

fn Client.ask(edit self, text: Str) -> Text {
  @socket.add("{text}\n".bytes)
  @line()
}

fn Client.start(edit self, job: Str) -> Text {
  reply = @ask("{job}run")
  ["run", id, ..] = reply.words().list() else panic("the job didn't start: {reply}")
  id
}

fn expect_line(got: Str, wanted: Str) {
  if got != wanted {
    panic("wanted {wanted.first_bytes(200)}, but got {got.first_bytes(200)}")
  }
}

// A million rapids go back and forth 1 mm deep, a thousand to a row. Each takes four new cells.
fn a_million_moves(port: net.Port) {
  var job = "{largest_block}tool 1 flat 0.2 10 1\nuse 1\nstart -0.1 0.1 49\n"
  for row in 0..1000 {
    for step in 0..1000 {
      column = if row % 2 == 0 { step } else { 999 - step }
      job.add("rapid {decimal.text(2 * column + 1, 1)} {decimal.text(2 * row + 1, 1)} 49\n")
    }
  }

  var client = Client(port)
  id = client.start(job)

  // Most of these wait for the run. Each asks for the row that its move has just completed.
  tasks.each_index(50, i => {
    var asker = Client(port)
    number = (i + 1) * 19_000
    reply = asker.ask("section {id} {number} y {decimal.text(number / 500 - 1, 1)}")
    expect_line(reply, "section {number} heights{" 49".repeat(2000)}{" 50".repeat(48)}")
  })

  var line = client.ask("watch last")
  for number in 1..=1_000_000 {
    if not line.starts_with("warning {number} rapid ") { panic("move {number} got {line}") }
    line = client.line()
  }

  expect_line(
    line,
    "status finished verdict warned checked 1000000 of 1000000 warnings 1000000"
      + " removed 40000 left 2057152",
  )
  expect_line(client.ask("drop last"), "dropped")
}

// This one move would take minutes, since each of its chords passes over every cell.
fn a_huge_move_holds_up_nobody(port: net.Port) {
  var client = Client(port), other = Client(port)
  _ = client.start(
    "{largest_block}tool 1 ball 9000 9000 9999\nuse 1\nstart 1000 0 0\ncw 1000 0 0 0 0\n"
  )
  _ = tasks.sleep(500ms)
  _ = other.start("block 2 2 5 1\ntool 1 flat 2 9 8\nuse 1\nstart 1 1 9\nline 1 1 4\n")
  expect_line(other.ask("move last 1"), "move 1 clear removed 4")
  expect_line(
    client.ask("cancel last"),
    "status canceled verdict unchecked checked 0 of 1 warnings 0 removed 0 left 2097152",
  )
}

// With this many moves, the first two come before the same checkpoint.
fn a_crash_is_told_before_the_huge_move_that_follows_it(port: net.Port) {
  var client = Client(port)
  crash = "tool 1 flat 0.2 10 1\nuse 1\nstart 1 1 50\nrapid 1 1 49\n"
  huge = "tool 2 ball 9000 9000 9999\nuse 2\ncw 1 1 49 1000 0\n"
  _ = client.start("{largest_block}{crash}{huge}{"line 1 1 50\n".repeat(40)}")
  for _ in 0..100 {
    if not client.ask("status last").contains(" checked 0 ") { break }
    _ = tasks.sleep(100ms)
  }

  expect_line(
    client.ask("cancel last"),
    "status canceled verdict warned checked 1 of 42 warnings 1 removed 0.04 left 2097151.96",
  )
}

fn one_move_too_many(port: net.Port) {
  var client = Client(port)
  moves = "line 0 0 0\n".repeat(1_000_001)
  reply = client.ask("block 1 1 1 1\ntool 1 flat 2 9 8\nuse 1\nstart 0 0 0\n{moves}run")
  expect_line(reply, "error line 1000005: a job can have at most 1000000 moves")
}

// Each hole is four moves, and goes a micrometer deeper into the same four cells.
fn many_holes(count: Int) -> Text {
  holes = List.filled_by(count, i => "N{i} Z-{decimal.text(i + 1, 3)} (hole {i})\r\n").join("")
  "block 2 2 300 1\ntool 1 flat 2 400 8\nuse 1\nstart 1 1 301\ngcode 0 0 300\n"
    + "G81 R1 {holes}M30\nend\n"
}

fn a_program_of_a_million_moves(port: net.Port) {
  var client = Client(port)
  _ = client.start(many_holes(250_000))
  expect_line(client.ask("move last 999999"), "move 999999 clear removed 0.004 line 250000")
  expect_line(
    client.ask("watch last"),
    "status finished verdict clear checked 1000000 of 1000000 warnings 0 removed 1000 left 200",
  )
  expect_line(client.ask("drop last"), "dropped")

  // An error's line is counted from the start of its connection.
  client = Client(port)
  expect_line(
    client.ask("{many_holes(250_001)}run"),
    "error line 250006: program line 250001: a job can have at most 1000000 moves",
  )
}

// Each of these rapids has all five warnings, and goes a micrometer deeper than the last. So its
// holder's and its gouge's are compared with a whole window, and the other three are repeats.
fn a_million_moves_with_the_longest_quiet(port: net.Port) {
  var client = Client(port)
  moves = List.filled_by(1_000_000, i => "rapid 1 1 {decimal.text(1_999_999 - i, 3)}\n").join("")
  _ = client.start(
    "block 4 2 3000 1\npart box 0 0 4 2 3000\nclamp 0 0 1 1 3000\ntool 1 flat 2 1 8\nuse 1\n"
      + "start 1 1 2000\n{moves}quiet 100\n"
  )
  expect_line(client.ask("move last 1000000"), "warning 1000000 holder x 2.5 y 0.5 depth 1999")
  expect_line(client.line(), "warning 1000000 gouge x 0.5 y 0.5 depth 2000")
  expect_line(client.line(), "move 1000000 warned removed 0.004")
  expect_line(
    client.ask("status last"),
    "status finished verdict warned checked 1000000 of 1000000 warnings 2000003"
      + " removed 8000 left 16000",
  )
  expect_line(client.ask("drop last"), "dropped")
}

// This job is charged most of the room that little memory has, and each move has 512 warnings.
fn every_move_hits_every_clamp(port: net.Port) {
  clamps = "clamp 49 0 51 2 30\n".repeat(256)
  moves = "line 50 1 1\n".repeat(500_000)
  var client = Client(port)
  id = client.start("block 4 2 5 1\ntool 1 flat 2 9 8\nuse 1\nstart 50 1 1\n{clamps}{moves}")
  expect_line(client.ask("section last 500000 y 1"), "section 500000 heights 5 5 5 5")
  expect_line(
    client.ask("status last"),
    "status finished verdict warned checked 500000 of 500000 warnings 256000000 removed 0 left 40",
  )

  // None of these watchers reads on, so each is left holding a page.
  var watchers = List.filled_by(10, _ => Client(port))
  for edit watcher in watchers {
    expect_line(watcher.ask("watch {id}"), "warning 1 clamp 1 cutter")
  }

  expect_line(client.ask("drop last"), "dropped")
}

// Tool 1 is for roughing. Tool 2 is a 2 mm ball, which sticks out by `length`.
fn finishing_job(length: Int, program: Str) -> Text {
  "block 200 200 50 0.1\ntool 1 flat 50 40 60\ntool 2 ball 2 {length} 50\nuse 1\nstart -30 20 30\n"
    + "gcode 0 0 30\n{program}M30\nend\n"
}

// Returns how long a job took, and all that `watch` said of it.
fn time_job(port: net.Port, job: Str) -> (Duration, Text) {
  var client = Client(port)
  began = Clock.monotonic()
  _ = client.start(job)
  var said = client.ask("watch last")
  while not said.contains("status ") { said.add("\n{client.line()}") }

  took = Clock.monotonic() - began
  expect_line(client.ask("drop last"), "dropped")
  (took, said)
}

// A ball that sticks out 25 mm has its holder above the uncut block, and one of 15 mm doesn't.
// Returns what was said of each. The best of three tries counts, since the machine may be busy.
fn finish_with_a_short_tool(port: net.Port, program: Str) -> (Text, Text) {
  var times = ""
  for _ in 0..3 {
    (short, said_of_short) = time_job(port, finishing_job(15, program))
    (long, said_of_long) = time_job(port, finishing_job(25, program))
    if short <= long * 3 { return (said_of_short, said_of_long) }
    times.add(" {short} against {long}.")
  }

  panic("a short tool is slow:{times}")
}

// The back of the block still stands at its full height, and the last move gets too near it.
fn a_short_tool_finishes_a_face(port: net.Port) {
  facing = "G1 X230\nY60\nX-30\nY100\nX230\nY140\nX-30\n"
  passes = "{"X.2\n".repeat(800)}Y.3\n{"X-.2\n".repeat(800)}Y.3\n".repeat(25)
  (short, long) =
    finish_with_a_short_tool(port, "{facing}T2 M6 G0 X20 Y20\nG91 G1 Z-.5\n{passes}G90 Y145\n")
  amounts = "removed 661338.69727 left 1338661.30273"
  expect_line(
    short,
    "warning 40060 holder x 5.15 y 165.05 depth 5.5 line 40060\n"
      + "status finished verdict warned checked 40060 of 40060 warnings 1 {amounts}",
  )
  expect_line(long, "status finished verdict clear checked 40060 of 40060 warnings 0 {amounts}")
}

// In each of these, metal stands higher than the holder, 3 mm or more away from it.
fn a_short_tool_works_among_walls(port: net.Port) {
  pocket = "G0 Z30\nX100 Y100\nG1 Z0\nX105\nG2 I-5\nT2 M6 G0 X102\nG91 G1 Z-.5\n"
  channel = "G0 Y-30\nX95\nG1 Y230\nX105\nY-30\nT2 M6 G0 X100 Y20\nG91 G1 Z-.5\n"
  slope = "G0 Y95 Z20\nG1 X175 Z-4\nX230\nY105\nX175\nX-30 Z20\nT2 M6 G0 X10 Y100\nG1 Z15\n"
  programs = [
    pocket + "{"X-.2\n".repeat(20)}{"X.2\n".repeat(20)}".repeat(1000),
    pocket + "G2 I-2 Z-.001\n".repeat(300),
    channel + "{"Y.2\n".repeat(800)}{"Y-.2\n".repeat(800)}".repeat(25),
    slope + "X190 Z-4.5\nX10 Z15\n".repeat(500),
  ]
  for program in programs {
    (short, long) = finish_with_a_short_tool(port, program)
    if not long.starts_with("status finished verdict clear ") { panic("the job got {long}") }
    expect_line(short, long)
  }
}

// A run of this holds about 150 MB, once it has a checkpoint for each move.
fn eight_plunges() -> Text {
  plunges = List.filled_by(8, i => "line 1 1 {49 - i}\n").join("")
  "{largest_block}tool 1 flat 0.2 10 1\nuse 1\nstart 1 1 50\n{plunges}"
}

// The memory is full long before the address's quota is.
fn a_job_that_is_sent_again_and_again(port: net.Port) {
  var client = Client(port)
  for _ in 0..4 {
    _ = client.start(eight_plunges())
    expect_line(
      client.ask("watch last"),
      "status finished verdict clear checked 8 of 8 warnings 0 removed 0.32 left 2097151.68",
    )
  }
}

// Each of these jobs fits an empty server, so none may be refused or fail, whatever came before it.
// A run that's canceled holds far less than its job would have needed.
fn any_jobs_one_after_another(port: net.Port) {
  var client = Client(port), rng = random.new(1)
  for _ in 0..60 {
    side = ["204.8", "204.8", "140", "10"][rng.below(4)]
    count = [1, 3, 8, 40, 50_000][rng.below(5)]
    moves = "line 1 1 49\n".repeat(count)
    job = "block {side} {side} 50 0.1\ntool 1 flat 0.2 10 1\nuse 1\nstart 1 1 50\n{moves}"
    if rng.below(3) == 0 {
      _ = client.start(job)
      _ = client.ask("cancel last")
    }

    _ = client.start(job)
    expect_line(
      client.ask("move last {count}"),
      "move {count} clear removed {if count == 1 { "0.04" } else { "0" }}",
    )
  }
}

// Each of these runs is let in while there's room for it, but their checkpoints don't all fit.
fn runs_that_outgrow_the_memory(port: net.Port) {
  var client = Client(port), failures = 0
  ids = List.filled_by(3, _ => client.start(eight_plunges()))
  for id in ids {
    status = client.ask("watch {id}")
    checked = status.words().get(5)?.to_int() else panic("no count in {status}")
    if checked < 8 { failures += 1 }

    // Each plunge takes a millimeter off four cells.
    outcome = if checked < 8 { "failed verdict unchecked" } else { "finished verdict clear" }
    (removed, left) = (hundredths(4 * checked), hundredths(209_715_200 - 4 * checked))
    expect_line(
      status,
      "status {outcome} checked {checked} of 8 warnings 0 removed {removed} left {left}",
    )
    for number in 1..=8 {
      verdict = if number <= checked { "clear removed 0.04" } else { "unchecked" }
      expect_line(client.ask("move {id} {number}"), "move {number} {verdict}")
    }
  }

  if failures == 0 { panic("no run ran out of memory") }
  for id in ids { expect_line(client.ask("drop {id}"), "dropped") }

  _ = client.start("block 2 2 5 1\ntool 1 flat 2 9 8\nuse 1\nstart 1 1 9\nline 1 1 4\n")
  expect_line(client.ask("move last 1"), "move 1 clear removed 4")
}

fn hundredths(count: Int) -> Text { decimal.text(count, 2).without_trailing_zeros() }

fn with_server<E>(options: [Text], variables: [exec.EnvVar], scenario: fn(net.Port) fails E) {
  program = Env.get("PROGRAM") else panic("PROGRAM isn't set")
  port = settings.port("PORT") else panic("PORT isn't set")
  command = exec.any_program(program, ["--listen", "127.0.0.1:{port}"] + options)
  :started(server) = exec.start(command, exec.Start {
    output: :pipe,
    error: :inherit,
    settings: variables,
  }) else panic("the server didn't start")

  if Exec.stream(server, :output)?.next() is none { panic("the server didn't start") }

  scenario(port)
  if exec.stop(server, :term, 10s) is not :exited(0) { panic("the server didn't stop cleanly") }
}

fn main() {
  with_server([], [], port => {
    a_million_moves(port)
    a_huge_move_holds_up_nobody(port)
    a_crash_is_told_before_the_huge_move_that_follows_it(port)
    one_move_too_many(port)
    a_program_of_a_million_moves(port)
    a_million_moves_with_the_longest_quiet(port)
    a_short_tool_finishes_a_face(port)
    a_short_tool_works_among_walls(port)
  })

  little_memory = exec.EnvVar { name: "STET_MEMORY", value: "480M" }
  with_server([], [little_memory], a_job_that_is_sent_again_and_again)
  with_server([], [little_memory], any_jobs_one_after_another)
  with_server([], [little_memory], every_move_hits_every_clamp)

  // The pace lets every job arrive before the first has grown.
  with_server(["--pace", "1s"], [little_memory], runs_that_outgrow_the_memory)
}
