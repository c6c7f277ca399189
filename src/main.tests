// These tests run the real main on a simulated network and clock, so a wait takes no time and a
// race can be repeated.
import shared_state
import sim
import uuid { Uuid }
import server/scenarios { checkpoint, send_sigterm, write_bytes }
import ./grid { Grid }
import ./job { Job }
import ./samples { job_of }
import ./shape { Shape }
import ./scenes/client { ask, last_reply, send, start }
import ./scenes/jobs { finished_face, slot }

with scenarios

pub fn with_server(scenario: fn()) {
  scenarios.run(main, settings: ["--listen", "127.0.0.1:8090"], scenario)
}

// Here each move takes ten seconds, so a test can act in the middle of a run.
pub fn with_slow_server(scenario: fn()) {
  scenarios.run(main, settings: ["--listen", "127.0.0.1:8090", "--pace", "10s"], scenario)
}

pub const doomed = Uuid { high: 0, low: 1 }

// No client can send a job that panics, so this server begins with one. Its intended shape lacks
// the block's last row, which only the move after `moves` looks up.
fn serve_a_doomed_run(moves: Str) -> u8 {
  job = job_of("{slot}\n{moves}\nline 4 4 2\nline 4 4 9")
  broken = Frozen.of(Job { ..job, intended: Shape(Grid { ..job.grid, rows: 3 }) })
  with Shared = state.new() {
    shared_state.change(
      Shared,
      (shared, tx) => shared.add(edit tx, doomed, 0, broken, 1 << 30),
    ) catch e {
      panic("the run was refused: {e.why}")
    }

    serve(cli.read<Options>("dryrun"))
  }

  0
}

pub fn with_doomed_run(moves: Str, scenario: fn()) {
  sim.allow_panics(1)
  scenarios.run(
    () => serve_a_doomed_run(moves),
    settings: ["--listen", "127.0.0.1:8090", "--pace", "10s"],
    scenario,
  )
}

test "a shutdown tells a waiting client, and gives it no verdict" {
  with_slow_server(() => {
    _ = start("ann", slot)
    expect send("ann", "move last 3\n") == ""
    send_sigterm()
    expect ask("ann", "", "error") == ["error the server is stopping"]
  })
}

test "a job with a bad line is never run" {
  with_server(() => {
    reply = write_bytes("ann", "block 10 4 5 1\nG1 X5\nrun\n", 1s)
    expect reply.bytes() == "error line 2: not a line of a job, or the wrong number of words\n"
    expect reply.is_closed()

    expect send("bob", "block 10 4 5 1\n{"x".repeat(20_000)}\nrun\n")
      == "error line 2: a line can have at most 16384 bytes\n"
  })
}

test "a bad line anywhere ends its connection, so neither its job nor the next is run" {
  with_server(() => {
    lines = "{slot}\nrun".lines()
    bad: List<u8> =
      each(copy "line 1 2".bytes, copy "run now".bytes, copy "block 1 1 1".bytes, [0xff])
    for at in 0..lines.size {
      before = lines[..at].map(line => "{line}\n").join("")
      after = "\n{lines[at..].join("\n")}\n{slot}\nrun\nstatus last\n"
      reply = write_bytes("client-{at}", concat([before.bytes, bad, after.bytes]), 1s)
      text = reply.bytes().utf8_lossy()
      expect text.starts_with("error line {at + 1}: ") and text.lines().size == 1
      expect reply.is_closed()
    }
  })
}

test "a shutdown doesn't wait for an idle client" {
  with_server(() => {
    _ = start("ann", "block 10 4 5 1")
    since = checkpoint()
    send_sigterm()
    expect since.exit_codes() == [0]
    elapsed_ms = checkpoint().at - since.at
    expect elapsed_ms < 1000
  })
}

const bracket: [u8] = embed "../bracket.job"

test "the README's example finds the bracket's mistakes" {
  with_server(() => {
    lines = ask("ann", bracket.utf8_lossy(), "section")
    expect lines[1..9] == [
      "warning 3 rapid x 59.875 y 13.375 depth 3.389",
      "warning 3 gouge x 59.875 y 13.375 depth 3.389",
      "warning 3 clamp 1 holder",
      "warning 5 holder x 33.625 y 17.125 depth 2",
      "warning 6 holder x 33.625 y 17.125 depth 2",
      "warning 7 clamp 1 cutter",
      "status finished verdict warned checked 7 of 7 warnings 6 removed 3775.0459375 left 44224.9540625",
      "move 2 clear removed 1440",
    ]
  })
}

test "a move that follows a CR in a comment is a bad line" {
  with_server(() => {
    moves = "start 10 10 15\nline 10 10 12 # approach\rrapid 10 10 2\nline 10 10 15"
    expect last_reply("{finished_face}\n{moves}\nrun\n")
      == "error line 6: a comment has text after a CR, so end each line with LF or CR LF\n"
  })
}

test "a command that follows a CR in a comment is a bad line" {
  with_server(() => {
    expect last_reply("{each("", "status last ", "block 1 1 1 1 ")}# next\rcancel last\n")
      == "error line 1: a comment has text after a CR, so end each line with LF or CR LF\n"
  })
}

test "a CR that hides nothing is a space" {
  with_server(() => {
    ending = each("\r\r\n", "\n\r", "\r \t\r \n")
    job = "{finished_face}\nstart 10 10 15\nline 10 10 12 # approach\nline\r10 10 15\nrun\n"
    expect ask("ann", "{job}watch last\n".replace("\n", ending), "status")[1..]
      == ["status finished verdict clear checked 2 of 2 warnings 0 removed 0 left 4000"]
  })
}

const holes: [u8] = embed "../holes.job"

test "the README's program hits its clamp" {
  with_server(() => {
    lines = ask("ann", holes.utf8_lossy(), "move")
    expect lines[0].ends_with(" moves 12")
      and lines[1..] == [
        "warning 7 clamp 1 cutter line 7",
        "status finished verdict warned checked 12 of 12 warnings 1 removed 130 left 47870",
        "move 5 clear removed 65 line 6",
      ]
  })
}
