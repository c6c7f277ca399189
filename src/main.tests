// These tests run the real main on a simulated network and clock, so a wait takes no time and a
// race can be repeated.
import server/scenarios { checkpoint, send_sigterm, write_bytes }

with scenarios

fn with_server(scenario: fn()) {
  scenarios.run(main, settings: ["--listen", "127.0.0.1:8090"], scenario)
}

// Sends text on the named connection, which stays open, and returns what arrives within a second.
fn send(connection: Str, text: Str) -> Text {
  write_bytes(connection, text, 1s).bytes().utf8_lossy()
}

// Sends a job, and returns the id of its run.
fn start(connection: Str, job: Str) -> Text {
  reply = send(connection, "{job}\nrun\n")
  ["run", id, "moves", _] = reply.words().list() else panic("the job didn't start: {reply}")
  id
}

test "a run is found by its id, or as a connection's last" {
  with_server(() => {
    id = start("ann", "block 10 4 5 1\n\n# nothing to cut")
    expect send("ann", "status last\n") == "status left 200\n"
    expect send("bob", "status last\n") == "refused no such run\n"
    expect send("bob", "status {id}\n") == "status left 200\n"
    expect send("bob", "status 00000000-0000-4000-8000-000000000000\n") == "refused no such run\n"
  })
}

test "a job with a bad line is never run" {
  with_server(() => {
    reply = write_bytes("ann", "block 10 4 5 1\nG1 X5\nrun\n", 1s)
    expect reply.bytes() == "error line 2: not a line of a job, or the wrong number of words\n"
    expect reply.is_closed()

    expect send("bob", "block 10 4 5 1\n{"x".repeat(20_000)}\nrun\n")
      == "error line 2: a line can have at most 16384 bytes\n"
  })
}

test "a shutdown doesn't wait for an idle client" {
  with_server(() => {
    _ = start("ann", "block 10 4 5 1")
    since = checkpoint()
    send_sigterm()
    expect since.exit_codes() == [0]
    elapsed_ms = checkpoint().at - since.at
    expect elapsed_ms < 1000
  })
}
