// A scene runs the real main on a simulated network and clock, so a wait takes no time and a race
// can be repeated. This file starts the server for a scene, and tests how it stops. The other
// scenes are in scenes/, with a file for each subject.
import shared_state
import sim
import uuid { Uuid }
import server/scenarios { checkpoint, send_sigterm }
import ./grid { Grid }
import ./job { Job }
import ./samples { job_of }
import ./shape { Shape }
import ./scenes/client { ask, send, start }
import ./scenes/jobs { slot }

with scenarios

pub fn with_server(scenario: fn()) {
  scenarios.run(main, settings: ["--listen", "127.0.0.1:8090"], scenario)
}

// Here each move takes ten seconds, so a test can act in the middle of a run.
pub fn with_slow_server(scenario: fn()) {
  scenarios.run(main, settings: ["--listen", "127.0.0.1:8090", "--pace", "10s"], scenario)
}

pub const doomed = Uuid { high: 0, low: 1 }

// No client can send a job that panics, so this server begins with one. Its intended shape lacks
// the block's last row, which only the move after `moves` looks up.
fn serve_a_doomed_run(moves: Str) -> u8 {
  job = job_of("{slot}\n{moves}\nline 4 4 2\nline 4 4 9")
  broken = Frozen.of(Job { ..job, intended: Shape(Grid { ..job.grid, rows: 3 }) })
  with Shared = state.new() {
    shared_state.change(
      Shared,
      (shared, tx) => shared.add(edit tx, doomed, 0, broken, 1 << 30),
    ) catch e {
      panic("the run was refused: {e.why}")
    }

    serve(cli.read<Options>("dryrun"))
  }

  0
}

pub fn with_doomed_run(moves: Str, scenario: fn()) {
  sim.allow_panics(1)
  scenarios.run(
    () => serve_a_doomed_run(moves),
    settings: ["--listen", "127.0.0.1:8090", "--pace", "10s"],
    scenario,
  )
}

test "a shutdown tells a waiting client, and gives it no verdict" {
  with_slow_server(() => {
    _ = start("ann", slot)
    expect send("ann", "move last 3\n") == ""
    send_sigterm()
    expect ask("ann", "", "error") == ["error the server is stopping"]
  })
}

test "a shutdown doesn't wait for an idle client" {
  with_server(() => {
    _ = start("ann", "block 10 4 5 1")
    since = checkpoint()
    send_sigterm()
    expect since.exit_codes() == [0]
    elapsed_ms = checkpoint().at - since.at
    expect elapsed_ms < 1000
  })
}
