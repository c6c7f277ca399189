// The limits on what an address may send and hold.
import runtime
import tasks
import server/scenarios
import ../main { with_server, with_slow_server }
import ./client { ask, send, start }
import ./jobs { slot }

with scenarios

test "a job that's refused doesn't take on the verdict of the one before" {
  with_slow_server(() => {
    expect ask("ann", "{slot}\nrun\n".repeat(64) + "status last\n", "status").size == 65
    expect send("ann", "{slot}\nrun\nstatus last\n")
      == "refused your address has too many runs going\nrefused no such run\n"
  })
}

test "a job that wouldn't fit in memory anyway takes no run's place" {
  with_server(() => {
    id = start("ann", slot)
    runtime.simulate_memory_shortage(true)
    expect send("ann", "block 2048 2048 5 1\nrun\n") == "refused the server is full\n"
    expect send("ann", "status {id}\n").starts_with("status finished verdict clear")
  })
}

test "an address can send only a few jobs at once" {
  with_server(() => {
    replies = tasks.map_index(9, i => send("client-{i}", "block 1 1 1 1\n"))
    expect replies.join("") == "error line 1: your address is sending too many jobs at once\n"
  })
}
