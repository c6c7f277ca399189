// Runs that are canceled, fail, are dropped or grow old.
import sim
import tasks
import server/scenarios { wait }
import ../main { doomed, with_doomed_run, with_server, with_slow_server }
import ./client { ask, send, start }
import ./jobs { slot }

with scenarios

test "a canceled run keeps what it checked, and calls nothing else clear" {
  with_slow_server(() => {
    id = start("ann", slot)
    expect send("watcher", "watch {id}\n") == "" and send("asker", "section {id} 3 x 4\n") == ""
    expect ask("ann", "move last 1\n", "move") == ["move 1 clear removed 16"]

    status = "status canceled verdict unchecked checked 1 of 3 warnings 0 removed 16 left 144"
    expect ask("ann", "cancel last\n", "status") == [status]
    expect ask("watcher", "", "status") == [status]
    expect ask("asker", "", "move") == ["move 3 unchecked"]

    wait(60s)
    expect ask("ann", "move last 2\nsection last 1 x 4\nstatus last\n", "status")
      == ["move 2 unchecked", "section 1 heights 5 4 4 5", status]
  })
}

test "a run that has finished can't be canceled" {
  with_server(() => {
    _ = start("ann", slot)
    expect send("ann", "cancel last\n").starts_with("status finished verdict clear checked 3 of 3")
  })
}

// The cancel is sent as soon as some move has been checked, so it races with the next ones.
test "whenever a cancel lands, every reply agrees on what was checked" {
  with_server(() => {
    lines = simulate(
      only: [],
      () => ask("ann", "{slot}\nrun\nmove last {Sim.below(3) + 1}\ncancel last\n", "status"),
    )
    status = lines[lines.size - 1]
    checked = status.words().get(5)?.to_int() else panic("no count in {status}")
    expect status.contains("verdict clear") == (checked == 3)
    expect send("ann", "status last\n") == "{status}\n"
    for number in 1..=3 {
      expect (send("ann", "move last {number}\n") == "move {number} unchecked\n")
        == (number > checked)
    }
  })
}

test "a run that fails keeps what it checked, ends its waits, and calls nothing else clear" {
  with_doomed_run("line -2 2 2", () => {
    status = "status failed verdict unchecked checked 4 of 6 warnings 0 removed 48 left 112"
    waits = [
      ("watch {doomed}", "status"),
      ("move {doomed} 6", "move"),
      ("section {doomed} 5 x 4", "move"),
    ]
    replies = simulate(only: [], () => tasks.map(waits, ((question, last)) => {
      ask(question, "{question}\n", last)
    }))

    expect replies == [[status], ["move 6 unchecked"], ["move 5 unchecked"]]
    expect send("ann", "move {doomed} 3\nmove {doomed} 5\nsection {doomed} 4 x 4\n")
      == "move 3 clear removed 32\nmove 5 unchecked\nsection 4 heights 5 2 2 5\n"
    expect send("ann", "cancel {doomed}\n") == "{status}\n"
  })
}

test "a run that fails keeps its warnings, harms no other run, and is forgotten in time" {
  with_doomed_run("rapid 1 2 1", () => {
    wait(25s)
    _ = start("bob", slot)
    expect ask("ann", "watch {doomed}\n", "status") == [
      "warning 4 rapid x 0.5 y 1.5 depth 1",
      "status failed verdict warned checked 4 of 6 warnings 1 removed 52 left 108",
    ]
    expect ask("bob", "watch last\n", "status")
      == ["status finished verdict clear checked 3 of 3 warnings 0 removed 48 left 112"]

    wait(8h)
    expect send("cy", "status {doomed}\n") == "refused no such run\n"
  })
}

test "dropping a run ends the waits for it" {
  with_slow_server(() => {
    id = start("ann", slot)
    expect send("bob", "move {id} 3\n") == ""
    expect send("ann", "drop last\ndrop last\n") == "dropped\nrefused no such run\n"
    expect ask("bob", "", "refused") == ["refused no such run"]
  })
}

test "a run is forgotten eight hours after it ends" {
  with_server(() => {
    id = start("ann", slot)
    wait(8h - 1m)
    expect send("bob", "status {id}\n").starts_with("status finished")
    wait(2m)
    expect send("bob", "status {id}\n") == "refused no such run\n"
  })
}
