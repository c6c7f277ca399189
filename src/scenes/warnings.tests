// Which warnings a move gets, including those about clamps, and their order.
import server/scenarios
import ../main { with_server }
import ./client { ask, start, watch }
import ./jobs { bare_block, every_kind_of_crash, every_kind_of_warning, slot, two_clamps }

with scenarios

test "a move that crashes is reported with its warnings" {
  with_server(() => {
    _ = start("ann", "{slot}\nrapid -2 2 1\nrapid 1 2 1")
    expect ask("ann", "move last 4\nmove last 5\nstatus last\n", "status") == [
      "move 4 clear removed 0",
      "warning 5 rapid x 0.5 y 1.5 depth 1",
      "move 5 warned removed 4",
      "status finished verdict warned checked 5 of 5 warnings 1 removed 52 left 108",
    ]
  })
}

test "a move's warnings are in order: rapid, holder, gouge, the cutter's clamps, the holder's" {
  with_server(() => {
    (warnings, status) = watch(every_kind_of_crash(""))
    expect warnings == every_kind_of_warning and status.contains(" removed 140 ")
  })
}

test "a move gets a warning for each clamp that its cutter hits, and then for its holder" {
  with_server(() => {
    (warnings, status) = watch("{bare_block}\n{two_clamps}\nrapid 80 20 22")
    expect warnings == [
      "warning 3 clamp 1 cutter",
      "warning 3 clamp 2 cutter",
      "warning 3 clamp 1 holder",
      "warning 3 clamp 2 holder",
    ]
    expect status.contains(" warnings 4 ")
    expect ask("ann", "move last 3\n", "move") == warnings + ["move 3 warned removed 0"]
  })
}

test "a watcher gets all the warnings of moves that each hit every clamp, in order" {
  with_server(() => {
    clamps = "clamp -1 -1 1 1 99\n".repeat(256)
    (warnings, status) = watch("{bare_block}\n{clamps}{"line 0 0 50\n".repeat(400)}")
    expect status.contains(" warnings 204800 ")
    expect warnings == List.filled_by(204_800, i => {
      "warning {i / 512 + 1} clamp {i % 256 + 1} {if i % 512 < 256 { "cutter" } else { "holder" }}"
    })
  })
}
