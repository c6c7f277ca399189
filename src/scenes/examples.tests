// The examples in README.md.
import server/scenarios
import ../main { with_server }
import ./client { ask }

with scenarios

const bracket: [u8] = embed "../../bracket.job"

const holes: [u8] = embed "../../holes.job"

test "the README's example finds the bracket's mistakes" {
  with_server(() => {
    lines = ask("ann", bracket.utf8_lossy(), "section")
    expect lines[1..9] == [
      "warning 3 rapid x 59.875 y 13.375 depth 3.389",
      "warning 3 gouge x 59.875 y 13.375 depth 3.389",
      "warning 3 clamp 1 holder",
      "warning 5 holder x 33.625 y 17.125 depth 2",
      "warning 6 holder x 33.625 y 17.125 depth 2",
      "warning 7 clamp 1 cutter",
      "status finished verdict warned checked 7 of 7 warnings 6 removed 3775.0459375 left 44224.9540625",
      "move 2 clear removed 1440",
    ]
  })
}

test "the README's program hits its clamp" {
  with_server(() => {
    lines = ask("ann", holes.utf8_lossy(), "move")
    expect lines[0].ends_with(" moves 12")
      and lines[1..] == [
        "warning 7 clamp 1 cutter line 7",
        "status finished verdict warned checked 12 of 12 warnings 1 removed 130 left 47870",
        "move 5 clear removed 65 line 6",
      ]
  })
}
