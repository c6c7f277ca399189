// The examples that README.md shows or links to.
import server/scenarios
import ../main { with_server }
import ./client { ask, watch }
import ./jobs { with_program }

with scenarios

const bracket: [u8] = embed "../../bracket.job"

const setup: [u8] = embed "../../holes.setup"
const program: [u8] = embed "../../holes.nc"
const readme: [u8] = embed "../../README.md"

// Says that README.md has these lines as an example.
fn is_shown(lines: [Text]) -> Bool { readme.contains(lines.map(line => "    {line}\n").join("")) }

test "bracket.job's mistakes are found" {
  with_server(() => {
    lines = ask("ann", bracket.utf8_lossy(), "section")
    expect lines[1..9] == [
      "warning 3 rapid x 59.875 y 13.375 depth 3.389",
      "warning 3 gouge x 59.875 y 13.375 depth 3.389",
      "warning 3 clamp 1 holder",
      "warning 5 holder x 33.625 y 17.125 depth 2",
      "warning 6 holder x 33.625 y 17.125 depth 2",
      "warning 7 clamp 1 cutter",
      "status finished verdict warned checked 7 of 7 warnings 6 removed 3775.0459375 left 44224.9540625",
      "move 2 clear removed 1440",
    ]
  })
}

test "the README's program hits its clamp" {
  with_server(() => {
    job = "{setup.utf8_lossy()}{program.utf8_lossy()}\nend"
    lines = ask("ann", "{job}\nrun\nwatch last\nmove last 5\n", "move")
    expect lines[0].ends_with(" moves 12")
      and lines[1..] == [
        "warning 7 clamp 1 cutter line 7",
        "status finished verdict warned checked 12 of 12 warnings 1 removed 130 left 47870",
        "move 5 clear removed 65 line 6",
      ]
    expect is_shown(lines[1..3])
    for file in [setup, program] {
      expect is_shown(file.utf8_lossy().lines().map(line => "{line}"))
    }

    expect watch(job.replace("G99", "G98")).1.starts_with("status finished verdict clear ")
  })
}

test "5 mm that's written in inches is a gouge, unless the job has a tolerance" {
  with_server(() => {
    pocket = "block 9 9 20 1\npart box 0 0 9 9 15\ntool 1 flat 2 25 20\nuse 1\nstart 4.5 4.5 50"
    job = with_program(pocket, "G20 G1 Z-.1969\nM30")
    expect watch(job).0 == ["warning 1 gouge x 4.5 y 4.5 depth 0.001 line 1"]
    expect watch(job.replace("use 1", "use 1\ntolerance 0.01")).0.is_empty()
  })
}
