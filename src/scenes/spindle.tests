// Cuts in a program whose spindle is stopped, or isn't.
import server/scenarios
import ../main { with_server }
import ./client { send, watch }
import ./jobs { bare_block, with_program }

with scenarios

test "a cut is a bad line while the spindle is stopped" {
  with_server(() => {
    lines = "M3 G0 X30 Y20 Z5\n{each("M5", "T1 M6")}\n{each("G1 Z-5", "G2 I5", "G81 Z-5 R2")}"
    expect send("ann", "{with_program(bare_block, "{lines}\nM30")}\nrun\n")
      == "error line 8: program line 3: the spindle is stopped, so a cut needs M3 or M4 first\n"
  })
}

test "a cut is checked if the spindle was started again, or has never been mentioned" {
  with_server(() => {
    lines = each(
      "M3 G0 X30 Y20 Z5\nM5\nM4 G1 Z-5\nM5 G0 Z5",
      "M3 G0 X30 Y20 Z5\nM3 T1 M6\nG1 Z-5",
      "G0 X30 Y20 Z5\nT1 M6\nG1 Z-5",
    )
    (_, status) = watch(with_program(bare_block, "{lines}\nM30"))
    expect status.starts_with("status finished verdict clear ") and status.contains(" removed 140 ")
  })
}
