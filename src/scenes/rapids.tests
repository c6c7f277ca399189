// The metal that a rapid may touch in a job with a tolerance.
import server/scenarios
import ../main { with_server }
import ./client { send, watch }
import ./jobs { bare_block, with_program }

with scenarios

test "with a tolerance, a rapid may go back to the middle of a slot that was cut in inches" {
  with_server(() => {
    setup = "{bare_block}\ntolerance 0.05\ntool 2 {each("flat", "ball")} 6.35 40 20\nuse 2"
    (_, status) = watch(with_program(setup, "G20 G1 Z-.2\nX1.73 Y1.2294\nG0 X0.865 Y0.6147\nM30"))
    expect status.starts_with("status finished verdict clear ")
    expect send("ann", "move last 3\n") == "move 3 clear removed 0 line 3\n"
  })
}

test "a rapid leaves the metal that it only touches, so its touches don't add up" {
  with_server(() => {
    moves = """
      rapid 30.125 -5 50
      rapid 30.125 -5 15
      line 30.125 45 15
      rapid 30.129 45 15
      rapid 30.129 -5 15
      rapid 30.133 -5 15
      rapid 30.133 45 15
      """
    (tolerance, number) = each(("tolerance 0.05", 7), ("", 5))
    (warnings, status) = watch("{bare_block}\n{tolerance}\n{moves}")
    expect warnings == ["warning {number} rapid x 33.125 y 0.125 depth 5"]
    expect status.contains(" removed 1200 ")
  })
}

test "a cut takes the metal that a rapid only touched" {
  with_server(() => {
    moves = "rapid -2.871 20.125 50\nrapid -2.871 20.125 15\nline -2.871 20.125 15"
    (warnings, status) = watch("{bare_block}\ntolerance 0.05\n{moves}")
    expect warnings.is_empty() and status.starts_with("status finished verdict clear ")
    expect send("ann", "move last 2\nmove last 3\n")
      == "move 2 clear removed 0\nmove 3 clear removed 0.3125\n"
    expect send("ann", "section last 2 y 20.125\n").starts_with("section 2 heights 20 20 ")
    expect send("ann", "section last 3 y 20.125\n").starts_with("section 3 heights 15 20 ")
  })
}
