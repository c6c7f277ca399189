// Bad lines outside a program, and the CRs that make one.
import server/scenarios { write_bytes }
import ../main { with_server }
import ./client { ask, last_reply, send }
import ./jobs { finished_face, slot }

with scenarios

test "a job with a bad line is never run" {
  with_server(() => {
    reply = write_bytes("ann", "block 10 4 5 1\nG1 X5\nrun\n", 1s)
    expect reply.bytes() == "error line 2: not a line of a job, or the wrong number of words\n"
    expect reply.is_closed()

    expect send("bob", "block 10 4 5 1\n{"x".repeat(20_000)}\nrun\n")
      == "error line 2: a line can have at most 16384 bytes\n"
  })
}

test "a bad line anywhere ends its connection, so neither its job nor the next is run" {
  with_server(() => {
    lines = "{slot}\nrun".lines()
    bad: List<u8> =
      each(copy "line 1 2".bytes, copy "run now".bytes, copy "block 1 1 1".bytes, [0xff])
    for at in 0..lines.size {
      before = lines[..at].map(line => "{line}\n").join("")
      after = "\n{lines[at..].join("\n")}\n{slot}\nrun\nstatus last\n"
      reply = write_bytes("client-{at}", concat([before.bytes, bad, after.bytes]), 1s)
      text = reply.bytes().utf8_lossy()
      expect text.starts_with("error line {at + 1}: ") and text.lines().size == 1
      expect reply.is_closed()
    }
  })
}

test "a move that follows a CR in a comment is a bad line" {
  with_server(() => {
    moves = "start 10 10 15\nline 10 10 12 # approach\rrapid 10 10 2\nline 10 10 15"
    expect last_reply("{finished_face}\n{moves}\nrun\n")
      == "error line 6: a comment has text after a CR, so end each line with LF or CR LF\n"
  })
}

test "a command that follows a CR in a comment is a bad line" {
  with_server(() => {
    expect last_reply("{each("", "status last ", "block 1 1 1 1 ")}# next\rcancel last\n")
      == "error line 1: a comment has text after a CR, so end each line with LF or CR LF\n"
  })
}

test "a CR that hides nothing is a space" {
  with_server(() => {
    ending = each("\r\r\n", "\n\r", "\r \t\r \n")
    job = "{finished_face}\nstart 10 10 15\nline 10 10 12 # approach\nline\r10 10 15\nrun\n"
    expect ask("ann", "{job}watch last\n".replace("\n", ending), "status")[1..]
      == ["status finished verdict clear checked 2 of 2 warnings 0 removed 0 left 4000"]
  })
}
