// Reads the words of a line, and checks each number's range.
import ./units { Coordinate, Length }

const blanks = ascii_set(" \t\r")

// A line that the server can't accept. `why` is sent to the client.
pub data BadLine { why: Text }

// Says that an editor which ends lines at a CR would show text below a comment.
spec fn hides_text(line: [u8]) -> Bool {
  any hash in 0..line.size {
    any cr in hash + 1..line.size {
      any at in cr + 1..line.size {
        line[hash] == '#' and line[cr] == '\r' and line[at] is not (' ' | '\t' | '\r')
      }
    }
  }
}

// Returns the words before any comment.
pub fn split(line: [u8]) -> List<Str> {
  claim if hides_text(line) { fails }
  claim if not hides_text(line) and line.cut('#').0.utf8() is not none { succeeds }

  (before, comment) = line.cut('#')
  text = before.utf8() else fail BadLine { why: "a line has to be UTF-8" }
  if comment?.cut('\r').1 is some(rest) and rest.skip(0, blanks) < rest.size {
    fail BadLine { why: "a comment has text after a CR, so end each line with LF or CR LF" }
  }

  text.words().list()
}

fn micrometers(word: Str) -> Int {
  units.read_mm(word) else fail BadLine { why: "expected millimeters, with at most 3 decimals" }
}

pub fn length(word: Str) -> Length {
  Length.of(micrometers(word)) else fail BadLine { why: "a size has to be from 0.001 to 10000" }
}

pub fn coordinate(word: Str) -> Coordinate {
  Coordinate.of(micrometers(word)) else fail bad_coordinate()
}

pub fn bad_coordinate() -> BadLine {
  BadLine { why: "a coordinate has to be from -10000 to 10000" }
}

pub fn whole_number(word: Str) -> Size {
  number = word.to_int() else fail BadLine { why: "expected a whole number" }
  Size.of(number) else fail BadLine { why: "a number is out of range" }
}

expect split("block 1  2 # a comment") == ["block", "1", "2"]
expect split([' ', '#', 0xff, '\r', '\t']) == []
expect split("# one\r \r# two") fails BadLine { .. }
expect split(['#', '\r', 0x0c]) fails BadLine { .. }
expect length("0.25") == 250
expect length("0") fails BadLine { .. }
expect length("10000.001") fails BadLine { .. }
expect coordinate("-10000") == -10_000_000
expect coordinate("1e9") fails BadLine { .. }
expect whole_number("-1") fails BadLine { .. }
