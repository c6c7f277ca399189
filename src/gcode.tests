// Returns why a line is refused.
fn refusal(text: [u8]) -> Text {
  _ = read(text) catch e { return e.why }
  "accepted"
}

test "a number may have a sign, and up to six decimals" {
  (text, number) = each(
    ("10", 10_000_000),
    ("10.", 10_000_000),
    ("-.5", -500_000),
    ("+0.000001", 1),
    ("-0", 0),
    ("0000000000000000000000012.50", 12_500_000),
  )
  expect read("{each("X", "x")}{text}").numbers == Map.of_pairs([(u8('X'), number)])
}

test "anything else after a letter is refused" {
  text =
    each("", ".", "-", "-.", "+-1", "1-", "1.2.3", "1,5", "0.0000001", "1.0000000", " 1", "1 0")
  expect read("X{text}") fails BadLine { .. }
  expect read("X{each("(a)1", "1(a)0", "[1]", "#1", "99999999999999999999")}") fails BadLine { .. }
}

test "words may have spaces and comments between them, or nothing" {
  gap = each("", " ", " \t ", "(a; #7 X9 %)", " ()(G41) ")
  ending = each("", "\r", " \r\t\r", ";", "; Z9 (open")
  expect read("{gap}z-.5{gap}G01{gap}X1e3{gap}m8{gap}{ending}") == Line {
    codes: [:g1, :m8],
    numbers: Map.of_pairs([(u8('Z'), -500_000), ('X', 1_000_000), ('E', 3_000_000)]),
  }
}

test "a line may have no words" {
  expect read(each("", " \r", "%", " %\t\r", "(a)", "; a")).is_empty()
  expect read(['(', 0xd8, ')', ';', 0xff]).is_empty()
}

test "outside a comment, a byte has to be part of a word or a blank" {
  byte = u8(each(0..256))
  is_sound = byte.is_letter() or byte is ' ' | '\t' | ';'
  text = concat(["G1 ", [byte], if byte.is_letter() { "1" } else { "X1" }])
  expect (refusal(text) == "accepted") == is_sound
}

test "a comment has to be closed, and doesn't nest" {
  expect refusal("G1 Z-1 (down") == "a comment isn't closed"
  expect read(each("(a (b) c)", "(a (b))", "%G1", "% (a)", "%%")) fails BadLine { .. }
}

test "no text may follow a CR" {
  expect refusal(each("G1 Z4 ; down\rG0 Z-9", "(a\rG0 Z-9)", "X1\rY1", "\rX1", "%\r \rX1", "\r%"))
    == "there's text after a CR, so end each line with LF or CR LF"
}

test "only G and M may be repeated" {
  letter = u8(each(0..26)) + 'A'
  wanted = if letter is 'G' | 'M' { "accepted" } else { "{Char(letter)} is given twice" }
  expect refusal([letter, '1', letter.lower_ascii(), '1']) == wanted
}

test "a code is known by its number, however that's written" {
  expect read(each("G1", "g01", "G1.", "G+1.000")).codes == [:g1]
  expect refusal("G54.1") == "G54.1 isn't supported" and refusal("g-1") == "G-1 isn't supported"
  expect refusal("M098") == "M98 isn't supported"
}

test "codes that contradict each other are refused" {
  expect refusal("G0 G90 g1") == "G0 conflicts with G1"
  expect refusal("G0 G17 G21 G40 G49 G80 G90 M3 M7 M8") == "accepted"
}

// As the README lists them.
const supported = """
  G0 G1 G2 G3 G4 G17 G20 G21 G28 G40 G43 G49 G53 G54 G73 G80 G81 G82 G83 G90 G91 G94 G98 G99
  M0 M1 M2 M3 M4 M5 M6 M7 M8 M9 M30
  """

test "no other code is accepted" {
  for number in 0..1000 {
    for name in ["G{number}", "M{number}"] {
      expect (refusal(name) == "accepted") == supported.words().has(name)
    }
  }
}

fn is_cycle(code: Str) -> Bool { code is "G73" | "G81" | "G82" | "G83" }

fn is_motion(code: Str) -> Bool { code is "G0" | "G1" | "G2" | "G3" or is_cycle(code) }

fn contradicts(a: Str, b: Str) -> Bool {
  pairs = "G20/G21 G28/G53 G43/G49 G90/G91 G98/G99 M3/M4 M3/M5 M4/M5 M7/M9 M8/M9"
  pairs.words().has("{a}/{b}")
    or (is_motion(a) and is_motion(b) and a != b)
    or (a == "G28" and is_motion(b) and b != "G0")
    or (a == "G80" and is_cycle(b))
}

test "any two codes may share a line, unless they contradict each other" {
  for a in supported.words() {
    for b in supported.words() {
      is_bad = contradicts(a, b) or contradicts(b, a)
      expect refusal("{a} {b}") == if is_bad { "{a} conflicts with {b}" } else { "accepted" }
    }
  }
}
