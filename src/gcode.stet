// Reads the words of one line of G-code. What they make the machine do is in program.stet.
import decimal
import ./words { BadLine }

const blanks = ascii_set(" \t\r")
const number_bytes = ascii_set("+-.0123456789")

// A word's number is counted in millionths.
const decimals = 6
const one = 1_000_000

// The codes that the server follows. Any other makes its line bad.
pub type Code =
  | g0
  | g1
  | g2
  | g3
  | g4
  | g17
  | g20
  | g21
  | g28
  | g40
  | g43
  | g49
  | g53
  | g54
  | g73
  | g80
  | g81
  | g82
  | g83
  | g90
  | g91
  | g94
  | g98
  | g99
  | m0
  | m1
  | m2
  | m3
  | m4
  | m5
  | m6
  | m7
  | m8
  | m9
  | m30

// A line may have only one code from each of these.
const rivals: List<List<Code>> = [
  [:g0, :g1, :g2, :g3, :g73, :g81, :g82, :g83],
  [:g28, :g1, :g2, :g3, :g73, :g81, :g82, :g83],
  [:g80, :g73, :g81, :g82, :g83],
  [:g28, :g53],
  [:g20, :g21],
  [:g43, :g49],
  [:g90, :g91],
  [:g98, :g99],
  [:m3, :m4, :m5],
  [:m7, :m9],
  [:m8, :m9],
]

// `numbers` has the words other than G and M, by their capital letters.
pub data Line { codes: List<Code> = [], numbers: Map<u8, Int> = Map() }

pub fn Line.has(self, code: Code) -> Bool { @codes.has(code) }

pub fn Line.has_any_letter(self, letters: [u8]) -> Bool {
  letters.any(letter => @numbers.has(letter))
}

// Returns none if the line doesn't have the word.
pub fn Line.whole_number(self, letter: u8) -> Size? {
  number = try @numbers.get(letter)
  if number < 0 or number % one != 0 { fail BadLine { why: "{Char(letter)} needs a whole number" } }

  Size(number / one)
}

pub fn Line.is_empty(self) -> Bool { @codes.is_empty() and @numbers.is_empty() }

pub fn read(text: [u8]) -> Line {
  // An editor that ends lines at a CR would show what follows as a line of its own.
  claim if succeeds {
    every cr in 0..text.size {
      every at in cr + 1..text.size {
        if text[cr] == '\r' { text[at] is ' ' | '\t' | '\r' }
      }
    }
  }

  if text.cut('\r').1 is some(rest) and rest.skip(0, blanks) < rest.size {
    fail BadLine { why: "there's text after a CR, so end each line with LF or CR LF" }
  }

  var line = Line {}
  if text.trim_chars(blanks) == "%" { return line }
  var at = text.skip(0, blanks)
  while at < text.size and text[at] != ';' {
    if text[at] == '(' {
      at += 1 + (text[at..].find(')') else fail BadLine { why: "a comment isn't closed" })
    } else if text[at].is_letter() {
      end = text.skip(at + 1, number_bytes)
      line.add_word(text[at].upper_ascii(), read_number(text[at + 1..end]))
      at = end
    } else {
      fail BadLine { why: "expected a letter and its number, or a comment" }
    }

    at = text.skip(at, blanks)
  }

  line
}

fn read_number(text: [u8]) -> Int {
  decimal.read_entered(text.utf8_lossy(), decimals) else fail BadLine {
    why: "a letter needs a number, with at most {decimals} decimals and not too large",
  }
}

fn Line.add_word(edit self, letter: u8, number: Int) {
  if letter is 'G' | 'M' { return @add_code(read_code(letter, number)) }
  if @numbers.has(letter) { fail BadLine { why: "{Char(letter)} is given twice" } }
  @numbers[letter] = number
}

fn read_code(letter: u8, number: Int) -> Code {
  name = "{Char(letter)}{decimal.text(number, decimals).without_trailing_zeros()}"
  Code.from_name(name.lower_ascii()) else fail BadLine { why: "{name} isn't supported" }
}

fn Line.add_code(edit self, code: Code) {
  if @has(code) { return }
  for earlier in @codes {
    if rivals.any(group => group.has(earlier) and group.has(code)) {
      fail BadLine { why: "{earlier.name.upper_ascii()} conflicts with {code.name.upper_ascii()}" }
    }
  }

  @codes.push(code)
}
