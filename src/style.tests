import ./reference { ansi }
import ./tokens { Scanner }

fn after(take start: Style, sequences: Str) -> Style {
  var scanner = Scanner()
  scanner.push(ansi(sequences))
  while scanner.next() is some(:csi(csi)) { start.apply(csi.parameters) }
  start
}

test "colors are read in each of their forms" {
  expect after(Style {}, "␛[31;104m") == Style { foreground: :basic(1), background: :basic(12) }
  expect after(Style {}, each("␛[38;5;7;1m", "␛[38:5:7;1m"))
    == Style { foreground: :indexed(7), is_bold: true }
  expect after(Style {}, each("␛[48;2;1;2;3m", "␛[48:2:1:2:3m", "␛[48:2::1:2:3m"))
    == Style { background: :direct(Rgb(1, 2, 3)) }
}

test "a reset clears everything, and nonsense changes nothing" {
  expect after(Style {}, each("␛[1;3;4:3;7;53;58;5;1m␛[m", "␛[38;5;300m", "␛[38;2;1m", "␛[999m"))
    == Style {}
}

// The codes that set each attribute and the one that clears it, from ECMA-48 and its extensions.
// The round trip below can't check these, since it reads them with the table that writes them.
const attribute_codes: List<(Text, Text)> = [
  ("3", "23"),
  ("4", "24"),
  ("4:2", "24"),
  ("4:3", "24"),
  ("4:4", "24"),
  ("4:5", "24"),
  ("21", "24"),
  ("5", "25"),
  ("6", "25"),
  ("7", "27"),
  ("8", "28"),
  ("9", "29"),
  ("11", "10"),
  ("19", "10"),
  ("20", "23"),
  ("51", "54"),
  ("52", "54"),
  ("53", "55"),
  ("60", "65"),
  ("64", "65"),
  ("73", "75"),
  ("74", "75"),
  ("30", "39"),
  ("37", "39"),
  ("90", "39"),
  ("97", "39"),
  ("40", "49"),
  ("47", "49"),
  ("100", "49"),
  ("107", "49"),
  ("38;5;9", "39"),
  ("48;5;9", "49"),
  ("38;2;1;2;3", "39"),
  ("48;2;1;2;3", "49"),
  ("58:5:9", "59"),
  ("58:2::1:2:3", "59"),
]

test "each attribute is set and cleared by its standard codes" {
  (on, off) = each(attribute_codes)
  styled = after(Style {}, "␛[{on}m")
  expect transition(Style {}, styled) == ansi("␛[{on}m")
  expect transition(styled, Style {}) == ansi("␛[{off}m")
  expect after(styled, "␛[{off}m") == Style {}
}

const sample_codes: List<Text> = [
  "0", "1", "2", "3", "4", "4:3", "5", "6", "7", "8", "9", "12", "20", "21", "22", "23", "31", "44",
  "53", "73", "97", "101", "38;5;1", "48;2;1;2;3", "58;5;9", "58:2::4:5:6",
]

fn sample(choices: [u8]) -> Style {
  after(
    Style {},
    choices.map(choice => "␛[{sample_codes[Int(choice) % sample_codes.size]}m").join(""),
  )
}

test "a transition leads from any style to any other" (first: List<u8>, second: List<u8>) {
  (from, to) = (sample(first), sample(second))
  expect after(from, transition(from, to)) == to
}

expect transition(Style { is_bold: true }, Style { is_bold: true, foreground: :basic(9) })
  == ansi("␛[91m")
