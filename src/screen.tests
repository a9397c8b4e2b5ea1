import ./reference { ansi, sketch }
import ./tokens

fn Screen.feed(edit self, text: Str) {
  var scanner = tokens.Scanner()
  scanner.push(ansi(text))
  while scanner.next() is some(token) {
    if token is :char(char) { @print(char, @cursor.pen) }
    for action in actions.of(token) { @apply(action) }
  }
}

// A screen of 10 columns and 3 rows, with the usual tab stops and wrapping, after this output.
fn showing(text: Str) -> Screen {
  var model = Screen(10, 3)
  model.is_wrap_sure = true
  model.settle(0, 0)
  model.settle_margin(:inherited_bottom, 2)
  model.settle_margin(:top, 0)
  model.feed("\t")
  model.settle(0, 8)
  model.feed("\r{text}")
  model
}

test "text wraps and scrolls" {
  expect showing("0123456789").cursor == Cursor { column: 9, wrap: :pending }
  expect sketch(showing("012345678日e\u{301}").known) == "012345678|日.e\u{301}|"
  expect sketch(showing("{"a".repeat(10)}{"b".repeat(20)}c").known) == "bbbbbbbbbb|bbbbbbbbbb|c"
}

test "the terminal says how wide a disputed character was" {
  var model = showing("a⚠\u{fe0f}")
  expect model.needs_report()

  width = each(1, 2)
  model.settle(0, 1 + width)
  model.feed("b")
  expect sketch(model.known) == "a{".".repeat(width)}b||"
}

test "the terminal is asked about characters that it may not know, or may make wider" {
  // An emoji and an accent from Unicode 15, and a number that glibc gives two columns.
  expect showing(each("a\u{1f6dc}", "a\u{ece}", "a\u{3248}")).needs_report()
}

test "a disputed character can wrap and scroll" {
  var model = showing("{"a".repeat(20)}bbbbbbbbb🇫🇷")
  model.settle(2, 2)
  model.feed("c")
  expect sketch(model.known) == "aaaaaaaaaa|bbbbbbbbb|..c"
}

test "without a report, everything is forgotten" {
  model = showing("a⚠\u{fe0f}b")
  expect model.doubt == :lost and sketch(model.known) == "||"
}

test "the cursor moves, and text is erased and shifted" {
  expect sketch(showing("abcd␛[2D␛[K␛[2;3Hx\ty␛7␛[Hz␛8!").known) == "zb|..x.....y!|"
  expect sketch(showing("abcd\r␛[4hx␛[4l␛[P").known) == "xbcd||"
  expect sketch(showing("a\r\nb\r\nc␛[1;2r␛M").known) == "|a|c"
}

test "a tab stop is only asked about once" {
  var model = showing("␛[3ga\t")
  model.settle(0, 4)
  model.feed("b\r\nab\tc")
  expect model.doubt is none and sketch(model.known) == "a...b|ab..c|"
}

test "the main screen comes back, if the terminal really has two" {
  var model = showing("main␛[?1049h␛[H␛[31mother␛[?1049l")
  expect model.cursor.pen == Style {}

  has_two = each(true, false)
  model.settle(0, if has_two { 4 } else { 5 })
  expect sketch(model.known) == if has_two { "main||" } else { "||" }
}

test "where terminals differ, the cursor is in doubt" {
  expect showing(each("0123456789\u{8}", "0123456789\n", "ab␛[L", "␛[s␛[u")).doubt == :moved
  expect showing("␛H\t").doubt == :tabbed
  expect showing("0123456789\r\n").doubt is none
  expect showing("0123456789").loss_from(:erase_line(:to_end)) == :columns(9, 10)
}

test "nothing is followed between side margins" {
  var model = showing("a␛[?69h␛[2;5s␛[Hb")
  expect sketch(model.known) == "||" and not model.needs_report()

  model.feed("␛[?69l␛[Hc")
  expect sketch(model.known) == "c||"
}

test "after a resize, lines are found again from the cursor" {
  var model = showing("a\r\nb\r\nc")
  model.resize(8, 2)
  model.resize(20, 4)
  model.settle(3, 1)
  expect sketch(model.known) == "|a|b|c"
}

test "a cursor that a resize has sent to another line isn't used to find the old ones" {
  var model = showing(each("ab\r\ncdef␛[1;3H", "ab", "abc\r\nde"))
  model.resize(20, 3)
  model.settle(0, each(0, 3))
  expect sketch(model.known) == "||"
}

test "the main screen is found again if it was resized while covered" {
  var model = showing("a\r\nb\r\nc␛[?1049h␛[H")
  model.resize(8, 2)
  model.settle(0, 0)
  model.feed("␛[?1049l")
  model.settle(1, 1)
  expect sketch(model.known) == "b|c"
}

test "the main screen's top line is forgotten if the width changed while it was covered" {
  (columns, kept) = each((10, "a|b|c|"), (12, "|b|c|"))
  var model = showing("a\r\nb\r\nc␛[?1049h␛[H")
  model.resize(columns, 4)
  model.settle(0, 0)
  model.feed("␛[?1049l")
  model.settle(2, 1)
  expect sketch(model.known) == kept
}

test "the main screen is forgotten if a resize may have changed where its cursor comes back" {
  var model = showing(each("\r\nb\r\nc␛[?1049h␛[H", "a\r\nb\r\nc␛[?47h␛[H"))
  model.resize(12, 3)
  model.settle(0, 0)
  model.feed("␛[?1049l")
  model.settle(1, 1)
  expect sketch(model.known) == "||"
}

test "a mode that a soft reset may have changed isn't relied on until it's set again" {
  var model = showing("␛[4h␛[!p␛[Ha")
  expect sketch(model.known) == "||"

  model.feed("␛[4l␛[Hb")
  expect sketch(model.known) == "b||"
}
