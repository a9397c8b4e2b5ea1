import ./reference { ansi, sketch }

fn Screen.feed(edit self, text: Str) {
  for char in ansi(text).char_list() { @print(char) }
}

// A screen of 10 columns and 3 rows, after this output.
fn showing(text: Str) -> Screen {
  var model = Screen(10, 3)
  model.settle(0, 0)
  model.feed(text)
  model
}

test "text wraps and scrolls" {
  expect showing("0123456789").cursor == Cursor { column: 9, wrap: :pending }
  expect sketch(showing("012345678日e\u{301}").known) == "012345678|日.e\u{301}|"
  expect sketch(showing("{"a".repeat(10)}{"b".repeat(20)}c").known) == "bbbbbbbbbb|bbbbbbbbbb|c"
}

test "the terminal says how wide a disputed character was" {
  var model = showing("a⚠\u{fe0f}")
  expect model.needs_report()

  width = each(1, 2)
  model.settle(0, 1 + width)
  model.feed("b")
  expect sketch(model.known) == "a{".".repeat(width)}b||"
}

test "a disputed character can wrap and scroll" {
  var model = showing("{"a".repeat(20)}bbbbbbbbb🇫🇷")
  model.settle(2, 2)
  model.feed("c")
  expect sketch(model.known) == "aaaaaaaaaa|bbbbbbbbb|..c"
}

test "without a report, everything is forgotten" {
  model = showing("a⚠\u{fe0f}b")
  expect model.doubt == :lost and sketch(model.known) == "||"
}
