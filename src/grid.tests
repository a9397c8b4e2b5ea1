import unicode
import ./reference { sketch }

fn grid_of(rows: [Str]) -> Grid {
  var made = Grid.blank(rows.size)
  for row, text in rows {
    var column = 0
    for char in text.chars {
      made.put(row, column, Cell { char, width: unicode.char_width(char) })
      column += unicode.char_width(char)
    }
  }

  made
}

test "cells shift, and fall off either end" {
  var sample = grid_of(["abcde", "abcde", "ab"])
  sample.shift_cells(0, 1, 2, 5)
  sample.shift_cells(1, 1, -2, 5)
  sample.shift_cells(2, 1, -99, 5)
  expect sketch(sample) == "a..bc|ade|a"
}

test "a wide character that's cut in half is forgotten" {
  var sample = grid_of(["日本", "a日", "日本"])
  sample.put(0, 1, Cell { char: 'x' })
  sample.shift_cells(1, 0, 2, 4)
  sample.shift_cells(2, 0, -1, 4)
  expect sketch(sample) == ".x本|..a|.本"
}

test "lines scroll within their region" {
  var sample = grid_of(["a", "b", "c", "d"])
  sample.shift_lines(1, 3, -1, false)
  expect sketch(sample) == "a|c||d"
  sample.shift_lines(0, 4, 2, false)
  expect sketch(sample) == "||a|c"
}

test "a resize keeps the lines between the cursor and the nearest long one" {
  var sample = grid_of(["a", "long line", "b", "c", "d"])
  sample.keep_stable_lines(3, 1, 10, 5)
  sample.realign(-1, 4)
  expect sketch(sample) == "|b|c|"
}

test "a resize keeps nothing if text below the cursor could push its line off the screen" {
  (below, cursor_column, kept) =
    each(("long line", 1, "||"), ("c", 0, "||"), ("c", 1, "a|b|"), ("", 0, "a|b|"))
  var sample = grid_of(["a", "b", below])
  sample.keep_stable_lines(1, cursor_column, 10, 5)
  expect sketch(sample) == kept
}

test "dragging a window's edge loses no more lines than one resize" {
  var sample = grid_of(["long line", "a", "b", ""])
  for columns in reverse 3..10 { sample.keep_stable_lines(2, 1, columns + 1, columns) }
  expect sketch(sample) == "|a|b|"
}
