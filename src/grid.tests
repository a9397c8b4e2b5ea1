import unicode
import ./reference { sketch }

fn grid_of(rows: [Str]) -> Grid {
  var made = Grid.blank(rows.size)
  for row, text in rows {
    var column = 0
    for char in text.chars {
      made.put(row, column, Cell { char, width: unicode.char_width(char) })
      column += unicode.char_width(char)
    }
  }

  made
}

test "cells shift, and fall off either end" {
  var sample = grid_of(["abcde", "abcde", "ab"])
  sample.shift_cells(0, 1, 2, 5)
  sample.shift_cells(1, 1, -2, 5)
  sample.shift_cells(2, 1, -99, 5)
  expect sketch(sample) == "a..bc|ade|a"
}

test "a wide character that's cut in half is forgotten" {
  var sample = grid_of(["日本", "a日", "日本"])
  sample.put(0, 1, Cell { char: 'x' })
  sample.shift_cells(1, 0, 2, 4)
  sample.shift_cells(2, 0, -1, 4)
  expect sketch(sample) == ".x本|..a|.本"
}

test "lines scroll within their region" {
  var sample = grid_of(["a", "b", "c", "d"])
  sample.shift_lines(1, 3, -1, false)
  expect sketch(sample) == "a|c||d"
  sample.shift_lines(0, 4, 2, false)
  expect sketch(sample) == "||a|c"
}

test "a resize keeps the lines between the cursor and the nearest long one" {
  var sample = grid_of(["a", "long line", "b", "c", "d"])
  sample.keep_stable_lines(3, 10, 5)
  sample.realign(-1, 4)
  expect sketch(sample) == "|b|c|"
}
