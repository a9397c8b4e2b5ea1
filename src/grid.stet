// The characters that are known to be on a screen. An empty place may be blank or just unknown, and
// is never drawn over, so forgetting a character can't damage the real screen.
import ./actions { Link }
import ./style { Style }

pub const ascii_charset: u8 = 'B'

// A wide character is kept in its left column.
pub data Cell {
  char: Char,
  marks: Text = "",  // accents that were printed after it
  width: Int = 1,
  charset: u8 = ascii_charset,
  link: Link? = none,
  own: Style = Style {},    // what the program asked for
  shown: Style = Style {},  // what the terminal was told
}

// `may_rewrap` is for a line that a terminal could join or split at any change of width.
// `is_unmeasured` is for one with text of an unknown length, which may go on from the line above.
pub data Line { cells: List<Cell?> = [], may_rewrap: Bool = false, is_unmeasured: Bool = false }

fn Line.has_text(self) -> Bool { @is_unmeasured or not @cells.is_empty() }

fn Line.may_change_at(self, columns: Int) -> Bool {
  @may_rewrap or @is_unmeasured or @cells.size >= columns
}

pub type Grid { pub readonly lines: List<Line> }
  // Moving or forgetting characters never brings back a style of the overlay's.
  claim every method except [cell, put, restyle] {
    if (old self).is_restored() { @is_restored() }
  }

pub spec fn has_own_style(cell: Cell?) -> Bool {
  if cell is some(known) { known.shown == known.own }
}

// Every known character is shown in the style that the program gave it.
pub spec fn Grid.is_restored(self) -> Bool {
  every line in @lines {
    every cell in line.cells { has_own_style(cell) }
  }
}

pub spec fn Grid.at(self, row: Int, column: Int) -> Cell? {
  if 0 <= row < @lines.size and 0 <= column < @lines[row].cells.size {
    @lines[row].cells[column]
  } else {
    none
  }
}

spec fn unpainted(cell: Cell?) -> Cell? { cell.map(known => Cell { ..known, shown: known.own }) }

// The two only differ in the styles that their characters are shown in.
pub spec fn Grid.has_text_of(self, other: Grid) -> Bool {
  every row: Int {
    every column: Int {
      unpainted(@at(row, column)) == unpainted(other.at(row, column))
    }
  }
}

pub fn Grid.blank(rows: Size) -> Grid { Grid { lines: List.filled(rows, Line {}) } }

pub fn Grid.unknown(rows: Size) -> Grid {
  Grid { lines: List.filled(rows, Line { may_rewrap: true, is_unmeasured: true }) }
}

pub fn Grid.cell(self, row: Int, column: Int) -> edit Cell? {
  if column < 0 or column >= @lines[row].cells.size { return none }
  @lines[row].cells[column]
}

// The row and column of every known character, in reading order.
pub fn Grid.places(self) -> List<(Int, Int)> {
  claim every row, line in @lines {
    every column, cell in line.cells {
      if cell is not none { result.has((row, column)) }
    }
  }

  var found = List<(Int, Int)>()
  for row, line in @lines {
    for column, cell in line.cells {
      if cell is not none { found.push((row, column)) }
    }
  }

  found
}

pub fn Grid.restyle(edit self, row: Int, column: Int, shown: Style) {
  // Only that one cell changes, and only in its style.
  claim @at(row, column) == (old self).at(row, column).map(cell => Cell { ..cell, shown })
  claim every r: Int {
    every c: Int {
      if (r, c) != (row, column) { @at(r, c) == (old self).at(r, c) }
    }
  }

  if edit @cell(row, column) is some(cell) { cell.shown = shown }
}

pub fn Grid.mark_rewrapping(edit self, row: Int) { @lines[row].may_rewrap = true }

pub fn Grid.mark_unmeasured(edit self, row: Int) { @lines[row].is_unmeasured = true }

// Forgets the columns `start..end`, and a wide character that reaches into them.
pub fn Grid.erase(edit self, row: Int, start: Int, end: Int) {
  first = if @cell(row, start - 1)?.width == 2 { start - 1 } else { start }
  edit cells = @lines[row].cells
  for column in first..min(end, cells.size) { cells[column] = none }
}

// Notes that something unknown was printed in the columns `start..end`.
pub fn Grid.cover(edit self, row: Int, start: Int, end: Int) {
  @erase(row, start, end)
  @lines[row].cells.grow_to(end, none)
}

pub fn Grid.put(edit self, row: Int, column: Int, take cell: Cell) {
  claim if (old self).is_restored() and cell.shown == cell.own { @is_restored() }

  @cover(row, column, column + cell.width)
  @lines[row].cells[column] = cell
}

pub fn Grid.add_mark(edit self, row: Int, column: Int, mark: Char) {
  if edit @cell(row, column) is some(base) { base.marks.push_char(mark) }
}

// Moves what's from `column` on. Characters that pass `column` or the right edge are dropped.
pub fn Grid.shift_cells(edit self, row: Int, column: Int, shift: Int, columns: Int) {
  count = min(shift.abs(), columns - column)
  if shift > 0 {
    @erase(row, column, column)
    @erase(row, columns - count, columns)
    @mark_rewrapping(row)
    edit cells = @lines[row].cells
    cells.grow_to(columns, none)
    for from in reverse column..columns - count { cells.swap(from, from + count) }
  } else {
    @erase(row, column, column + count)
    @mark_rewrapping(row)
    edit cells = @lines[row].cells
    for from in column + count..cells.size { cells.swap(from, from - count) }
  }
}

// A line that's filled with a color counts as text on some terminals.
pub fn Grid.clear_lines(edit self, top: Int, end: Int, is_colored: Bool) {
  for edit line in @lines[top..end] {
    line.cells.clear()
    line.may_rewrap = is_colored
    line.is_unmeasured = false
  }
}

// Scrolls the rows `top..end`.
pub fn Grid.shift_lines(edit self, top: Int, end: Int, shift: Int, is_colored: Bool) {
  count = min(shift.abs(), end - top)
  if shift > 0 {
    for row in reverse top..end - count { @lines.swap(row, row + count) }
    @clear_lines(top, top + count, is_colored)
  } else {
    for row in top + count..end { @lines.swap(row, row - count) }
    @clear_lines(end - count, end, is_colored)
  }
}

// Forgets the rows above `end`, whose text doesn't run on into that row.
pub fn Grid.forget_above(edit self, end: Int) {
  for row in 0..end {
    @lines[row] = Line { may_rewrap: row < end - 1, is_unmeasured: true }
  }
}

pub fn Grid.may_be_blank(self, row: Int) -> Bool { @lines[row].cells.all(cell => cell is none) }

// Terminals differ in how a resize wraps long lines again, and in what it does below the cursor.
// This keeps just the lines whose distance from the cursor's row is the same on all of them.
pub fn Grid.keep_stable_lines(
  edit self,
  cursor_row: Int,
  cursor_column: Int,
  old_columns: Int,
  columns: Int,
) {
  var first = 0
  if columns != old_columns {
    for row, line in @lines {
      if row <= cursor_row {
        if line.may_change_at(columns) {
          first = row + if line.may_rewrap { 2 } else { 1 }
        }
      } else if line.has_text() and (line.may_change_at(columns) or cursor_column == 0) {
        // As this wraps, it can push the cursor's line off the screen and leave the cursor on
        // another. In the first column no report shows that, and the window may have been narrower
        // than we saw.
        first = cursor_row + 1
      }
    }
  }

  @forget_above(min(first, cursor_row))
  for edit line in @lines[if first > cursor_row { cursor_row } else { cursor_row + 1 }..] {
    line = Line { may_rewrap: true, is_unmeasured: line.has_text() }
  }
}

// Moves every line down by `shift`, onto a screen with this many rows.
pub fn Grid.realign(edit self, shift: Int, rows: Size) {
  before = replace(edit self, Grid.unknown(rows))
  for row, line in before.lines {
    if 0 <= row + shift < rows { @lines[row + shift] = line }
  }

  // The rows that a terminal adds at the bottom are empty.
  for row in max(before.lines.size + shift, 0)..rows { @lines[row].is_unmeasured = false }
}
