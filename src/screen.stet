// Follows what a program draws, so that its characters can be drawn again in other styles.
//
// Drawing one in the wrong place would change the text, so this never guesses. Where terminals
// differ, it notes a doubt, which is settled by asking the real terminal where its cursor is.
part screen_actions, screen_text

import unicode
import ./actions { Action, Extent, Link, Mode }
import ./grid { Cell, Grid, ascii_charset }
import ./questions { Margin }
import ./style { Style }
import ./widths

pub type Length = Int where 1 <= it <= 0xffff

// After a character in the last column, the cursor stays there until the next one makes it wrap. A
// terminal's report doesn't say whether that's `pending`, so there it's `unsure`.
pub type Wrap = clear | pending | unsure

// All that a terminal saves with its cursor.
pub data Cursor {
  row: Int = 0,
  column: Int = 0,
  wrap: Wrap = :clear,
  pen: Style = Style {},
  is_pen_sure: Bool = true,
  charsets: [u8; 4] = [ascii_charset; 4],
  charset_slot: Int = 0,
}

const unknown_charset: u8 = 0

pub fn Cursor.charset(self) -> u8 { @charsets[@charset_slot] }

// Whether it's certain how the next character would look.
pub fn Cursor.has_sure_look(self) -> Bool { @is_pen_sure and @charset() != unknown_charset }

fn Cursor.may_have_charsets_of(edit self, other: Cursor) {
  if @charset() != other.charset() { @charsets[@charset_slot] = unknown_charset }
  for slot, name in other.charsets {
    if @charsets[slot] != name { @charsets[slot] = unknown_charset }
  }
}

// Terminals differ in which pen they bring back, if a program mixes the ways of saving one. This
// notes that the pen could also be `other`'s, which leaves it in doubt until the program resets it.
fn Cursor.may_have_pen_of(edit self, other: Cursor) {
  @is_pen_sure = @is_pen_sure and other.is_pen_sure and @pen == other.pen
  @may_have_charsets_of(other)
}

// Why the cursor's place isn't known. Unless it's `lost`, the grid is still good.
pub type Doubt =
  | moved
  | unconfirmed    // the grid is only good if the cursor is where it seems to be
  | wrapped        // the same, after a wrap on a terminal that hasn't been seen to make one
  | tabbed         // a tab began at the cursor
  | printed(Text)  // these characters of disputed width began at the cursor
  // The grid hasn't been moved yet, and the cursor was here in it.
  | resized(row: Int, column: Int?)
  | lost

// A full line's last character, and the erasures that came straight after it, each with its pen.
// Terminals differ in what those do, but doing the same again leaves any of them as it is now.
pub data Ending { column: Int, cell: Cell, erasures: List<(Erasure, Style)> }

pub type Erasure = rest_of_line | rest_of_screen

const both_margins: List<Margin> = [:bottom, :top]

// The rows `top..end` are the ones that scroll.
pub type Screen {
  pub readonly columns: Length,
  pub readonly rows: Length,
  pub readonly known: Grid,
  pub readonly cursor: Cursor = Cursor {},
  pub readonly doubt: Doubt? = :moved,
  pub readonly link: Link? = none,
  pub readonly ending: Ending? = none,
  pub readonly is_wrap_sure: Bool = false,  // the terminal has been seen to wrap at `columns`
  is_in_pipeline: Bool,
  reach: Int = 0,  // the most columns that can be before the cursor, even while it's in doubt
  top: Int = 0,
  end: Int,
  modes: List<Mode> = [:autowrap],
  doubted_modes: List<Mode> = [],
  doubted_margins: List<Margin> = both_margins,
  tab_ends: Map<Int, Int> = Map(),  // where a tab from each column has been seen to end
  may_inherit_origin: Bool = true,
  has_saved_origin: Bool = false,
  has_narrow_sides: Bool = false,
  saved: Saved = Saved {},
  saved_by_switch: Cursor = Cursor {},
  last_saved: Cursor = Cursor {},  // in any of the ways
  covered: Covered? = none,
  left_behind: Cursor? = none,  // the alternate screen's, until a report shows that it has gone
}
  // A style of the overlay's only appears by being drawn, or when the main screen is uncovered.
  claim every method except [restyle, print, place, apply, switch_screen, uncover] {
    if (old @known).is_restored() { @known.is_restored() }
  }

  claim every method { @is_in_pipeline == old @is_in_pipeline }

pub fn Screen.new(columns: Length, rows: Length, is_in_pipeline: Bool = false) -> Screen {
  Screen { columns, rows, known: Grid.blank(rows), is_in_pipeline, end: rows }
}

// Whether this is a pipeline's main screen, which its other processes may have changed unseen.
pub fn Screen.is_shared(self) -> Bool { @is_in_pipeline and @covered is none }

pub fn Screen.has(self, mode: Mode) -> Bool { @modes.has(mode) }

pub fn Screen.restyle(edit self, row: Int, column: Int, shown: Style) {
  @known.restyle(row, column, shown)
}

pub fn Screen.lose_track(edit self) {
  @ending = none
  @left_behind = none
  if @doubt != :lost { @known = Grid.unknown(@rows) }
  @doubt = :lost
}

// Here even the terminal's report wouldn't say where the next character goes.
fn Screen.is_untrackable(self) -> Bool {
  @has_narrow_sides or @has(:origin) or not @doubted_modes.is_empty()
}

pub fn Screen.needs_report(self) -> Bool { @doubt is not none and not @is_untrackable() }

// Takes the terminal's report of where its cursor is.
pub fn Screen.settle(edit self, row: Int, reported_column: Int) {
  doubt = @doubt else return
  @reach = @columns
  is_on_screen = 0 <= row < @rows and 0 <= reported_column <= @columns
  if @is_untrackable() or not is_on_screen { return @lose_track() }

  // While a wrap is pending, tmux reports the column after the last.
  column = min(reported_column, @columns - 1)
  left_behind = @left_behind.take()
  match doubt {
    // A terminal with only one screen still shows what was drawn, and hasn't moved its cursor.
    _ if left_behind is some(last) and (row, column) == (last.row, last.column) => {
      @cursor.may_have_pen_of(last)
      @lose_track()
    }
    :moved if @ending is not none and (row, column) != (@cursor.row, @cursor.column) =>
      @lose_track()
    :moved | :lost => {}
    :unconfirmed | :wrapped if (row, column) == (@cursor.row, @cursor.column) => {
      if doubt is :wrapped { @is_wrap_sure = true }
      @doubt = none
      return
    }
    :tabbed if row == @cursor.row and column > @cursor.column => return @settle_tab(column)
    :unconfirmed | :wrapped | :tabbed => @lose_track()
    :printed(cluster) => @settle_printed(cluster, row, column)
    // A resize can send tmux's cursor to another line, either to its start or to its end.
    :resized(_, some(old_column)) if column != old_column => @lose_track()
    :resized(old_row, _) => @known.realign(row - old_row, @rows)
  }

  @cursor.row = row
  @cursor.column = column
  @cursor.wrap = if column == @columns - 1 { :unsure } else { :clear }
  @doubt = none
}

// The grid doesn't survive any output until this has been found.
pub fn Screen.needed_margin(self) -> Margin? {
  if @is_shared() { return none }
  if @may_inherit_origin { :inherited_bottom } else { @doubted_margins.first() }
}

// Takes the row where the cursor stopped. A region has at least two rows, all on the screen.
pub fn Screen.settle_margin(edit self, margin: Margin, row: Int) {
  @doubted_margins.retain(other => other != margin)
  match margin {
    :bottom => if @top < row < @rows { @end = row + 1 }
    :top => if 0 <= row < @end - 1 { @top = row }
    :inherited_bottom => {
      @may_inherit_origin = false

      // This is asked before any output, so the text before the cursor was there already.
      @known.forget_above(if @cursor.column == 0 { @cursor.row } else { @cursor.row + 1 })

      // Any row but the screen's last may have been counted from the top margin.
      if row == @rows - 1 { @settle_margin(:bottom, row) } else { @doubted_margins = both_margins }
    }
  }
}

// For a change after which only some terminals keep their scrolling region.
fn Screen.doubt_region(edit self) {
  if (@top, @end) != (0, @rows) { @doubted_margins = both_margins }
  @top = 0
  @end = @rows
}

pub fn Screen.resize(edit self, columns: Length, rows: Length) {
  if edit @covered is some(main) {
    // tmux will wrap the covering screen again too, and may join a leftover of it to the top line.
    // If that's blank, it then puts the cursor back on the wrong line.
    if columns != @columns {
      main.known.mark_unmeasured(0)
      if main.may_start_blank { main.is_place_sure = false }
    }

    main.known.keep_stable_lines(main.cursor.row, main.cursor.column, @columns, columns)
    main.is_resized = true
  }

  column: Int? = if @doubt is some(:printed(_)) { none } else { @cursor.column }
  @settle_row()
  if @doubt is none | some(:unconfirmed) { @doubt = :resized(@cursor.row, column) }
  if @doubt is some(:resized(row, _)) {
    @known.keep_stable_lines(row, @cursor.column, @columns, columns)
  } else {
    @known = Grid.unknown(rows)
    @doubt = :lost
  }

  @ending = none
  @tab_ends.clear()
  @doubt_region()
  @columns = columns
  @reach = columns
  @rows = rows
  @end = rows
  @restore(@cursor)
  @saved.is_sure = false
}

fn Screen.scroll(edit self, top: Int, shift: Int) {
  @known.shift_lines(top, @end, shift, @cursor.pen.has_background())
}

fn Screen.index(edit self) {
  if @cursor.row == @end - 1 {
    @scroll(@top, -1)
  } else if @cursor.row < @rows - 1 {
    @cursor.row += 1
  }
}
