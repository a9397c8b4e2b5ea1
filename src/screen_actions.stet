// Moving the cursor, erasing, scrolling and changing modes.
part of screen

// The main screen, while the alternate one is shown in its place.
type Covered {
  known: Grid,
  cursor: Cursor,
  is_place_sure: Bool,
  may_start_blank: Bool,
  saved: Cursor,
  is_resized: Bool = false,
}

type Saved { cursor: Cursor = Cursor {}, is_sure: Bool = false }

// What the model would forget, though it may stay on the screen. The columns are in the cursor's
// row.
pub type Loss = nothing | columns(start: Int, end: Int) | everything

pub fn Screen.loss_from(self, action: Action) -> Loss {
  if @has_saved_origin and action.restores_cursor() { return :everything }
  match action {
    :unknown | :set_mode(:origin, true) => :everything
    :switch_screen(to_alternate, _) if to_alternate == (@covered is not none) => :everything
    :shift_lines(_) if not (@top <= @cursor.row < @end) => :everything
    :save_or_set_sides(left, end) if @narrows_sides(left, end) => :everything
    // While a wrap is pending, xterm's cursor is on the last column, and tmux's is past it.
    _ if action.may_end_wrap() and @cursor.wrap is :pending =>
      :columns(@previous_column() else @columns, @columns)
    else => :nothing
  }
}

fn Screen.narrows_sides(self, left: Int, end: Int?) -> Bool {
  @has(:side_margins) and (left > 0 or (end else @columns) < @columns)
}

// Whether the grid would survive this action with the doubt left unsettled.
pub fn Screen.can_skip_report(self, action: Action) -> Bool {
  match action {
    :restyle(_) | :set_link(_) | :load_charset(..) | :use_charset(_) => true
    :move_to(some(_), some(_)) | :may_move => @doubt is none | some(:moved | :lost)
    else => @doubt is none
  }
}

pub fn Screen.suspect(edit self, doubt: Doubt) {
  if @doubt is none { @doubt = doubt }
}

fn Screen.move_to(edit self, row: Int?, column: Int?) {
  if row is some(wanted) { @cursor.row = min(wanted, @rows - 1) }
  @cursor.column = min(column else return, @columns - 1)
  @cursor.wrap = :clear
  if row is not none and not @is_untrackable() { @doubt = none }
}

fn Screen.move_down(edit self, count: Int) {
  highest = if @cursor.row >= @top { @top } else { 0 }
  lowest = if @cursor.row < @end { @end - 1 } else { @rows - 1 }
  @cursor.row = (@cursor.row + count).clamp(highest, lowest)
}

fn Screen.move_right(edit self, count: Int, may_wrap_back: Bool) {
  if may_wrap_back and @cursor.column + count < 0 { @suspect(:moved) }
  @cursor.column = (@cursor.column + count).clamp(0, @columns - 1)
}

// The user may have moved the tab stops, so each is learned from the terminal's report.
fn Screen.tab(edit self) {
  if @cursor.column == @columns - 1 { return }
  @cursor.column = @tab_ends.get(@cursor.column) else return @suspect(:tabbed)
}

fn Screen.settle_tab(edit self, end: Int) {
  for column in @cursor.column..end { @tab_ends[column] = end }
  @cursor.column = end
  @doubt = none
}

fn Screen.previous_stop(self) -> Int? {
  for column in reverse 0..@cursor.column {
    end = try @tab_ends.get(column)
    if end < @cursor.column { return end }
  }

  0
}

fn Screen.tab_back(edit self, count: Int) {
  for _ in 0..min(count, @columns) {
    @cursor.column = @previous_stop() else return @suspect(:moved)
  }
}

fn Screen.erase_columns(edit self, start: Int, end: Int) {
  @known.erase(@cursor.row, start, end)
  if @cursor.pen.has_background() { @known.mark_rewrapping(@cursor.row) }
}

fn Screen.erase_line(edit self, extent: Extent) {
  start = if extent is :to_end { @cursor.column } else { 0 }
  @erase_columns(start, if extent is :to_start { @cursor.column + 1 } else { @columns })
}

fn Screen.erase_screen(edit self, extent: Extent) {
  @erase_line(extent)
  (top, end) = match extent {
    :to_end => (if @cursor.column == 0 { @cursor.row } else { @cursor.row + 1 }, Int(@rows))
    :to_start => (0, @cursor.row)
    :whole => (0, Int(@rows))
  }

  @known.clear_lines(top, end, @cursor.pen.has_background())
}

fn Screen.shift_lines(edit self, shift: Int) {
  if @top <= @cursor.row < @end { @scroll(@cursor.row, shift) }

  // xterm then goes to the first column, and tmux stays where it is.
  if @cursor.column > 0 { @suspect(:moved) }
}

fn Screen.set_region(edit self, top: Int, wanted_end: Int?) {
  end = min(wanted_end else @rows, @rows)
  if top + 1 >= end { return @suspect(:moved) }
  @top = top
  @end = end
  @doubted_margins.clear()
  @move_to(0, 0)
}

fn Screen.save_cursor(edit self) {
  is_sure = @doubt is none and @cursor.wrap is :clear
  @saved = Saved { cursor: @cursor, is_sure }
  @last_saved = @cursor
}

// For a save that shares its storage with `save_cursor` on some terminals.
fn Screen.save_aside(edit self) {
  @saved.is_sure = false
  @saved.cursor.may_have_pen_of(@cursor)
  @last_saved = @cursor
}

fn Screen.may_save_cursor(edit self) {
  @saved.is_sure = false
  @saved.cursor.may_have_pen_of(@cursor)
  @last_saved.may_have_pen_of(@cursor)
}

fn Screen.restore(edit self, cursor: Cursor) {
  wrap: Wrap = if cursor.wrap is :clear { :clear } else { :unsure }
  @cursor = Cursor {
    ..cursor,
    wrap,
    row: min(cursor.row, @rows - 1),
    column: min(cursor.column, @columns - 1),
  }
}

fn Screen.restore_cursor(edit self) {
  @restore(@saved.cursor)
  if not @saved.is_sure { @suspect(:moved) }
}

fn Screen.save_or_set_sides(edit self, left: Int, end: Int?) {
  if @has(:side_margins) {
    @has_narrow_sides = @narrows_sides(left, end)
    @suspect(:moved)
  } else {
    @save_aside()
  }
}

fn Screen.uncover(edit self, take main: Covered, keeps_cursor: Bool) {
  @saved.cursor.may_have_pen_of(main.saved)

  // Only the cursor's going back can show that this terminal has two screens.
  if not keeps_cursor { return @lose_track() }

  @left_behind = @cursor
  main.cursor.may_have_charsets_of(@cursor)
  @restore(main.cursor)
  if @doubt is not none or main.is_resized and not main.is_place_sure { return @lose_track() }

  @known = main.known
  @suspect(
    if main.is_resized { :resized(main.cursor.row, main.cursor.column) } else { :unconfirmed }
  )
}

// Whether the cursor is just where leaving the alternate screen should put it, as a pager's often
// is. Its going back then couldn't be seen.
pub fn Screen.is_at_main_cursor(self) -> Bool {
  @covered is some(main)
    and main.is_place_sure
    and not main.is_resized
    and @doubt is none
    and @cursor.wrap is :clear
    and (@cursor.row, @cursor.column) == (main.cursor.row, main.cursor.column)
}

// Some terminals have a saved cursor for each screen, and others share one.
fn Screen.switch_screen(edit self, to_alternate: Bool, keeps_cursor: Bool) {
  claim if (old @known).is_restored() and to_alternate { @known.is_restored() }

  if to_alternate and keeps_cursor {
    @saved.cursor.may_have_pen_of(@cursor)
    @saved_by_switch = @cursor
  }

  if to_alternate and @covered is none {
    @covered = Covered {
      may_start_blank: @known.may_be_blank(0),
      known: replace(edit @known, Grid.blank(@rows)),
      cursor: @cursor,
      is_place_sure: keeps_cursor and @doubt is none and @cursor.wrap is :clear,
      saved: @saved.cursor,
    }

    @saved.cursor.may_have_pen_of(Cursor {})
  } else if not to_alternate and @covered.take() is some(main) {
    @uncover(main, keeps_cursor)
  } else if not to_alternate and keeps_cursor {
    @cursor.may_have_pen_of(@saved.cursor)
    @cursor.may_have_pen_of(@saved_by_switch)
  }

  @last_saved.may_have_pen_of(@saved.cursor)
  @saved.is_sure = false
  @doubt_region()
  @suspect(:moved)
}

fn Screen.set_mode(edit self, mode: Mode, is_on: Bool) {
  @doubted_modes.retain(other => other != mode)
  if is_on == @has(mode) { return }
  if is_on { @modes.push(mode) } else { @modes.retain(other => other != mode) }
  if mode is :autowrap and @cursor.wrap is :pending { @cursor.wrap = :unsure }
  if mode is :side_margins { @has_narrow_sides = false }
}

// Some terminals stay in newline mode, which only makes the model doubt where a line feed ends.
fn Screen.reset(edit self) {
  had_newline = @has(:newline)
  self = Screen(@columns, @rows, @is_in_pipeline)
  @doubted_margins.clear()
  @may_inherit_origin = false
  @set_mode(:newline, had_newline)
}

// tmux ignores this sequence, so whatever it would change is in doubt until the program sets it
// again.
fn Screen.soft_reset(edit self) {
  if @has(:insert) { @doubted_modes.push_unique(:insert) }
  if not @has(:autowrap) { @doubted_modes.push_unique(:autowrap) }
  @doubt_region()
  @cursor.may_have_pen_of(Cursor {})
  @saved.cursor.may_have_pen_of(Cursor {})
  @last_saved.may_have_pen_of(Cursor {})
  @saved.is_sure = false
}

const max_erasures = 8

fn Screen.ending_after(self, action: Action) -> Ending? {
  erasure: Erasure = match action {
    :restyle(_) | :set_link(_) | :load_charset(..) | :use_charset(_) => return @ending
    :erase_line(:to_end) => :rest_of_line
    :erase_screen(:to_end) => :rest_of_screen
    else => return none
  }

  var longer = @ending else {
    if @cursor.wrap is not :pending { return none }
    column = try @previous_column()
    Ending { column, cell: try @known.cell(@cursor.row, column), erasures: [] }
  }

  longer.erasures.push((erasure, @cursor.pen))
  if @cursor.is_pen_sure and longer.erasures.size <= max_erasures { longer } else { none }
}

fn Screen.reach_after(self, action: Action) -> Int {
  match action {
    :move_to(_, some(column)) => column
    :restyle(_) | :set_link(_) | :line_feed | :erase_line(_) | :erase_screen(_) => @reach
    else => @columns
  }
}

pub fn Screen.apply(edit self, action: Action) {
  claim if (old @known).is_restored() and action is not :switch_screen(false, _) {
    @known.is_restored()
  }

  @ending = @ending_after(action)
  @reach = @reach_after(action)
  if @needed_margin() is not none { @lose_track() }
  if @loss_from(action) is :everything or not @can_skip_report(action) { @lose_track() }
  if @has(:origin) and action.saves_cursor() { @has_saved_origin = true }
  if @has_saved_origin and action.restores_cursor() { @set_mode(:origin, true) }
  if action.may_end_wrap() and @cursor.wrap is not :clear { @suspect(:moved) }

  match action {
    :move_to(row, column) => @move_to(row, column)
    :move_down(count) => @move_down(count)
    :move_right(count) => @move_right(count, @has(:reverse_wrap))
    :backspace => @move_right(-1, true)
    :tab => @tab()
    :tab_back(count) => @tab_back(count)
    :change_tabs | :unknown => @tab_ends.clear()
    :line_feed => {
      @index()
      if @has(:newline) { @suspect(:moved) }
    }
    :index => @index()
    :reverse_index => if @cursor.row == @top { @scroll(@top, 1) } else { @move_down(-1) }
    :erase_screen(extent) => @erase_screen(extent)
    :erase_line(extent) => @erase_line(extent)
    :erase_chars(count) => @erase_columns(@cursor.column, @cursor.column + count)
    :shift_chars(shift) => @known.shift_cells(@cursor.row, @cursor.column, shift, @columns)
    :shift_lines(shift) => @shift_lines(shift)
    :shift_region(shift) => @scroll(@top, shift)
    :set_region(top, end) => @set_region(top, end)
    :save_or_set_sides(left, end) => @save_or_set_sides(left, end)
    :save_cursor => @save_cursor()
    :restore_cursor => @restore_cursor()
    :restore_place => {
      @cursor.may_have_pen_of(@last_saved)
      @suspect(:moved)
    }
    :may_save_cursor => @may_save_cursor()
    :may_restore_cursor => {
      @cursor.may_have_pen_of(@saved.cursor)
      @suspect(:moved)
    }
    :switch_screen(to_alternate, keeps_cursor) => @switch_screen(to_alternate, keeps_cursor)
    :set_mode(mode, is_on) => @set_mode(mode, is_on)
    :load_charset(slot, name) => @cursor.charsets[slot] = name
    :use_charset(slot) => @cursor.charset_slot = slot
    :restyle(parameters) => {
      @cursor.pen.apply(parameters)
      if parameters[0] == [0] { @cursor.is_pen_sure = true }
    }
    :set_link(link) => @link = link
    :reset => @reset()
    :soft_reset => @soft_reset()
    :may_move => @suspect(:moved)
    :should_not_move => @suspect(:unconfirmed)
  }
}
