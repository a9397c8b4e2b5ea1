// Printing characters.
part of screen

// No more than this is kept of a character and its accents.
const max_cluster_bytes = 48

fn Screen.overflows(self, width: Int) -> Bool {
  @cursor.wrap is :pending or @cursor.column + width > @columns
}

pub fn Screen.has_room_for(self, width: Int) -> Bool {
  @doubt is none and @cursor.wrap is :clear and not @overflows(width)
}

pub fn Screen.will_wrap(self, width: Int) -> Bool { @overflows(width) and @has(:autowrap) }

// This is all that can be said of a character that can't be placed.
pub fn Screen.may_wrap(self, width: Int) -> Bool { @has_narrow_sides or @reach + width > @columns }

// A character that can't be placed may change more of its line than the cursor passes over. If so,
// this is the first column that it could.
fn Screen.first_disturbed(self) -> Int? {
  wraps = @has(:autowrap) and @is_wrap_sure
  is_cramped = not wraps and @cursor.column + 2 >= @columns
  if @has(:insert) or is_cramped { max(@cursor.column - 2, 0) } else { none }
}

// The column of the character just before the cursor, if that's known.
pub fn Screen.previous_column(self) -> Int? {
  if @doubt is not none or @cursor.wrap is :unsure { return none }

  @column_before(if @cursor.wrap is :pending { @columns } else { @cursor.column })
}

fn Screen.column_before(self, after: Int) -> Int? {
  for width in 1..=2 {
    if @known.cell(@cursor.row, after - width)?.width == width { return after - width }
  }

  none
}

// Whether it's certain where this character would go.
pub fn Screen.can_place(self, char: Char) -> Bool {
  if @doubt is not none or @cursor.wrap is :unsure or @needed_margin() is not none { return false }
  match widths.of(char) {
    :columns(width) => not @overflows(width)
      or not @has(:insert) and width <= if @has(:autowrap) { @columns } else { 1 }
    :mark => @first_disturbed() is none
      and @previous_column() is some(column)
      and @known.cell(@cursor.row, column) is some(base)
      and base.marks.size < max_cluster_bytes
    :disputed | :disputed_join => false
  }
}

// Whether this belongs with the disputed characters before it, so that nothing may come between.
pub fn Screen.continues_cluster(self, char: Char) -> Bool {
  some(:printed(cluster)) = @doubt else return false
  if cluster.size >= max_cluster_bytes { return false }
  char == widths.invalid_byte
    or cluster.ends_with("\u{200d}") and Int(char) > 0x2000
    or unicode.grapheme_count("{cluster}{char}") == 1
}

pub fn Screen.loss_from_printing(self, char: Char) -> Loss {
  if @can_place(char) {
    // Some terminals blank the last column when a wide character doesn't fit there.
    skips_column =
      @cursor.wrap is :clear and widths.of(char) is :columns(width) and @will_wrap(width)
    return if skips_column { :columns(@cursor.column, @columns) } else { :nothing }
  }

  if @doubt is not none { return :nothing }
  if @has(:insert) { return :everything }
  if @first_disturbed() is some(first) { return :columns(first, @columns) }

  // Near the edge, a report doesn't show whether the last columns were covered.
  is_near_edge = @cursor.column + 3 >= @columns
  if widths.joins_previous(char) and @previous_column() is some(column) {
    return :columns(column, if is_near_edge { @columns } else { column + 1 })
  }

  if is_near_edge { :columns(@cursor.column, @columns) } else { :nothing }
}

// A report from the last column doesn't say whether a cluster has covered it. This is the column of
// the painted character there, if a cluster that began with `char` might reach it. A letter always
// counts, or its color would decide whether the rest of the screen is drawn again.
pub fn Screen.edge_at_risk(self, char: Char) -> Int? {
  if @doubt is not none or @cursor.column + max_cluster_bytes < @columns { return none }
  if @can_place(char) { return none }

  column = try @column_before(@columns)
  cell = try @known.cell(@cursor.row, column)
  if cell.shown == cell.own and not unicode.is_letter(cell.char) { none } else { column }
}

fn Screen.wrap_line(edit self) {
  if @cursor.wrap is not :pending { @known.erase(@cursor.row, @cursor.column, @columns) }
  @known.mark_rewrapping(@cursor.row)
  @index()
  @known.mark_rewrapping(@cursor.row)
  @cursor.column = 0
  @cursor.wrap = :clear
}

fn Screen.place(edit self, char: Char, width: Int, shown: Style) {
  claim if (old @known).is_restored() and shown == old @cursor.pen { @known.is_restored() }
  claim @cursor.pen == old @cursor.pen

  if @will_wrap(width) {
    @wrap_line()
    if not @is_wrap_sure { @suspect(:wrapped) }
  }

  if @has(:insert) {
    @known.shift_cells(@cursor.row, @cursor.column, width, @columns)
  }

  cell = Cell { char, width, charset: @cursor.charset(), link: @link, own: @cursor.pen, shown }
  @known.put(@cursor.row, @cursor.column, cell)
  if not @cursor.has_sure_look() {
    @known.erase(@cursor.row, @cursor.column, @cursor.column + width)
  }

  @cursor.column += width
  if @cursor.column == @columns {
    @cursor.column -= 1
    @cursor.wrap = :pending
  }
}

fn Screen.begin_cluster(edit self, char: Char) {
  var cluster = "{char}"
  if widths.joins_previous(char) and @previous_column() is some(column) {
    if @known.cell(@cursor.row, column) is some(base) { cluster = "{base.char}{char}" }
    @cursor.column = column
    @cursor.wrap = :clear
  }

  @doubt = :printed(cluster)
}

pub fn Screen.print(edit self, char: Char, shown: Style) {
  claim if (old @known).is_restored() and shown == old @cursor.pen { @known.is_restored() }
  claim @cursor.pen == old @cursor.pen

  @ending = none
  @reach += if widths.of(char) is :columns(width) { width } else { 2 }
  if @can_place(char) {
    if widths.of(char) is :columns(width) { return @place(char, width, shown) }
    if @previous_column() is some(column) { @known.add_mark(@cursor.row, column, char) }
  } else if @doubt is some(:printed(cluster)) and @continues_cluster(char) {
    @doubt = :printed("{cluster}{char}")
  } else if @doubt is none {
    if (@has(:insert) or not @has(:autowrap)) and @first_disturbed() is some(first) {
      @known.cover(@cursor.row, first, @columns)
    }

    if @has(:insert) or @needed_margin() is not none { @known = Grid.unknown(@rows) }
    @begin_cluster(char)
  } else {
    @lose_track()
  }
}

// Forgets what a cluster has covered, now that it's known to have left the cursor here.
fn Screen.settle_printed(edit self, cluster: Str, row: Int, column: Int) {
  // On a very narrow screen, it could have wrapped and come back past its start.
  if 2 * cluster.char_count() + 2 >= @columns { return @lose_track() }

  if row != @cursor.row or column < @cursor.column {
    @wrap_line()
  } else if column == @columns - 1 and not @is_wrap_sure {
    // Wrapping may have been off from the start, and the cluster squeezed in.
    @known.erase(row, min(@cursor.column, @columns - 2), @columns)
  }

  end = if column == @columns - 1 { @columns } else { column }
  @known.cover(@cursor.row, @cursor.column, end)
  if row != @cursor.row { @lose_track() }
}

// Before a resize, it's enough to know that a cluster can't have left its row.
fn Screen.settle_row(edit self) {
  some(:printed(cluster)) = @doubt else return
  end = @cursor.column + 2 * cluster.char_count()
  if end >= @columns { return }

  @known.cover(@cursor.row, @cursor.column, end)
  @doubt = none
}
