// Turns a program's output into what the terminal is sent: the same bytes, with changes of style
// between the characters. It uses no ports, so its caller puts its questions to the terminal.
import unicode
import ./actions { Action }
import ./color { Rgb }
import ./grid { ascii_charset }
import ./output { Output }
import ./paint { Painter }
import ./questions { Margin, Question, Reply }
import ./redraw { Place }
import ./screen { Length, Screen }
import ./style { Style }
import ./theme { Slot, Theme }
import ./tokens { Scanner, Token }
import ./widths

const batch_bytes = 1 << 16
const max_cached_styles = 20_000

// What to send next. `ours` are the questions to ask after `bytes`, and to have answered before
// going on. `theirs` are the program's own questions, which are among `bytes`.
pub data Batch { bytes: List<u8>, ours: List<Question>, theirs: List<Question> }

// The cursor was moved from `home` to the column `aside`, to see if the terminal would put it back.
data Detour { home: Place, aside: Int }

pub type Overlay {
  painter: Painter,
  usual_colors: Theme,  // what to assume of a color that's reset, if the terminal won't say
  model: Screen,
  styles: Map<(Char, Style), Style> = Map(),  // the painter's earlier answers
  scanner: Scanner = Scanner(),
  out: Output = Output(),
  held: Token? = none,  // the token that's waiting for a reply
  theirs: List<Question> = [],
  stale_colors: Set<Slot> = Set.of(questions.all_slots),
  last_char: Char? = none,        // if it was the latest token
  detour: Detour? = none,         // until the next token
  asked_margin: Margin? = none,   // if that was the latest question
  inherited_bottom: Int? = none,  // if that was the latest answer, until the next token
  is_on: Bool = true,
  needs_repaint: Bool = false,
  has_asked: Bool = false,     // about the cursor, since the latest token
  has_switched: Bool = false,  // since the latest token
  is_hurried: Bool = false,    // until the output so far has passed
  is_hands_off: Bool = false,  // until the next push
}
  // No answer is remembered from before a change of theme.
  claim every (char, own), shown in @styles { shown == @painter.paint(char, own) }

  // While the overlay is off, all that it knows of the screen is in the program's own styles,
  // unless a redraw is owed.
  claim @is_on or @needs_repaint or @model.known.is_restored()

  claim every method except [switch] { @is_on == old @is_on }

  // The kept colors, the contrast and the choices of backings and accents never change.
  claim every method {
    @painter.letters == old @painter.letters
      and @painter.rejected == old @painter.rejected
      and @painter.contrast == old @painter.contrast
      and @painter.uses_backing == old @painter.uses_backing
      and @painter.colors_accents == old @painter.colors_accents
  }

pub fn Overlay.new(
  painter: Painter,
  columns: Length,
  rows: Length,
  is_in_pipeline: Bool = false,
) -> Overlay {
  Overlay { painter, usual_colors: painter.terminal, model: Screen(columns, rows, is_in_pipeline) }
}

pub fn Overlay.terminal(self) -> read Theme { @painter.terminal }

pub fn Overlay.is_in_last_column(self) -> Bool { @model.cursor.wrap is not :clear }

// All the program's output so far: what has been passed on, and then what's still to be.
spec fn Overlay.received(self) -> [u8] {
  @out.passed() + (if @held is none { [] } else { @scanner.last_bytes() }) + @scanner.unread()
}

// Takes more of the program's output, once `advance` has returned none.
pub fn Overlay.push(edit self, bytes: [u8]) {
  require @held is none

  claim @received() == (old self).received() + bytes

  @scanner.push(bytes)
  @is_hands_off = @scanner.is_mid_sequence()
}

pub fn Overlay.switch(edit self) {
  claim @is_on == not old @is_on and @received() == (old self).received()

  @is_on = not @is_on
  @has_switched = true
  @has_asked = false
  @needs_repaint = true
  @is_hands_off = @scanner.is_mid_sequence()

  // The user may have changed the terminal's theme.
  if @is_on { @stale_colors.extend(questions.all_slots) }
}

// Restores the screen, and passes on the rest of this output as it is, without any more questions.
// Whatever the model could still follow is painted afterward.
pub fn Overlay.hurry(edit self) {
  claim @received() == (old self).received()

  @prepare_for(:everything)
  @is_hurried = true
  @needs_repaint = true
}

fn Overlay.may_interrupt(self) -> Bool { not @is_hands_off and not @is_hurried }

pub fn Overlay.resize(edit self, columns: Length, rows: Length) {
  claim @received() == (old self).received()

  @model.resize(columns, rows)
  @inherited_bottom = none
  @has_asked = false
}

pub fn Overlay.answer(edit self, reply: Reply) {
  claim @received() == (old self).received()

  match reply {
    :status => {}
    :cursor(row, _) if @asked_margin is some(margin) => @settle_margin(margin, row)
    :cursor(row, column) => @model.settle(row, column)
    :color(slot, shade) => @set_color(slot, shade)
  }
}

// In origin mode, tmux reports rows from the top of the screen, and xterm from the top margin.
// There the cursor was put back too high, by as much as the bottom margin now seems to have moved.
fn Overlay.settle_margin(edit self, margin: Margin, row: Int) {
  claim @out.passed() == (old @out).passed()

  @model.settle_margin(margin, row)
  if @inherited_bottom is some(earlier) and margin is :bottom and earlier < row {
    @move_cursor((@model.cursor.row + row - earlier, @model.cursor.column))
  }

  @inherited_bottom = if margin is :inherited_bottom { row } else { none }
}

fn Overlay.set_color(edit self, slot: Slot, shade: Rgb?) {
  edit shades = @painter.terminal.shades
  if shades.get(slot) == shade { return }
  if shade is some(known) { shades[slot] = known } else { _ = shades.swap_remove(slot) }
  @styles.clear()
  @needs_repaint = true
}

// A terminal may ignore a program's change of color, so it's asked what the color has become.
fn Overlay.note_color_changes(edit self, token: Token) {
  for slot in questions.colors_set_by(token) {
    @set_color(slot, none)
    @stale_colors.add(slot)
  }

  for slot in questions.colors_reset_by(token) {
    @set_color(slot, copy @usual_colors.shades.get(slot))
    @stale_colors.add(slot)
  }
}

fn Overlay.style_for(edit self, char: Char, charset: u8, own: Style) -> Style {
  claim if @is_on and charset == 'B' and not @model.has(:reverse_video) {
    result == @painter.paint(char, own)
  } else {
    result == own
  }

  // In another character set, a "q" is part of a box.
  if charset != ascii_charset { return own }
  if not @is_on or @model.has(:reverse_video) { return own }

  if @styles.size >= max_cached_styles { @styles.clear() }
  @styles.get_or_insert_by((char, own), () => @painter.paint(char, own))
}

// Brings these characters up to date, or with `to_own` gives them back the program's styles.
fn Overlay.repaint(edit self, places: [Place], to_own: Bool) {
  // Whatever changes in the model is drawn again.
  claim every row: Int {
    every column: Int {
      @model.known.at(row, column) == (old @model).known.at(row, column)
        or any redraw.cells(_, model, drawn) returned _ {
          drawn.has((row, column)) and model.known == @model.known
        }
    }
  }

  // No character is added, removed, changed or moved, and nor is the cursor.
  claim @model.known.has_text_of((old @model).known) and @model.cursor == (old @model).cursor

  claim if not @is_on and (old @model).known.is_restored() { @model.known.is_restored() }
  claim if (to_own or not @is_on) and redraw.is_possible(old @model) {
    every (row, column) in places { grid.has_own_style(@model.known.at(row, column)) }
  }

  claim @out.passed() == (old @out).passed()

  // Nothing is drawn over what the rest of a pipeline may have written.
  claim before redraw.cells(_, model, _) { not model.is_shared() }

  if not redraw.is_possible(@model) { return }

  var changed = List<Place>()
  for (row, column) in places {
    invariant every r: Int {
      every c: Int {
        @model.known.at(r, c) == (old @model).known.at(r, c) or changed.has((r, c))
      }
    }

    cell = copy (@model.known.cell(row, column) else continue)
    wanted = if to_own { cell.own } else { @style_for(cell.char, cell.charset, cell.own) }
    if wanted == cell.shown { continue }
    @model.restyle(row, column, wanted)
    changed.push((row, column))
  }

  redraw.cells(edit @out, @model, changed)
}

fn Overlay.repaint_all(edit self, to_own: Bool) {
  claim if (to_own or not @is_on) and redraw.is_possible(old @model) { @model.known.is_restored() }
  claim @out.passed() == (old @out).passed()

  spec before = @model.known
  places = @model.known.places()
  @repaint(places, to_own)
  prove if (to_own or not @is_on) and redraw.is_possible(old @model) {
    every row, line in @model.known.lines {
      every column, cell in line.cells {
        cell == @model.known.at(row, column)
          and (cell is none or before.at(row, column) is not none and places.has((row, column)))
          and grid.has_own_style(cell)
      }
    }
  }
}

// The model keeps a screen that's covered, but can't be sure of finding it again.
fn Overlay.risk_of(self, action: Action) -> screen.Loss {
  if action is :switch_screen(true, _) { :everything } else { @model.loss_from(action) }
}

// Characters that the model is about to forget are restored now, since that couldn't be done later.
fn Overlay.prepare_for(edit self, loss: screen.Loss) {
  claim @out.passed() == (old @out).passed()

  match loss {
    :nothing => {}
    :columns(start, end) => {
      places = List.filled_by(end - start, offset => (@model.cursor.row, start + offset))
      @repaint(places, to_own: true)
    }
    :everything => @repaint_all(to_own: true)
  }
}

fn Overlay.print(edit self, char: Char, can_ask: Bool) {
  // A character is sent in the program's own style, or in the painter's while the overlay is on.
  claim before Output.pass(out, _) {
    widths.of(char) is :mark
      or out.pen == old @model.cursor.pen
      or old @is_on and out.pen == (old @painter).paint(char, old @model.cursor.pen)
  }

  claim before redraw.wrap_with(_, _, _) { not (old @model).is_shared() }

  // The model notes the style that it was sent in.
  claim any Screen.print(_, _, noted) returned _ { widths.of(char) is :mark or noted == @out.pen }

  claim @out.passed() == (old @out).passed() + @scanner.last_bytes()

  @prepare_for(@model.loss_from_printing(char))
  if @model.edge_at_risk(char) is some(column) {
    @prepare_for(:columns(column, @model.columns))
    @needs_repaint = true
  }

  own = @model.cursor.pen
  is_placed = @model.can_place(char)

  // A character is only painted if it can be found again, unless this terminal never says where it
  // is.
  var shown = own
  can_paint = @model.cursor.has_sure_look() and (is_placed or not can_ask) and @may_interrupt()
  if can_paint and widths.of(char) is :columns(width) {
    shown = @style_for(char, @model.cursor.charset(), own)

    // A wrap can scroll in a new line, which would be filled with the pen's background.
    if is_placed and @model.will_wrap(width) and shown.background != own.background {
      if @model.is_wrap_sure and not @model.is_shared() {
        redraw.wrap_with(edit @out, @scanner.last_bytes(), own)
      } else {
        shown = own
        @needs_repaint = true
      }
    }

    // That redraw reaches other letters, so it mustn't depend on whether this one has a backing.
    is_first_wrap = not @model.is_wrap_sure and is_placed and @model.will_wrap(width)
    if is_first_wrap and unicode.is_letter(char) { @needs_repaint = true }

    if not is_placed and @model.may_wrap(width) and @painter.has_backed(own, shown) { shown = own }
  }

  // A change of style could part an accent from its letter.
  if widths.of(char) is not :mark { @out.use_pen(shown) }
  @out.pass(@scanner.last_bytes())
  @model.print(char, shown)
}

// The program's sequences always meet its own pen, since they may erase with it or save it.
fn Overlay.perform(edit self, steps: [Action]) {
  claim before Output.pass(out, _) { out.pen == old @model.cursor.pen }
  claim @out.pen == @model.cursor.pen
  claim @out.passed() == (old @out).passed() + @scanner.last_bytes()

  for action in steps { @prepare_for(@risk_of(action)) }
  @out.use_pen(@model.cursor.pen)
  @out.pass(@scanner.last_bytes())
  for action in steps { @model.apply(action) }
  @out.assume_pen(@model.cursor.pen)

  if steps.any(action => action is :switch_screen(false, _) | :set_mode(:reverse_video, _)) {
    @needs_repaint = true
  }
}

// The place of the character before the cursor, if the pen has been changed since it was printed.
fn Overlay.parted_from_pen(self) -> Place? {
  place = (@model.cursor.row, try @model.previous_column())
  if @model.known.cell(place.0, place.1)?.shown == @out.pen { none } else { place }
}

// Terminals only agree on repeats of ASCII that stay within the line.
fn Overlay.repeat(edit self, char: Char, count: Int) {
  claim @out.passed() == (old @out).passed() + @scanner.last_bytes()

  // After a pause in a pipeline, some terminals have to be reminded of the character.
  if @parted_from_pen() is some(place) and redraw.can_put_cursor_back(@model) {
    redraw.cells(edit @out, @model, [place])
  }

  if char is not ' '..='~' or not @model.has_room_for(count) {
    // Only a redraw that ends with the character may come first. Even a change of style would make
    // some terminals forget it.
    if not @model.has(:insert) { @prepare_for(:everything) }
    @out.pass(@scanner.last_bytes())
    return @model.apply(:unknown)
  }

  @out.pass(@scanner.last_bytes())

  // The pen is still the one that drew the character, which may have been before a switch.
  if not @is_on and @out.pen != @model.cursor.pen { @needs_repaint = true }
  for _ in 0..count { @model.print(char, @out.pen) }
}

fn Overlay.move_cursor(edit self, place: Place) {
  claim @out.passed() == (old @out).passed()

  redraw.move_cursor(edit @out, place)
  @model.apply(:move_to(place.0, place.1))
}

// Without this, the main screen would have to be forgotten after most pagers and editors.
fn Overlay.begin_detour(edit self) {
  claim @out.passed() == (old @out).passed()

  home = (@model.cursor.row, @model.cursor.column)
  aside = if home.1 == 0 { 1 } else { 0 }
  @move_cursor((home.0, aside))
  @detour = Detour { home, aside }
}

fn Overlay.end_detour(edit self) {
  claim @out.passed() == (old @out).passed()

  detour = @detour.take() else return
  if @model.doubt is not none or @model.cursor.column == detour.aside { @move_cursor(detour.home) }
}

fn Overlay.relay(edit self, token: Token, can_ask: Bool) {
  claim @out.passed() == (old @out).passed() + @scanner.last_bytes()

  @has_asked = false
  @has_switched = false
  @inherited_bottom = none
  previous = replace(
    edit @last_char,
    if token is :char(char) and widths.of(char) is :columns(_) { char } else { none },
  )
  if printed_by(token) is some(char) { return @print(char, can_ask) }
  if repeats_in(token) is some(count) and previous is some(char) { return @repeat(char, count) }

  steps = actions.of(token)
  leaves_alternate = steps is [:switch_screen(false, true)]
  if leaves_alternate and @model.is_at_main_cursor() and can_ask and @may_interrupt() {
    @begin_detour()
  }

  @perform(steps)
  @theirs.append(questions.asked_by(token))
  @note_color_changes(token)

  // The terminal may be in the middle of a sequence, which anything of ours would break.
  if token is :garbled { @is_hands_off = true }
}

// How many times this token asks for the last character to be printed again.
fn repeats_in(token: Token?) -> Int? {
  if token is some(:csi(csi)) and csi.command == "b" { csi.count() } else { none }
}

fn printed_by(token: Token) -> Char? {
  match token {
    :char(char) => char
    :not_utf8 => widths.invalid_byte
    else => none
  }
}

// A run of changes to the colors is dealt with once, at the next character or pause.
fn Overlay.is_time_to_repaint(self, token: Token?) -> Bool {
  @may_interrupt() and (@stale_colors.is_empty() or token is none | some(:char(_)))
}

fn Overlay.redraws_all_for(self, next: Token?) -> Bool {
  if @needs_repaint and redraw.is_possible(@model) { return true }
  next is some(token) and actions.of(token).any(action => @risk_of(action) is :everything)
}

fn Overlay.needs_cursor_for(self, next: Token?) -> Bool {
  if not @model.needs_report() { return false }
  if @detour is not none { return true }

  // A resize during a pause would lose the screen, if the cursor's row weren't known.
  token = next else return @needs_repaint or @model.doubt is some(:moved | :wrapped | :tabbed)
  if printed_by(token) is some(char) { return not @model.continues_cluster(char) }
  @needs_repaint and @is_time_to_repaint(next)
    or @model.needed_margin() is not none
    or actions.of(token).any(action => not @model.can_skip_report(action))
}

// Lists what has to be asked before this token, or before waiting for one. The cursor always comes
// last, since every terminal reports that, and its report shows that no more replies are coming.
fn Overlay.questions_before(edit self, token: Token?) -> List<Question> {
  // After a question, some terminals no longer know which character to repeat.
  is_repeat = @last_char is not none and repeats_in(token) is not none
  if not @may_interrupt() or is_repeat and @parted_from_pen() is none { return [] }

  // The output may have paused in the middle of a flag or an emoji. Only a new switch can't wait.
  if token is none and @model.doubt is some(:printed(_)) and not @has_switched { return [] }

  can_move = @model.doubt is none and @model.cursor.wrap is :clear
  @asked_margin = if can_move { @model.needed_margin() } else { none }
  if @asked_margin is some(margin) {
    return [:margin(margin, u16(@model.cursor.row), u16(@model.cursor.column))]
  }

  // Something else may have written to the terminal or cleared it, which would have moved its
  // cursor.
  if not @has_asked and (is_repeat or @redraws_all_for(token)) { @model.suspect(:unconfirmed) }

  needs_colors = not @stale_colors.is_empty() and @is_time_to_repaint(token)
  needs_cursor = not @has_asked and @needs_cursor_for(token)
  if not needs_colors and not needs_cursor { return [] }

  @has_asked = true
  replace(edit @stale_colors, Set()).map(slot => Question.color(slot)) + [Question.cursor]
}

// Returns none when all the output so far has been dealt with.
pub fn Overlay.advance(edit self, can_ask: Bool) -> Batch? {
  // The program's output goes on whole and in order. Only changes of style and redraws join it.
  claim @received() == (old self).received()
  claim @out.taken == old @out.taken + (if result is some(batch) { batch.bytes } else { [] })
  claim @out.size() == 0
  claim never uses Output.insert except [redraw.cells, redraw.wrap_with, redraw.move_cursor]
  claim never uses redraw.cells except [Overlay.repaint, Overlay.repeat]
  claim never uses redraw.wrap_with except [Overlay.print]

  // In the end, nothing is kept back but the start of a sequence or of a character.
  claim if result is none {
    @held is none and tokens.may_be_unfinished(@scanner.unread())
  }

  // By then a switch has taken effect, unless drawing might move the text.
  claim if result is none and not @is_on and not @is_hands_off and redraw.is_possible(@model) {
    @model.known.is_restored()
  }

  var ours = List<Question>()

  // Another process's text mustn't come between a carriage return and its line feed.
  while @out.size() < batch_bytes or @scanner.unread().starts_with("\n") {
    token = @held.take() else @scanner.next()
    if token is none { @is_hurried = false }
    if can_ask { ours = @questions_before(token) }
    if not ours.is_empty() {
      @held = token
      break
    }

    @end_detour()
    if @needs_repaint and @is_time_to_repaint(token) and redraw.is_possible(@model) {
      @repaint_all(to_own: false)
      @needs_repaint = false
    }

    @relay(token else break, can_ask)
  }

  // Another process's text would otherwise take the last letter's color.
  if @model.is_shared() { @out.use_pen(@model.cursor.pen) }
  if @out.size() == 0 and ours.is_empty() { return none }
  Batch { bytes: @out.take_bytes(), ours, theirs: replace(edit @theirs, []) }
}

// Returns what leaves the terminal with the program's own pen, and any sequence that it didn't
// finish.
pub fn Overlay.finish(edit self) -> List<u8> {
  claim @out.passed() == (old @out).passed() + (old @scanner).unread()
  claim @out.taken == old @out.taken + result and @out.size() == 0
  claim @out.pen == @model.cursor.pen

  @out.use_pen(@model.cursor.pen)
  @out.pass(@scanner.flush())
  @out.take_bytes()
}
