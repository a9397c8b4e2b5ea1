// Turns a program's output into what the terminal is sent: the same bytes, with changes of style
// between the characters. It uses no ports, so its caller puts its questions to the terminal.
import ./actions { Action }
import ./grid { ascii_charset }
import ./output { Output }
import ./paint { Painter }
import ./questions { Question, Reply }
import ./screen { Length, Screen }
import ./style { Style }
import ./theme { Slot, Theme }
import ./tokens { Scanner, Token }
import ./widths

const batch_bytes = 1 << 16
const max_cached_styles = 20_000

// What to send next. `ours` are the questions to ask after `bytes`, and to have answered before
// going on. `theirs` are the program's own questions, which are among `bytes`.
pub data Batch { bytes: List<u8>, ours: List<Question>, theirs: List<Question> }

pub type Overlay {
  painter: Painter,
  model: Screen,
  styles: Map<(Char, Style), Style> = Map(),  // the painter's earlier answers
  scanner: Scanner = Scanner(),
  out: Output = Output(),
  held: Token? = none,  // the token that's waiting for a reply
  theirs: List<Question> = [],
  stale_colors: Set<Slot> = Set.of(questions.all_slots),
  has_asked: Bool = false,     // about the cursor, since the latest token
  is_hands_off: Bool = false,  // until the next push
}

pub fn Overlay.new(painter: Painter, columns: Length, rows: Length) -> Overlay {
  Overlay { painter, model: Screen(columns, rows) }
}

pub fn Overlay.terminal(self) -> read Theme { @painter.terminal }

// Takes more of the program's output, once `advance` has returned none.
pub fn Overlay.push(edit self, bytes: [u8]) {
  require @held is none

  @scanner.push(bytes)
  @is_hands_off = @scanner.is_mid_sequence()
}

pub fn Overlay.answer(edit self, reply: Reply) {
  match reply {
    :cursor(row, column) => @model.settle(row, column)
    :color(slot, shade) => {
      @painter.terminal.shades[slot] = shade
      @styles.clear()
    }
  }
}

fn Overlay.style_for(edit self, char: Char, charset: u8, own: Style) -> Style {
  // In another character set, a "q" is part of a box.
  if charset != ascii_charset { return own }

  if @styles.size >= max_cached_styles { @styles.clear() }
  @styles.get_or_insert_by((char, own), () => @painter.paint(char, own))
}

fn Overlay.print(edit self, char: Char, can_ask: Bool) {
  own = @model.cursor.pen
  is_placed = @model.can_place(char)

  // A character is only painted if it can be found again, unless this terminal never says where it
  // is.
  var shown = own
  can_paint = @model.cursor.is_pen_sure and (is_placed or not can_ask) and not @is_hands_off
  if can_paint and widths.of(char) is :columns(width) {
    shown = @style_for(char, @model.cursor.charset(), own)

    // A wrap can scroll in a new line, which would be filled with the pen's background.
    if is_placed and @model.will_wrap(width) and shown.background != own.background {
      @out.add(@scanner.last_bytes(), own)
      @out.add("\r", own)
    }
  }

  if widths.joins_previous(char) {
    @out.add_to_previous(@scanner.last_bytes())
  } else {
    @out.add(@scanner.last_bytes(), shown)
  }

  @model.print(char, shown)
}

// The program's sequences always meet its own pen, since they may erase with it or save it.
fn Overlay.perform(edit self, steps: [Action]) {
  @out.add(@scanner.last_bytes(), @model.cursor.pen)
  for action in steps { @model.apply(action) }
  @out.assume_pen(@model.cursor.pen)
}

fn Overlay.relay(edit self, token: Token, can_ask: Bool) {
  @has_asked = false
  if printed_by(token) is some(char) { return @print(char, can_ask) }

  @perform(actions.of(token))
  @theirs.append(questions.asked_by(token))

  // The terminal may be in the middle of a sequence, which anything of ours would break.
  if token is :garbled { @is_hands_off = true }
}

fn printed_by(token: Token) -> Char? {
  match token {
    :char(char) => char
    :not_utf8 => widths.invalid_byte
    else => none
  }
}

fn Overlay.needs_cursor_for(self, token: Token) -> Bool {
  if printed_by(token) is some(char) { return not @model.continues_cluster(char) }
  actions.of(token).any(action => not @model.can_skip_report(action))
}

// Lists what has to be asked before this token, or before waiting for one. The cursor always comes
// last, since every terminal reports that, and its report shows that no more replies are coming.
fn Overlay.questions_before(edit self, token: Token?) -> List<Question> {
  if @is_hands_off { return [] }

  needs_colors = not @stale_colors.is_empty() and token is none | some(:char(_))
  needs_cursor =
    @model.needs_report() and not @has_asked and token is some(next) and @needs_cursor_for(next)
  if not needs_colors and not needs_cursor { return [] }

  @has_asked = true
  replace(edit @stale_colors, Set()).map(slot => Question.color(slot)) + [Question.cursor]
}

// Returns none when all the output so far has been dealt with.
pub fn Overlay.advance(edit self, can_ask: Bool) -> Batch? {
  var ours = List<Question>()
  while @out.size() < batch_bytes {
    token = @held.take() else @scanner.next()
    if can_ask { ours = @questions_before(token) }
    if not ours.is_empty() {
      @held = token
      break
    }

    @relay(token else break, can_ask)
  }

  if @out.size() == 0 and ours.is_empty() { return none }
  Batch { bytes: @out.take_bytes(), ours, theirs: replace(edit @theirs, []) }
}

// Returns what leaves the terminal with the program's own pen, and any sequence that it didn't
// finish.
pub fn Overlay.finish(edit self) -> List<u8> {
  @out.add(@scanner.flush(), @model.cursor.pen)
  @out.take_bytes()
}
