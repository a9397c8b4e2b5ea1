// Asking a terminal where its cursor is, which rows scroll, and what its colors look like.
import ./color { Rgb }
import ./theme { Slot }
import ./tokens { Token }

// The first or the last of the rows that scroll. Asking for `inherited_bottom` also turns off
// origin mode, in case that was left on, but only after the terminal has answered.
pub type Margin = top | bottom | inherited_bottom

// Few terminals report a margin, so the cursor is run up against it, and then put back in its
// place.
pub type Question = status | cursor | margin(which: Margin, row: u16, column: u16) | color(Slot)
pub type Reply = status | cursor(row: Int, column: Int) | color(Slot, Rgb)

pub const all_slots: List<Slot> =
  List.filled_by(256, index => Slot.numbered(u8(index))) + [Slot.foreground, :background]

const far_up = "\u{1b}[9999A"
const far_down = "\u{1b}[9999B"

pub fn Question.sequence(self) -> Text {
  match self {
    :status => "\u{1b}[5n"
    :cursor => "\u{1b}[6n"
    :margin(which, row, column) => {
      moves = if which is :top { far_down + far_up } else { far_up + far_down }
      mode = if which is :inherited_bottom { "\u{1b}[?6l" } else { "" }
      "{moves}\u{1b}[6n{mode}\u{1b}[{Int(row) + 1};{Int(column) + 1}H"
    }
    :color(:foreground) => "\u{1b}]10;?\u{1b}\\"
    :color(:background) => "\u{1b}]11;?\u{1b}\\"
    :color(:numbered(index)) => "\u{1b}]4;{index};?\u{1b}\\"
  }
}

// The question as the terminal sees it.
pub fn Question.as_heard(self) -> Question {
  if self is :margin(..) { :cursor } else { self }
}

pub fn Reply.question(self) -> Question {
  match self {
    :status => :status
    :cursor(..) => :cursor
    :color(slot, _) => :color(slot)
  }
}

fn numbered_slot(digits: [u8]) -> Slot? { :numbered(try u8.of(try digits.to_int())) }

// The fields of a sequence such as ESC ] 4;1;red, if it's one that's about colors.
fn color_fields(token: Token) -> List<Text> {
  :string(']', body) = token else return []
  if body.cut(';').0.to_int() is not some(4 | 10 | 11 | 104 | 110 | 111) { return [] }
  body.split(';').map(field => field.utf8_lossy())
}

// Pairs each slot that a sequence names with its value, which is "?" in a question.
fn color_values(token: Token) -> List<(Slot, Text)> {
  fields = color_fields(token)
  match fields {
    ["10", foreground, background, ..] => [(:foreground, foreground), (:background, background)]
    ["10", foreground] => [(:foreground, foreground)]
    ["11", background, ..] => [(:background, background)]
    ["4", ..] => fields[1..].chunks(2).filter_map(pair => {
      [index, value] = pair else return none
      (try numbered_slot(index), value)
    })
    else => []
  }
}

// Reads one to four hex digits as a fraction of full strength.
fn parse_channel(digits: Str) -> u8? {
  if not (1 <= digits.size <= 4) { return none }
  level = Int(try u16.of(try digits.parse_digits(16)))
  full = (1 << (4 * digits.size)) - 1
  u8.of((level * 255 + full / 2) / full)
}

fn parse_color(value: Str) -> Rgb? {
  ("rgb" | "rgba", some(channels)) = value.cut(':') else return none
  [red, green, blue, ..] = channels.split('/').list() else return none
  Rgb(try parse_channel(red), try parse_channel(green), try parse_channel(blue))
}

// Reads something that the terminal sent.
pub fn reply_in(token: Token) -> Reply? {
  claim match result {
    some(:status) => token is :csi(csi) and csi.command == "n"
    some(:cursor(..)) => token is :csi(csi) and csi.command == "R"
    some(:color(..)) => token is :string(']', _)
    none => true
  }

  if token is :csi(csi) and csi.command == "n" and csi.number(0) == 0 { return :status }
  if token is :csi(csi) and csi.command == "R" and csi.parameters.size == 2 {
    return :cursor(csi.count(0) - 1, csi.count(1) - 1)
  }

  [(slot, value)] = color_values(token) else return none
  :color(slot, try parse_color(value))
}

// tmux 3.3 reports a numbered color without saying which.
pub fn is_unnumbered_reply(token: Token) -> Bool {
  token is :string(']', body) and body.starts_with("4;rgb:")
}

// Lists the questions in something that a program sent.
pub fn asked_by(token: Token) -> List<Question> {
  if token is :csi(csi) and csi.command == "n" and csi.number(0) == 5 { return [:status] }
  if token is :csi(csi) and csi.command == "n" and csi.number(0) == 6 { return [:cursor] }
  color_values(token).filter(((_, value)) => value == "?").map(((slot, _)) => Question.color(slot))
}

// Lists the colors that a program gives new values.
pub fn colors_set_by(token: Token) -> List<Slot> {
  color_values(token).filter(((_, value)) => value != "?").map(((slot, _)) => slot)
}

// Lists the colors that a program puts back as the user had them.
pub fn colors_reset_by(token: Token) -> List<Slot> {
  if token is :short("c") { return all_slots }

  fields = color_fields(token)
  match fields {
    ["104"] | ["104", ""] => all_slots
    ["104", ..] => fields[1..].filter_map(index => numbered_slot(index))
    ["110", ..] => [:foreground]
    ["111", ..] => [:background]
    else => []
  }
}
