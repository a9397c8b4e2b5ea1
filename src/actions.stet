// What each control character and sequence does to a terminal's screen, as xterm defines it.
import ./tokens { Csi, Token }

pub type Extent = to_end | to_start | whole
pub type Mode = insert | newline | autowrap | reverse_wrap | origin | side_margins | reverse_video

// The body of the sequence that began a hyperlink.
pub type Link = Frozen<List<u8>>

// Rows and columns count from 0. A shift is toward the right or the bottom, unless it's negative.
pub type Action =
  | move_to(row: Int?, column: Int?)
  | move_down(Int)
  | move_right(Int)
  | backspace
  | tab
  | tab_back(Int)
  | change_tabs
  | line_feed
  | index
  | reverse_index
  | erase_screen(Extent)
  | erase_line(Extent)
  | erase_chars(Int)
  | shift_chars(Int)
  | shift_lines(Int)
  | shift_region(Int)
  | set_region(top: Int, end: Int?)
  | save_or_set_sides(left: Int, end: Int?)  // which of the two depends on a mode
  | save_cursor
  | restore_cursor
  | restore_place    // on some terminals, this restores the pen too
  | may_save_cursor  // tmux ignores this one and the next
  | may_restore_cursor
  | switch_screen(to_alternate: Bool, keeps_cursor: Bool)
  | set_mode(Mode, Bool)
  | load_charset(slot: Int, name: u8)
  | use_charset(slot: Int)
  | restyle(List<List<u16>>)
  | set_link(Link?)
  | reset
  | soft_reset
  | may_move         // moves the cursor on some terminals, but changes no text
  | should_not_move  // changes no text, unless the cursor turns out to have moved
  | unknown          // could do anything to the screen

// Terminals differ in where these leave a cursor that's waiting to wrap.
pub fn Action.may_end_wrap(self) -> Bool {
  match self {
    :move_to(_, none) | :move_down(_) | :move_right(_) | :backspace | :tab | :tab_back(_) => true
    :line_feed | :index | :reverse_index | :shift_lines(_) | :shift_region(_) => true
    :erase_screen(_) | :erase_line(_) | :erase_chars(_) | :shift_chars(_) => true
    else => false
  }
}

pub fn Action.saves_cursor(self) -> Bool {
  self is :save_cursor | :may_save_cursor | :save_or_set_sides(..) | :switch_screen(true, true)
}

pub fn Action.restores_cursor(self) -> Bool {
  self is :restore_cursor | :may_restore_cursor | :restore_place | :switch_screen(false, true)
}

fn of_control(byte: u8) -> List<Action> {
  match byte {
    0x08 => [:backspace]
    0x09 => [:tab]
    0x0a | 0x0b | 0x0c => [:line_feed]
    0x0d => [:move_to(none, 0)]
    0x0e => [:use_charset(1)]
    0x0f => [:use_charset(0)]
    0x1a => [:should_not_move]
    else => []
  }
}

fn of_short(name: Str) -> List<Action> {
  match name.bytes {
    ['7'] => [:save_cursor]
    ['8'] => [:restore_cursor]
    ['D'] => [:index]
    ['E'] => [:move_to(none, 0), :index]
    ['H'] => [:change_tabs]
    ['M'] => [:reverse_index]
    ['c'] => [:reset]
    ['#', '8'] => [:unknown, :soft_reset]
    ['n'] => [:use_charset(2)]
    ['o'] => [:use_charset(3)]
    ['=' | '>' | '\\' | 'Z'] | ['%', 'G'] => []
    [slot, charset] if slot is '('..='+' => [:load_charset(slot - '(', charset)]
    else => [:unknown]
  }
}

fn of_private_mode(number: u16, is_on: Bool) -> List<Action> {
  match number {
    3 => [:unknown]
    5 => [:set_mode(:reverse_video, is_on)]
    6 => [:set_mode(:origin, is_on), :move_to(0, 0)]
    7 => [:set_mode(:autowrap, is_on)]
    45 | 1045 => [:set_mode(:reverse_wrap, is_on)]
    69 => [:set_mode(:side_margins, is_on)]
    47 | 1047 | 1049 => [:switch_screen(is_on, number == 1049)]
    1048 => if is_on { [:may_save_cursor] } else { [:may_restore_cursor] }
    else => []
  }
}

fn of_mode(number: u16, is_on: Bool) -> List<Action> {
  match number {
    4 => [:set_mode(:insert, is_on)]
    20 => [:set_mode(:newline, is_on)]
    else => []
  }
}

// Queries, and settings of the keyboard, the cursor's shape and the window.
const invisible_commands: List<Text> =
  "c >c =c n ?n >n t >t q >q x $p ?$p >m ?m %m >u <u =u ?u ?s >s".words().map(word => "{word}")
    + [" q"]

fn of_csi(csi: Csi) -> List<Action> {
  count = csi.count()
  second: Int? = if csi.number(1) == 0 { none } else { Int(csi.number(1)) }
  match csi.command {
    "m" => [:restyle(csi.parameters)]
    "H" | "f" => [:move_to(count - 1, csi.count(1) - 1)]
    "A" => [:move_down(-count)]
    "B" => [:move_down(count)]
    "C" => [:move_right(count)]
    "D" => [:move_right(-count)]
    "E" => [:move_to(none, 0), :move_down(count)]
    "F" => [:move_to(none, 0), :move_down(-count)]
    "G" | "`" => [:move_to(none, count - 1)]
    "d" => [:move_to(count - 1, none)]
    "I" | "a" | "e" | "j" | "k" => [:may_move]
    "Z" => [:tab_back(count)]
    "b" => [:should_not_move]  // a repeat, which the overlay handles if it follows a character
    "g" => [:change_tabs]
    "J" if csi.number(0) == 3 => []
    "J" if csi.number(0) < 3 => [:erase_screen(Extent.all[csi.number(0)])]
    "K" if csi.number(0) < 3 => [:erase_line(Extent.all[csi.number(0)])]
    "X" => [:erase_chars(count)]
    "@" => [:shift_chars(count)]
    "P" => [:shift_chars(-count)]
    "L" => [:shift_lines(count)]
    "M" => [:shift_lines(-count)]
    "S" => [:shift_region(-count)]
    "T" if csi.parameters.size == 1 => [:shift_region(count)]
    "r" => [:set_region(count - 1, second)]
    "s" => [:save_or_set_sides(count - 1, second)]
    "u" => [:restore_place]
    "h" | "l" => csi.parameters.flat_map(group => of_mode(group[0], csi.command == "h"))
    "?h" | "?l" => csi.parameters.flat_map(group => of_private_mode(group[0], csi.command == "?h"))
    "!p" => [:unknown, :soft_reset]
    else => if invisible_commands.has(csi.command) { [] } else { [:unknown] }
  }
}

fn of_string(kind: u8, body: [u8]) -> List<Action> {
  (code, rest) = body.cut(';')
  if kind == ']' and code == "8" {
    address = rest?.cut(';').1 else []
    return [:set_link(if address.is_empty() { none } else { Frozen.of(copy body) })]
  }

  is_picture = match kind {
    ']' => code == "66" or body.starts_with("1337;File")
    'P' => body.first_where(byte => not byte.is_digit() and byte != ';') is some('q' | 'p')
    '_' => true
    else => false
  }

  // These set or ask for a title, a folder, a color or the clipboard.
  is_common = kind == ']' and code.to_int() is some(0..=19 | 52 | 104..=119)
  if is_picture { [:unknown] } else if is_common { [] } else { [:should_not_move] }
}

// Characters have no actions, since they're printed instead.
pub fn of(token: Token) -> List<Action> {
  match token {
    :char(_) | :not_utf8 => []
    :control(byte) => of_control(byte)
    :short(name) => of_short(name)
    :csi(csi) => if csi.has_controls { of_csi(csi) + [Action.unknown] } else { of_csi(csi) }
    :string(kind, body) => of_string(kind, body)
    :garbled => [:unknown]
  }
}
