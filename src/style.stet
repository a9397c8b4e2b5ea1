// How a terminal draws text, and the sequences (SGR) that change that.
import ./color { Rgb }

pub type BasicColor = u8 where it < 16

// `:basic(1)` and `:indexed(1)` are the same red, but some terminals only brighten the first in
// bold.
pub type Color = usual | basic(BasicColor) | indexed(u8) | direct(Rgb)

pub fn Color.index(self) -> u8? {
  match self {
    :basic(index) => index
    :indexed(index) => index
    :usual | :direct(_) => none
  }
}

// `double_alias` looks like `double`, but some terminals only know one of the two codes.
pub table Underline | code: Str {
  off               | "24"
  single            | "4"
  double            | "4:2"
  curly             | "4:3"
  dotted            | "4:4"
  dashed            | "4:5"
  double_alias      | "21"
}

// The attributes that the overlay never changes, and only has to remember. Each is set by a code
// from `first` to `last`, and cleared by `off`.
table Effect | first: u8 | last: u8 | off: u8 {
  italic     | 3         | 3        | 23
  blink      | 5         | 6        | 25
  strike     | 9         | 9        | 29
  font       | 11        | 19       | 10
  fraktur    | 20        | 20       | 23
  frame      | 51        | 52       | 54
  overline   | 53        | 53       | 55
  ideogram   | 60        | 64       | 65
  script     | 73        | 74       | 75
}

pub data Style {
  foreground: Color = :usual,
  background: Color = :usual,
  underline_color: Color = :usual,
  underline: Underline = :off,
  is_bold: Bool = false,
  is_dim: Bool = false,
  is_reversed: Bool = false,
  is_hidden: Bool = false,
  effects: [u8; 9] = [0; 9],  // for each Effect, the code that set it, or 0
}

// The color of the characters themselves.
pub fn Style.ink(self) -> Color {
  if @is_reversed { @background } else { @foreground }
}

pub fn Style.has_background(self) -> Bool { @is_reversed or @background is not :usual }

fn Style.apply_code(edit self, code: u8) {
  match code {
    0 => self = Style {}
    1 => @is_bold = true
    2 => @is_dim = true
    22 => {
      @is_bold = false
      @is_dim = false
    }
    4 => @underline = :single
    21 => @underline = :double_alias
    24 => @underline = :off
    7 | 27 => @is_reversed = code == 7
    8 | 28 => @is_hidden = code == 8
    30..=37 => @foreground = :basic(code - 30)
    90..=97 => @foreground = :basic(code - 90 + 8)
    39 => @foreground = :usual
    40..=47 => @background = :basic(code - 40)
    100..=107 => @background = :basic(code - 100 + 8)
    49 => @background = :usual
    59 => @underline_color = :usual
    else => for effect in Effect.all {
      if effect.first <= code <= effect.last { @effects[Int(effect)] = code }
      if code == effect.off { @effects[Int(effect)] = 0 }
    }
  }
}

fn extended_color(numbers: [u16]) -> Color? {
  match numbers {
    [5, index] => :indexed(try u8.of(index))
    [2, red, green, blue] | [2, _, red, green, blue, ..] =>
      :direct(Rgb(try u8.of(red), try u8.of(green), try u8.of(blue)))
    else => none
  }
}

// Like a terminal, this ignores what it doesn't understand.
fn Style.apply_group(edit self, group: [u16]) {
  match group {
    [38, ..] => @foreground = extended_color(group[1..]) else return
    [48, ..] => @background = extended_color(group[1..]) else return
    [58, ..] => @underline_color = extended_color(group[1..]) else return
    [4, kind] if kind <= 5 => @underline = Underline.all[kind]
    [code] => @apply_code(u8.of(code) else return)
    else => {}
  }
}

// Applies the parameters of ESC [ … m.
pub fn Style.apply(edit self, parameters: [List<u16>]) {
  var at = 0
  while at < parameters.size {
    // A color's numbers may be separated by semicolons in place of colons.
    count = match parameters[at..] {
      [[38 | 48 | 58], [5], ..] => 3
      [[38 | 48 | 58], [2], ..] => 5
      else => 1
    }

    @apply_group(parameters[at..].first_items(count).flat_map(group => group))
    at += count
  }
}

spec fn is_code_byte(byte: u8) -> Bool { byte is '0'..='9' | ':' | ';' }

// One sequence that changes the style, and so neither prints nor moves the cursor.
pub spec fn is_style_change(bytes: [u8]) -> Bool {
  bytes.size >= 3
    and (bytes[0], bytes[1], bytes[bytes.size - 1]) == (0x1b, '[', 'm')
    and every at in 2..bytes.size - 1 { is_code_byte(bytes[at]) }
}

// The start of such a sequence.
spec fn is_begun(codes: [u8]) -> Bool {
  codes.size >= 2
    and (codes[0], codes[1]) == (0x1b, '[')
    and every at in 2..codes.size { is_code_byte(codes[at]) }
}

// `base` is 30 for the foreground and 40 for the background.
fn add_color(edit codes: Text, base: u8, ink: Color) {
  claim if is_begun(old codes) { is_begun(codes) and codes.size > old codes.size }

  match ink {
    :usual => codes.add("{base + 9};")
    :basic(index) => codes.add("{if index < 8 { base + index } else { base + 60 + index - 8 }};")
    :indexed(index) => codes.add("{base + 8};5;{index};")
    :direct(shade) => codes.add("{base + 8};2;{shade.red};{shade.green};{shade.blue};")
  }
}

fn add_attributes(edit codes: Text, from: Style, to: Style) {
  claim if is_begun(old codes) { is_begun(codes) and codes.size >= old codes.size }
  claim codes.size > old codes.size
    or (from.is_bold, from.is_dim, from.underline, from.is_reversed, from.is_hidden)
      == (to.is_bold, to.is_dim, to.underline, to.is_reversed, to.is_hidden)

  if from.is_bold != to.is_bold or from.is_dim != to.is_dim {
    codes.add("22;")
    if to.is_bold { codes.add("1;") }
    if to.is_dim { codes.add("2;") }
  }

  if from.underline != to.underline { codes.add("{to.underline.code};") }
  if from.is_reversed != to.is_reversed {
    codes.add(if to.is_reversed { "7;" } else { "27;" })
  }

  if from.is_hidden != to.is_hidden {
    codes.add(if to.is_hidden { "8;" } else { "28;" })
  }
}

fn add_effects(edit codes: Text, from: Style, to: Style) {
  proved require is_begun(codes)

  claim is_begun(codes) and (codes.size > old codes.size or from.effects == to.effects)

  for at, code in from.effects {
    invariant is_begun(codes) and codes.size >= old codes.size
    invariant codes.size > old codes.size or every done in 0..at { from.effects[done] == 0 }

    if code != 0 { codes.add("{Effect.all[at].off};") }
  }

  spec cleared = codes.size
  for at, code in to.effects {
    invariant is_begun(codes) and codes.size >= cleared
    invariant codes.size > cleared or every done in 0..at { to.effects[done] == 0 }

    if code != 0 { codes.add("{code};") }
  }
}

// Returns a sequence that changes one style to another, and leaves alone what they share.
pub fn transition(from: Style, to: Style) -> Text {
  claim if from == to { result == "" } else { is_style_change(result) }

  if from == to { return "" }

  var codes = "\u{1b}["
  add_attributes(edit codes, from, to)
  if from.effects != to.effects { add_effects(edit codes, from, to) }
  if from.foreground != to.foreground { add_color(edit codes, 30, to.foreground) }
  if from.background != to.background { add_color(edit codes, 40, to.background) }
  if from.underline_color != to.underline_color {
    add_underline_color(edit codes, to.underline_color)
  }

  _ = codes.pop()
  codes.push('m')
  codes
}

// This uses colons, since a terminal without colored underlines would read each number as a code.
fn add_underline_color(edit codes: Text, ink: Color) {
  claim if is_begun(old codes) { is_begun(codes) and codes.size > old codes.size }

  match ink {
    :usual => codes.add("59;")
    :basic(index) => codes.add("58:5:{index};")
    :indexed(index) => codes.add("58:5:{index};")
    :direct(shade) => codes.add("58:2::{shade.red}:{shade.green}:{shade.blue};")
  }
}
