// What the words in the claims about colors mean. None of this is built, and none of it calls the
// functions that it's used to judge, so a slip in one of those breaks a proof.
import colors
import unicode
import ./color { Rgb }
import ./profile { Letter }
import ./style { Color, Style }
import ./theme { Palette, Slot, Theme }

pub spec fn oklab(shade: Rgb) -> (F64, F64, F64) {
  colors.rgb(shade.red, shade.green, shade.blue).to_oklab()
}

pub spec fn chroma(shade: Rgb) -> F64 {
  (_, a, b) = oklab(shade)
  (a * a + b * b).sqrt()
}

pub spec fn has_no_hue(shade: Rgb) -> Bool { shade.red == shade.green and shade.red == shade.blue }

// Both colors have a hue, and the angle between the two is at most this.
pub spec fn are_hues_within(first: Rgb, second: Rgb, degrees: F64) -> Bool {
  (_, a, b) = oklab(first)
  (_, c, d) = oklab(second)
  angle = (a * d - b * c).atan2(a * c + b * d)
  not has_no_hue(first) and not has_no_hue(second) and angle.abs().to_degrees() <= degrees
}

// In whole thousandths of the way from black to white.
pub spec fn thousandths_apart(first: Rgb, second: Rgb) -> Int? {
  (x, y) = (oklab(first), oklab(second))
  squared = (x.0 - y.0).powi(2) + (x.1 - y.1).powi(2) + (x.2 - y.2).powi(2)
  (squared.sqrt() * 1000.0).round().to_int(0, 2000)
}

pub spec fn is_no_farther(first: Rgb, second: Rgb, from: Rgb) -> Bool {
  (thousandths_apart(first, from) else 2000) <= (thousandths_apart(second, from) else 2000)
}

// What a terminal shows for a color. Some show the first eight as the next eight, in bold text.
pub spec fn displayed(terminal: Theme, ink: Color, usual: Slot, is_brightened: Bool) -> Rgb? {
  match ink {
    :usual => terminal.shades.get(usual)
    :basic(n) => terminal.shades.get(:numbered(if is_brightened and n < 8 { n + 8 } else { n }))
    :indexed(n) => terminal.shades.get(:numbered(if is_brightened and n < 8 { n + 8 } else { n }))
    :direct(shade) => shade
  }
}

// The palette's color with this number, if it has one. True color isn't chosen by number.
pub spec fn numbered_ink(palette: Palette, number: u8) -> Color? {
  match palette {
    :basic => if number < 16 { :basic(number) } else { none }
    :indexed => :indexed(number)
    :direct => none
  }
}

// The color of a character's strokes, which is the background if it's reversed.
pub spec fn strokes(shown: Style) -> Color {
  if shown.is_reversed { shown.background } else { shown.foreground }
}

// The color that fills a cell, which is the foreground if it's reversed.
pub spec fn fill(terminal: Theme, shown: Style) -> Rgb? {
  if shown.is_reversed {
    displayed(terminal, shown.foreground, :foreground, false)
  } else {
    displayed(terminal, shown.background, :background, false)
  }
}

// The cell has a background of its own, as a selection's does.
pub spec fn is_filled(shown: Style) -> Bool { shown.is_reversed or shown.background != :usual }

spec fn number_of(ink: Color) -> u8? {
  match ink {
    :basic(number) => number
    :indexed(number) => number
    :usual | :direct(_) => none
  }
}

// The text is marked as hidden, or is in exactly its background's color, by number or as the
// terminal shows them. Bold text in the first eight colors may be brightened, and so be seen.
pub spec fn is_hidden(terminal: Theme, own: Style) -> Bool {
  if own.is_hidden { return true }
  if own.is_bold and number_of(own.foreground) is some(0..=7) { return false }
  number_of(own.foreground) is some(number) and number_of(own.background) == number
    or displayed(terminal, own.foreground, :foreground, false) is some(shade)
      and displayed(terminal, own.background, :background, false) == shade
}

// Red, green, yellow, blue, magenta or cyan, or a bright form of one.
spec fn is_named_hue(ink: Color) -> Bool {
  ink is :basic(1..=6 | 9..=14) or ink is :indexed(1..=6 | 9..=14)
}

// The program's text is in a color that could be a warning. Any from 16 up could, if it isn't
// known. An unknown black, white or gray below those is neither this nor `is_plain`.
pub spec fn is_colored(terminal: Theme, own: Style) -> Bool {
  is_named_hue(strokes(own))
    or strokes(own) is :indexed(16..=255)
      and displayed(terminal, strokes(own), :foreground, false) is none
    or strokes(own) != :usual
      and displayed(terminal, strokes(own), :foreground, false) is some(shade)
      and chroma(shade) >= 0.07
}

// The program's text is in the usual color, or in black, white or a gray.
pub spec fn is_plain(terminal: Theme, own: Style) -> Bool {
  strokes(own) == :usual
    or displayed(terminal, strokes(own), :foreground, false) is not none
      and not is_colored(terminal, own)
}

// The program plays this text down, by dimming it or with a middling gray. Text in a color that the
// terminal doesn't report may be.
pub spec fn may_be_faint(terminal: Theme, own: Style) -> Bool {
  if own.is_dim { return true }
  if strokes(own) == :usual or is_colored(terminal, own) { return false }
  shade = displayed(terminal, strokes(own), :foreground, false) else return true
  0.35 < oklab(shade).0 < 0.7
}

// The text is underlined, or has gained a background that can be told from the terminal's.
pub spec fn is_marked(terminal: Theme, own: Style, shown: Style) -> Bool {
  shown.underline != :off
    or not is_filled(own) and not shown.is_reversed and is_noticeable(terminal, shown.background)
}

pub spec fn is_noticeable(terminal: Theme, tint: Color) -> Bool {
  displayed(terminal, tint, :background, false) is some(shade)
    and terminal.shades.get(:background) is some(paper)
    and thousandths_apart(shade, paper) is some(apart)
    and apart >= 50
}

// As this terminal shows them, the tint has the hue of `ink`, and enough color for that to be seen.
pub spec fn shows_hue_of(terminal: Theme, tint: Color, ink: Color) -> Bool {
  displayed(terminal, tint, :background, false) is some(shade)
    and displayed(terminal, ink, :foreground, false) is some(meant)
    and are_hues_within(shade, meant, 30.0)
    and chroma(shade) >= 0.025
}

// The character has gained a background that's a pure gray, which no tint is.
pub spec fn is_backed(terminal: Theme, own: Style, shown: Style) -> Bool {
  not is_filled(own)
    and not shown.is_reversed
    and shown.background != :usual
    and fill(terminal, shown) is some(gray)
    and has_no_hue(gray)
}

// The character has been given its pick, or a color within 0.15 of it.
pub spec fn is_on_color(terminal: Theme, shown: Style, pick: Rgb) -> Bool {
  strokes(shown) != :usual
    and displayed(terminal, strokes(shown), :foreground, false) is some(shade)
    and (shade == pick or thousandths_apart(shade, pick) is some(apart) and apart <= 150)
}

// A letter is accented if its canonical decomposition is one letter, its base, followed by one or
// more combining marks.
pub spec fn base_of(char: Char) -> Char? {
  parts = unicode.nfd("{char}").char_list()
  is_accented = parts.size >= 2 and unicode.is_letter(parts[0]) and every mark in parts[1..] {
    unicode.category(mark) is :nonspacing_mark | :spacing_mark | :enclosing_mark
  }

  if is_accented { parts[0] } else { none }
}

// The color that was kept for this character, or for its lower case.
pub spec fn kept_for(letters: Map<Letter, Rgb>, char: Char) -> Rgb? {
  letters.get(try Letter.of("{unicode.lower_char(char)}"))
}

// This character, or its lower case, is one of these letters.
pub spec fn is_among(letters: Set<Letter>, char: Char) -> Bool {
  Letter.of("{unicode.lower_char(char)}") is some(letter) and letters.has(letter)
}

// Visible ASCII, a letter with a pick, or any other letter or digit that's one column wide.
pub spec fn is_writing(char: Char, pick: Rgb?) -> Bool {
  33 <= Int(char) <= 126
    or pick is not none
    or unicode.char_width(char) == 1 and (unicode.is_letter(char) or unicode.is_digit(char))
}
