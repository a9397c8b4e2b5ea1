// Helpers for the tests, which share no arithmetic with the program.
import ./color { Contrast, Rgb }
import ./grid { Grid }
import ./paint { Painter }
import ./profile { Letter }
import ./theme { Palette, Theme }

pub fn hex(code: u32) -> Rgb { Rgb(u8.wrap(code >> 16), u8.wrap(code >> 8), u8.wrap(code)) }

fn linear(channel: u8) -> F64 {
  level = F64(channel) / 255.0
  if level <= 0.04045 { level / 12.92 } else { ((level + 0.055) / 1.055).pow(2.4) }
}

fn luminance(shade: Rgb) -> F64 {
  0.2126 * linear(shade.red) + 0.7152 * linear(shade.green) + 0.0722 * linear(shade.blue)
}

// WCAG 2's formula. The program counts light in billionths, which can move a ratio by a millionth.
pub fn meets_wcag(a: Rgb, b: Rgb, contrast: Contrast) -> Bool {
  (x, y) = (luminance(a) + 0.05, luminance(b) + 0.05)
  ratio = if x > y { x / y } else { y / x }
  ratio >= F64(contrast.units) / 100.0 - 0.000001
}

// Lets a test write ESC as ␛.
pub fn ansi(text: Str) -> Text { text.replace("␛", "\u{1b}") }

// A terminal with xterm's colors, and light gray text on black.
pub fn dark_theme(palette: Palette = :direct) -> Theme {
  var dark = Theme(palette, has_xterm_colors: true)
  dark.shades[:foreground] = hex(0xe5e5e5)
  dark.shades[:background] = hex(0x000000)
  dark
}

// This volunteer's a is red, b is navy, q is green and 7 is yellow.
pub fn sample_painter(palette: Palette = :direct, contrast: Contrast = 4.50) -> Painter {
  var letters = Map<Letter, Rgb>()
  letters["a"] = hex(0xff0000)
  letters["b"] = hex(0x000080)
  letters["q"] = hex(0x00ff00)
  letters["7"] = hex(0xffff00)
  Painter { letters, terminal: dark_theme(palette), contrast }
}

// Shows each row, with a dot for an empty place.
pub fn sketch(known: Grid) -> Text {
  known.lines
    .map(line => {
      used = (line.cells.find_last_where(cell => cell is not none) else -1) + 1
      line.cells[..used]
        .map(cell => cell.map(found => "{found.char}{found.marks}") else ".")
        .join("")
    })
    .join("|")
}
