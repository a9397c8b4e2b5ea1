// Helpers for the tests, which share no arithmetic with the program.
import random
import ./color { Contrast, Rgb }
import ./grid { Grid }
import ./paint { Painter }
import ./profile { Letter }
import ./theme { Palette, Theme }

pub fn hex(code: u32) -> Rgb { Rgb(u8.wrap(code >> 16), u8.wrap(code >> 8), u8.wrap(code)) }

fn linear(channel: u8) -> F64 {
  level = F64(channel) / 255.0
  if level <= 0.04045 { level / 12.92 } else { ((level + 0.055) / 1.055).pow(2.4) }
}

fn luminance(shade: Rgb) -> F64 {
  0.2126 * linear(shade.red) + 0.7152 * linear(shade.green) + 0.0722 * linear(shade.blue)
}

// WCAG 2's formula.
pub fn ratio(a: Rgb, b: Rgb) -> F64 {
  (x, y) = (luminance(a) + 0.05, luminance(b) + 0.05)
  if x > y { x / y } else { y / x }
}

// The program counts light in billionths, which can move a ratio by a millionth.
pub fn meets_wcag(a: Rgb, b: Rgb, contrast: Contrast) -> Bool {
  ratio(a, b) >= F64(contrast.units) / 100.0 - 0.000001
}

// Oklab's a and b, by its author's formula.
fn opponents(shade: Rgb) -> (F64, F64) {
  (red, green, blue) = (linear(shade.red), linear(shade.green), linear(shade.blue))
  long = (0.4122214708 * red + 0.5363325363 * green + 0.0514459929 * blue).cbrt()
  medium = (0.2119034982 * red + 0.6806995451 * green + 0.1073969566 * blue).cbrt()
  short = (0.0883024619 * red + 0.2817188376 * green + 0.6299787005 * blue).cbrt()
  a = 1.9779984951 * long - 2.4285922050 * medium + 0.4505937099 * short
  b = 0.0259040371 * long + 0.7827717662 * medium - 0.8086757660 * short
  (a, b)
}

pub fn chroma(shade: Rgb) -> F64 {
  (a, b) = opponents(shade)
  a.hypot(b)
}

// In degrees. Black, white and pure grays have none.
pub fn hue(shade: Rgb) -> F64? {
  if shade.red == shade.green and shade.green == shade.blue { return none }
  (a, b) = opponents(shade)
  b.atan2(a).to_degrees()
}

pub fn are_hues_within(first: Rgb, second: Rgb, degrees: F64) -> Bool {
  gap = ((hue(first) else return false) - (hue(second) else return false)).abs()
  gap <= degrees or 360.0 - gap <= degrees
}

// Lets a test write ESC as ␛.
pub fn ansi(text: Str) -> Text { text.replace("␛", "\u{1b}") }

// A terminal with xterm's colors, and light gray text on black.
pub fn dark_theme(palette: Palette = :direct) -> Theme {
  var dark = Theme(palette, has_xterm_colors: true)
  dark.shades[:foreground] = hex(0xe5e5e5)
  dark.shades[:background] = hex(0x000000)
  dark
}

pub fn light_theme(palette: Palette = :direct) -> Theme {
  var light = Theme(palette, has_xterm_colors: true)
  light.shades[:foreground] = hex(0x000000)
  light.shades[:background] = hex(0xffffff)
  light
}

pub fn custom_theme(palette: Palette, text: Rgb, paper: Rgb, basic: [Rgb]) -> Theme {
  var custom = Theme(palette)
  custom.shades[:foreground] = text
  custom.shades[:background] = paper
  for index, shade in basic { custom.shades[:numbered(u8(index))] = shade }
  custom
}

const ubuntu_colors: [u32; 16] = [
  0x2e3436, 0xcc0000, 0x4e9a06, 0xc4a000, 0x3465a4, 0x75507b, 0x06989a, 0xd3d7cf,
  0x555753, 0xef2929, 0x8ae234, 0xfce94f, 0x729fcf, 0xad7fa8, 0x34e2e2, 0xeeeeec,
]

pub fn ubuntu_theme(palette: Palette = :direct) -> Theme {
  custom_theme(palette, hex(0xffffff), hex(0x300a24), ubuntu_colors.map(hex))
}

const solarized_colors: [u32; 16] = [
  0x073642, 0xdc322f, 0x859900, 0xb58900, 0x268bd2, 0xd33682, 0x2aa198, 0xeee8d5,
  0x002b36, 0xcb4b16, 0x586e75, 0x657b83, 0x839496, 0x6c71c4, 0x93a1a1, 0xfdf6e3,
]

pub fn solarized_theme(palette: Palette = :direct) -> Theme {
  custom_theme(palette, hex(0x839496), hex(0x002b36), solarized_colors.map(hex))
}

pub fn random_shade(edit rng: random.Rng) -> Rgb { hex(u32(rng.below(1 << 24))) }

// Most real backgrounds are nearly black or nearly white, so most of these are too.
pub fn random_theme(edit rng: random.Rng, palette: Palette) -> Theme {
  extreme = hex(if rng.below(2) == 0 { 0x000000 } else { 0xffffff })
  paper = extreme.toward(random_shade(edit rng), if rng.below(4) == 0 { 100 } else { 20 })
  text = random_shade(edit rng)
  custom_theme(palette, text, paper, List.filled_by(16, _ => random_shade(edit rng)))
}

// This volunteer's a is red, b is navy, q is green and 7 is yellow.
pub fn sample_painter(palette: Palette = :direct, contrast: Contrast = 4.50) -> Painter {
  var letters = Map<Letter, Rgb>()
  letters["a"] = hex(0xff0000)
  letters["b"] = hex(0x000080)
  letters["q"] = hex(0x00ff00)
  letters["7"] = hex(0xffff00)
  Painter { letters, terminal: dark_theme(palette), contrast }
}

// This volunteer's a and r are red, b is blue, i is white, x is black and y is yellow.
pub fn backing_painter(terminal: Theme, contrast: Contrast = 4.50) -> Painter {
  var letters = Map<Letter, Rgb>()
  letters["a"] = hex(0xe02020)
  letters["b"] = hex(0x2040d0)
  letters["i"] = hex(0xffffff)
  letters["r"] = hex(0xc01818)
  letters["x"] = hex(0x000000)
  letters["y"] = hex(0xf0e040)
  Painter { letters, terminal, contrast, uses_backing: true }
}

// This volunteer's terminal is white, and their ö has a color of its own.
pub fn accents_painter(palette: Palette = :direct) -> Painter {
  var letters = Map<Letter, Rgb>()
  letters["a"] = hex(0xe02020)
  letters["c"] = hex(0x2040d0)
  letters["e"] = hex(0x207030)
  letters["i"] = hex(0xffffff)
  letters["o"] = hex(0x000000)
  letters["ö"] = hex(0x703090)
  letters["s"] = hex(0x8b5a2b)
  Painter { letters, terminal: light_theme(palette), contrast: 4.50, colors_accents: true }
}

// Shows each row, with a dot for an empty place.
pub fn sketch(known: Grid) -> Text {
  known.lines
    .map(line => {
      used = (line.cells.find_last_where(cell => cell is not none) else -1) + 1
      line.cells[..used]
        .map(cell => cell.map(found => "{found.char}{found.marks}") else ".")
        .join("")
    })
    .join("|")
}
