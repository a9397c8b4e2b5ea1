import random
import ./color { distance }
import ./reference {
  accents_painter, are_hues_within, backing_painter, chroma, dark_theme, hex, light_theme,
  meets_wcag, random_shade, random_theme, sample_painter, ubuntu_theme,
}
import ./theme { Palette }

const painter = sample_painter()

test "a letter and its capital take the picked color, fitted to the palette" {
  expect painter.paint(each('a', 'A'), Style {}) == Style { foreground: :direct(hex(0xff0000)) }
  expect sample_painter(:basic).paint('7', Style {}) == Style { foreground: :basic(11) }
  expect painter.paint(each('z', '-', ' '), Style {}) == Style {}
}

test "navy is lightened on black, and left alone on white" {
  expect painter.paint('b', Style {}).foreground == :direct(hex(0x5e5eff))
  expect sample_painter(:indexed).paint('b', Style {}).foreground == :indexed(63)
  expect painter.paint('b', Style { background: :basic(15) }).foreground == :direct(hex(0x000080))
}

test "a warning's letters share a background, whether or not they're recolored" {
  warning = Style { foreground: :basic(1) }
  tinted = Style { ..warning, background: :direct(hex(0x3e0000)) }
  expect painter.paint('z', warning) == tinted
  expect painter.paint('7', warning) == Style { ..tinted, foreground: :direct(hex(0xffff00)) }
  expect painter.paint(each(' ', '█', '─'), warning) == warning
}

test "a selection in reverse video keeps its bar" {
  navy = Color.direct(hex(0x000080))
  expect painter.paint('b', Style { is_reversed: true })
    == Style { is_reversed: true, background: navy }
  expect painter.paint('b', Style { is_reversed: true, foreground: :basic(3) })
    == Style { foreground: navy, background: :basic(3) }
}

test "text is hidden by its numbers or by how they're shown, whatever else its style has" {
  (foreground, background) = each(
    (Color.basic(9), Color.indexed(9)),
    (Color.indexed(196), Color.direct(hex(0xff0000))),
    (Color.indexed(16), Color.usual),
    (Color.usual, Color.basic(7)),
  )

  var custom = sample_painter()
  _ = custom.terminal.shades.swap_remove(:numbered(9))
  (is_bold, is_dim, is_reversed) = (each(true, false), each(true, false), each(true, false))
  own = Style { foreground, background, is_bold, is_dim, is_reversed }
  expect custom.paint('a', own) == own
}

test "faint text stays fainter" {
  expect painter.paint('7', Style { is_dim: true }) == Style { foreground: :direct(hex(0xa6a600)) }
}

test "a letter is left alone if its contrast can't be met, or can't be known" {
  on_gray = Style { background: :basic(8) }
  expect sample_painter(contrast: 7.00).paint('a', on_gray) == on_gray
  expect Painter { ..painter, terminal: Theme(:direct) }.paint('a', on_gray) == on_gray
}

test "any pick can be shown at 4.5 on any background" (wanted: Rgb, paper: Rgb, palette: Palette) {
  var custom = sample_painter(palette)
  custom.letters["a"] = wanted
  shown = custom.paint('a', Style { background: :direct(paper) })
  expect shown.foreground is not :usual
  expect custom.terminal.shade(shown.foreground, :foreground) is some(ink)
    and meets_wcag(ink, paper, 4.50)
}

// This volunteer's a is red, e is green, y is yellow and x is black.
fn aeyx_painter(terminal: Theme) -> Painter {
  var letters = Map<Letter, Rgb>()
  letters["a"] = hex(0xe02020)
  letters["e"] = hex(0x40b040)
  letters["y"] = hex(0xf0e040)
  letters["x"] = hex(0x000000)
  Painter { letters, terminal, contrast: 4.50 }
}

fn Painter.shades_of(self, text: Str, own: Style = Style {}) -> List<Rgb> {
  text.char_list().filter_map(char => @terminal.shade(@paint(char, own).foreground, :foreground))
}

test "a letter is gray if the palette has nothing legible in its hue" {
  expect aeyx_painter(light_theme(:basic)).shades_of("aeyx")
    == [hex(0xcd0000), hex(0x000000), hex(0x000000), hex(0x000000)]
}

test "a red or a black letter isn't shown in purple" {
  expect aeyx_painter(ubuntu_theme(:basic)).shades_of("aeyx")
    == [hex(0xd3d7cf), hex(0x4e9a06), hex(0xfce94f), hex(0xd3d7cf)]
}

test "a faint letter doesn't take on its background's hue" {
  dim_on_blue = Style { is_dim: true, background: :basic(4) }
  [e, x] = aeyx_painter(dark_theme()).shades_of("ex", dim_on_blue) else panic("both are known")
  expect are_hues_within(e, hex(0x40b040), 45.0) and meets_wcag(e, hex(0x0000ee), 4.50)
  expect chroma(x) < 0.04 and meets_wcag(x, hex(0x0000ee), 4.50)
}

test "a pick that's almost black is gray if fading it loses its hue" {
  var custom = sample_painter()
  custom.letters["a"] = hex(0x030201)
  expect custom.shades_of("a", Style { is_dim: true }).map(shade => chroma(shade) < 0.04) == [true]
}

test "a bold letter avoids a color whose bright form has another hue" {
  var custom = aeyx_painter(dark_theme(:basic))
  custom.terminal.shades[:numbered(10)] = hex(0xff80ff)
  expect custom.paint('e', Style {}).foreground == :basic(2)
  expect custom.paint('e', Style { is_bold: true }).foreground == :basic(3)
}

expect aeyx_painter(dark_theme()).shades_of("aeyx")
  == [hex(0xe42020), hex(0x40b040), hex(0xf0e040), hex(0x757575)]

// A plain model of the colors that a letter may have.
fn may_show(shade: Rgb, pick: Rgb, paper: Rgb, contrast: Contrast) -> Bool {
  (chroma(shade) < 0.04 or are_hues_within(shade, pick, 45.0))
    and meets_wcag(shade, paper, contrast)
}

// Draws a theme, a pick for "a", which may be a pure gray, and a contrast.
fn random_painter(edit rng: random.Rng, palette: Palette) -> Painter {
  var letters = Map<Letter, Rgb>()
  letters["a"] = if rng.below(4) == 0 {
    hex(u32(rng.below(256) * 0x010101))
  } else {
    random_shade(edit rng)
  }

  contrasts: List<Contrast> = [1.00, 3.00, 4.50, 7.00]
  Painter { letters, terminal: random_theme(edit rng, palette), contrast: contrasts[rng.below(4)] }
}

test "on any theme, a letter gets the closest color that's legible and true to its pick" (
  seed: u32,
) {
  var rng = random.new(seed)
  drawn = random_painter(edit rng, each(:basic, :indexed))
  own = Style { is_dim: each(false, true), is_bold: rng.below(2) == 0, background: :basic(0) }
  shades = List.filled_by(256, index => drawn.terminal.shades[:numbered(u8(index))])
  (pick, paper) = (drawn.letters["a"], shades[0])

  allowed = List
    .filled_by(if drawn.terminal.palette is :basic { 16 } else { 256 }, index => index)
    .filter(index => {
      bright = if own.is_bold and index < 8 { index + 8 } else { index }
      [index, bright].all(seen => may_show(shades[seen], pick, paper, drawn.contrast))
    })

  shown = drawn.paint('a', own)
  if allowed.is_empty() {
    expect shown == own
  } else {
    ideal = pick.toward(paper, if own.is_dim { 35 } else { 0 }).made_legible(paper, drawn.contrast)
      else panic("some color is legible")
    expect shown.foreground.index().map(index => Int(index))
      == allowed.min_by(index => distance(shades[index], ideal))
  }
}

test "with true color, a letter is true to its pick wherever any color is legible" (seed: u32) {
  var rng = random.new(seed)
  drawn = random_painter(edit rng, :direct)
  paper = random_shade(edit rng)
  own = Style { is_dim: each(false, true), background: :direct(paper) }

  shown = drawn.paint('a', own)
  if [color.black, color.white].any(ink => meets_wcag(ink, paper, drawn.contrast)) {
    expect shown.foreground is :direct(ink)
      and may_show(ink, drawn.letters["a"], paper, drawn.contrast)
  } else {
    expect shown == own
  }
}

fn Painter.without_backing(self) -> Painter { Painter { ..self, uses_backing: false } }

fn in_color(ink: u32) -> Style { Style { foreground: :direct(hex(ink)) } }

fn on_backing(ink: u32, backing: u32) -> Style {
  Style { ..in_color(ink), background: :direct(hex(backing)) }
}

const on_white = backing_painter(light_theme())

test "on white, only the letters that would be off color get a backing" {
  expect "Iy, axk".char_list().map(char => on_white.paint(char, Style {})) == [
    on_backing(0xffffff, 0x767676),
    on_backing(0xf0e040, 0x616161),
    Style {},
    Style {},
    in_color(0xe02020),
    in_color(0x000000),
    Style {},
  ]

  expect on_white.without_backing().shades_of("Iy") == [hex(0x757575), hex(0x7f7722)]
}

test "with 256 colors, a backing is one of the grays from 16 up" {
  custom = backing_painter(light_theme(:indexed))
  expect custom.shades_of("I") == [color.white]
  expect custom.paint('I', Style {}).background == :indexed(243)
  expect custom.paint('y', Style {})
    == Style { foreground: :indexed(220), background: :indexed(59) }
}

test "a backing goes by what the terminal's numbered colors really are" {
  var custom = backing_painter(light_theme(:indexed))
  custom.terminal.shades[:numbered(243)] = hex(0x900000)
  custom.terminal.shades[:numbered(8)] = hex(0x767676)
  expect custom.paint('i', Style {}).background == :indexed(242)
}

test "the darker of two grays wins a tie" {
  // These are colors 242 and 243, and the background is halfway between them.
  (darker, paper, lighter) = (hex(0x6c6c6c), hex(0x717171), hex(0x767676))
  expect distance(darker, paper) == distance(lighter, paper)
  expect backing_painter(light_theme(:indexed)).ink_and_backing(color.white, false, paper)?.1
    == :indexed(242)
}

test "if no gray will do, a letter is fitted to black or white, unless it's still off color" {
  expect "abrx".char_list().map(char => backing_painter(dark_theme(), 7.00).paint(char, Style {}))
    == [
      in_color(0xff5f5f),
      on_backing(0x2040d0, 0xf4f4f4),
      on_backing(0xb11616, 0xffffff),
      on_backing(0x000000, 0x959595),
    ]

  strictest = backing_painter(dark_theme(), 21.00)
  expect strictest.paint('x', Style {}) == on_backing(0x000000, 0xffffff)
  expect strictest.paint(each('a', 'b', 'r'), Style {}) == in_color(0xffffff)
}

test "in a warning, a backing replaces the tint and brings an underline" {
  warning = Style { foreground: :basic(1) }
  tint = Color.direct(hex(0xf8d9d9))
  expect on_white.paint('i', warning)
    == Style { ..on_backing(0xffffff, 0x767676), underline: :single, underline_color: :basic(1) }
  expect on_white.paint(each('a', 'x'), warning).background == tint
  expect on_white.paint('i', Style { ..warning, underline: :single })
    == Style { ..in_color(0x636363), background: tint, underline: :single }
}

test "text that's hidden, dim, gray, reversed, filled or an underlined warning gets no backing" {
  own = each(
    Style { is_hidden: true },
    Style { foreground: :basic(15) },
    Style { is_dim: true },
    Style { foreground: :basic(8) },
    Style { is_reversed: true },
    Style { background: :basic(7) },
    Style { foreground: :basic(1), underline: :curly },
  )

  char = each('i', 'x')
  expect on_white.paint(char, own) == on_white.without_backing().paint(char, own)
}

test "nothing is backed on an unknown background" {
  expect backing_painter(Theme(:direct)).paint('i', Style {}) == Style {}
}

test "a bold letter's backing suits its bright form too" {
  custom = backing_painter(dark_theme(:indexed))
  expect custom.paint('x', Style {}) == Style { foreground: :indexed(0), background: :indexed(243) }
  expect custom.paint('x', Style { is_bold: true })
    == Style { foreground: :indexed(16), background: :indexed(231), is_bold: true }
}

// A plain model of the ticket's rules for text that may have a backing. It returns the letter's
// color and the backing's shade.
fn modeled_backing(unbacked: Painter, own: Style) -> (Color, Rgb)? {
  pick = unbacked.letters["a"]
  seen = unbacked.terminal
  if unbacked.paint('a', own).foreground != own.foreground
      and distance(unbacked.shades_of("a", own)[0], pick) <= 150 {
    return none
  }

  plain = Style { is_bold: own.is_bold }
  var ink = Painter { ..unbacked, contrast: 1.00 }.paint('a', plain).foreground
  bright: Color = if own.is_bold and ink is :indexed(n) and n < 8 { :indexed(n + 8) } else { ink }
  forms = [ink, bright].filter_map(form => seen.shade(form, :foreground))

  var best: Rgb? = none
  for level in 0..256 {
    gray = hex(u32(level * 0x010101))
    is_offered = seen.palette is :direct
      or seen.shades.any((slot, shade) => slot is :numbered(16..=255) and shade == gray)
    if not is_offered or not forms.all(form => meets_wcag(form, gray, unbacked.contrast)) {
      continue
    }

    paper = seen.shades[:background]
    if best is some(darker) and distance(darker, paper) <= distance(gray, paper) { continue }
    best = gray
  }

  // Black and white contrast equally with a color whose ratio to each is the root of 21.
  backing = best
    else if reference.ratio(pick, color.black) > 21.0.sqrt() { color.black } else { color.white }
  if best is none {
    ink = unbacked.paint('a', Style { ..plain, background: :direct(backing) }).foreground
  }

  shade = try seen.shade(ink, :foreground)
  if ink is :usual or distance(shade, pick) > 150 { none } else { (ink, backing) }
}

test "on any theme, backings are those of a plain model, and all else stays as it was" (seed: u32) {
  var rng = random.new(seed)
  var unbacked = random_painter(edit rng, each(:indexed, :direct))
  if rng.below(3) == 0 { unbacked.contrast = each(12.00, 21.00) }
  own = Style { foreground: each(:usual, :basic(1)), is_bold: rng.below(2) == 0 }

  shown = Painter { ..unbacked, uses_backing: true }.paint('a', own)
  if modeled_backing(unbacked, own) is some((ink, backing)) {
    expect (shown.foreground, unbacked.terminal.shade(shown.background, :background))
      == (ink, some(backing))
    expect (shown.underline is :off) == (own.foreground is :usual)
  } else {
    expect shown == unbacked.paint('a', own)
  }
}

test "with a backing and true color, any pick is shown truly at 4.5 on any background" (
  pick: Rgb,
  paper: Rgb,
) {
  var custom = on_white
  custom.letters["a"] = pick
  custom.terminal.shades[:background] = paper
  _ = custom.terminal.shades.swap_remove(:foreground)

  shown = custom.paint('a', Style {})
  expect shown.foreground is :direct(ink)
    and distance(ink, pick) <= 150
    and custom.terminal.shade(shown.background, :background) is some(behind)
    and meets_wcag(ink, behind, 4.50)
}

const with_accents = accents_painter()

fn Painter.without_accents(self) -> Painter { Painter { ..self, colors_accents: false } }

fn Painter.styles_of(self, text: Str, own: Style = Style {}) -> List<Style> {
  text.char_list().map(char => @paint(char, own))
}

test "an accented letter takes its base's color, unless it's kept itself" {
  expect with_accents.styles_of("öÖóÅšệ")
    == [0x703090, 0x703090, 0x000000, 0xe02020, 0x8b5a2b, 0x207030].map(code => in_color(u32(code)))
  expect with_accents.without_accents().styles_of("öÖóÅšệ")
    == List.filled(2, in_color(0x703090)) + List.filled(4, Style {})
}

test "a letter stays plain if it isn't accented, or if its base has no color" {
  expect with_accents.styles_of("øßæñ") == List.filled(4, Style {})
}

test "an accented letter that was picked and not kept stays in the program's color" {
  custom = Painter { ..with_accents, rejected: Set.of(["é"]) }
  own = each(Style {}, Style { foreground: :basic(1) })
  expect custom.styles_of("éÉ", own) == custom.without_accents().styles_of("éÉ", own)
  expect custom.paint('è', own) == custom.paint('e', own)
}

test "a letter with two accents doesn't count as one with only the first" {
  expect with_accents.paint('ȫ', Style {}) == in_color(0x000000)
}

test "an accented letter is fitted and backed as its base is" {
  expect with_accents.styles_of("ïà") == [in_color(0x757575), in_color(0xe02020)]
  expect Painter { ..with_accents, uses_backing: true }.styles_of("ïà")
    == [on_backing(0xffffff, 0x767676), in_color(0xe02020)]
  expect accents_painter(:indexed).paint('à', Style {}) == Style { foreground: :indexed(160) }
}

test "an accented letter is tinted, reversed and hidden as its base is" {
  warning = Style { foreground: :basic(1) }
  expect with_accents.styles_of("àéñ", warning)
    == [in_color(0xc31c1c), in_color(0x207030), warning].map(shown => Style {
      ..shown,
      background: :direct(hex(0xf8d9d9)),
    })

  expect with_accents.paint('é', Style { is_reversed: true })
    == Style { is_reversed: true, background: :direct(hex(0x26873a)) }
  expect with_accents.paint('é', Style { is_hidden: true }) == Style { is_hidden: true }
}

// Each accented letter is followed by its base.
const accented_pairs = "éeÉEệeÇCçcñnİIǿøǣæйиがかガカ"

test "in any style, an accented letter is drawn as its base, and all else as it was" (
  seed: u32,
  palette: Palette,
  own: Style,
  uses_backing: Bool,
) {
  var rng = random.new(seed)
  kept: List<Letter> = ["c", "e", "i", "o", "ö", "ø", "и", "か", "7"]
  drawn = Painter {
    ..random_painter(edit rng, palette),
    letters: Map.of(kept, letter => (letter, random_shade(edit rng))),
    uses_backing,
    colors_accents: true,
  }

  before = drawn.without_accents()
  for base_style in [own, Style {}, Style { foreground: :basic(1) }] {
    for pair in accented_pairs.char_list().chunks(2) {
      expect drawn.paint(pair[0], base_style) == before.paint(pair[1], base_style)
    }

    others = "öÖeEøßæłĳ7⑦≠ か한\u{301}"
    expect drawn.styles_of(others, base_style) == before.styles_of(others, base_style)
  }
}
