import ./reference {
  are_hues_within, chroma, dark_theme, hex, light_theme, meets_wcag, sample_painter, ubuntu_theme,
}
import ./theme { Palette }

const painter = sample_painter()

test "a letter and its capital take the picked color, fitted to the palette" {
  expect painter.paint(each('a', 'A'), Style {}) == Style { foreground: :direct(hex(0xff0000)) }
  expect sample_painter(:basic).paint('7', Style {}) == Style { foreground: :basic(11) }
  expect painter.paint(each('z', '-', ' '), Style {}) == Style {}
}

test "navy is lightened on black, and left alone on white" {
  expect painter.paint('b', Style {}).foreground == :direct(hex(0x5e5eff))
  expect sample_painter(:indexed).paint('b', Style {}).foreground == :indexed(63)
  expect painter.paint('b', Style { background: :basic(15) }).foreground == :direct(hex(0x000080))
}

test "a warning's letters share a background, whether or not they're recolored" {
  warning = Style { foreground: :basic(1) }
  tinted = Style { ..warning, background: :direct(hex(0x3e0000)) }
  expect painter.paint('z', warning) == tinted
  expect painter.paint('7', warning) == Style { ..tinted, foreground: :direct(hex(0xffff00)) }
  expect painter.paint(each(' ', '█', '─'), warning) == warning
}

test "a selection in reverse video keeps its bar" {
  navy = Color.direct(hex(0x000080))
  expect painter.paint('b', Style { is_reversed: true })
    == Style { is_reversed: true, background: navy }
  expect painter.paint('b', Style { is_reversed: true, foreground: :basic(3) })
    == Style { foreground: navy, background: :basic(3) }
}

test "faint text stays fainter" {
  expect painter.paint('7', Style { is_dim: true }) == Style { foreground: :direct(hex(0xa6a600)) }
}

test "a letter is left alone if its contrast can't be met, or can't be known" {
  on_gray = Style { background: :basic(8) }
  expect sample_painter(contrast: 7.00).paint('a', on_gray) == on_gray
  expect Painter { ..painter, terminal: Theme(:direct) }.paint('a', on_gray) == on_gray
}

test "any pick can be shown at 4.5 on any background" (wanted: Rgb, paper: Rgb, palette: Palette) {
  var custom = sample_painter(palette)
  custom.letters["a"] = wanted
  shown = custom.paint('a', Style { background: :direct(paper) })
  expect shown.foreground is not :usual
  expect custom.terminal.shade(shown.foreground, :foreground) is some(ink)
    and meets_wcag(ink, paper, 4.50)
}

// This volunteer's a is red, e is green, y is yellow and x is black.
fn aeyx_painter(terminal: Theme) -> Painter {
  var letters = Map<Letter, Rgb>()
  letters["a"] = hex(0xe02020)
  letters["e"] = hex(0x40b040)
  letters["y"] = hex(0xf0e040)
  letters["x"] = hex(0x000000)
  Painter { letters, terminal, contrast: 4.50 }
}

fn Painter.shades_of(self, text: Str, own: Style = Style {}) -> List<Rgb> {
  text.char_list().filter_map(char => @terminal.shade(@paint(char, own).foreground, :foreground))
}

test "a letter is gray if the palette has nothing legible in its hue" {
  expect aeyx_painter(light_theme(:basic)).shades_of("aeyx")
    == [hex(0xcd0000), hex(0x000000), hex(0x000000), hex(0x000000)]
}

test "a red or a black letter isn't shown in purple" {
  expect aeyx_painter(ubuntu_theme(:basic)).shades_of("aeyx")
    == [hex(0xd3d7cf), hex(0x4e9a06), hex(0xfce94f), hex(0xd3d7cf)]
}

test "a faint letter doesn't take on its background's hue" {
  dim_on_blue = Style { is_dim: true, background: :basic(4) }
  [e, x] = aeyx_painter(dark_theme()).shades_of("ex", dim_on_blue) else panic("both are known")
  expect are_hues_within(e, hex(0x40b040), 45.0) and meets_wcag(e, hex(0x0000ee), 4.50)
  expect chroma(x) < 0.04 and meets_wcag(x, hex(0x0000ee), 4.50)
}

expect aeyx_painter(dark_theme()).shades_of("aeyx")
  == [hex(0xe42020), hex(0x40b040), hex(0xf0e040), hex(0x757575)]
