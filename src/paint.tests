import ./reference { hex, meets_wcag, sample_painter }
import ./theme { Palette }

const painter = sample_painter()

test "a letter and its capital take the picked color, fitted to the palette" {
  expect painter.paint(each('a', 'A'), Style {}) == Style { foreground: :direct(hex(0xff0000)) }
  expect sample_painter(:basic).paint('7', Style {}) == Style { foreground: :basic(11) }
  expect painter.paint(each('z', '-', ' '), Style {}) == Style {}
}

test "navy is lightened on black, and left alone on white" {
  expect painter.paint('b', Style {}).foreground == :direct(hex(0x5e5eff))
  expect sample_painter(:indexed).paint('b', Style {}).foreground == :indexed(63)
  expect painter.paint('b', Style { background: :basic(15) }).foreground == :direct(hex(0x000080))
}

test "a warning's letters share a background, whether or not they're recolored" {
  warning = Style { foreground: :basic(1) }
  tinted = Style { ..warning, background: :direct(hex(0x3e0000)) }
  expect painter.paint('z', warning) == tinted
  expect painter.paint('7', warning) == Style { ..tinted, foreground: :direct(hex(0xffff00)) }
  expect painter.paint(each(' ', '█', '─'), warning) == warning
}

test "a selection in reverse video keeps its bar" {
  navy = Color.direct(hex(0x000080))
  expect painter.paint('b', Style { is_reversed: true })
    == Style { is_reversed: true, background: navy }
  expect painter.paint('b', Style { is_reversed: true, foreground: :basic(3) })
    == Style { foreground: navy, background: :basic(3) }
}

test "faint text stays fainter" {
  expect painter.paint('7', Style { is_dim: true }) == Style { foreground: :direct(hex(0xa6a600)) }
}

test "a letter is left alone if its contrast can't be met, or can't be known" {
  on_gray = Style { background: :basic(8) }
  expect sample_painter(contrast: 7.00).paint('a', on_gray) == on_gray
  expect Painter { ..painter, terminal: Theme(:direct) }.paint('a', on_gray) == on_gray
}

test "any pick can be shown at 4.5 on any background" (wanted: Rgb, paper: Rgb, palette: Palette) {
  var custom = sample_painter(palette)
  custom.letters["a"] = wanted
  shown = custom.paint('a', Style { background: :direct(paper) })
  expect shown.foreground is not :usual
  expect custom.terminal.shade(shown.foreground, :foreground) is some(ink)
    and meets_wcag(ink, paper, 4.50)
}
