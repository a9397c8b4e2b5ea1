import ./reference { dark_theme, hex }

const warning = Style { foreground: :basic(1) }

test "a red warning gets a red background" {
  expect marked(dark_theme(), warning, 4.50)
    == Style { ..warning, background: :direct(hex(0x3e0000)) }

  var light = dark_theme()
  light.shades[:background] = color.white
  expect marked(light, warning, 4.50).background == :direct(hex(0xf8d9d9))
}

test "with 256 colors, a tint is only used if the text stays readable on it" {
  expect marked(dark_theme(:indexed), Style { foreground: :basic(11) }, 4.50).background
    == :indexed(58)
  expect marked(dark_theme(:indexed), warning, 4.50)
    == Style { ..warning, underline: :single, underline_color: :basic(1) }
}

test "with 16 colors, a warning is underlined" {
  expect marked(dark_theme(:basic), warning, 4.50) == Style { ..warning, underline: :single }
}

test "a warning inside a selection is underlined, and stays selected" {
  selected = Style { ..warning, background: :basic(7) }
  expect marked(dark_theme(), selected, 4.50)
    == Style { ..selected, underline: :single, underline_color: :basic(1) }
}

test "white and gray text isn't a warning" {
  plain = Style {
    foreground: each(:usual, :basic(7), :basic(8), :indexed(244), :direct(hex(0xebdbb2))),
  }

  expect marked(dark_theme(), plain, 4.50) == plain
}

test "dim and gray text is faint" {
  expect is_faint(dark_theme(), each(Style { is_dim: true }, Style { foreground: :basic(8) }))
  expect not is_faint(dark_theme(), each(Style {}, warning, Style { foreground: :basic(7) }))
}
