import random
import ./reference {
  are_hues_within, chroma, dark_theme, hex, random_shade, random_theme, solarized_theme,
  ubuntu_theme,
}

const warning = Style { foreground: :basic(1) }

test "a red warning gets a red background" {
  expect marked(dark_theme(), warning, 4.50)
    == Style { ..warning, background: :direct(hex(0x3e0000)) }

  var light = dark_theme()
  light.shades[:background] = color.white
  expect marked(light, warning, 4.50).background == :direct(hex(0xf8d9d9))
}

test "with 256 colors, a tint is only used if the text stays readable on it" {
  expect marked(dark_theme(:indexed), Style { foreground: :basic(11) }, 4.50).background
    == :indexed(58)
  expect marked(dark_theme(:indexed), warning, 4.50)
    == Style { ..warning, underline: :single, underline_color: :basic(1) }
}

test "with 16 colors, a warning is underlined" {
  expect marked(dark_theme(:basic), warning, 4.50) == Style { ..warning, underline: :single }
}

test "a warning inside a selection is underlined, and stays selected" {
  selected = Style { ..warning, background: :basic(7) }
  expect marked(dark_theme(), selected, 4.50)
    == Style { ..selected, underline: :single, underline_color: :basic(1) }
}

test "white and gray text isn't a warning" {
  plain = Style {
    foreground: each(:usual, :basic(7), :basic(8), :indexed(244), :direct(hex(0xebdbb2))),
  }

  expect marked(dark_theme(), plain, 4.50) == plain
}

test "dim and gray text is faint" {
  expect is_faint(dark_theme(), each(Style { is_dim: true }, Style { foreground: :basic(8) }))
  expect not is_faint(dark_theme(), each(Style {}, warning, Style { foreground: :basic(7) }))
}

test "a tint has the hue of the color that it stands for" {
  var terminal = dark_theme(each(:indexed, :direct))
  terminal.shades[:background] = hex(each(0x000000, 0x1e1e1e, 0xffffff))

  // The three low bits of a basic color say whether it has red, green and blue.
  index = u8(each(1..=6) + each(0, 8))
  tint = marked(terminal, Style { foreground: :basic(index) }, 4.50).background
  if tint is not :usual and terminal.shade(tint, :background) is some(shade) {
    channels = [shade.red, shade.green, shade.blue]
    for bit, level in channels {
      if ((index >> bit) & 1) == 1 {
        expect level > (channels.min() else 0)
      } else {
        expect level < (channels.max() else 0)
      }
    }
  }
}

// Returns the tint that colored text is put on, or none if it's underlined in its own color.
fn checked_tint(terminal: Theme, ink: Color, contrast: Contrast = 4.50) -> Rgb? {
  own = Style { foreground: ink }
  shown = marked(terminal, own, contrast)
  if shown.background is :usual {
    expect shown == Style { ..own, underline: :single, underline_color: ink }
    return none
  }

  tint = terminal.shade(shown.background, :background)
  expect tint is some(shade)
    and terminal.shade(ink, :foreground) is some(meant)
    and are_hues_within(shade, meant, 30.0)
    and chroma(shade) >= 0.025
  tint
}

fn red_green_and_yellow_tints(terminal: Theme) -> List<Rgb> {
  inks: List<Color> = [:basic(1), :basic(2), :basic(3)]
  inks.filter_map(ink => checked_tint(terminal, ink))
}

test "red, green and yellow keep their own hues on a colored background" {
  tints =
    red_green_and_yellow_tints(each(ubuntu_theme(:indexed), ubuntu_theme(), solarized_theme()))
  expect Set.of(tints).size == tints.size
}

test "a colored background doesn't cost text its tint" {
  expect red_green_and_yellow_tints(each(ubuntu_theme(), solarized_theme())).size == 3
  expect checked_tint(ubuntu_theme(:indexed), :basic(10)) == hex(0x005f00)
}

expect red_green_and_yellow_tints(dark_theme()) == [hex(0x3e0000), hex(0x003e00), hex(0x3e3e00)]

test "on any theme, colored text is on a tint of its hue, or is underlined" (
  seed: u32,
  contrast: Contrast,
) {
  var rng = random.new(seed)
  terminal = random_theme(edit rng, each(:indexed, :direct))
  inks: List<Color> = [
    :basic(u8(rng.between(1, 6))),
    :indexed(u8(rng.below(256))),
    :direct(random_shade(edit rng)),
  ]

  for ink in inks {
    if signal(terminal, Style { foreground: ink }) is not none {
      _ = checked_tint(terminal, ink, contrast)
    }
  }
}

test "a color that the theme makes gray, or that the terminal doesn't report, is underlined" {
  var terminal = dark_theme(each(:indexed, :direct))
  terminal.shades[:background] = hex(each(0x000000, 0x300a24))
  terminal.shades[:numbered(1)] = hex(0xc0c0c0)
  _ = terminal.shades.swap_remove(:numbered(11))
  expect checked_tint(terminal, :basic(each(1, 11))) is none
}
