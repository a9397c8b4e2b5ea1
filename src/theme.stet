// What a terminal's colors really look like, and which of them is closest to a wanted one.
import cli
import ./color { Rgb, distance }
import ./style { Color }
import ./terms { numbered_ink }

// The colors that a terminal can draw with.
pub type Palette = basic | indexed | direct

pub Palette is cli.Cli { basic as "16", indexed as "256", direct as "truecolor" }

// A color that the terminal's user can change.
pub type Slot = foreground | background | numbered(u8)

// A slot that's missing from `shades` isn't known, and nothing is assumed about it.
pub data Theme { palette: Palette, shades: Map<Slot, Rgb> }

const xterm_basic_colors: [u32; 16] = [
  0x000000, 0xcd0000, 0x00cd00, 0xcdcd00, 0x0000ee, 0xcd00cd, 0x00cdcd, 0xe5e5e5,
  0x7f7f7f, 0xff0000, 0x00ff00, 0xffff00, 0x5c5cff, 0xff00ff, 0x00ffff, 0xffffff,
]

const cube_levels: [u8; 6] = [0, 95, 135, 175, 215, 255]

// The color that xterm gives this number.
pub fn standard_shade(index: u8) -> Rgb {
  if index < 16 {
    [_, red, green, blue] = xterm_basic_colors[index].be_bytes()
    Rgb(red, green, blue)
  } else if index < 232 {
    cell = index - 16
    Rgb(cube_levels[cell / 36], cube_levels[cell / 6 % 6], cube_levels[cell % 6])
  } else {
    gray = 8 + 10 * (index - 232)
    Rgb(gray, gray, gray)
  }
}

// Terminals agree on the colors from 16 up, but each has its own for those below.
pub fn Theme.new(palette: Palette, has_xterm_colors: Bool = false) -> Theme {
  var shades = Map<Slot, Rgb>()
  for index in (if has_xterm_colors { 0 } else { 16 })..256 {
    shades[:numbered(u8(index))] = standard_shade(u8(index))
  }

  Theme { palette, shades }
}

// Returns what a color looks like, if that's known. `usual` is the slot that `:usual` stands for.
pub fn Theme.shade(self, ink: Color, usual: Slot) -> Rgb? {
  match ink {
    :usual => @shades.get(usual)
    :basic(index) => @shades.get(:numbered(index))
    :indexed(index) => @shades.get(:numbered(index))
    :direct(shade) => shade
  }
}

// Lists the pure grays that can be put behind a letter. The first 16 colors are the user's, and are
// left out.
pub fn Theme.grays(self) -> List<(Color, Rgb)> {
  claim every (ink, shade) in result {
    ink is :indexed(16..=255) | :direct(_)
      and (ink is :direct(_)) == (@palette is :direct)
      and terms.displayed(self, ink, :background, false) == shade
      and terms.has_no_hue(shade)
  }

  claim if @palette is :direct {
    result.has((:direct(color.black), color.black))
      and result.has((:direct(color.white), color.white))
  }

  inks: List<Color> = match @palette {
    :basic => []
    :indexed => List.filled_by(240, index => Color.indexed(u8(16 + index)))
    :direct => List.filled_by(256, level => Color.direct(Rgb(u8(level), u8(level), u8(level))))
  }

  inks
    .filter_map(ink => @shade(ink, :background).map(shade => (ink, shade)))
    .filter(((_, shade)) => shade.is_pure_gray())
}

// Lists the known colors that this terminal could show for `wanted`, closest first.
pub fn Theme.closest(self, wanted: Rgb) -> List<(Color, Rgb)> {
  claim if @palette is :direct { result == [(Color.direct(wanted), wanted)] }
  claim every number: u8 {
    if numbered_ink(@palette, number) is some(ink)
        and @shades.get(:numbered(number)) is some(shade) {
      result.has((ink, shade))
    }
  }

  claim every (ink, shade) in result { terms.displayed(self, ink, :foreground, false) == shade }
  claim every later in 0..result.size {
    every earlier in 0..=later {
      terms.is_no_farther(result[earlier].1, result[later].1, wanted)
    }
  }

  inks: List<Color> = match @palette {
    :basic => List.filled_by(16, index => Color.basic(u8(index)))
    :indexed => List.filled_by(256, index => Color.indexed(u8(index)))
    :direct => [:direct(wanted)]
  }

  inks
    .filter_map(ink => @shade(ink, :foreground).map(shade => (ink, shade)))
    .sorted_by(((_, shade)) => distance(shade, wanted))
}
