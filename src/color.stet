// Colors as the eye sees them: how alike two are, and how well one can be read on another.
import colors
import ./terms

pub data Rgb { red: u8, green: u8, blue: u8 }

pub const black = Rgb(0, 0, 0)
pub const white = Rgb(255, 255, 255)

pub fn Rgb.new(red: u8, green: u8, blue: u8) -> Rgb { Rgb { red, green, blue } }

pub Rgb is Shown, FromText {
  misfit = "must be a color, such as #ff8800 or white"

  fn text(self) -> Text { "#{@red.hex(2)}{@green.hex(2)}{@blue.hex(2)}" }

  fn read(text: Str) -> Rgb? {
    parsed = try colors.parse(text)
    if parsed.alpha() == 255 { Rgb(parsed.red(), parsed.green(), parsed.blue()) } else { none }
  }
}

// A contrast ratio, as WCAG 2 defines it. Black on white is 21.
pub type Contrast = Decimal(2) where 1.00 <= it <= 21.00

// Light is counted in whole billionths, so that claims about contrast can be proved.
const full_light = 1_000_000_000
type Light = Int where 0 <= it <= full_light

const channel_light: [Light; 256] = light_table()

fn light_table() -> [Light; 256] {
  var lights: [Light; 256] = [0; 256]
  for level in 0..256 {
    light = colors.srgb_to_linear(F64(level) / 255.0) * F64(full_light)
    lights[level] = light.round().to_int(0, full_light) else panic("light goes from 0 to 1")
  }

  lights
}

// WCAG's relative luminance plus its 0.05 for glare. Two of these make a contrast ratio.
pub fn Rgb.brightness(self) -> Int {
  claim 500 * full_light <= result <= 10_500 * full_light

  2126 * channel_light[@red]
    + 7152 * channel_light[@green]
    + 722 * channel_light[@blue]
    + 500 * full_light
}

// The lighter color is at least `contrast` times as bright as the darker one.
pub spec fn has_contrast(a: Rgb, b: Rgb, contrast: Contrast) -> Bool {
  100 * max(a.brightness(), b.brightness()) >= contrast.units * min(a.brightness(), b.brightness())
}

pub fn Rgb.is_legible_on(self, background: Rgb, contrast: Contrast) -> Bool {
  claim result == has_contrast(self, background, contrast)

  (front, back) = (@brightness(), background.brightness())
  100 * front >= contrast.units * back or 100 * back >= contrast.units * front
}

// Whether this color contrasts more with `dark` than with `light`.
pub fn Rgb.stands_out_more_on(self, dark: Rgb, light: Rgb) -> Bool {
  i128(@brightness()) * @brightness() > i128(dark.brightness()) * light.brightness()
}

// A color in Oklab, where equal distances look about equally different.
pub data Lab { lightness: F64, a: F64, b: F64 }

pub fn Rgb.lab(self) -> Lab {
  (lightness, a, b) = colors.rgb(@red, @green, @blue).to_oklab()
  Lab { lightness, a, b }
}

// How colorful it is. A gray has 0, and pure red about 0.26.
pub fn Lab.chroma(self) -> F64 { (@a * @a + @b * @b).sqrt() }

// Whether two colors are within about 25 degrees of each other on the color wheel.
pub fn Lab.has_hue_of(self, other: Lab) -> Bool {
  @a * other.a + @b * other.b > 0.9 * @chroma() * other.chroma()
}

pub fn Rgb.is_pure_gray(self) -> Bool { @red == @green and @green == @blue }

// Returns the pure gray that's as light as this color.
pub fn Rgb.grayed(self) -> Rgb {
  claim terms.has_no_hue(result)

  level = colors.oklab(@lab().lightness, 0.0, 0.0).green()
  Rgb(level, level, level)
}

// How many degrees apart two colors are on the color wheel. Black, white and pure grays aren't on
// it.
pub fn hue_gap(first: Rgb, second: Rgb) -> F64? {
  claim every degrees: F64 {
    (result is some(gap) and gap <= degrees) == terms.are_hues_within(first, second, degrees)
  }

  if first.is_pure_gray() or second.is_pure_gray() { return none }
  (x, y) = (first.lab(), second.lab())
  (x.a * y.b - x.b * y.a).atan2(x.a * y.a + x.b * y.b).abs().to_degrees()
}

// In thousandths of the distance from black to white.
pub type Distance = Int where 0 <= it <= 2000

pub fn distance(first: Rgb, second: Rgb) -> Distance {
  claim terms.thousandths_apart(first, second) == Int(result)

  (x, y) = (first.lab(), second.lab())
  squared = (x.lightness - y.lightness).powi(2) + (x.a - y.a).powi(2) + (x.b - y.b).powi(2)
  (squared.sqrt() * 1000.0).round().to_int(0, 2000) else panic("Oklab is less than 2 across")
}

pub type Percent = Int where 0 <= it <= 100

// Returns this color with a share of `other` mixed in.
pub fn Rgb.toward(self, other: Rgb, share: Percent) -> Rgb {
  claim if share == 0 { result == self }
  claim if share == 100 { result == other }

  Rgb(mix(@red, other.red, share), mix(@green, other.green, share), mix(@blue, other.blue, share))
}

fn mix(from: u8, to: u8, share: Percent) -> u8 {
  u8((Int(from) * (100 - share) + Int(to) * share + 50) / 100)
}

// Returns the lightest color that has this one's hue and saturation.
fn Rgb.at_full_strength(self) -> Rgb {
  peak = Int(max(@red, max(@green, @blue)))
  if peak == 0 { return white }
  Rgb(u8(Int(@red) * 255 / peak), u8(Int(@green) * 255 / peak), u8(Int(@blue) * 255 / peak))
}

// Returns the first legible color on the way from `start` to `end`.
fn first_legible(start: Rgb, end: Rgb, background: Rgb, contrast: Contrast) -> Rgb? {
  claim if result is some(found) { has_contrast(found, background, contrast) }
  claim (result is none) == not has_contrast(end, background, contrast)
  claim if terms.has_no_hue(start) and terms.has_no_hue(end) and result is some(found) {
    terms.has_no_hue(found)
  }

  if not end.is_legible_on(background, contrast) { return none }
  for share in 0..100 {
    shade = start.toward(end, share)
    if shade.is_legible_on(background, contrast) { return shade }
  }

  end
}

// Makes this color just light or dark enough to be read, and keeps its hue.
pub fn Rgb.made_legible(self, background: Rgb, contrast: Contrast) -> Rgb? {
  claim if result is some(shade) { has_contrast(shade, background, contrast) }
  claim if has_contrast(self, background, contrast) { result == self }
  claim if result is none {
    every shade: Rgb { not has_contrast(shade, background, contrast) }
  }

  claim if terms.has_no_hue(self) and result is some(shade) { terms.has_no_hue(shade) }

  if @is_legible_on(background, contrast) { return self }

  // White washes a color out, so it's only added once the color is at full strength.
  vivid = @at_full_strength()
  darker = first_legible(self, black, background, contrast)
  lighter = first_legible(self, vivid, background, contrast)
    else first_legible(vivid, white, background, contrast)
    else return darker
  if darker is some(shade) and distance(self, shade) < distance(self, lighter) {
    shade
  } else {
    lighter
  }
}
