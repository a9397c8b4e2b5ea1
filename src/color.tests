import ./reference { are_hues_within, chroma, hex, meets_wcag }

test "contrast matches WCAG's well-known cases" {
  expect black.is_legible_on(white, 21.00) and white.is_legible_on(black, 21.00)
  expect hex(0x767676).is_legible_on(white, 4.50)
  expect not hex(0x777777).is_legible_on(white, 4.50)
  expect hex(0x0000ff).is_legible_on(white, 8.59) and not hex(0x0000ff).is_legible_on(white, 8.60)
}

test "contrast matches WCAG's formula" (a: Rgb, b: Rgb, contrast: Contrast) {
  expect a.is_legible_on(b, contrast) == meets_wcag(a, b, contrast)
}

test "every background allows a contrast of 4.5" (wanted: Rgb, background: Rgb) {
  expect wanted.made_legible(background, 4.50) is some(shade)
    and meets_wcag(shade, background, 4.50)
}

test "a color that's adjusted keeps its hue, and goes no further than it has to" {
  expect hex(0x000080).made_legible(black, 4.50) == hex(0x5e5eff)
  expect hex(0x800000).made_legible(black, 4.50) == hex(0xeb0000)
  expect hex(0xffff00).made_legible(white, 4.50) == hex(0x7a7a00)
  expect hex(0xff0000).made_legible(hex(0x777777), 7.00) is none
}

// The library's coefficients have more digits than the formula's, which shows most near gray.
test "hue and chroma match Oklab's formula" (a: Rgb, b: Rgb) {
  expect (a.lab().chroma() - chroma(a)).abs() < 0.000001
  if hue_gap(a, b) is some(gap) {
    expect are_hues_within(a, b, gap + 0.01) and not are_hues_within(a, b, gap - 0.01)
  } else {
    expect not are_hues_within(a, b, 180.0)
  }
}

test "a gray is its own gray" {
  gray = hex(u32(each(0..256) * 0x010101))
  expect gray.grayed() == gray
}

test "a color reads back from its text" (shade: Rgb) { expect Rgb.read("{shade}") == shade }

expect Rgb.read("white") == white
expect Rgb.read("transparent") is none
expect distance(black, white) == 1000
expect hex(0xff0000).grayed() == hex(0x888888)
