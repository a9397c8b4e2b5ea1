import ./reference { hex }

test "the numbered colors are xterm's" {
  expect [1, 16, 110, 231, 232, 255].map(index => standard_shade(u8(index)))
    == [0xcd0000, 0x000000, 0x87afd7, 0xffffff, 0x080808, 0xeeeeee].map(code => hex(u32(code)))
}

test "a color is fitted to each palette" {
  orange = hex(0xfa8005)
  expect Theme(:direct).closest(orange) == [(:direct(orange), orange)]
  expect Theme(:indexed).closest(orange)[0] == (:indexed(208), hex(0xff8700))
  expect Theme(:basic, has_xterm_colors: true).closest(orange)[0] == (:basic(9), hex(0xff0000))
}

test "a basic color is only offered once it's known, and as what it really is" {
  var theme = Theme(:basic)
  expect theme.closest(hex(0xff0000)).is_empty()

  theme.shades[:numbered(1)] = hex(0x0000ff)
  theme.shades[:numbered(4)] = hex(0xee0000)
  expect theme.closest(hex(0xff0000)).map(((ink, _)) => ink) == [:basic(4), :basic(1)]
}
