import ./reference { hex }
import ./widths

const red = hex(0xff0000)
const crimson = hex(0xe01030)
const brick = hex(0xc02020)
const orange = hex(0xff8000)

test "picks that agree are kept, as the one in the middle" {
  expect judge([red, brick, crimson]) == :kept(crimson)
  expect judge([red, red, red]) == :kept(red)
}

test "one stray pick makes a letter inconsistent" {
  expect judge([red, red, orange]) == :inconsistent
  expect judge([red, red, red, red, hex(0x0000ff)]) == :inconsistent
  expect judge([red, none, red]) == :inconsistent
}

test "picks that drift aren't kept, though each is near the next" {
  expect judge([hex(0x606060), hex(0x808080), hex(0xa0a0a0)]) == :inconsistent
}

test "a letter needs three colors" {
  expect judge([]) == :unfinished
  expect judge([red, red]) == :unfinished
  expect judge([none, none, none]) == :colorless
}

test "a profile keeps only its consistent letters" {
  var profile = Profile()
  for (a, b) in [(red, red), (brick, orange), (crimson, red)] {
    profile.apply(:add("a", a))
    profile.apply(:add("b", b))
  }

  expect profile.kept_colors().keys() == ["a"]
  expect json.decode<Profile>(json.encode(profile)) == profile

  profile.apply(:undo("a", crimson))
  profile.apply(:forget("b"))
  expect profile.picks_for("a") == [red, brick] and profile.picks_for("b") == []
  expect profile.kept_colors().is_empty()
}

test "a letter is only rejected after three picks, and until it's forgotten" {
  var profile = Profile()
  for pick in [red, orange, red] { profile.apply(:add("é", pick)) }
  for pick in [red, orange] { profile.apply(:add("à", pick)) }
  for _ in 0..3 {
    profile.apply(:add("ç", none))
    profile.apply(:add("ö", red))
  }

  expect profile.rejected_letters() == Set.of(["é", "ç"])
  profile.apply(:forget("é"))
  expect profile.rejected_letters() == Set.of(["ç"])
}

test "an undo leaves later picks, and does nothing once its own is gone" {
  var profile = Profile()
  for pick in [red, brick, red, orange] { profile.apply(:add("a", pick)) }
  profile.apply(:undo("a", red))
  profile.apply(:undo("a", crimson))
  expect profile.picks_for("a") == [red, brick, orange]
}

expect letter_of('Ж') == "ж" and letter_of('7') == "7" and letter_of('-') is none

test "an accented letter's base is what's left without its marks, in any script" {
  // The last two are the angstrom sign, and a Tamil letter whose mark takes room of its own.
  expect "éÇšệǿİйάが\u{212b}ஔ".char_list().filter_map(base_of) == "eCseøIиαかAஒ".char_list()
}

test "a stroke, a ligature, a syllable or a symbol isn't an accented letter" {
  // The last three are the kelvin sign, an accent, and a mark that's made of two.
  expect base_of(each("e7øßæłﬁǆ한≠\u{212a}\u{301}\u{344}".char_list())) is none
}

test "whatever has a base is a letter, and takes the same room as its base" {
  for code in 0..=0x10ffff {
    char = Char.of(u32(code)) else continue
    base = base_of(char) else continue
    expect unicode.is_letter(char) and widths.of(char) == widths.of(base)
  }
}
