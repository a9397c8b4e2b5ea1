// How much room a character takes, and whether terminals agree about that.
import unicode

pub type Width =
  | columns(Int)
  | mark  // sits on the character before it
  | disputed
  | disputed_join  // may also change the width of the character before it

// This stands for a byte that isn't UTF-8. Unicode never assigns it.
pub const invalid_byte: Char = '\u{ffff}'

// Where each run of characters that are newer than Unicode 11 starts, and then where it stops. A
// run may take in some that are disputed anyway.
const newer_runs: List<Int> = [
  0x61d, 0x61e, 0x870, 0x8a0, 0x8b5, 0x8b6, 0x8be, 0x8d3, 0xb55, 0xb56, 0xc3c, 0xc3d, 0xc5c, 0xc5e,
  0xc77, 0xc78, 0xcdc, 0xcde, 0xd04, 0xd05, 0xd81, 0xd82, 0xe86, 0xe87, 0xe89, 0xe8a, 0xe8c, 0xe8d,
  0xe8e, 0xe94, 0xe98, 0xe99, 0xea0, 0xea1, 0xea8, 0xeaa, 0xeac, 0xead, 0xeba, 0xebb, 0xece, 0xecf,
  0x170d, 0x170e, 0x171f, 0x1720, 0x180f, 0x1810, 0x1abf, 0x1aec, 0x1b4c, 0x1b50, 0x1b7d, 0x1b80,
  0x1c89, 0x1c8b, 0x1cfa, 0x1cfb, 0x1dfa, 0x1dfb, 0x20c0, 0x20c2, 0x2427, 0x242a, 0x2b96, 0x2b98,
  0x2bc9, 0x2bca, 0x2bff, 0x2c00, 0x2c2f, 0x2c30, 0x2c5f, 0x2c60, 0x2e4f, 0x2e5e, 0x2ffc, 0x3000,
  0x31bb, 0x31c0, 0x31e4, 0x31f0, 0x32ff, 0x3300, 0x4db6, 0x4dc0, 0x9ff0, 0xa000, 0xa7ba, 0xa7f7,
  0xa82c, 0xa82d, 0xab66, 0xab6c, 0xfbc2, 0xfbd3, 0xfd40, 0xfd50, 0xfd90, 0xfd92, 0xfdc8, 0xfdd0,
  0xfdfe, 0xfe00, 0x1019c, 0x1019d, 0x10570, 0x105f4, 0x10780, 0x107bb, 0x10940, 0x1095a, 0x10d40,
  0x10d90, 0x10e80, 0x10f00, 0x10f70, 0x10ff7, 0x11070, 0x11076, 0x110c2, 0x110c3, 0x11147, 0x11148,
  0x111cf, 0x111d0, 0x1123f, 0x11242, 0x11380, 0x113e3, 0x1145a, 0x1145b, 0x1145f, 0x11462, 0x116b8,
  0x116ba, 0x116d0, 0x116e4, 0x11740, 0x11747, 0x11900, 0x119e4, 0x11a84, 0x11a86, 0x11ab0, 0x11ac0,
  0x11b00, 0x11bfa, 0x11db0, 0x11dea, 0x11f00, 0x12000, 0x12f90, 0x12ff3, 0x1342f, 0x143fb, 0x16100,
  0x1613a, 0x16a70, 0x16aca, 0x16d40, 0x16d7a, 0x16ea0, 0x16ed4, 0x16f45, 0x16f50, 0x16fe2, 0x16ff7,
  0x187f2, 0x18800, 0x18af3, 0x1afff, 0x1b11f, 0x1b168, 0x1cc00, 0x1cfc4, 0x1d1e9, 0x1d1eb, 0x1d2c0,
  0x1d2d4, 0x1df00, 0x1df2b, 0x1e030, 0x1e7ff, 0x1e94b, 0x1e94c, 0x1ed01, 0x1ed3e, 0x1f10d, 0x1f110,
  0x1f16c, 0x1f170, 0x1f1ad, 0x1f1ae, 0x1f6d5, 0x1f6e0, 0x1f6fa, 0x1f6fd, 0x1f774, 0x1f780, 0x1f7d9,
  0x1f7f1, 0x1f8b0, 0x1f8d9, 0x1f90c, 0x1f910, 0x1f93f, 0x1f940, 0x1f971, 0x1f973, 0x1f977, 0x1f97a,
  0x1f97b, 0x1f97c, 0x1f9a3, 0x1f9b0, 0x1f9ba, 0x1f9c0, 0x1f9c3, 0x1f9d0, 0x1fa00, 0x1fa58, 0x1fb00,
  0x1fbfb, 0x2a6d7, 0x2a6e0, 0x2b735, 0x2b740, 0x2cea2, 0x2ceae, 0x2ebf0, 0x2ee5e, 0x30000, 0x3347a,
]

// A later version's new characters have to be added above.
expect unicode.version == "17.0.0"

// A terminal that doesn't know a character may give it any width.
fn is_newer(char: Char) -> Bool {
  newer_runs.partition_point(edge => edge <= Int(char)) % 2 == 1
}

pub fn of(char: Char) -> Width {
  match Int(char) {
    0..=0x7f => :columns(1)
    0x200c => :mark
    // The emoji joiner, the two presentation selectors, skin tones and parts of Hangul syllables.
    0x200d | 0xfe0e | 0xfe0f | 0x1f3fb..=0x1f3ff | 0x1160..=0x11ff | 0xd7b0..=0xd7ff =>
      :disputed_join
    // Flags, recent emoji, and symbols that Unicode or glibc has made wider.
    0x1f1e6..=0x1f1ff | 0x1fa70..=0x1faff | 0x3248..=0x324f => :disputed
    0x2630..=0x2637 | 0x268a..=0x268f | 0x4dc0..=0x4dff | 0x1d300..=0x1d376 => :disputed
    else => match unicode.category(char) {
      :nonspacing_mark | :enclosing_mark => if is_newer(char) { :disputed_join } else { :mark }
      :spacing_mark | :format => :disputed_join
      :unassigned | :line_separator | :paragraph_separator => :disputed
      else => if unicode.char_width(char) > 0 and not is_newer(char) {
        :columns(unicode.char_width(char))
      } else {
        :disputed
      }
    }
  }
}

pub fn joins_previous(char: Char) -> Bool { of(char) is :mark | :disputed_join }

expect "aé日😀".char_list().map(of) == [:columns(1), :columns(1), :columns(2), :columns(2)]
expect of('\u{301}') == :mark and of('\u{fe0f}') == :disputed_join and of(invalid_byte) == :disputed
