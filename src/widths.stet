// How much room a character takes, and whether terminals agree about that.
import unicode

pub type Width =
  | columns(Int)
  | mark  // sits on the character before it
  | disputed
  | disputed_join  // may also change the width of the character before it

// This stands for a byte that isn't UTF-8. Unicode never assigns it.
pub const invalid_byte: Char = '\u{ffff}'

pub fn of(char: Char) -> Width {
  match Int(char) {
    0..=0x7f => :columns(1)
    0x200c => :mark
    // The emoji joiner, the two presentation selectors, skin tones and parts of Hangul syllables.
    0x200d | 0xfe0e | 0xfe0f | 0x1f3fb..=0x1f3ff | 0x1160..=0x11ff | 0xd7b0..=0xd7ff =>
      :disputed_join
    // Flags, recent emoji, and symbols that Unicode has made wider.
    0x1f1e6..=0x1f1ff | 0x1fa70..=0x1faff => :disputed
    0x2630..=0x2637 | 0x268a..=0x268f | 0x4dc0..=0x4dff | 0x1d300..=0x1d376 => :disputed
    else => match unicode.category(char) {
      :nonspacing_mark | :enclosing_mark => :mark
      :spacing_mark | :format => :disputed_join
      :unassigned | :line_separator | :paragraph_separator => :disputed
      else => if unicode.char_width(char) > 0 {
        :columns(unicode.char_width(char))
      } else {
        :disputed
      }
    }
  }
}

pub fn joins_previous(char: Char) -> Bool { of(char) is :mark | :disputed_join }

expect "aé日😀".char_list().map(of) == [:columns(1), :columns(1), :columns(2), :columns(2)]
expect of('\u{301}') == :mark and of('\u{fe0f}') == :disputed_join and of(invalid_byte) == :disputed
