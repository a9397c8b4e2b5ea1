// The colors that a terminal can be asked to draw with.
import ./color { Rgb }

pub type BasicColor = u8 where it < 16

// `:basic(1)` and `:indexed(1)` are the same red, but some terminals only brighten the first in
// bold.
pub type Color = usual | basic(BasicColor) | indexed(u8) | direct(Rgb)

pub fn Color.index(self) -> u8? {
  match self {
    :basic(index) => index
    :indexed(index) => index
    :usual | :direct(_) => none
  }
}
