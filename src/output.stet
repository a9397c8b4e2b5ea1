// The bytes on their way to the terminal.
import ./style { Style }

// `pen` is the style that the terminal will draw with, once it has read `bytes`.
pub type Output { bytes: List<u8> = [], pub readonly pen: Style = Style {} }

pub fn Output.new() -> Output { Output {} }

pub fn Output.size(self) -> Size { @bytes.size }

pub fn Output.take_bytes(edit self) -> List<u8> { replace(edit @bytes, []) }

pub fn Output.use_pen(edit self, pen: Style) {
  if pen == @pen { return }
  @bytes.extend(style.transition(@pen, pen))
  @pen = pen
}

pub fn Output.add(edit self, bytes: [u8], pen: Style) {
  @use_pen(pen)
  @bytes.extend(bytes)
}

// Adds bytes without changing the pen first.
pub fn Output.add_raw(edit self, bytes: [u8]) { @bytes.extend(bytes) }

// Notes that the program's own sequence has just changed the terminal's pen.
pub fn Output.assume_pen(edit self, pen: Style) { @pen = pen }
