// The bytes on their way to the terminal.
import ./style { Style }

spec type Source = program | style_change | redraw
spec data Piece { source: Source, bytes: List<u8> }

// `pen` is the style that the terminal will draw with, once it has read `bytes`.
pub type Output {
  bytes: List<u8> = [],
  pub readonly pen: Style = Style {},
  pub readonly taken: ProofOnly<List<u8>> = proof_only([]),
  pieces: ProofOnly<List<Piece>> = proof_only([]),
}
  // Every byte for the terminal is the program's, or part of a change of style or of a redraw.
  claim @taken + @bytes == @pieces.flat_map(piece => piece.bytes)
  claim every piece in @pieces {
    if piece.source is :style_change { style.is_style_change(piece.bytes) }
  }

// What's left of all the bytes so far, without the changes of style and the redraws.
pub spec fn Output.passed(self) -> [u8] {
  @pieces.flat_map(piece => if piece.source is :program { piece.bytes } else { [] })
}

pub fn Output.new() -> Output { Output {} }

pub fn Output.size(self) -> Size { @bytes.size }

pub fn Output.take_bytes(edit self) -> List<u8> {
  claim @taken == old @taken + result and @size() == 0
  claim @passed() == (old self).passed()

  @taken = proof_only(@taken + @bytes)
  replace(edit @bytes, [])
}

fn Output.append(edit self, source: ProofOnly<Source>, bytes: [u8]) {
  proved require if source is :style_change { style.is_style_change(bytes) }

  claim @passed() == (old self).passed() + if source is :program { bytes } else { [] }

  @bytes.extend(bytes)
  @pieces = proof_only(@pieces + [Piece { source, bytes }])
}

pub fn Output.use_pen(edit self, pen: Style) {
  claim @pen == pen and @passed() == (old self).passed()

  if pen == @pen { return }
  @append(proof_only(:style_change), style.transition(@pen, pen))
  @pen = pen
}

// Adds the program's own bytes.
pub fn Output.pass(edit self, bytes: [u8]) {
  claim @passed() == (old self).passed() + bytes

  @append(proof_only(:program), bytes)
}

// Adds bytes of ours, which draw something again.
pub fn Output.insert(edit self, bytes: [u8]) {
  claim @passed() == (old self).passed()

  @append(proof_only(:redraw), bytes)
}

// Notes that the program's own sequence has just changed the terminal's pen.
pub fn Output.assume_pen(edit self, pen: Style) { @pen = pen }
