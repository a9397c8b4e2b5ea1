// Splits the bytes that go to or from a terminal into characters and escape sequences.

pub const escape: u8 = 0x1b
const bell: u8 = 0x07

// A sequence is held back until it's whole, or until it's this long, as a picture can be.
pub const max_held_bytes = 1 << 20

// A sequence such as ESC [ ? 25 h. `command` has every byte but the numbers, which here is "?h".
// Each of `parameters` is a number and any that follow it after colons, and one that's left out
// is 0.
pub data Csi { command: Text, parameters: List<List<u16>>, has_controls: Bool }

pub fn Csi.number(self, at: Size) -> u16 { @parameters.get(at)?.first() else 0 }

// A count or a position, for which 0 means 1.
pub fn Csi.count(self, at: Size = 0) -> Int { max(Int(@number(at)), 1) }

pub type Token =
  | char(Char)
  | not_utf8
  | control(u8)
  | short(Text)  // what follows ESC, such as "7" or "(B"
  | csi(Csi)
  | string(kind: u8, body: List<u8>)  // such as ESC ] 0;title BEL, whose kind is ']'
  | garbled  // bytes that terminals read in different ways, or a piece of a long string

fn is_abort(byte: u8) -> Bool { byte is 0x18 | 0x1a | 0x1b }

fn scan_char(bytes: [u8]) -> (Token, Int)? {
  if bytes.first_items(4).trim_partial_char().is_empty() { return none }
  (char, size) = bytes.decode_char(0) else return (:not_utf8, 1)

  // Some terminals take U+0080 to U+009F as the start of a sequence, and others ignore them.
  (if Int(char) < 0xa0 { :garbled } else { :char(char) }, size)
}

fn parse_csi(body: [u8]) -> Csi {
  var csi = Csi { command: "", parameters: [], has_controls: false }
  var group = List<u16>(), number: u16 = 0
  for byte in body {
    match byte {
      // A larger number counts as 65535, as it does in xterm.
      '0'..='9' => number = u16(min(Int(number) * 10 + Int(byte - '0'), 0xffff))
      ':' | ';' => {
        group.push(replace(edit number, 0))
        if byte == ';' { csi.parameters.push(replace(edit group, [])) }
      }
      0x20..=0x2f | 0x3c..=0x7e => csi.command.push(byte)
      else => csi.has_controls = true
    }
  }

  group.push(number)
  csi.parameters.push(group)
  csi
}

fn scan_csi(bytes: [u8]) -> (Token, Int)? {
  end = 2 + (try bytes[2..].find_where(byte => byte >= 0x40 and byte != 0x7f or is_abort(byte)))
  if bytes[end] is 0x40..=0x7e {
    (:csi(parse_csi(bytes[2..end + 1])), end + 1)
  } else {
    (:garbled, end)
  }
}

// Finds where a string's body stops, and the size of its terminator, which is 0 if it was cut off.
fn find_string_end(kind: u8, body: [u8]) -> (Int, Int)? {
  // tmux passes on sequences inside this kind of string, with each ESC doubled.
  doubles_escapes = kind == 'P' and body.starts_with("tmux;")
  var end = 0
  loop {
    end += try body[end..].find_where(byte => is_abort(byte) or byte == bell and kind == ']')
    if body[end] != escape {
      return (end, if body[end] == bell { 1 } else { 0 })
    }

    following = try body.get(end + 1)
    if following != escape or not doubles_escapes {
      return (end, if following == '\\' { 2 } else { 0 })
    }

    end += 2
  }
}

fn scan_escape(bytes: [u8]) -> (Token, Int)? {
  kind = try bytes.get(1)
  if kind == '[' { return scan_csi(bytes) }
  if begins_string(kind) {
    (size, ending) = try find_string_end(kind, bytes[2..])
    if ending == 0 { return (:garbled, 2 + size) }
    return (:string(kind, copy bytes[2..2 + size]), 2 + size + ending)
  }

  end = 1 + (try bytes[1..].find_where(byte => byte is not 0x20..=0x2f))
  if bytes[end] is 0x30..=0x7e {
    (:short(bytes[1..end + 1].utf8_lossy()), end + 1)
  } else {
    (:garbled, end)
  }
}

// ESC k begins a window's title in tmux and screen.
fn begins_string(kind: u8) -> Bool { kind is ']' | 'P' | 'X' | '^' | '_' | 'k' }

// Returns the first token and its size, or none if more bytes are needed.
fn scan(bytes: [u8]) -> (Token, Int)? {
  first = try bytes.first()
  match first {
    0x20..=0x7e => (:char(Char(first)), 1)
    0x1b => scan_escape(bytes)
    0x80..=0xff => scan_char(bytes)
    else => (:control(first), 1)
  }
}

// The latest token is at `start..end`. `long_string` is the kind of one that's passing in pieces.
pub type Scanner { buffer: List<u8> = [], start: Size = 0, end: Size = 0, long_string: u8? = none }
  claim @start <= @end <= @buffer.size

pub fn Scanner.new() -> Scanner { Scanner {} }

pub fn Scanner.unread(self) -> [u8] { @buffer[@end..] }

// The bytes of the token that `next` has just returned.
pub fn Scanner.last_bytes(self) -> [u8] { @buffer[@start..@end] }

// While this is true, bytes that were put after the latest token would become part of it.
pub fn Scanner.is_mid_sequence(self) -> Bool { @long_string is not none }

pub fn Scanner.push(edit self, bytes: [u8]) {
  claim @unread() == (old self).unread() + bytes

  @buffer.remove_range(0, @end)
  @start = 0
  @end = 0
  @buffer.extend(bytes)
}

// Takes the unread bytes as they are, without waiting for the rest of their sequence.
pub fn Scanner.flush(edit self) -> List<u8> {
  claim result == (old self).unread() and @unread() == []

  rest = copy @unread()
  self = Scanner()
  rest
}

// The size of a piece of a string. An ESC at its end is left, since it may begin the terminator.
fn piece_size(bytes: [u8]) -> Int {
  if bytes.last() == escape { bytes.size - 1 } else { bytes.size }
}

fn scan_stream(bytes: [u8], edit long_string: u8?) -> (Token, Int)? {
  if long_string is some(kind) {
    if find_string_end(kind, bytes) is some((size, ending)) {
      long_string = none
      return (:garbled, size + ending)
    }

    return if piece_size(bytes) > 0 { (:garbled, piece_size(bytes)) } else { none }
  }

  found = scan(bytes)
  if found is not none or bytes.size <= max_held_bytes { return found }
  if begins_string(bytes[1]) { long_string = bytes[1] }
  (:garbled, piece_size(bytes))
}

// A token is never mistaken for a control character, or for a sequence, unless its bytes are one.
pub spec fn is_spelled(token: Token, bytes: [u8]) -> Bool {
  match token {
    :control(byte) => bytes == [byte]
    :short(_) | :csi(_) | :string(..) => bytes.size >= 2 and bytes[0] == 0x1b
    :char(_) | :not_utf8 | :garbled => true
  }
}

// These bytes are nothing, or begin as a sequence or a character outside ASCII does.
pub spec fn may_be_unfinished(bytes: [u8]) -> Bool {
  bytes.size == 0 or bytes[0] == 0x1b or bytes[0] >= 0x80
}

pub fn Scanner.next(edit self) -> Token? {
  // No byte is lost, repeated or moved.
  claim if result is none {
    @unread() == (old self).unread()
  } else {
    @last_bytes() + @unread() == (old self).unread()
  }

  claim if result is some(token) {
    is_spelled(token, @last_bytes())
  } else {
    may_be_unfinished(@unread())
  }

  (token, size) = try scan_stream(@buffer[@end..], edit @long_string)
  @start = @end
  @end += size
  token
}
