import ./reference { ansi }

fn tokens_of(chunks: [List<u8>]) -> List<Token> {
  var scanner = Scanner(), found = List<Token>()
  for chunk in chunks {
    scanner.push(chunk)
    while scanner.next() is some(token) { found.push(token) }
  }

  found
}

test "each kind of token is found, wherever the bytes are split" {
  bytes = ansi("aЖ\r␛(0␛[?1;38:5:99999h␛]0;é\u{7}␛Ptmux;␛␛[c␛\\␛[1␛7\u{9b}").bytes + [0xff]
  split = each(0..=bytes.size)
  expect tokens_of([copy bytes[..split], copy bytes[split..]]) == [
    :char('a'),
    :char('Ж'),
    :control('\r'),
    :short("(0"),
    :csi(Csi { command: "?h", parameters: [[1], [38, 5, 65535]], has_controls: false }),
    :string(']', "0;é".bytes),
    :string('P', ansi("tmux;␛␛[c").into_bytes()),
    :garbled,
    :short("7"),
    :garbled,
    :not_utf8,
  ]
}

test "a string that's too long to hold passes in pieces" {
  var scanner = Scanner()
  scanner.push(ansi("␛Pq{"~".repeat(max_held_bytes)}␛"))
  expect scanner.next() == :garbled and scanner.next() is none
  expect scanner.is_mid_sequence() and scanner.unread().size == 1

  scanner.push("\\a")
  expect scanner.next() == :garbled and not scanner.is_mid_sequence()
  expect scanner.next() == :char('a')
}

test "any bytes give the same tokens, however they're split" (chunks: List<List<u8>>) {
  expect tokens_of(chunks) == tokens_of([chunks.flat_map(chunk => chunk)])
}
