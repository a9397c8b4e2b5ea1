import ./reference { ansi }

fn typed(text: Str) -> Event { :input(ansi(text).into_bytes()) }

test "the switch key is found in each of its forms" {
  var inbox = Inbox(']')
  key = each("\u{1d}", "␛[93;5u", "␛[93;133:1u", "␛[27;5;93~")
  expect inbox.sort(ansi("a{key}␛[A")) == [typed("a"), :switch, typed("␛[A")]
}

test "other keys, pastes and replies that we didn't ask for go to the program" {
  var inbox = Inbox(']')
  text = each("␛[93;5:3u", "␛[93;7u", "␛[200~\u{1d}␛[201~", "␛[1;2R")
  expect inbox.sort(ansi(text)) == [typed(text)]
}

test "the program gets the reply to its own question, and we get ours" {
  var inbox = Inbox(']')
  inbox.await_theirs(:cursor)
  inbox.await_ours(:cursor)
  expect inbox.sort(ansi("␛[1;1Rx␛[2;")) == [typed("␛[1;1Rx")] and inbox.awaits_cursor()
  expect inbox.sort("3Ry") == [:reply(:cursor(1, 2)), typed("y")] and not inbox.awaits_cursor()
}

test "any input reaches the program whole, apart from the switch key" (chunks: List<List<u8>>) {
  var inbox = Inbox(']'), passed = List<u8>()
  for chunk in chunks {
    for event in inbox.sort(chunk) {
      if event is :input(bytes) { passed.extend(bytes) } else { passed.push(0x1d) }
    }
  }

  expect passed + inbox.flush() == chunks.flat_map(chunk => chunk)
}
