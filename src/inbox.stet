// Sorts what the terminal sends into the switch key, replies to our questions, and the program's
// input.
import ./questions { Question, Reply }
import ./tokens { Scanner, Token }

// The key that's pressed with Ctrl. The rest are left out because they're also Backspace, Tab,
// Enter or Esc.
pub type SwitchKey = u8 where it is 'a'..='g' | 'k' | 'l' | 'n'..='z' | ']' | '\\'

pub type Event = input(List<u8>) | switch | reply(Reply)

// `ours` has the questions of ours that await a reply, and `theirs` counts the program's.
pub type Inbox {
  switch_key: SwitchKey,
  scanner: Scanner = Scanner(),
  ours: Set<Question> = Set(),
  theirs: Map<Question, Int> = Map(),
  is_pasting: Bool = false,
}

pub fn Inbox.new(switch_key: SwitchKey) -> Inbox { Inbox { switch_key } }

pub fn Inbox.await_ours(edit self, question: Question) { @ours.add(question) }

pub fn Inbox.await_theirs(edit self, question: Question) { @theirs.increment(question) }

pub fn Inbox.awaits_cursor(self) -> Bool { @ours.has(:cursor) }

// Whether bytes are held that could be a key, as Esc is, or the start of a longer sequence.
pub fn Inbox.is_holding(self) -> Bool { not @scanner.unread().is_empty() }

// Gives up on the rest of a sequence, and returns what there is as the program's input.
pub fn Inbox.flush(edit self) -> List<u8> { @scanner.flush() }

// Programs such as Vim ask for keys in xterm's or kitty's longer forms.
fn is_switch(token: Token, key: SwitchKey) -> Bool {
  :csi(csi) = token else return token == :control(key & 0x1f)

  // Kitty adds 64 for Caps Lock and 128 for Num Lock, and marks a key's release with a 3.
  is_ctrl_press = csi.number(1) % 64 == 5 and csi.parameters[1].get(1) != 3
  match csi.command {
    "u" => is_ctrl_press and csi.number(0) == key
    "~" => is_ctrl_press and csi.number(0) == 27 and csi.number(2) == key
    else => false
  }
}

// A terminal answers in order, and the program's output waits while we ask, so its questions are
// older.
fn Inbox.claim_reply(edit self, question: Question) -> Bool {
  if edit @theirs.get(question) is some(count) and count > 0 {
    count -= 1
    return false
  }

  @ours.swap_remove(question)
}

pub fn Inbox.sort(edit self, bytes: [u8]) -> List<Event> {
  var events = List<Event>()
  @scanner.push(bytes)
  while @scanner.next() is some(token) {
    if token is :csi(csi) and csi.command == "~" and csi.number(0) is 200 | 201 {
      @is_pasting = csi.number(0) == 200
    }

    if questions.reply_in(token) is some(reply) and @claim_reply(reply.question()) {
      events.push(:reply(reply))
    } else if is_switch(token, @switch_key) and not @is_pasting {
      events.push(:switch)
    } else if edit events.last() is some(:input(earlier)) {
      earlier.extend(@scanner.last_bytes())
    } else {
      events.push(:input(copy @scanner.last_bytes()))
    }
  }

  events
}
