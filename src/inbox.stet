// Sorts what the terminal sends into the switch key, replies to our questions, and the program's
// input.
import ./questions { Question, Reply }
import ./tokens { Scanner, Token }

// The key that's pressed with Ctrl. The rest are left out because they're also Backspace, Tab,
// Enter or Esc.
pub type SwitchKey = u8 where it is 'a'..='g' | 'k' | 'l' | 'n'..='z' | ']' | '\\'

pub type Event = input(List<u8>) | switch | reply(Reply)

// A token that the terminal sent, and whether the program gets it.
spec data Piece { token: Token, bytes: List<u8>, is_passed: Bool }

// `ours` has the questions of ours that await a reply, and `theirs` counts the program's.
pub type Inbox {
  switch_key: SwitchKey,
  scanner: Scanner = Scanner(),
  ours: Set<Question> = Set(),
  theirs: Map<Question, Int> = Map(),
  later_statuses: Int = 0,  // the program's questions of status that came after ours
  tells_status: Bool = false,
  is_pasting: Bool = false,
  pieces: ProofOnly<List<Piece>> = proof_only([]),  // what the latest `sort` found
}

pub fn Inbox.new(switch_key: SwitchKey) -> Inbox { Inbox { switch_key } }

pub fn Inbox.await_ours(edit self, question: Question) { @ours.add(question) }

pub fn Inbox.await_theirs(edit self, question: Question) {
  is_later = question is :status and @tells_status and @ours.has(:status)
  if is_later { @later_statuses += 1 } else { @theirs.increment(question) }
}

pub fn Inbox.awaits_cursor(self) -> Bool { @ours.has(:cursor) }

// Whether bytes are held that could be a key, as Esc is, or the start of a longer sequence.
pub fn Inbox.is_holding(self) -> Bool { not @scanner.unread().is_empty() }

pub fn Inbox.is_in_paste(self) -> Bool { @is_pasting }

// Gives up on the rest of a sequence, and returns what there is as the program's input.
pub fn Inbox.flush(edit self) -> List<u8> {
  claim result == (old @scanner).unread() and not @is_holding()

  @scanner.flush()
}

// Ctrl and the key, as one byte, or as a sequence that names the key and no modifier but Ctrl.
spec fn is_key(token: Token, key: SwitchKey) -> Bool {
  :csi(csi) = token else return token is :control(byte) and byte == key % 32
  csi.number(1) % 64 == 5
    and (csi.command == "u" and csi.number(0) == key or csi.command == "~" and csi.number(2) == key)
}

// Programs such as Vim ask for keys in xterm's or kitty's longer forms.
fn is_switch(token: Token, key: SwitchKey) -> Bool {
  claim if result { is_key(token, key) }

  :csi(csi) = token else return token == :control(key & 0x1f)

  // Kitty adds 64 for Caps Lock and 128 for Num Lock, and marks a key's release with a 3.
  is_ctrl_press = csi.number(1) % 64 == 5 and csi.parameters[1].get(1) != 3
  match csi.command {
    "u" => is_ctrl_press and csi.number(0) == key
    "~" => is_ctrl_press and csi.number(0) == 27 and csi.number(2) == key
    else => false
  }
}

// A terminal answers in order, and the program's output waits while we ask, so its questions are
// older unless we gave up waiting.
fn Inbox.claim_reply(edit self, question: Question) -> Bool {
  // Our report is the one that follows our status, whatever looks like it before that.
  if question is :cursor and @tells_status {
    return not @ours.has(:status) and @ours.swap_remove(:cursor)
  }

  if edit @theirs.get(question) is some(count) and count > 0 {
    count -= 1
    return false
  }

  is_ours = @ours.swap_remove(question)
  if is_ours and question is :status {
    @tells_status = true
    @theirs[:status] = replace(edit @later_statuses, 0)
  }

  is_ours
}

// Such a reply is no use to us, but the program mustn't get one that it didn't ask for.
fn Inbox.claim_unnumbered_reply(edit self) -> Bool {
  for question, edit count in @theirs {
    if question is :color(:numbered(_)) and count > 0 {
      count -= 1
      return false
    }
  }

  @awaits_cursor()
}

// All that these events give the program.
pub spec fn input_in(events: [Event]) -> [u8] {
  events.flat_map(event => if event is :input(bytes) { bytes } else { [] })
}

fn add_input(edit events: List<Event>, bytes: [u8]) {
  claim input_in(events) == input_in(old events) + bytes

  if edit events.last() is some(:input(earlier)) {
    earlier.extend(bytes)
  } else {
    events.push(:input(copy bytes))
  }
}

spec fn all_bytes(pieces: [Piece]) -> [u8] { pieces.flat_map(piece => piece.bytes) }

spec fn passed_bytes(pieces: [Piece]) -> [u8] {
  pieces.flat_map(piece => if piece.is_passed { piece.bytes } else { [] })
}

spec fn is_for_us(piece: Piece, key: SwitchKey, asked: Set<Question>) -> Bool {
  tokens.is_spelled(piece.token, piece.bytes)
    and (is_key(piece.token, key)
      or questions.is_unnumbered_reply(piece.token) and asked.has(:cursor)
      or piece.token is :csi(_) | :string(..)
        and questions.reply_in(piece.token) is some(reply)
        and asked.has(reply.question()))
}

pub fn Inbox.sort(edit self, bytes: [u8]) -> List<Event> {
  // Every byte is in one piece, or is held because its sequence isn't finished.
  claim all_bytes(@pieces) + @scanner.unread() == (old @scanner).unread() + bytes
  claim tokens.may_be_unfinished(@scanner.unread())

  // The program gets those pieces in order, and nothing else. It only misses the switch key, and
  // replies to questions that we were waiting on.
  claim input_in(result) == passed_bytes(@pieces)
  claim every piece in @pieces { piece.is_passed or is_for_us(piece, @switch_key, old @ours) }

  var events = List<Event>()
  @pieces = proof_only([])
  @scanner.push(bytes)
  while @scanner.next() is some(token) {
    invariant all_bytes(@pieces) + @scanner.unread() == (old @scanner).unread() + bytes
    invariant input_in(events) == passed_bytes(@pieces)
    invariant every piece in @pieces { piece.is_passed or is_for_us(piece, @switch_key, old @ours) }
    invariant every question in @ours { (old @ours).has(question) }

    spec var is_passed = false
    if token is :csi(csi) and csi.command == "~" and csi.number(0) is 200 | 201 {
      @is_pasting = csi.number(0) == 200
    }

    if questions.reply_in(token) is some(reply) and @claim_reply(reply.question()) {
      events.push(:reply(reply))
    } else if is_switch(token, @switch_key) and not @is_pasting {
      events.push(:switch)
    } else if not (questions.is_unnumbered_reply(token) and @claim_unnumbered_reply()) {
      add_input(edit events, @scanner.last_bytes())
      spec is_passed = true
    }

    @pieces = proof_only(@pieces + [Piece { token, bytes: @scanner.last_bytes(), is_passed }])
  }

  events
}
