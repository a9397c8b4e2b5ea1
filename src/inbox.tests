import random
import ./reference { ansi, hex }

fn typed(text: Str) -> Event { :input(ansi(text).into_bytes()) }

test "the switch key is found in each of its forms" {
  var inbox = Inbox(']')
  key = each("\u{1d}", "␛[93;5u", "␛[93;133:1u", "␛[27;5;93~")
  expect inbox.sort(ansi("a{key}␛[A")) == [typed("a"), :switch, typed("␛[A")]
}

test "other keys, pastes and replies that we didn't ask for go to the program" {
  var inbox = Inbox(']')
  text = each("␛[93;5:3u", "␛[93;7u", "␛[200~\u{1d}␛[201~", "␛[1;2R")
  expect inbox.sort(ansi(text)) == [typed(text)]
}

test "the program gets the reply to its own question, and we get ours" {
  var inbox = Inbox(']')
  inbox.await_theirs(:cursor)
  inbox.await_ours(:cursor)
  expect inbox.sort(ansi("␛[1;1Rx␛[2;")) == [typed("␛[1;1Rx")] and inbox.awaits_cursor()
  expect inbox.sort("3Ry") == [:reply(:cursor(1, 2)), typed("y")] and not inbox.awaits_cursor()
}

test "a color that's reported without its number, as tmux 3.3 does, goes to whoever asked" (
  number: u8,
  did_we_ask: Bool,
  did_program_ask: Bool,
) {
  var inbox = Inbox(']')
  if did_program_ask { inbox.await_theirs(:color(:numbered(number))) }
  if did_we_ask {
    inbox.await_ours(:color(:numbered(number)))
    inbox.await_ours(:cursor)
  }

  reply = "␛]4;rgb:0000/0000/ffff{each("␛\\", "\u{7}")}"
  if did_program_ask { expect inbox.sort(ansi(reply)) == [typed(reply)] }
  expect inbox.sort(ansi("{reply}x")) == [typed(if did_we_ask { "x" } else { "{reply}x" })]
}

test "any input reaches the program whole, apart from the switch key" (chunks: List<List<u8>>) {
  var inbox = Inbox(']'), passed = List<u8>()
  for chunk in chunks {
    for event in inbox.sort(chunk) {
      if event is :input(bytes) { passed.extend(bytes) } else { passed.push(0x1d) }
    }
  }

  expect passed + inbox.flush() == chunks.flat_map(chunk => chunk)
}

// Kitty's Ctrl-a, a release and a shifted form of Ctrl-], a mouse press and Alt-x are among these.
const other_keys: List<Text> = ansi(
  "a ] é \r \u{3} ␛[A ␛OP ␛[97;5u ␛[93;5:3u ␛[93;6u ␛[27;5;97~ ␛[<0;5;9M ␛x"
)
  .split(' ')
  .map(key => "{key}")

const switch_keys: List<Text> = ["\u{1d}", ansi("␛[93;5u"), ansi("␛[93;69:1u"), ansi("␛[27;5;93~")]

// A terminal's reply, and what it means.
const answers: List<(Text, Reply)> = [
  (ansi("␛[2;3R"), :cursor(1, 2)),
  (ansi("␛]11;rgb:ff/00/00␛\\"), :color(:background, hex(0xff0000))),
  (ansi("␛]4;7;rgb:00/00/ff\u{7}"), :color(:numbered(7), hex(0x0000ff))),
]

// What the terminal sends, and a plain account of who should get each part.
type Traffic { sent: List<u8> = [], input: List<u8> = [], ours: List<(Size, Event)> = [] }

fn Traffic.add_input(edit self, text: Str) {
  @sent.extend(text)
  @input.extend(text)
}

fn Traffic.add_ours(edit self, text: Str, event: Event) {
  @sent.extend(text)
  @ours.push((@input.size, event))
}

fn any_of(choices: [Text], edit rng: random.Rng) -> Text { choices[rng.below(choices.size)] }

fn Traffic.add_typing(edit self, edit rng: random.Rng) {
  for _ in 0..rng.below(4) {
    match rng.below(4) {
      0 => @add_ours(any_of(switch_keys, edit rng), :switch)
      1 => @add_input(ansi("␛[200~{any_of(switch_keys + other_keys, edit rng)}␛[201~"))
      else => @add_input(any_of(other_keys, edit rng))
    }
  }
}

test "keys, pastes and replies each go to their owner in order, however they're split" (
  seed: u32,
  rounds: u8,
) {
  var rng = random.new(seed), inbox = Inbox(']')
  for _ in 0..rounds % 8 {
    // The program asks first, since its output waits while we ask.
    theirs = List.filled_by(rng.below(4), _ => answers[rng.below(answers.size)])
    ours = answers.filter(_ => rng.below(2) == 0)
    for (_, reply) in theirs { inbox.await_theirs(reply.question()) }
    for (_, reply) in ours { inbox.await_ours(reply.question()) }

    var expected = Traffic {}
    for at, (text, reply) in theirs + ours {
      expected.add_typing(edit rng)
      if at < theirs.size {
        expected.add_input(text)
      } else {
        expected.add_ours(text, :reply(reply))
      }
    }

    expected.add_typing(edit rng)

    var found = Traffic {}
    for chunk in expected.sent.chunks(rng.between(1, 20)) {
      for event in inbox.sort(chunk) {
        if event is :input(bytes) { found.input.extend(bytes) } else { found.add_ours("", event) }
      }
    }

    expect found.input == expected.input and found.ours == expected.ours
    expect not inbox.is_holding() and not inbox.awaits_cursor()
  }
}

test "each key that can be chosen is a switch, and then no other is" (
  chosen: SwitchKey,
  pressed: SwitchKey,
) {
  var inbox = Inbox(chosen)
  key = each("{Char(pressed & 0x1f)}", "␛[{pressed};5u", "␛[27;5;{pressed}~")
  expect inbox.sort(ansi(key)) == [if pressed == chosen { :switch } else { typed(key) }]
}
