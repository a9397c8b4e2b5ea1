// Stands between the real terminal and a program on a pseudo-terminal. One loop owns all the state.
import error
import exec
import sockets
import tasks
import ./inbox { Inbox, SwitchKey }
import ./launch { Plan }
import ./overlay { Overlay }
import ./paint { Painter }
import ./program { Program }
import ./questions { Question, Reply }
import ./screen { Length }
import ./theme { Theme }
import ./tty { Tty }

const reply_timeout = 2s

// How long a terminal that has answered before gets for the replies that it owes at the end.
const last_reply_timeout = 30s

const ctrl_c: u8 = 3

// How long an Esc waits to see whether it begins a longer sequence.
const key_timeout = 25ms

// How long one read of the program's output may spend on questions, which can be slow over SSH.
const question_budget = 250ms

const max_queued_input = 1 << 16

// `typed` is input that the program hasn't had room for yet.
type Relay {
  real_terminal: Tty,
  painting: Overlay,
  keys: Inbox,
  size: (Length, Length),
  running: Program? = none,
  typed: List<u8> = [],
  last_input_at: MonotonicTime,
  has_had_reply: Bool = false,
}

fn terminal_size() -> (Length, Length) {
  if Terminal.size(:output) is :ok(width, height)
      and Length.of(width) is some(columns)
      and Length.of(height) is some(rows) {
    return (columns, rows)
  }

  (80, 24)
}

fn Relay.new(real_terminal: Tty, painter: Painter, key: SwitchKey) -> Relay {
  size = terminal_size()
  Relay {
    real_terminal,
    painting: Overlay(painter, size.0, size.1, real_terminal.is_in_pipeline),
    keys: Inbox(key),
    size,
    last_input_at: Clock.monotonic(),
  }
}

// Returns whether the window's size has changed.
fn Relay.follow_resize(edit self) -> Bool {
  (columns, rows) = terminal_size()
  if (columns, rows) == @size { return false }
  @size = (columns, rows)
  @painting.resize(columns, rows)
  if @running is some(running) { running.resize(columns, rows) }
  true
}

// Returns the terminal's report of its cursor, if these bytes have one that we asked for.
fn Relay.receive(edit self, bytes: [u8]) -> Reply? {
  // These bytes are sorted once, and what's for the program joins the end of its queue.
  claim Inbox.sort.calls.size == 1
  claim any Inbox.sort(_, sorted) returned events {
    sorted == bytes and @typed == old @typed + inbox.input_in(events)
  }

  @last_input_at = Clock.monotonic()
  var report: Reply? = none
  for event in @keys.sort(bytes) {
    match event {
      :input(input) => @typed.extend(input)
      :switch => @painting.switch()
      :reply(reply) => {
        @has_had_reply = true
        if reply is :cursor(..) { report = reply } else { @painting.answer(reply) }
      }
    }
  }

  report
}

fn Relay.ask(edit self, wanted: [Question]) {
  // Some keys look just like the cursor's report, so a question of status marks where that comes.
  var asked = List<Question>()
  for question in wanted {
    if question.as_heard() is :cursor { asked.push(:status) }
    asked.push(question)
  }

  // This first ends any string that garbled output has left open, which would swallow the
  // questions.
  @real_terminal.write("\u{1b}\\" + asked.map(question => question.sequence()).join(""))
  for question in asked { @keys.await_ours(question.as_heard()) }

  tasks.limit_waits(reply_timeout, () => {
    while @keys.awaits_cursor() and Stdin.read(4096) is :ok(bytes) {
      // If the window has just changed, there's no telling which size the report is about.
      if @receive(bytes) is some(report) and not @follow_resize() { @painting.answer(report) }
    }
  })
}

// Call this before leaving raw mode, or a late reply would be typed into the user's shell.
fn Relay.collect_replies(edit self) {
  // Ctrl-C may have come already, too late for the program.
  if not @has_had_reply or @typed.has(ctrl_c) { return }
  tasks.limit_waits(last_reply_timeout, () => {
    while @keys.awaits_cursor() and Stdin.read(4096) is :ok(bytes) and not bytes.has(ctrl_c) {
      _ = @receive(bytes)
    }
  })
}

// Sends the terminal all that the overlay has for it. One that owes a reply isn't asked any more.
fn Relay.show(edit self) {
  claim if succeeds {
    after Overlay.advance returned some(batch) {
      any Tty.write(_, sent) returned _ { sent == batch.bytes }
    }
  }

  claim if succeeds { last Overlay.advance returned none }

  var waited = 0s
  while @painting.advance(can_ask: not @keys.awaits_cursor()) is some(batch) {
    @real_terminal.write(batch.bytes)
    for question in batch.theirs { @keys.await_theirs(question) }
    if batch.ours.is_empty() { continue }

    asked_at = Clock.monotonic()
    @ask(batch.ours)
    if waited > question_budget { @painting.hurry() }
    waited += Clock.monotonic() - asked_at
  }
}

fn Relay.pass_on(edit self, output: [u8]) {
  if output.is_empty() { return }
  @painting.push(output)
  @show()
}

// No key is pressed in a paste, so what's held there is likely to be the start of its end marker.
fn Relay.hold_time(self) -> Duration {
  if @keys.is_in_paste() { reply_timeout } else { key_timeout }
}

// Only call this after a read that found nothing, or the rest of the sequence may be waiting there.
fn Relay.release_held_keys(edit self) {
  if @keys.is_holding() and Clock.monotonic() - @last_input_at >= @hold_time() {
    @typed.append(@keys.flush())
  }
}

fn Relay.program(self) -> edit Program { @running else panic("the program has started") }

fn Relay.hang_up(edit self) {
  if @running.take() is some(running) { running.hang_up() }
}

// Waits for keys, unless the program has too many still to take.
fn next_input(is_backed_up: Bool, patience: Duration) -> Stdin.read {
  if is_backed_up {
    _ = tasks.sleep(forever)
    return :canceled
  }

  tasks.limit_waits(patience, () => Stdin.read(1 << 16))
}

// Returns how the program ended, or none if a signal came or the terminal was closed first.
fn Relay.serve(edit self, plan: Plan, signals: sockets.SignalQueue) -> exec.ExitStatus? {
  @running = plan.start(@size.0, @size.1) catch e { return e.status }

  while not tasks.is_canceled() {
    @program().send(edit @typed)

    is_backed_up = @typed.size >= max_queued_input
    patience = if @keys.is_holding() { @hold_time() } else { forever }
    (_, input, signal) = tasks.race(
      () => @program().wait(has_input: not @typed.is_empty()),
      () => next_input(is_backed_up, patience),
      () => signals.next(),
    )
    match input {
      :ok(bytes) => _ = @receive(bytes)  // A report that comes this late is out of date.
      // The rest of a held sequence can't be late while nothing is being read.
      :canceled if is_backed_up => @last_input_at = Clock.monotonic()
      :timed_out | :canceled => @release_held_keys()
      :closed | :failed(_) | :malformed => break
    }

    if signal is some(:usr1) { @painting.switch() }
    if signal is some(:chld) { program.reap_orphans() }
    if signal is some(:cont) { _ = @real_terminal.make_raw() }
    _ = @follow_resize()
    @show()
    if @program().status is some(status) and @running.take() is some(ended) {
      ended.finish(output => {
        _ = @follow_resize()
        @pass_on(output)
      })

      return status
    }

    @pass_on(@program().read())
  }

  none
}

fn check_colors(found: Theme) {
  if not found.shades.has(:background) {
    fail error.other("this terminal doesn't say what its background color is (see --background)")
  }

  if found.palette is :basic and not found.shades.has(:numbered(0)) {
    fail error.other(
      "this terminal doesn't say what its 16 colors are (see --xterm-colors and --palette)"
    )
  }
}

fn run_raw(
  plan: Plan,
  painter: Painter,
  key: SwitchKey,
  signals: sockets.SignalQueue,
) -> exec.ExitStatus? {
  var session = Relay(plan.real_terminal, painter, key)

  // The overlay can't see a style that was left on, so the program begins in the plain one.
  plan.real_terminal.write("\u{1b}[m")
  session.show()
  check_colors(session.painting.terminal()) catch e {
    session.collect_replies()
    fail e
  }

  status = session.serve(plan, signals) catch e {
    session.hang_up()
    if e.reason is not :canceled { fail e }
    none
  }

  session.hang_up()
  as_cleanup(() => plan.real_terminal.write(session.painting.finish()))
  session.collect_replies()
  status
}

// The terminal gets its usual mode back however `work` ends, even by a signal.
fn in_raw_mode<R, E>(real_terminal: Tty, work: fn() -> R fails E) -> R {
  usual_mode = real_terminal.make_raw() else fail error.other("can't read keys from the terminal")
  (outcome, received) = sockets.until_signal([:term, :int, :hup, :quit], 5s, work) catch e {
    _ = Terminal.set_input_mode(usual_mode)
    fail e
  }

  _ = Terminal.set_input_mode(usual_mode)
  if received is some(signal) { Signals.exit_with_signal(signal) }
  outcome
}

// Runs a program under the overlay. Returns how it ended, or none if it had to be stopped.
pub fn run(words: [Text], painter: Painter, key: SwitchKey) -> exec.ExitStatus? {
  if not Terminal.is_terminal(:output) { fail error.other("the output has to be a terminal") }

  // Outside this, SIGUSR1 would end a long wait.
  sockets.receive_signals([:winch, :usr1, :cont, :chld], signals => {
    launch.wait_for_input()
    plan = Plan(words)
    in_raw_mode(plan.real_terminal, () => run_raw(plan, painter, key, signals))
  })
}

// Learns the terminal's colors as `run` does when it starts, and leaves room for a letter on the
// cursor's line. One that wrapped could fill the next with its backing.
pub fn ask_for_colors(painter: Painter) -> Theme {
  (real_terminal, _) = launch.take_terminal()
  var session = Relay(real_terminal, painter, ']')
  in_raw_mode(real_terminal, () => {
    session.ask(questions.all_slots.map(slot => Question.color(slot)) + [Question.cursor])
    if session.painting.is_in_last_column() { real_terminal.write("\r\n") }
    session.collect_replies()
  })

  session.painting.terminal()
}
