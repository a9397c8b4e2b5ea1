// The running program, and our side of its pseudo-terminal.
import exec
import net
import tasks
import unix
import ./leader
import ./screen { Length }

// Nothing announces that a terminal has been opened again, so a closed one is tried this often.
const reopening_check = 20ms

// How long the output of a program's helpers is shown after it has ended.
const helper_time = 1s

// How long a program has after SIGHUP.
const grace = 3s

const usual_read = 1 << 16

// `status` is how it ended, once `wait` has seen that.
pub type Program {
  child: exec.Child,
  session_leader: exec.Child? = none,
  terminal: net.ConnId,
  is_open: Bool = true,
  pub readonly status: exec.ExitStatus? = none,
}

fn terminal_of(child: exec.Child) -> net.ConnId {
  Exec.stream(child, :input) else panic("it starts on a terminal")
}

pub fn Program.new(take child: exec.Child) -> Program {
  terminal = terminal_of(child)
  Program { child, terminal }
}

pub fn Program.led_by(take session_leader: exec.Child) -> Program? {
  terminal = terminal_of(session_leader)
  Program { child: try leader.adopt(terminal), session_leader, terminal }
}

pub fn Program.resize(self, columns: Length, rows: Length) {
  _ = Exec.resize(@terminal, rows, columns)
}

// Waits until the program may have written, ended or, if there's input for it, made room for some.
pub fn Program.wait(edit self, has_input: Bool) {
  (_, change) = tasks.race(() => @wait_for_terminal(has_input), () => Exec.wait(@child))
  match change {
    :exited(code) => @status = :exited(code)
    :killed(signal) => @status = :killed(signal)
    // No shell could continue a program that has stopped, as top does at Ctrl-Z.
    :stopped(_) => _ = Exec.signal(@child, :cont, true)
    :closed | :timed_out | :canceled | :malformed => {}
  }
}

fn Program.wait_for_terminal(self, has_input: Bool) {
  if @is_open {
    _ = Net.wait_for_any([@terminal], if has_input { [@terminal] } else { [] })
  } else {
    _ = tasks.sleep(reopening_check)
  }
}

// Sends what there's room for, and removes that from `typed`.
pub fn Program.send(self, edit typed: List<u8>) {
  if typed.is_empty() or Exec.has_ended(@child) { return }
  if Net.write_some(@terminal, typed) is :sent(count) { typed.remove_range(0, count) }
}

// Returns some of the output that's waiting, if there is any.
pub fn Program.read(edit self) -> List<u8> {
  var output = List<u8>()

  // Another process's text mustn't come between a carriage return and its line feed.
  while output.size < usual_read or output.ends_with("\r") and output.size < 2 * usual_read {
    outcome = Net.read_some(@terminal, edit output, max(usual_read - output.size, 1))
    @is_open = outcome is :ok(_)
    if not @is_open or outcome is :ok(0) { break }
  }

  output
}

fn Program.signal_leader(self, signal: unix.SignalKind) {
  if @session_leader is some(process) { _ = Exec.signal(process, signal, false) }
}

// Passes on the last output of a program that has ended, and that of its helpers, which run on.
pub fn Program.finish<E>(take self, show: fn([u8]) fails E) {
  deadline = Clock.monotonic() + helper_time
  @signal_leader(leader.ending_signal)
  while not tasks.is_canceled() {
    // However long the showing takes, all that was written in time is read.
    is_last = Clock.monotonic() >= deadline
    show(@read())
    if is_last or not @is_open { return }
    tasks.limit_waits(deadline - Clock.monotonic(), () => @wait_for_terminal(has_input: false))
  }
}

fn Program.discard_output(edit self) {
  while not tasks.is_canceled() {
    _ = @read()
    if not @is_open and Exec.has_ended(@child) { return }
    @wait_for_terminal(has_input: false)
  }
}

// This looks to the program like the closing of its terminal. What's left of its group is killed
// once that has closed the terminal, or has run out of time.
pub fn Program.hang_up(take self) {
  _ = Exec.signal(@child, :hup, true)
  (child, session_leader) = (@child.id(), @session_leader?.id())
  tasks.uncanceled(grace, () => {
    _ = tasks.all(
      () => @discard_output(),
      () => {
        // The leader's end hangs up on a job that has the foreground.
        _ = Exec.wait_without_reaping(child)
        if session_leader is some(process) { _ = Exec.signal(process, :kill, false) }
      },
    )
  })

  _ = exec.stop(take @child, :kill, 0s)
}

// Whatever the program's processes leave behind becomes our child, and has to be waited for.
pub fn reap_orphans() {
  while Exec.reap() is :exited(..) | :killed(..) {}
}
