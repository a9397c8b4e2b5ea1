// Starts the program in a terminal session that another process leads.
//
// When a session's leader ends, Linux hangs up on the foreground group, where a program's helpers
// are. So a copy of `letters` leads, and takes the foreground back once the program has ended.
//
// The program can't be that leader's child. Its group would then be open to Ctrl-Z, with no shell
// to continue it. So two more copies take part, and the relay adopts the last:
//
//     lead:    starts `detach`, and stays until the relay is done
//     detach:  starts `become` in the foreground, and ends
//     become:  waits to be adopted, writes its process ID to the terminal, and becomes the program
//
// A shell couldn't do this, since it would drop variables such as app.mode.
import exec
import io
import net
import sockets
import tasks
import unix
import ./launch

pub type Stage = lead | detach | become(parent: Int)

// The relay sends the leader this once the program has ended.
pub const ending_signal: unix.SignalKind = :usr2

const stage_option = "--stage"

// The command line that runs a stage. `words` are the program's name and its arguments.
pub fn Stage.words(self, words: [Text]) -> List<Text> {
  name: Text = match self {
    :lead => "lead"
    :detach => "detach"
    :become(parent) => "{parent}"
  }

  ["/proc/self/exe", stage_option, name] + words
}

// Reads the arguments that `Stage.words` made, or returns none for a user's.
pub fn stage_in(arguments: [Text]) -> (Stage, List<Text>)? {
  [option, name, _, ..] = arguments else return none
  if option != stage_option { return none }

  stage: Stage = match name {
    "lead" => :lead
    "detach" => :detach
    else => :become(try name.to_int())
  }

  (stage, copy arguments[2..])
}

const inheriting = exec.Start {
  input: :inherit,
  output: :inherit,
  error: :inherit,
  passes_inherited_fds: true,
}

fn lead(terminal: net.ConnId, words: [Text], signals: sockets.SignalQueue) -> exec.ExitStatus {
  :started(detaching) =
    exec.start(launch.command(Stage.detach.words(words)), inheriting) else return :exited(1)
  _ = Exec.wait_without_reaping(detaching)
  :ok(program) = Exec.foreground(terminal) else return :exited(1)
  if exec.wait_for_end(detaching) != :exited(0) { return :exited(1) }

  var has_ended = false
  while signals.next() is some(signal) and signal is not :hup {
    if signal != ending_signal { continue }

    // The relay can now see when the helpers have closed the terminal.
    has_ended = true
    _ = Exec.reclaim_foreground(terminal)
    Net.close(terminal)
    for which in [exec.Stream.input, :error] {
      if Exec.standard_stream(which) is :ok(stream) { Net.close(stream) }
    }
  }

  // The relay was killed. An editor can still save its work.
  if not has_ended { _ = ProcessControl.signal(program, :hup) }
  :exited(0)
}

fn detach(terminal: net.ConnId, words: [Text]) -> exec.ExitStatus {
  command = launch.command(Stage.become(Process.pid()).words(words))
  :started(child) = exec.start_detached(command, exec.Start { ..inheriting, group: :new_group })
    else return :exited(1)
  :exited(if Exec.set_foreground(terminal, child) is :done { 0 } else { 1 })
}

fn become(parent: Int, words: [Text]) -> exec.ExitStatus {
  while Process.is_alive(parent) and tasks.sleep(1ms) is :woke {}

  // The carriage return leaves the terminal's count of columns as it was.
  io.write_stdout("{Process.pid()}\r")
  match exec.replace(launch.command(words), exec.Start { passes_inherited_fds: true }) {
    :invalid => :not_runnable
    cause => :failed(cause)
  }
}

pub fn Stage.perform(self, words: [Text]) -> exec.ExitStatus {
  if self is :become(parent) { return become(parent, words) }

  :ok(terminal) = Exec.standard_stream(:output) else return :exited(1)
  if self is :detach { return detach(terminal, words) }

  // SIGUSR1 may be sent to every copy of `letters`, as the switch.
  sockets.receive_signals([ending_signal, :hup, :usr1], signals => lead(terminal, words, signals))
}

// Takes over the program from the stages that are starting on this terminal.
pub fn adopt(terminal: net.ConnId) -> exec.Child? {
  // What follows the number is the program's own output.
  var digits = List<u8>()
  while digits.all(byte => byte.is_digit()) {
    if Net.read(terminal, edit digits, 1) is not :ok(_) { return none }
  }

  :ok(child) = Exec.take_adopted(try digits[..digits.size - 1].to_int()) else return none
  child
}
