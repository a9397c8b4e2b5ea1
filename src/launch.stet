// Starts the user's program on a pseudo-terminal.
import exec
import net
import terminal
import ./leader { Stage }
import ./program { Program }
import ./screen { Length }
import ./tty { Tty }

// A shell looks at our streams, so that the limits needn't list any more files.
fn ask_shell(script: Text, error: exec.Stdio) -> exec.StopResult? {
  options = exec.Start { input: :inherit, error }
  :started(shell) =
    exec.start(exec.any_program("/bin/sh", ["-c", script]), options) else return none
  exec.wait_for_end(shell)
}

// Whether standard input or standard error is a pipe, which in ksh is a socket.
fn has_pipe() -> Bool {
  if Terminal.is_terminal(:input) and Terminal.is_terminal(:error) { return false }

  // If the shell can't say, a pipe is the safer guess.
  script = "[ -p /dev/stdin ] || [ -p /dev/stderr ] || [ -S /dev/stdin ] || [ -S /dev/stderr ]"
  ask_shell(script, :inherit) != some(:exited(1))
}

// Waits until piped input has data or is closed, and reads none of it. Until then, an earlier
// command may be using the terminal to ask for a password. A file is always ready.
pub fn wait_for_input() {
  if Terminal.is_terminal(:input) { return }
  :ok(input) = Exec.standard_stream(:input) else return

  // That opened the pipe again, and Linux only tells a named pipe's new reader that it's closed
  // once a writer has come and gone.
  _ = ask_shell("[ -p /dev/stdin ] && : >> /dev/stdin", :discard)
  _ = Net.wait_for_any([input], [])
}

// `words` are the program's name and its arguments.
pub type Plan { words: List<Text>, piped_input: net.ConnId?, pub readonly real_terminal: Tty }

// Makes standard input the keyboard. Returns the terminal, and the data that was piped in, if any.
pub fn take_terminal() -> (Tty, net.ConnId?) {
  is_in_pipeline = has_pipe()
  piped_input: net.ConnId? = if Terminal.is_terminal(:input) {
    none
  } else {
    terminal.take_over_input().stream
  }

  (Tty(is_in_pipeline), piped_input)
}

// Call this before the terminal is made raw, so that the program gets the user's own settings. If
// data is piped in, the program reads that directly.
pub fn Plan.new(take words: List<Text>) -> Plan {
  (real_terminal, piped_input) = take_terminal()
  Plan { words, piped_input, real_terminal }
}

pub fn command(words: [Text]) -> Command { exec.any_program(words[0], words[1..]) }

// `status` says why.
pub data NotStarted { status: exec.ExitStatus }

fn start(words: [Text], options: exec.Start) -> exec.Child {
  match exec.start(command(words), options) {
    :started(child) => child
    :not_runnable => fail NotStarted { status: :not_runnable }
    :failed(cause) => fail NotStarted { status: :failed(cause) }
  }
}

pub fn Plan.start(self, columns: Length, rows: Length) -> Program {
  var options = exec.Start {
    input: :terminal,
    output: :terminal,
    error: if Terminal.is_terminal(:error) { :terminal } else { :inherit },
    rows,
    columns,
    terminal_modes: @real_terminal.usual_modes,
    passes_inherited_fds: true,
    parent_death_signal: :hup,  // An editor can then save its work.
  }

  // The terminal starts as the child's input, and a shell then swaps the pipe in.
  var words = @words
  if @piped_input is some(pipe) {
    options.extra_fds = [pipe]
    options.first_extra_fd = 9
    words = ["/bin/sh", "-c", `exec "$@" <&9 9<&-`, "letters"]
    words.extend(@words)
  }

  // Without /proc, the program has to lead its own session.
  if Exec.adopt_orphans() is not :done { return Program(start(words, options)) }

  exec.check_exists(command(words)) catch cause { fail NotStarted { status: :failed(cause) } }
  Program.led_by(start(Stage.lead.words(words), options))
    else fail NotStarted { status: :failed(:other) }
}
