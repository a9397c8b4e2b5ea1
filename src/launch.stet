// Starts the user's program on a pseudo-terminal.
import exec
import net
import terminal
import ./screen { Length }

fn terminal_modes() -> exec.TerminalModes? {
  :ok(output) = Exec.standard_stream(:output) else return none
  :ok(modes) = Exec.modes(output) else return none
  modes
}

// `words` are the program's name and its arguments.
pub type Plan { words: List<Text>, piped_input: net.ConnId?, modes: exec.TerminalModes? }

// Call this before the terminal is made raw, so that the program gets the user's own settings. If
// data is piped in, the program reads that directly, and standard input becomes the keyboard.
pub fn Plan.new(take words: List<Text>) -> Plan {
  piped_input: net.ConnId? = if Terminal.is_terminal(:input) {
    none
  } else {
    terminal.take_over_input().stream
  }

  Plan { words, piped_input, modes: terminal_modes() }
}

pub fn Plan.start(self, columns: Length, rows: Length) -> exec.StartResult {
  var options = exec.Start {
    input: :terminal,
    output: :terminal,
    error: if Terminal.is_terminal(:error) { :terminal } else { :inherit },
    rows,
    columns,
    terminal_modes: @modes,
    passes_inherited_fds: true,
    parent_death_signal: :hup,  // An editor can then save its work.
  }

  // std/children only types at a terminal that starts as the child's input, so a shell swaps the
  // pipe in.
  var words = @words
  if @piped_input is some(pipe) {
    options.extra_fds = [pipe]
    options.first_extra_fd = 9
    words = ["/bin/sh", "-c", `exec "$@" <&9 9<&-`, "letters"]
    words.extend(@words)
  }

  exec.start(exec.any_program(words[0], words[1..]), options)
}
