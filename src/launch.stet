// Starts the user's program on a pseudo-terminal.
import exec
import terminal
import ./screen { Length }

fn terminal_modes() -> exec.TerminalModes? {
  :ok(output) = Exec.standard_stream(:output) else return none
  :ok(modes) = Exec.modes(output) else return none
  modes
}

// `words` are the program's name and its arguments.
pub type Plan { words: List<Text>, input: exec.Stdio, modes: exec.TerminalModes? }

// Call this before the terminal is made raw, so that the program gets the user's own settings. If
// data is piped in, the program reads that directly, and standard input becomes the keyboard.
pub fn Plan.new(take words: List<Text>) -> Plan {
  input: exec.Stdio = if Terminal.is_terminal(:input) {
    :terminal
  } else {
    :conn(terminal.take_over_input().stream)
  }

  Plan { words, input, modes: terminal_modes() }
}

pub fn Plan.start(self, columns: Length, rows: Length) -> exec.StartResult {
  options = exec.Start {
    input: @input,
    output: :terminal,
    error: if Terminal.is_terminal(:error) { :terminal } else { :inherit },
    rows,
    columns,
    terminal_modes: @modes,
    passes_inherited_fds: true,
    parent_death_signal: :hup,  // An editor can then save its work.
  }

  exec.start(exec.any_program(@words[0], @words[1..]), options)
}
