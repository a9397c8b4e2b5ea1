// The real terminal, which the rest of a pipeline may be writing to as well.
import exec
import io
import net
import unix

const vertical_tab: u8 = 0x0b

// Raw mode stops the system from putting a carriage return before each line feed, whoever writes
// it. With `adds_returns`, it goes on doing that.
pub type Tty {
  pub readonly is_in_pipeline: Bool,
  stream: net.ConnId? = none,
  pub readonly usual_modes: exec.TerminalModes? = none,
  adds_returns: Bool = false,
}

pub fn Tty.new(is_in_pipeline: Bool) -> Tty {
  :ok(stream) = Exec.standard_stream(:output) else return Tty { is_in_pipeline }
  :ok(usual_modes) = Exec.modes(stream) else return Tty { is_in_pipeline, stream }
  adds_returns = is_in_pipeline and usual_modes.has(:opost) and usual_modes.has(:onlcr)
  Tty { is_in_pipeline, stream, usual_modes, adds_returns }
}

// Returns the mode to go back to, or none if the terminal refuses.
pub fn Tty.make_raw(self) -> unix.InputMode? {
  :done(previous) = Terminal.set_input_mode(:raw) else return none
  if @adds_returns and @stream is some(stream) and Exec.modes(stream) is :ok(raw) {
    // The other changes to output, such as expanding tabs, are left to the program's own terminal.
    var modes = exec.TerminalModes { ..raw, output: 0 }
    modes.set([:opost, :onlcr], true)
    _ = Exec.set_modes(stream, modes)
  }

  previous
}

// What to write so that these bytes land as they would in raw mode. A terminal takes a vertical tab
// for a line feed, and the system adds nothing to one.
pub fn Tty.encoded(self, bytes: [u8]) -> List<u8> {
  claim result.size == bytes.size
  claim every at, byte in bytes {
    is_bare_feed = byte == '\n' and (at == 0 or bytes[at - 1] != '\r')
    result[at] == if @adds_returns and is_bare_feed { 0x0b } else { byte }
  }

  var sent = copy bytes
  if not @adds_returns { return sent }
  for at, byte in bytes {
    if byte == '\n' and bytes.get(at - 1) != '\r' { sent[at] = vertical_tab }
  }

  sent
}

pub fn Tty.write(self, bytes: [u8]) {
  claim if succeeds {
    any io.write_stdout(sent) returned _ { sent == @encoded(bytes) }
      or any Stdout.write(sent) returned _ { sent == @encoded(bytes) }
  }

  if not @is_in_pipeline { return io.write_stdout(@encoded(bytes)) }

  // Only a write that blocks keeps other processes' text from landing inside one of its sequences.
  Stdout.write(@encoded(bytes))
  if Stdout.flush() is :failed(reason) { fail io.Error { path: "standard output", reason } }
}
