// The running program, and our side of its pseudo-terminal.
//
// std/children stops reading a terminal for good once nobody has it open, though a program can open
// /dev/tty again. So it's only given the program at the end.
import children { Children }
import exec
import net
import tasks
import ./screen { Length }

// Nothing announces that a terminal has been opened again, so a closed one is tried this often.
const reopening_check = 20ms

const usual_read = 1 << 16

// Children is made for many programs, and this is the key of the only one.
const only = 0

pub type Program { child: exec.Child, terminal: net.ConnId, is_open: Bool = true }

pub fn Program.new(take child: exec.Child) -> Program {
  terminal = Exec.stream(child, :input) else panic("the program starts on a terminal")
  Program { child, terminal }
}

pub fn Program.resize(self, columns: Length, rows: Length) {
  _ = Exec.resize(@terminal, rows, columns)
}

// No shell could continue a program that has stopped, as top does at Ctrl-Z. One that's running or
// has ended takes no harm from this.
pub fn Program.resume(self) { _ = Exec.signal(@child, :cont, true) }

pub fn Program.has_ended(self) -> Bool { Exec.has_ended(@child) }

// Waits until the program may have written, ended or, if there's input for it, made room for some.
pub fn Program.wait(self, has_input: Bool) {
  _ = tasks.race(() => @wait_for_terminal(has_input), () => Exec.wait_without_reaping(@child))
}

fn Program.wait_for_terminal(self, has_input: Bool) {
  if @is_open {
    _ = Net.wait_for_any([@terminal], if has_input { [@terminal] } else { [] })
  } else {
    _ = tasks.sleep(reopening_check)
  }
}

// Sends what there's room for, and removes that from `typed`.
pub fn Program.send(self, edit typed: List<u8>) {
  if typed.is_empty() { return }
  if Net.write_some(@terminal, typed) is :sent(count) { typed.remove_range(0, count) }
}

// Returns some of the output that's waiting, if there is any.
pub fn Program.read(edit self) -> List<u8> {
  var output = List<u8>()

  // Another process's text mustn't come between a carriage return and its line feed.
  while output.size < usual_read or output.ends_with("\r") and output.size < 2 * usual_read {
    outcome = Net.read_some(@terminal, edit output, max(usual_read - output.size, 1))
    @is_open = outcome is :ok(_)
    if not @is_open or outcome is :ok(0) { break }
  }

  output
}

fn Program.into_children(take self) -> Children<Int> {
  var ending = Children<Int>.new(0)
  _ = ending.add(only, :started(take @child), stop: exec.StopOptions { signal: :hup, grace: 3s })
  ending
}

// Passes on the last output of a program that has ended, and returns how it did.
pub fn Program.finish<E>(take self, show: fn([u8]) fails E) -> exec.ExitStatus? {
  var ending = @into_children()
  while not tasks.is_canceled() {
    ending.wait()
    var output = List<u8>(), status: exec.ExitStatus? = none
    while ending.next() is some(event) {
      match event {
        :output(_, bytes) | :error(_, bytes) => output.extend(bytes)
        :writable(_) => {}
        :exited(_, outcome) => status = outcome.status
      }
    }

    show(output)
    if status is not none { return status }
  }

  none
}

// This looks to the program like the closing of its terminal.
pub fn Program.hang_up(take self) {
  var ending = @into_children()
  ending.stop_all()
}
