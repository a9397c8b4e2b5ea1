// One sitting of `pick`: asks about letter after letter, and saves each answer as it's given.
import io
import random
import tasks
import terminal
import extra/tui
import ./chart { Chart }
import ./picker { Answer, Picker }
import ./profile { Letter, Pick }
import ./profile_file
import ./rounds { RoundCount }
import ./theme { Palette, Theme }

type Booth { display: tui.Display, keys: tui.InputParser, shades: Chart }

fn Booth.ask(edit self, screen: terminal.Screen, take question: Picker, progress: Str) -> Answer {
  while not tasks.is_canceled() {
    while @keys.next() is some(event) {
      answer = question.handle(event, @shades) else continue
      if answer is :quit or picker.fits(screen.size()) { return answer }
    }

    io.write_stdout(@display.draw(question.draw(screen.size(), @shades, progress)))
    patience = @keys.next_timeout() else forever
    (input, is_resized) = tasks.race(
      () => tasks.limit_waits(patience, () => Stdin.read(4096)),
      () => screen.wait_for_resize(),
    )
    if is_resized { @display.invalidate() }
    match input {
      :ok(bytes) => @keys.push(bytes)
      :timed_out => @keys.flush()
      :canceled => {}
      :closed | :failed(_) | :malformed => break
    }
  }

  :quit
}

fn ask_all(
  screen: terminal.Screen,
  path: Path,
  letters: [Letter],
  total: RoundCount,
  palette: Palette,
) {
  // A sitting saves the answer that was just given, and only takes a pick back when it's asked to.
  claim before profile_file.change(_, changes) {
    changes is [change] and match change {
      :add(_, pick) => last Booth.ask returned :picked(picked) and picked == pick
      :undo(..) => last Booth.ask returned :go_back
      :forget(_) => false
    }
  }

  modes = tui.Modes {
    mouse: true,
    palette: if palette is :direct { :true_color } else { :ansi256 },
  }

  var booth = Booth {
    display: tui.Display.new(modes),
    keys: tui.InputParser.new(4096),
    shades: Chart(Theme(palette)),
  }

  var saved = profile_file.load(path), answered = List<(Letter, Pick)>()
  var rng = random.new(Random.below(1 << 62))
  var next = rounds.next_letter(saved, letters, total, none, edit rng)
  while next is some(letter) {
    round = saved.picks_for(letter).size + 1
    done = letters.count(other => saved.picks_for(other).size >= round)
    progress = "Round {round} of {total}, letter {done + 1} of {letters.size}"
    match booth.ask(screen, Picker(letter, edit rng), progress) {
      :picked(pick) => {
        saved = profile_file.change(path, [:add(letter, pick)])
        answered.push((letter, pick))
        next = rounds.next_letter(saved, letters, total, letter, edit rng)
      }
      :go_back => if answered.pop() is some((earlier, pick)) {
        saved = profile_file.change(path, [:undo(earlier, pick)])
        next = earlier
      }
      :quit => return
    }
  }
}

pub fn hold(path: Path, letters: [Letter], total: RoundCount, palette: Palette) {
  (_, received) = terminal.full_screen(5s, screen => ask_all(screen, path, letters, total, palette))
  if received is some(signal) { Signals.exit_with_signal(signal) }
}
