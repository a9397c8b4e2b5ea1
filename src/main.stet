// The command line of `letters`.
import cli
import error
import exec
import io
import terminal
import ./color { Contrast, Rgb }
import ./inbox { SwitchKey }
import ./leader
import ./paint { Painter }
import ./preview
import ./profile { Letter, Profile }
import ./profile_file
import ./relay
import ./rounds { RoundCount }
import ./sitting
import ./summary
import ./theme { Palette, Theme }

// Repaints terminal programs in the colors that you see for letters and digits.
data Options {
  profile: cli.File?,  // where your picks are kept, in place of ~/.config/letters/profile.json
  palette: Palette?,   // the colors that the terminal has, if TERM and COLORTERM are wrong
  action: Action,
}

type Action =
  | pick(Pick)  // pick your colors, or carry on from where you stopped
  | run(program: Text, arguments: cli.Rest, Look, Run)  // run a program in your colors
  | preview(Look)  // list the colors that run would draw your letters in
  | show  // list your letters, and which were kept
  | forget(letters: Alphabet)  // discard your picks for these letters

data Pick {
  letters: Alphabet = "abcdefghijklmnopqrstuvwxyz0123456789",  // what to ask about
  rounds: RoundCount = profile.min_rounds,                     // how many times to ask about each
}

data Look {
  contrast: Contrast = 4.50,  // the least contrast for a recolored letter
  backing: Bool,              // put gray behind a letter that couldn't otherwise have its color
  accents: Bool,              // give a letter such as é the color of the one under its accent
  background: Rgb?,           // the terminal's background, if it doesn't report that
  foreground: Rgb?,           // the terminal's text color, if it doesn't report that
  xterm_colors: Bool,         // assume xterm's 16 colors, if the terminal doesn't report its own
}

data Run {
  key: KeyName = "]",  // with Ctrl, this key switches the overlay off and on
}

type KeyName = Text
  where it.size == 1 and SwitchKey.of(it[0]) is not none,
    "must be ], \\ or a lower-case letter other than h, i, j and m"

type Alphabet = Text
  where not it.is_empty() and it.char_list().all(char => profile.letter_of(char) is not none),
    "must be letters and digits"

Options is cli.Cli {
  profile as "--profile FILE", palette as "--palette", action as "COMMAND"
}

Pick is cli.Cli { letters as "--letters LETTERS" }

Run is cli.Cli { key as "--key KEY" }

Look is cli.Cli {
  contrast as "--contrast RATIO",
  background as "--background COLOR",
  foreground as "--foreground COLOR"
}

fn letters_in(alphabet: Alphabet) -> List<Letter> {
  Set.of(alphabet.char_list().filter_map(profile.letter_of)).keys()
}

fn detected_palette() -> Palette {
  match terminal.palette(:output) {
    :true_color => :direct
    :ansi256 => :indexed
    :ansi16 => :basic
    :no_color | :plain => fail error.other("this needs a terminal with colors (see --palette)")
  }
}

fn pick(path: Path, options: Pick, palette: Palette) -> u8 {
  if palette is :basic {
    fail error.other("picking needs at least 256 colors (see --palette)")
  }

  sitting.hold(path, letters_in(options.letters), options.rounds, palette)
  show(path)
}

fn forget(path: Path, letters: Alphabet) -> u8 {
  claim before profile_file.change(_, changes) {
    every change in changes { letters_in(letters).has(change.letter()) }
  }

  if not profile_file.exists(path) { return 0 }
  _ = profile_file.change(path, letters_in(letters).map(letter => profile.Change.forget(letter)))
  0
}

fn show(path: Path) -> u8 {
  io.write_stdout(summary.of(profile_file.load(path), terminal.palette(:output)))
  0
}

// Its theme is what the options say, which the terminal's own reports override.
fn painter_for(saved: Profile, look: Look, palette: Palette) -> Painter {
  claim if succeeds {
    result.letters == saved.kept_colors()
      and (result.contrast, result.uses_backing) == (look.contrast, look.backing)
      and (result.colors_accents, result.rejected) == (look.accents, saved.rejected_letters())
  }

  if look.backing and palette is :basic {
    fail error.other("--backing needs at least 256 colors (see --palette)")
  }

  letters = saved.kept_colors()
  if letters.is_empty() {
    fail error.other("no letter has a color yet (see `letters pick`)")
  }

  var assumed = Theme(palette, look.xterm_colors)
  if look.background is some(shade) { assumed.shades[:background] = shade }
  if look.foreground is some(shade) { assumed.shades[:foreground] = shade }
  Painter {
    letters,
    terminal: assumed,
    contrast: look.contrast,
    uses_backing: look.backing,
    colors_accents: look.accents,
    rejected: saved.rejected_letters(),
  }
}

fn show_preview(path: Path, look: Look, palette: Palette?) -> u8 {
  // Like `run`, it goes by the profile's kept colors and the options that were given.
  claim before preview.of(painter, _) {
    (painter.contrast, painter.uses_backing) == (look.contrast, look.backing)
      and last profile_file.load returned saved
      and painter.letters == saved.kept_colors()
  }

  has_terminal = Terminal.is_terminal(:output)
  if not has_terminal and palette is none {
    fail error.other("without a terminal, this needs both --palette and --background")
  }

  var painter = painter_for(profile_file.load(path), look, palette else detected_palette())
  if has_terminal { painter.terminal = relay.ask_for_colors(painter) }
  if not painter.terminal.shades.has(:background) {
    fail error.other("the terminal's background color isn't known (see --background)")
  }

  io.write_stdout(preview.of(painter, has_styles: has_terminal))
  0
}

// Exits as the program did, with a shell's codes for one that was killed or couldn't start.
fn exit_code(status: exec.ExitStatus, name: Text) -> u8 {
  match status {
    :exited(code) => u8(code)
    :killed(signal) => u8(128 + signal)
    :failed(:missing) => io.report(127, "letters: {name}: no such program")
    :failed(cause) => io.report(126, "letters: {name}: {cause}")
    :not_runnable => io.report(126, "letters: {name}: it isn't a program")
    :timed_out | :needs_terminal | :too_large | :canceled =>
      io.report(1, "letters: {name} was stopped")
  }
}

fn run(path: Path, words: List<Text>, look: Look, options: Run, palette: Palette) -> u8 {
  // The program is painted in the profile's kept colors, at the contrast that was asked for.
  claim before relay.run(_, painter, _) {
    painter.contrast == look.contrast
      and painter.uses_backing == look.backing
      and painter.colors_accents == look.accents
      and last profile_file.load returned saved
      and painter.letters == saved.kept_colors()
      and painter.rejected == saved.rejected_letters()
  }

  painter = painter_for(profile_file.load(path), look, palette)
  exit_code(relay.run(words, painter, options.key[0]) else return 1, words[0])
}

fn perform(options: Options) -> u8 {
  // Only `pick` and `forget` change the saved picks, apart from the program that the user runs.
  claim never uses files except [
    files.read,
    io.make_private_folders,
    profile_file.change,
    exec.start,
  ]
  claim never uses profile_file.change except [sitting.ask_all, forget]
  claim before profile_file.change(_, _) { options.action is :pick(_) | :forget(_) }
  claim before forget(_, letters) { options.action == :forget(letters) }

  path = options.profile?.path() else profile_file.default_path()
  match options.action {
    :pick(picking) => pick(path, picking, options.palette else detected_palette())
    :run(program, arguments, look, running) => {
      palette = options.palette else detected_palette()
      run(path, [program] + arguments.texts(), look, running, palette)
    }
    :preview(look) => show_preview(path, look, options.palette)
    :show => show(path)
    :forget(letters) => forget(path, letters)
  }
}

fn main() -> u8 {
  // The copies that start the user's program don't touch the saved picks.
  claim never uses files except [perform, exec.start, exec.start_detached, exec.replace]

  if leader.stage_in(Env.args().map(argument => "{argument}")) is some((stage, words)) {
    return exit_code(stage.perform(words), words[0])
  }

  options = cli.read<Options>("letters") catch e { return cli.report(e) }
  perform(options) catch e { io.report(1, "letters: {e}") }
}
