// The command line of `letters`.
import cli
import error
import io
import terminal
import ./profile { Letter }
import ./profile_file
import ./rounds { RoundCount }
import ./sitting
import ./summary
import ./theme { Palette }

// Repaints terminal programs in the colors that you see for letters and digits.
data Options {
  profile: cli.File?,  // where your picks are kept, in place of ~/.config/letters/profile.json
  palette: Palette?,   // the colors that the terminal has, if TERM and COLORTERM are wrong
  action: Action,
}

type Action =
  | pick(Pick)                 // pick your colors, or carry on from where you stopped
  | show                       // list your letters, and which were kept
  | forget(letters: Alphabet)  // discard your picks for these letters

data Pick {
  letters: Alphabet = "abcdefghijklmnopqrstuvwxyz0123456789",  // what to ask about
  rounds: RoundCount = profile.min_rounds,                     // how many times to ask about each
}

type Alphabet = Text
  where not it.is_empty() and it.char_list().all(char => profile.letter_of(char) is not none),
    "must be letters and digits"

Options is cli.Cli {
  profile as "--profile FILE", palette as "--palette", action as "COMMAND"
}

Pick is cli.Cli { letters as "--letters LETTERS" }

fn letters_in(alphabet: Alphabet) -> List<Letter> {
  Set.of(alphabet.char_list().filter_map(profile.letter_of)).keys()
}

fn detected_palette() -> Palette {
  match terminal.palette(:output) {
    :true_color => :direct
    :ansi256 => :indexed
    :ansi16 => :basic
    :no_color | :plain => fail error.other("this needs a terminal with colors (see --palette)")
  }
}

fn pick(path: Path, options: Pick, palette: Palette) -> u8 {
  if palette is :basic {
    fail error.other("picking needs at least 256 colors (see --palette)")
  }

  sitting.hold(path, letters_in(options.letters), options.rounds, palette)
  show(path)
}

fn forget(path: Path, letters: Alphabet) -> u8 {
  _ = profile_file.change(path, letters_in(letters).map(letter => profile.Change.forget(letter)))
  0
}

fn show(path: Path) -> u8 {
  io.write_stdout(summary.of(profile_file.load(path), terminal.palette(:output)))
  0
}

fn perform(options: Options) -> u8 {
  path = options.profile?.path() else profile_file.default_path()
  match options.action {
    :pick(picking) => pick(path, picking, options.palette else detected_palette())
    :show => show(path)
    :forget(letters) => forget(path, letters)
  }
}

fn main() -> u8 {
  options = cli.read<Options>("letters") catch e { return cli.report(e) }
  perform(options) catch e { io.report(1, "letters: {e}") }
}
