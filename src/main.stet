// The command line of `letters`.
import cli
import io
import terminal
import ./profile_file
import ./summary

// Repaints terminal programs in the colors that you see for letters and digits.
data Options {
  profile: cli.File?,  // where your picks are kept, in place of ~/.config/letters/profile.json
  action: Action,
}

type Action =
  | show  // list your letters, and which were kept

Options is cli.Cli { profile as "--profile FILE", action as "COMMAND" }

fn show(path: Path) -> u8 {
  io.write_stdout(summary.of(profile_file.load(path), terminal.palette(:output)))
  0
}

fn perform(options: Options) -> u8 {
  path = options.profile?.path() else profile_file.default_path()
  match options.action {
    :show => show(path)
  }
}

fn main() -> u8 {
  options = cli.read<Options>("letters") catch e { return cli.report(e) }
  perform(options) catch e { io.report(1, "letters: {e}") }
}
