# Reviews

## 2027-01-08, of c84a5b1

### What I tried
The built program ran in tmux 3.3a, usually beside a window without it. No graphical terminal was tried.
- bash, less, man, Vim, top, gdb's TUI, Python and `letters` inside itself, with switches and resizes
  down to 1 by 1. Also about 1,450 random runs of sequences, switches and resizes, on all three palettes.
- Pipes, redirects, extra descriptors, odd arguments and environments, signals, nohup and a 2 MB paste.
- Profiles that were cut short, linked or damaged in a sitting, and two sittings at once. No pick was lost.
- A 9 MB line, 100,000 lines, random bytes, emoji, Hindi and true-color text. The slowest took 16 s.

Below, every letter and digit is kept, and `run` stands for `letters --palette truecolor run
--background black --foreground '#e5e5e5' --xterm-colors`. Resizes are by `tmux resize-window`.

### Bugs, worst first
**1. After the window is narrowed, a switch writes one line over another.** In a window of 60 by 10:

    run sh -c 'printf "Name: bob\nThis line of help is fifty characters long, or so.\033[1;10H"; sleep 60'

Resize to 40 by 10, and press Ctrl-]. The top row should still read `This line of help is fifty
characters lo`, since the text never changes (SPEC.md, rule 1). It becomes `Name lbob of help is fifty
characters lo`, and a second press doesn't mend it. Digits are overwritten too: with
`printf "one\ntwo\n%050d\n%050d\n%050d\033[2;4H" 1 2 3`, the row `0000000001` becomes `two0000001`.

**2. Widening the window in a pager or an editor adds text to the shell's screen.** It needs no switch.
Make a file whose lines are wider than the window:

    for i in $(seq 0 99); do
      echo "line $i of the notes, which is long enough to fill the width of any window here"
    done > notes.txt

In a window of 60 by 10, start `run env PS1='$ ' bash --norc`. Type `echo hello` and `less notes.txt`,
resize to 70 by 10, and press q. The screen should read as it does without `letters` (rule 1), where
tmux itself joins the first line to a leftover of the pager's:

    line 0 of the notes, which is long enough to fill the width $ echo hel
    lo
    hello

With `letters`, the second row reads `loecho hello`. `vim --clean` and `gdb -tui` do the same.

**3. With 16 colors, an underlined warning loses its color and gains no mark.** With `--palette 16`:

    run printf '\e[4mab\e[m\n\e[4;31mab\e[m\n'

The red line should still differ from the plain one. Rule 4 says that a visible warning never loses its
color without gaining a mark. The two lines come out in exactly the same styles. So do `\e[4;44m` and
`\e[4;31;44m`. The claims allow it, since they take the program's own underline for a mark.

**4. When its input is a pipe or a file, the program loses some of its environment, and descriptor 9.**
Each of these works without `run`, and with `run` when the input is the terminal:

| Input | Right answer | What it did |
|-|-|-|
| `env app.mode=test run printenv app.mode < /dev/null` | prints `test` | prints nothing, and exits with 1 |
| in bash, `f() { echo fn; }; export -f f; echo \| run bash -c f` | prints `fn` | `f: command not found` |
| `echo \| run sh -c 'echo b >&9' 9> out` | writes `b` to out | `9: Bad file descriptor` |

SPEC.md says that any program is relayed, and nothing warns of the missing variables. /bin/sh was dash.

### Known gaps that could hurt, for the owner to decide
README.md or NOTES.md allows each of these, and I saw each one.
- **A pale warning vanishes.** Text in color 181, a pink with a chroma under 0.07, is drawn exactly as
  plain text is. A pastel theme's warnings could go unseen.
- **Text that's hidden by its color can be revealed.** `\e[30msecret` on black is shown in full color if
  the terminal doesn't report color 0 and `--xterm-colors` isn't given. Bold black on black
  (`\e[1;30;40m`) is shown even with it, and so is #010101 on black.
- **A command that's typed ahead is lost.** `echo ahead`, typed during `run sleep 1`, appears on the
  screen as though it were entered, and never runs.
- **A background job's lines form a staircase** while `run` is running, if no pipe is involved.
- **`kill -STOP` doesn't stop the program,** which is continued at once.

Not counted: with wrapping off, tmux drops a letter that's written over 👍🏽, and a switch brings it back.
