# Reviews

## 2027-01-08, of c84a5b1

### What I tried
The built program ran in tmux 3.3a, usually beside a window without it. No graphical terminal was tried.
- bash, less, man, Vim, top, gdb's TUI, Python and `letters` inside itself, with switches and resizes
  down to 1 by 1. Also about 1,450 random runs of sequences, switches and resizes, on all three palettes.
- Pipes, redirects, extra descriptors, odd arguments and environments, signals, nohup and a 2 MB paste.
- Profiles that were cut short, linked or damaged in a sitting, and two sittings at once. No pick was lost.
- A 9 MB line, 100,000 lines, random bytes, emoji, Hindi and true-color text. The slowest took 16 s.

Below, every letter and digit is kept, and `run` stands for `letters --palette truecolor run
--background black --foreground '#e5e5e5' --xterm-colors`. Resizes are by `tmux resize-window`.

### Bugs, worst first
**1. After the window is narrowed, a switch writes one line over another.** In a window of 60 by 10:

    run sh -c 'printf "Name: bob\nThis line of help is fifty characters long, or so.\033[1;10H"; sleep 60'

Resize to 40 by 10, and press Ctrl-]. The top row should still read `This line of help is fifty
characters lo`, since the text never changes (SPEC.md, rule 1). It becomes `Name lbob of help is fifty
characters lo`, and a second press doesn't mend it. Digits are overwritten too: with
`printf "one\ntwo\n%050d\n%050d\n%050d\033[2;4H" 1 2 3`, the row `0000000001` becomes `two0000001`.

**2. Widening the window in a pager or an editor adds text to the shell's screen.** It needs no switch.
Make a file whose lines are wider than the window:

    for i in $(seq 0 99); do
      echo "line $i of the notes, which is long enough to fill the width of any window here"
    done > notes.txt

In a window of 60 by 10, start `run env PS1='$ ' bash --norc`. Type `echo hello` and `less notes.txt`,
resize to 70 by 10, and press q. The screen should read as it does without `letters` (rule 1), where
tmux itself joins the first line to a leftover of the pager's:

    line 0 of the notes, which is long enough to fill the width $ echo hel
    lo
    hello

With `letters`, the second row reads `loecho hello`. `vim --clean` and `gdb -tui` do the same.

**3. With 16 colors, an underlined warning loses its color and gains no mark.** With `--palette 16`:

    run printf '\e[4mab\e[m\n\e[4;31mab\e[m\n'

The red line should still differ from the plain one. Rule 4 says that a visible warning never loses its
color without gaining a mark. The two lines come out in exactly the same styles. So do `\e[4;44m` and
`\e[4;31;44m`. The claims allow it, since they take the program's own underline for a mark.

**4. When its input is a pipe or a file, the program loses some of its environment, and descriptor 9.**
Each of these works without `run`, and with `run` when the input is the terminal:

| Input | Right answer | What it did |
|-|-|-|
| `env app.mode=test run printenv app.mode < /dev/null` | prints `test` | prints nothing, and exits with 1 |
| in bash, `f() { echo fn; }; export -f f; echo \| run bash -c f` | prints `fn` | `f: command not found` |
| `echo \| run sh -c 'echo b >&9' 9> out` | writes `b` to out | `9: Bad file descriptor` |

SPEC.md says that any program is relayed, and nothing warns of the missing variables. /bin/sh was dash.

### Known gaps that could hurt, for the owner to decide
README.md or NOTES.md allows each of these, and I saw each one.
- **A pale warning vanishes.** Text in color 181, a pink with a chroma under 0.07, is drawn exactly as
  plain text is. A pastel theme's warnings could go unseen.
- **Text that's hidden by its color can be revealed.** `\e[30msecret` on black is shown in full color if
  the terminal doesn't report color 0 and `--xterm-colors` isn't given. Bold black on black
  (`\e[1;30;40m`) is shown even with it, and so is #010101 on black.
- **A command that's typed ahead is lost.** `echo ahead`, typed during `run sleep 1`, appears on the
  screen as though it were entered, and never runs.
- **A background job's lines form a staircase** while `run` is running, if no pipe is involved.
- **`kill -STOP` doesn't stop the program,** which is continued at once.

Not counted: with wrapping off, tmux drops a letter that's written over 👍🏽, and a switch brings it back.

## 2027-01-08, a second look, at 921ff54

### What I tried
The code is the same as above, and so are the setup and the meaning of `run`. The numbering carries on.
- Pipelines whose first command uses the keyboard, scripts with helpers, Ctrl-C, and slow links.
- These showed nothing wrong: tmux inside `letters`, with splits, copy mode and switches; `--accents` on
  656 Latin letters, against Python's Unicode tables; the contrast of 9,354 of `preview`'s colors, worked
  out separately; 140 picks, each saved as it was shown; and the program's limits and signal masks.
- Up to 5 MB of rainbow text, colored art, tabs and progress bars. The slowest took 9 s.

### Bugs, worst first
**5. A script that logs through `tee` loses its last output, on the screen and in the log.**

    run bash -c 'exec > >(tee log) 2>&1; echo "error: disk full"; exit 1'

The error should appear and be saved, as it always was without `run` (rule 1). In 12 tries of 12, nothing
appeared and no log was made. With `run bash -c 'exec > >(tee log); seq 30000'`, the log had 18,235 of
the 30,000 lines, with no warning. It's whole when that command is typed into `run bash`. Likewise, the
job in `run sh -c '(sleep 1; echo ok > out) &'` never writes its file.

**6. A password prompt earlier in a pipeline loses keys, and some of the password is shown.**

    ssh-keygen -q -t ed25519 -N hunter2 -f key
    (sleep 0.5; ssh-keygen -y -f key) | run cat

Type `hunter2` and Enter, 0.15 s apart. The public key should be printed and the passphrase unseen, as
with a plain `cat` or `less`. In 8 tries of 10 it was refused or the prompt hung, and 7 of those showed
part of it, as in `Enter passphrase: n2` (rule 11). Without the `sleep`, 3 of 10 did so. With `run less`,
the lost keys act as less's commands. This prompt never took its Enter, in 20 tries of 20:

    python3 -c 'import getpass; print(len(getpass.getpass()))' | run cat

README.md offers `ls -l | letters run less`, and doesn't warn of this. `sudo` and `ssh` weren't tried.

**7. On a slow link, the terminal's replies are typed into the shell.** The link was a relay that passes
output at 1 Mbit/s and queues the rest, standing in for SSH. The file is 27 KB:

    for i in $(seq 500); do echo "line $i of the notes, with some ordinary words in it"; done > notes.txt
    printf 'total:\t500\n' >> notes.txt
    run cat notes.txt

The next prompt should be empty, as it is without `run`, or on a fast link. It reads `$ n;9R`, so typing
`echo hi` runs `n` and `9Recho hi`. NOTES.md only allows this of `preview`. To see it with no relay, pause
a tmux server that you can spare. That leaves `$ nR`:

    P=$(tmux display -p '#{pid}'); run sh -c "kill -STOP $P; printf 'a\tb\n'"; kill -CONT $P

**8. On that link, switching off leaves the screen colored.** In `run bash --norc`, type `cat notes.txt`,
wait until all is quiet, and press Ctrl-]. The program's styles should come back (rule 5), as they do on
a fast link, and none of NOTES.md's exceptions fits. The colors stay, and two more presses don't help.
Without the file's last line, it happens if Ctrl-] is pressed while the text is still arriving.

**9. Smaller ones.**

| Input | Right answer | What it did |
|-|-|-|
| `run ls /nope 2> /dev/pts/3`, another window's terminal | the error goes to that window | it goes to this one |
| `run sh -c 'printf "\033]0;title"; sleep 6; echo hello'` | `hello`, since tmux gives up on the cut-off title (rule 1) | shows nothing |
| `\e[38;5;248mf`, a light gray hint, on white | a fainter f, as NOTES.md says of gray text | the same as a plain f, as is color 236 on black |
| Keep Turkish ı as red and i as green, and print `I` | red, since `pick` showed the pair `I ı` | green; and with only ς kept, Σ is plain |

### For the owner to decide
- **Ctrl-C only reaches the program, so what you meant to stop carries on.** In
  `bash -c 'for f in 1 2 3; do run sleep 2; echo removing $f; done'`, it ends one `sleep`, and all three
  lines are printed. In `(sleep 3; touch out) | run cat`, the file is still made. Without `run`, both stop.
- **`forget` adds a letter that was never picked.** `show` then lists it as unfinished, and counts it.
  With a mistyped `--profile`, `forget` makes a new file and reports nothing.
