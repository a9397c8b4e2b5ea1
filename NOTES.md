# Notes

## Open questions
None.

## Rules that must always hold
1. The text that a program shows, and where it shows it, never change.
2. Every letter that's recolored meets my chosen contrast against the background that it's really on.
3. A letter only gets a color that I picked for it consistently. Any other keeps the program's color.
   With `--accents`, an accented letter counts as its base until it has three picks of its own. One
   that was picked and not kept keeps the program's color, until I forget it.
4. A program's warnings and selections still stand out. A visible warning never loses its color
   without gaining a mark, unless the program had underlined it already.
5. Switching the overlay off gives me the program's own styling back, exactly, unless that might
   move the text. Then the text wins.
6. The program gets everything that I type, apart from the switch key, and nothing that I didn't.
7. A pick that I've made is never lost, unless I ask for that.
8. The background that stands for a program's color has that color's hue, whatever my theme.
9. A letter is never recolored in a hue that I didn't pick for it.
10. A pipeline's errors on the main screen read as they would without `letters`, switch or no switch.
11. Text that the program hid stays hidden.
12. With `--backing`, true color and a contrast up to 4.5, every kept letter in plain text on a known
    background is within 0.15 of its pick.
13. A backed letter meets my contrast against its backing, and a warning still has its mark.
14. A backing never spreads to other cells, unless stopping that might move the text.
15. `preview` names exactly the colors that `run` draws.
16. `--accents` changes nothing but the style of accented letters.
17. An accented letter that's kept is drawn the same with `--accents` as without it.
18. Within README.md's limits, `letters` never takes another command's keys, or leaves replies for
    my shell.
19. A program's ending never kills its helpers.
20. After a resize, the text reads as it would without `letters`, switch or no switch.

## Other rules
- Distance, hue and chroma are Oklab's.
- A letter's picks are consistent when every two are within 0.15.
- A capital shares its usual lower-case letter's color. So I goes with i and never with Turkish ı, and Σ
  goes with σ and never with ς, though `pick` shows those pairs.
- Without `--accents`, an é is a letter of its own. An e that's followed by a separate accent always
  counts as an e.
- A letter is accented if its canonical decomposition is one letter, its base, and then one or more
  combining marks. That goes for any script, so й counts as и. The base of ệ is e, even if ê is kept.
- An accented letter that counts as its base gets the same fitting, tint, underline and backing.
  `preview` still lists only the kept letters, and `--accents` saves nothing.
- Terminals disagree on repeats (ESC [ b) of a letter outside ASCII, so the overlay can't follow them.
  An accented letter that's repeated that way can lose its color, where its base wouldn't.
- A letter that had "no color" in any round isn't kept. A kept one gets its most central pick.
- `show` lists and counts only the letters that have a pick, which may be "no color". With nothing to
  forget, `forget` succeeds, and makes or changes no profile.
- Backspace takes back this sitting's own latest pick, and leaves any that another has made since.
- The chart turns at random for each question, and `show` hides an unfinished letter's picks, so that
  an answer can't be copied. Picking needs 256 colors and a window of 76 by 23.
- `run` refuses to start until some letter is kept, or if its output isn't a terminal.
- A recolored letter is within 45 degrees of its pick's hue, or is a gray, with a chroma under 0.04.
  A pick of black, white or pure gray is only shown as a gray. In bold, that goes for a color's
  bright form too.
- A color that's hard to read is made just light or dark enough, and then gets the palette's closest
  color that's allowed.
- A letter keeps the program's color if its background is unknown, or if no allowed color has the
  chosen contrast on it.
- Colored text gets a tint that, as it's shown, is within 30 degrees of its hue and has a chroma of at
  least 0.025. That's a mix of its color with the background, or failing that with a gray that's as
  light. It's underlined instead if it has a background already, if no such tint would be noticed and
  leave it readable, or if there are only 16 colors.
- Text in an unreported color is underlined, and never tinted. Colors 16 to 255 are taken to be
  xterm's until a program changes them.
- Colors 0, 7, 8 and 15 are taken for black, white and grays if they aren't reported, so they aren't
  underlined. Nor are they known to match the usual background, unless `--xterm-colors` is given.
- Bold text's tint follows the color that was named, even if the terminal brightens it. So does a bold
  letter's distance from its pick, though both of its forms need the contrast on a backing.
- A kept letter is off color if, without `--backing`, it isn't recolored or is more than 0.15 from its
  pick. With that option it gets the color that `--contrast 1` gives it in plain text of its weight, on
  the pure gray nearest the terminal's background on which that has the contrast. Distances are
  rounded to thousandths, and the darker gray wins a tie.
- If no gray will do, the backing is black or white, whichever contrasts more with the pick, and the
  letter is fitted to it. A letter that would still be off color gets no backing.
- With 256 colors, a backing is one of colors 16 to 255 that's a pure gray on this terminal. The
  darkest and the lightest of those serve as black and white.
- In colored text, a backing replaces its letter's tint, and the letter is underlined as if no tint
  would do. A backing follows a tint's rules at a switch, at a change of theme and in a pipeline.
- Colored text that the program underlined gets no backing, even where no tint will do.
- On a terminal that doesn't report its cursor, `run` is taken to start at the left margin. A letter
  that might wrap there stays in the program's style, if it would have had a backing. That's any past
  the line's width, or after a tab or a relative move, until the next line.
- Like a tint, a backing can still fill a new line where stopping that might move the text: after
  another process's unfinished line, or if its letter's repeats (ESC [ b) wrap in a pipeline, in insert
  mode or on a terminal that doesn't report its cursor.
- `preview` goes by the same options and reports as `run`. If its output isn't a terminal, it asks
  nothing and writes no styles. It then needs `--palette` as well as `--background`.
- `preview` resets a style that was left on, and doesn't bring it back.
- `preview` starts a new line first if the cursor is in the last column. It waits two seconds for the
  terminal's replies, and as long as `run` would for the rest once some have come. Keys that are typed
  ahead of it are lost.
- Spaces, borders, symbols outside ASCII, and wide letters that aren't kept are never restyled.
- Letters in dim or gray text get a fainter shade of their color, which still meets the contrast.
  With true color, it fades toward gray if fading toward its background would spoil its hue. Letters in
  a gray that's very near the background, as color 248 is to white or 236 to black, look like plain
  ones.
- A character is only drawn again if its place is certain. These keep their colors when the overlay is
  switched off, until the program draws over them:
  - The scrollback, which no program can rewrite, and lines that a taller window pulls back from it.
  - After a resize, the lines below the cursor. If the width changed, also the last long line at or
    above the cursor, and all that's above it, since terminals wrap those in different ways. A line
    with text from before `run` counts as long.
  - The whole screen, if a resize moves the cursor to another column. So too after a change of width
    with a long line below the cursor, or with any text below a cursor that's in the first column.
  - A screen that something else has written to, or any on a terminal that never reports its cursor.
  - A screen on which the terminal took over two seconds to say where its cursor is, as on a slow link.
  - A screen that's resized just after an emoji near the end of a line, or that gets an emoji or a
    cluster of letters which could be about as wide as it is.
  - What a full-screen program leaves behind, on a terminal with only one screen.
  - A screen on which a line doesn't wrap as expected, as after `tput rmam` before `run`.
  - Repeats of a letter that reach the end of a line in insert mode.
  - A screen that gets a sequence or a character that the overlay can't follow while a switch would
    have to wait (below).
- A socket counts as a pipe, and a file or /dev/null doesn't. Without a pipe, another process's line
  feed doesn't return to the left margin.
- A bad option or profile is reported without waiting for piped input. `preview` never waits for it.
- A named pipe that I can't write to holds the program back, if it was closed and empty before `run`.
- On a pipeline's main screen, letters keep the colors that they were printed in, even after a pager,
  a picture or a change of theme. A letter that wraps a tinted line stays in the program's style. Only
  a letter whose repeats (ESC [ b) come after a pause is sent again, as rule 1 needs in tmux.
- In a pipeline, keys and signals wait while the terminal isn't taking output.
- `run` can't see two things that make a resize move a line, and a switch can then move the text. One
  is a long line that was below the cursor as `run` started. The other is a pager's leftover in tmux's
  scrollback, if a later widening then moves the cursor up a line without changing its column.
- A scrolling region from before `run` stays as it is. If a resize leaves a region in doubt while the
  cursor is in the last column, the letters on the screen keep their colors.
- `run` turns off origin mode that was left on, and leaves the cursor where it was. If that's in the
  last column, it waits until the cursor has moved. On a pipeline's main screen, it leaves the mode on.
- A region from before `run` isn't found on a terminal whose cursor moves don't stop at its margins,
  and a switch can then move the text.
- A pipeline's line that ends in the microseconds while raw mode is being set, as `run` starts or is
  continued, pushes the next one to the right.
- After a full-screen program, the earlier lines get their colors back only if the terminal is seen
  to put its cursor back. Otherwise they stay in the program's colors. So does the top line, if the
  width changed meanwhile, and all of them if that line is blank or from before `run`.
- After a title or another string that a program never ends, its later output can stay unseen, though
  tmux alone would give up on the string after five seconds.
- With wrapping off, tmux drops a letter that's written over an emoji such as 👍🏽, and a switch brings
  it back.
- A character that's newer than Unicode 11 is never recolored, since a terminal may not know its width.
- A key that looks like the cursor's report, as Shift-F3 can, may still be taken for it as `run` or
  `preview` starts, or on a terminal that doesn't report its status.
- Before a picture, or another sequence that the overlay can't follow, the letters on the screen go
  back to the program's colors. Nothing is recolored in origin mode, between side margins, or while
  the whole screen is in reverse video.
- A switch waits for the program's next move or reset of style if terminals would disagree on how to
  put the cursor back, as they do after a relative move from the end of a full line. If the output then
  pauses on a flag or a joined emoji, which may be unfinished, it waits for what comes next.
- Output that needs many questions to the terminal, such as a binary file, passes unpainted.
- The terminal is taken to use UTF-8, and to give East Asian "ambiguous" characters one column.
- SIGUSR1 switches the overlay too. Switching it on asks for the terminal's colors again, so do that
  after changing the theme. The switch key does nothing inside a bracketed paste.
- A program that stops is continued at once, even after `kill -STOP`.
- All that a program writes to its terminal is shown, even if it had closed it for a while.
- `run` exits with the program's code, 128 plus its signal, 127 if it's missing or 126 if it can't
  start. If `letters` is told to stop, the program gets SIGHUP and three seconds. So do the helpers
  in its group, which are then killed with it.
- Keys that I type while `run` waits for helpers don't reach them, and Ctrl-] does nothing then.
- `ps` shows a second copy of `letters`, as `/proc/self/exe --stage lead`, which keeps the helpers
  alive. Without /proc there's none, and Linux hangs up on them as the program ends.
