# Notes

## Open questions
- **What's the hue of a color that the terminal doesn't report?** It can't be known, so such text is
  underlined and never tinted, even if the theme happens to be xterm's. `--xterm-colors` gives it
  xterm's tints.
- **Which color does bold text stand for?** Some terminals show colors 0 to 7 as 8 to 15 in bold, and
  on Solarized those have other hues. The tint follows the color that the program named.
- **Is that a key or a reply?** Some terminals send Shift-F3 or Ctrl-F3 just as they report the
  cursor. While the overlay waits for a report, such a key is taken for it, which breaks rule 6.

## Rules that must always hold
1. The text that a program shows, and where it shows it, never change.
2. Every letter that's recolored meets my chosen contrast against the background that it's really on.
3. A letter only gets a color that I picked for it consistently. Any other keeps the program's color.
4. A program's warnings and selections still stand out.
5. Switching the overlay off gives me the program's own styling back, exactly, unless that might
   move the text. Then the text wins.
6. The program gets everything that I type, apart from the switch key, and nothing that I didn't.
7. A pick that I've made is never lost, unless I ask for that.
8. The background that stands for a program's color has that color's hue, whatever my theme.
9. A letter is never recolored in a hue that I didn't pick for it.

## Other rules
- Distance, hue and chroma are Oklab's.
- A letter's picks are consistent when every two are within 0.15.
- A capital shares its letter's color. An é is a letter of its own, though an e that's followed by a
  separate accent counts as an e.
- A letter that had "no color" in any round isn't kept. A kept one gets its most central pick.
- Backspace takes back this sitting's own latest pick, and leaves any that another has made since.
- The chart turns at random for each question, and `show` hides an unfinished letter's picks, so that
  an answer can't be copied. Picking needs 256 colors and a window of 76 by 23.
- `run` refuses to start until some letter is kept, or if its output isn't a terminal.
- A recolored letter is within 45 degrees of its pick's hue, or is a gray, with a chroma under 0.04.
  A pick of black, white or pure gray is only shown as a gray. In bold, that goes for a color's
  bright form too.
- A color that's hard to read is made just light or dark enough, and then gets the palette's closest
  color that's allowed.
- A letter keeps the program's color if its background is unknown, or if no allowed color has the
  chosen contrast on it.
- Colored text gets a tint that, as it's shown, is within 30 degrees of its hue and has a chroma of at
  least 0.025. That's a mix of its color with the background, or failing that with a gray that's as
  light. It's underlined instead if it has a background already, if no such tint would be noticed and
  leave it readable, or if there are only 16 colors.
- Spaces, borders, symbols outside ASCII, and wide letters that aren't kept are never restyled.
- Letters in dim or gray text get a fainter shade of their color, which still meets the contrast.
  With true color, it fades toward gray if fading toward its background would spoil its hue.
- A character is only drawn again if its place is certain. These keep their colors when the overlay is
  switched off, until the program draws over them:
  - The scrollback, which no program can rewrite, and lines that a taller window pulls back from it.
  - After a resize, the lines below the cursor. If the width changed, also the last long line at or
    above the cursor, and all that's above it, since terminals wrap those in different ways.
  - A screen that something else has written to, or any on a terminal that never reports its cursor.
  - A line's last character, if a long emoji is printed up to it on a terminal that makes that wider
    than two columns.
  - A screen that gets a sequence the overlay can't follow while a switch would have to wait (below).
- Before a picture, or another sequence that the overlay can't follow, the letters on the screen go
  back to the program's colors. Nothing is recolored in origin mode, between side margins, or while
  the whole screen is in reverse video.
- A switch waits for the program's next move or reset of style if terminals would disagree on how to
  put the cursor back, as they do after a relative move from the end of a full line. If the output then
  pauses on a flag or a joined emoji, which may be unfinished, it waits for what comes next.
- Output that needs many questions to the terminal, such as a binary file, passes unpainted.
- The terminal is taken to use UTF-8, and to give East Asian "ambiguous" characters one column.
- SIGUSR1 switches the overlay too. Switching it on asks for the terminal's colors again, so do that
  after changing the theme. The switch key does nothing inside a bracketed paste.
- `run` exits with the program's code, 128 plus its signal, 127 if it's missing or 126 if it can't
  start. If `letters` is told to stop, the program gets SIGHUP and three seconds.
