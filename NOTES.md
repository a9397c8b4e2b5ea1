# Notes

## Open questions
- Does "switching the overlay off" cover lines that have scrolled out of the window? No program can
  rewrite a terminal's scrollback, so they keep the colors that they had when they left it.

## Rules that must always hold
1. The text that a program shows, and where it shows it, never change.
2. Every letter that's recolored meets my chosen contrast against the background that it's really on.
3. A letter only gets a color that I picked for it consistently. Any other keeps the program's color.
4. A program's warnings and selections still stand out.
5. Switching the overlay off gives me the program's own styling back, exactly.
6. The program gets everything that I type, apart from the switch key, and nothing that I didn't.
7. A pick that I've made is never lost, unless I ask for that.
