// What `preview` prints: the colors that `run` would draw each kept letter in, in plain text.
import ./color { Rgb }
import ./paint { Painter }
import ./style { Style }
import ./widths

// `ink` is none if the letter isn't recolored.
data Sample { shown: Style, ink: Rgb?, backing: Rgb?, is_on_color: Bool }

fn sample(painter: Painter, char: Char, pick: Rgb) -> Sample {
  // The overlay never paints a character whose width terminals may disagree on.
  shown = if widths.of(char) is :columns(_) { painter.paint(char, Style {}) } else { Style {} }
  Sample {
    shown,
    ink: shade_of(painter, shown.foreground),
    backing: shade_of(painter, shown.background),
    is_on_color: painter.is_on_color(shown.foreground, pick),
  }
}

fn shade_of(painter: Painter, ink: style.Color) -> Rgb? {
  if ink is :usual { none } else { painter.terminal.shade(ink, :foreground) }
}

fn Sample.description(self) -> Text {
  ink = @ink else return "not recolored"
  if @backing is some(gray) { return "as {ink} on {gray}" }
  if @is_on_color { "as {ink}" } else { "as {ink} off color" }
}

// With `has_styles`, each letter is drawn in its colors. Like `run`, that first resets the style.
pub fn of(painter: Painter, has_styles: Bool) -> Text {
  var text = if has_styles { "\u{1b}[m" } else { "" }, true_count = 0
  for letter in painter.letters.keys().sorted() {
    pick = painter.letters[letter]
    drawn = sample(painter, letter.char_list()[0], pick)
    pen = if has_styles { drawn.shown } else { Style {} }
    text.add("{style.transition(Style {}, pen)}{letter}{style.transition(pen, Style {})}")
    text.add("  {pick} {drawn.description()}\n")
    if drawn.is_on_color { true_count += 1 }
  }

  text + "True to your picks: {true_count} of {painter.letters.size}.\n"
}
