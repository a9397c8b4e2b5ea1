import random
import extra/tui { Pane }
import ./color { Contrast, distance }
import ./overlay { Overlay }
import ./profile { Letter }
import ./questions
import ./reference { backing_painter, light_theme, random_shade, random_theme }
import ./theme { Palette, Theme }
import ./tokens

// These are in order. The last is too new for terminals to agree on its width.
const alphabet: List<Letter> = ["7", "a", "é", "日", "\u{a7c1}"]

// A terminal on which `run` has printed each letter on a line of its own.
fn after_run(painter: Painter) -> Pane {
  var pane = Pane.new(60, 10, 0), painting = Overlay(painter, 60, 10)
  painting.push(alphabet.join("\r\n"))
  while painting.advance(true) is some(batch) {
    _ = pane.push(batch.bytes)
    var replies = tokens.Scanner()
    for question in batch.ours {
      if question is not :color(_) { replies.push(pane.push(question.sequence())) }
    }

    while replies.next() is some(token) {
      painting.answer(questions.reply_in(token) else panic("a pane only sends replies"))
    }
  }

  pane
}

fn seen(terminal: Theme, ink: tui.Color) -> Rgb? {
  named: List<tui.Color> = [:black, :red, :green, :yellow, :blue, :magenta, :cyan, :white]
  match ink {
    :rgb(red, green, blue) => Rgb(red, green, blue)
    :numbered(number) => terminal.shades[:numbered(number)]
    else => terminal.shades[:numbered(u8(try named.find(ink)))]
  }
}

test "on any theme, preview names and draws exactly the colors that run draws" (
  seed: u32,
  palette: Palette,
) {
  var rng = random.new(seed)
  contrasts: List<Contrast> = [1.00, 3.00, 4.50, 7.00, 21.00]
  painter = Painter {
    letters: Map.of(alphabet.reversed(), letter => (letter, random_shade(edit rng))),
    terminal: random_theme(edit rng, palette),
    contrast: contrasts[rng.below(contrasts.size)],
    uses_backing: palette is not :basic and each(false, true),
  }

  running = after_run(painter)
  var previewing = Pane.new(60, 10, 0), expected = "", true_count = 0
  _ = previewing.push(of(painter, has_styles: true).replace("\n", "\r\n"))
  for row, letter in alphabet {
    shown = running.row(row)[0].style
    expect previewing.row(row)[0].style == shown

    pick = painter.letters[letter]
    ink = seen(painter.terminal, shown.color) else {
      expected.add("{letter}  {pick} not recolored\n")
      continue
    }

    is_true = distance(ink, pick) <= 150
    if is_true { true_count += 1 }
    backing = seen(painter.terminal, shown.background).map(gray => " on {gray}") else ""
    expected.add("{letter}  {pick} as {ink}{backing}{if is_true { "" } else { " off color" }}\n")
  }

  expect of(painter, has_styles: false) == "{expected}True to your picks: {true_count} of 5.\n"
}

test "nothing is recolored if the terminal's text is in its background's color" {
  var painter = backing_painter(light_theme())
  painter.terminal.shades[:foreground] = color.white
  expect of(painter, has_styles: false).count("not recolored") == 6
}
