// These tests send the same output to two terminal emulators, one of them through the overlay.
import random
import extra/tui { Pane }
import ./color { Contrast, Rgb }
import ./reference {
  ansi, are_hues_within, backing_painter, chroma, dark_theme, light_theme, meets_wcag, random_theme,
  sample_painter, solarized_theme, ubuntu_theme,
}
import ./theme { Palette }

const columns = 12
const rows = 4

// `colors` are the terminal's real ones, which it reports if `tells_colors` is set.
type Bench {
  overlay: Overlay,
  painted: Pane = Pane.new(columns, rows, 0),
  plain: Pane = Pane.new(columns, rows, 0),
  sent: List<u8> = [],
  colors: Theme,
  contrast: Contrast,
  tells_colors: Bool,
  has_one_screen: Bool = false,
}

// The overlay is told this terminal's colors in advance.
fn Bench.new(palette: Palette = :direct) -> Bench {
  Bench {
    overlay: Overlay(sample_painter(palette), columns, rows),
    colors: dark_theme(palette),
    contrast: 4.50,
    tells_colors: false,
  }
}

// Draws a theme and a contrast. The overlay has to ask for the colors.
fn Bench.drawn(seed: u32, palette: Palette, uses_backing: Bool = false) -> Bench {
  var rng = random.new(seed ^ 2)
  colors = match rng.below(6) {
    0 => dark_theme(palette)
    1 => light_theme(palette)
    2 => ubuntu_theme(palette)
    3 => solarized_theme(palette)
    else => random_theme(edit rng, palette)
  }

  contrasts: List<Contrast> = [1.00, 3.00, 4.50, 7.00, 12.00]
  contrast = contrasts[rng.below(contrasts.size)]
  painter = Painter { ..sample_painter(palette, contrast), terminal: Theme(palette), uses_backing }
  Bench { overlay: Overlay(painter, columns, rows), colors, contrast, tells_colors: true }
}

// What's left of these bytes without the sequences that this terminal ignores.
fn Bench.heeded(self, bytes: [u8]) -> List<u8> {
  if not @has_one_screen { return copy bytes }
  var left = copy bytes
  for code in ["1049h", "1049l", "47h", "47l"] { left = left.replace(ansi("␛[?{code}"), "") }
  left
}

fn Bench.pump(edit self) {
  while @overlay.advance(true) is some(batch) {
    @sent.extend(batch.bytes)
    _ = @painted.push(@heeded(batch.bytes))
    var replies = Scanner()
    for question in batch.ours {
      if @tells_colors and question is :color(slot) {
        @overlay.answer(:color(slot, @colors.shades[slot]))
      } else {
        replies.push(@painted.push(question.sequence()))
      }
    }

    while replies.next() is some(token) {
      @overlay.answer(questions.reply_in(token) else panic("a pane only sends replies"))
    }
  }
}

fn Bench.write(edit self, bytes: [u8]) {
  _ = @plain.push(@heeded(bytes))
  @overlay.push(bytes)
  @pump()
}

fn relayed(text: Str, palette: Palette = :basic) -> Text {
  var bench = Bench(palette)
  bench.write(ansi(text))
  (bench.sent + bench.overlay.finish()).utf8_lossy().replace("\u{1b}", "␛")
}

test "only changes of style are added" {
  expect relayed("a7z\r\n") == "␛[91ma␛[93m7␛[39mz\r\n"
  expect relayed("␛[31mz␛[m z") == "␛[31m␛[4mz␛[24m␛[m z"
  expect relayed("a␛[") == "␛[91ma␛[39m␛["
}

test "letters that aren't text are left alone" {
  text = each("␛]0;a title\u{7}", "␛(0qq␛(B", "␛)0\u{e}q\u{f}", "␛[8ma␛[m", "\u{9b}7m")
  expect relayed(text) == text
}

test "text in its background's color is left as it is" {
  text = "␛[30;40mhunter2ab␛[31;41mab␛[0;38;2;0;0;0mab␛[m"
  expect relayed(text, :direct) == text
}

test "text that's bold black on black, or only nearly black, is recolored" {
  expect relayed(each("␛[1;30;40mab", "␛[0;38;2;1;1;1mab"), :direct)
    .contains("␛[38;2;255;0;0ma␛[38;2;94;94;255mb")
}

test "a warning in a color that the terminal doesn't report is underlined, and not tinted" {
  // xterm's 196 is a red, and its 244 is a gray.
  number = each(196, 244)
  var bench = Bench()
  bench.write(ansi("␛]4;{number};rgb:ff/20/20\u{7}␛[38;5;{number}mabort␛[m"))
  expect bench.writing().count(((_, shown, _)) => shown.underline and shown.background is :usual)
    == 5
}

test "a terminal that never answers still gets colors" {
  var mute = Overlay(sample_painter(:basic), columns, rows)
  mute.push("a")
  expect mute.advance(false) == Batch { bytes: ansi("␛[91ma").into_bytes(), ours: [], theirs: [] }
}

const samples: List<Text> = ansi("""
  a b q 7 z ab7 a-z abqz7abq 0123456789ab 日 é b\u{301} ⚠\u{fe0f} 7\u{fe0f}\u{20e3} 🇫🇷 👩\u{200d}🚀
  ␣ ↵ ↵↓ ↓ → \u{8} ␛M ␛D ␛E ␛7 ␛8 ␛(0 ␛(B ␛H ␛c ␛#8 ␛[s ␛[u ␛[Z ␛[!p
  ␛[H ␛[2;11H ␛[4;12H ␛[A ␛[2B ␛[3C ␛[2D ␛[5G ␛[3d ␛[E ␛[F
  ␛[K ␛[1K ␛[2K ␛[J ␛[1J ␛[2J ␛[2X ␛[2@ ␛[P ␛[L ␛[M ␛[S ␛[T ␛[2;3r ␛[r
  ␛[4h ␛[4l ␛[?7l ␛[?7h ␛[?6h ␛[?6l ␛[?1049h ␛[?1049l ␛[6n ␛]0;ab\u{7}
  ␛[m ␛[1m ␛[2m ␛[3m ␛[4m ␛[7m ␛[31m ␛[93m ␛[44m ␛[47m ␛[38;5;208m ␛[48;2;90;90;90m
  ␛[9m ␛[22m ␛[23m ␛[24m ␛[27m ␛[29m ␛[39m ␛[49m ␛[32m ␛[103m ␛[38;2;0;160;200m
  ␛[3J ␛[g ␛[3g ␛[2I ␛[20h ␛[20l ␛[?45h ␛[?45l ␛[?1048h ␛[?1048l
  """)
  .words()
  .map(word => word.replace("␣", " ").replace("↵", "\r").replace("↓", "\n").replace("→", "\t"))

// Generated numbers lean toward a few values, so a seed spreads the choices.
fn sample_output(seed: u32, count: u8) -> List<Text> {
  var rng = random.new(seed)
  List.filled_by(count, _ => samples[rng.below(samples.size)])
}

fn cells(pane: Pane) -> List<(Char, tui.Style)> {
  var found = List<(Char, tui.Style)>()
  for row in 0..rows {
    for run in pane.row(pane.lines_scrolled + row) {
      for char in run.text.chars { found.push((char, run.style)) }
    }
  }

  found
}

fn number_of(ink: tui.Color) -> u8? {
  named: List<tui.Color> = [:black, :red, :green, :yellow, :blue, :magenta, :cyan, :white]
  if ink is :numbered(number) { number } else { u8(try named.find(ink)) }
}

fn Bench.shade_of(self, ink: tui.Color, usual: Slot) -> Rgb {
  if ink is :rgb(red, green, blue) { return Rgb(red, green, blue) }
  @colors.shades[number_of(ink).map(number => Slot.numbered(number)) else usual]
}

// The colors of a character and of its background.
fn Bench.seen(self, shown: tui.Style) -> (Rgb, Rgb) {
  (front, back) = (@shade_of(shown.color, :foreground), @shade_of(shown.background, :background))
  if shown.reverse { (back, front) } else { (front, back) }
}

fn Bench.is_warning(self, own: tui.Style) -> Bool {
  ink = if own.reverse { own.background } else { own.color }
  number_of(ink) is some(1..=6 | 9..=14) or ink is not :usual and chroma(@seen(own).0) >= 0.07
}

fn Bench.is_hidden(self, own: tui.Style) -> Bool {
  (ink, paper) = @seen(own)
  ink == paper and not (own.bold and number_of(own.color) is some(0..=7))
}

fn Bench.is_marked(self, shown: tui.Style, own: tui.Style) -> Bool {
  shown.underline or color.distance(@seen(shown).1, @seen(own).1) >= 50
}

fn Bench.may_show(self, char: Char, ink: Rgb, paper: Rgb) -> Bool {
  pick = sample_letters.get("{char}") else return false
  meets_wcag(ink, paper, @contrast) and (chroma(ink) < 0.04 or are_hues_within(ink, pick, 45.0))
}

const sample_letters = sample_painter().letters

// Each character of visible ASCII, with the style that it's shown in and the program's own.
fn Bench.writing(self) -> List<(Char, tui.Style, tui.Style)> {
  own_cells = cells(@plain).filter(((char, _)) => char is '!'..='~')
  shown_cells = cells(@painted).filter(((char, _)) => char is '!'..='~')
  List.filled_by(shown_cells.size, at => (shown_cells[at].0, shown_cells[at].1, own_cells[at].1))
}

fn Bench.check_backed(self, char: Char, shown: tui.Style, own: tui.Style) {
  (ink, backing) = @seen(shown)
  expect @may_show(char, ink, backing) and color.distance(ink, sample_letters["{char}"]) <= 150
  expect own.background is :usual and not own.dim
  if @is_warning(own) {
    expect shown.underline and not own.underline
  } else {
    expect shown.underline == own.underline
  }
}

fn Bench.check_rules(self) {
  expect @painted.frame(0).text() == @plain.frame(0).text()
  expect @painted.frame(0).cursor == @plain.frame(0).cursor

  for (char, shown, own) in @writing() {
    (ink, paper) = @seen(shown)
    (own_ink, own_paper) = @seen(own)
    if @is_hidden(own) { expect shown == own }
    if ink != own_ink { expect @may_show(char, ink, paper) and not shown.dim }
    expect (shown.bold, shown.italic, shown.strike) == (own.bold, own.italic, own.strike)
    if @overlay.painter.uses_backing
        and shown.background != own.background
        and paper.is_pure_gray()
        and not own.reverse {
      @check_backed(char, shown, own)
      continue
    }

    if paper != own_paper {
      expect not own.reverse and own.background is :usual
      expect are_hues_within(paper, own_ink, 30.0) and chroma(paper) >= 0.025
    }

    if @is_warning(own) {
      expect shown == own or @is_marked(shown, own)
    } else {
      expect (paper, shown.underline) == (own_paper, own.underline)
    }
  }
}

test "the text stays in place, and only kept letters are recolored, legibly" (
  seed: u32,
  count: u8,
  palette: Palette,
) {
  var bench = Bench.drawn(seed, palette)
  for piece in sample_output(seed, count) {
    bench.write(piece)
    bench.check_rules()
  }
}

// Whether the terminal has a color that this character may be shown in.
fn Bench.can_show(self, char: Char, is_bold: Bool, paper: Rgb) -> Bool {
  if @colors.palette is :direct {
    return [color.black, color.white].any(ink => @may_show(char, ink, paper))
  }

  for number in 0..(if @colors.palette is :basic { 16 } else { 256 }) {
    forms = [number, if is_bold and number < 8 { number + 8 } else { number }]
    if forms.all(form => @may_show(char, @colors.shades[:numbered(u8(form))], paper)) {
      return true
    }
  }

  false
}

// Text that's left as the program drew it meets `check_rules`, but not this.
fn Bench.check_all_is_painted(self) {
  for (char, shown, own) in @writing() {
    if @is_hidden(own) { continue }

    (ink, paper) = @seen(shown)
    if @is_warning(own) { expect @is_marked(shown, own) }
    if sample_letters.get("{char}") is some(pick) and @can_show(char, own.bold, paper) {
      expect @may_show(char, ink, paper) and not shown.dim
      is_faint = own.dim or not @is_warning(own) and own.reverse and own.background is not :usual
      if @colors.palette is :direct and not is_faint and meets_wcag(pick, paper, @contrast) {
        expect ink == pick
      }
    }
  }
}

// Output that never makes the overlay lose track of a character.
const ordinary_samples: List<Text> = samples.filter(piece => {
  piece.bytes.all(byte => byte is ' '..='~') or piece.ends_with("m") or piece == "\r\n"
})

test "every warning is marked and every kept letter is painted, at once and after a switch" (
  seed: u32,
  count: u8,
  palette: Palette,
) {
  var bench = Bench.drawn(seed, palette), rng = random.new(seed)
  for _ in 0..count {
    bench.write(ordinary_samples[rng.below(ordinary_samples.size)])
    if rng.below(10) == 0 { bench.switch() }
    if bench.overlay.is_on { bench.check_all_is_painted() }
  }
}

test "it doesn't matter how the output is split" (seed: u32, count: u8) {
  text = sample_output(seed, count).join("")
  var whole = Bench(), split = Bench()
  whole.write(text)
  for byte in text.bytes { split.write([byte]) }
  expect whole.sent == split.sent
}

test "a redraw that's owed doesn't come between the halves of a flag" {
  var bench = Bench()
  bench.write(ansi("0123456789ab␛[?1049h␛[?1049l🇫"))
  bench.write("🇷")
  expect bench.sent.ends_with("🇫🇷")

  bench.switch()
  expect bench.is_restored()
}

fn Bench.switch(edit self) {
  @overlay.switch()
  @pump()
}

// Every cell's text and style, and the cursor.
fn picture(pane: Pane) -> Text {
  var display = tui.Display.new(tui.Modes {})
  display.draw(pane.frame(0))
}

fn Bench.is_restored(self) -> Bool { picture(@painted) == picture(@plain) }

test "switching off restores the screen, and switching on paints it again" {
  var bench = Bench()
  bench.write(ansi("ab ␛[31mbaz␛[m\r\n␛[7m0123456789ab"))
  painted = picture(bench.painted)
  expect not bench.is_restored()

  bench.switch()
  expect bench.is_restored()
  bench.switch()
  expect picture(bench.painted) == painted
}

test "a switch reaches the main screen once it's uncovered" {
  var bench = Bench()
  bench.write(ansi("ab␛[?1049hq"))
  bench.switch()
  bench.write(ansi("␛[?1049l"))
  expect bench.is_restored()
}

test "a shell's old lines aren't drawn over a pager's, on a terminal with only one screen" {
  var bench = Bench { ..Bench(), has_one_screen: true }
  bench.write("abq\r\n".repeat(rows))
  bench.write(ansi("␛[?1049h{"zzz\r\n".repeat(rows)}:\r␛[K␛[?1049l$ "))
  bench.check_rules()
}

test "a shell's lines are painted again after a pager, on a terminal with two screens" {
  var bench = Bench()
  bench.write("abq\r\n".repeat(rows))
  bench.write(ansi("␛[?1049h{"zzz\r\n".repeat(rows)}:\r␛[K␛[?1049l$ "))
  bench.check_rules()
  bench.check_all_is_painted()
}

// Sends the terminal something that the overlay doesn't see.
fn Bench.inherit(edit self, setup: Str) {
  _ = @plain.push(ansi(setup))
  _ = @painted.push(ansi(setup))
}

const tabs_of_four = "␛[3g␛[5G␛H␛[9G␛H\r"
const no_wrapping = "␛[?7l\n\n\n"

test "tab stops and wrapping that were set before the overlay started don't move the text" {
  (setup, text) = each(
    (tabs_of_four, "ab\tq7\r\n"),
    (no_wrapping, "ab\r\n0123456789abq7\r\n"),
    (no_wrapping, "␛[31m0123456789abq7"),
    (no_wrapping, "0123456789aq🇫🇷\r"),
  )
  var bench = Bench()
  bench.inherit(setup)
  bench.write(ansi(text))
  bench.switch()
  bench.check_rules()
}

test "nothing is drawn again on a screen that someone else has changed" {
  var bench = Bench()
  bench.write(ansi(each("\r\nab", "0123456789ab␛[K")))
  _ = bench.plain.push(ansi("␛[2J␛[H"))
  _ = bench.painted.push(ansi("␛[2J␛[H"))
  bench.switch()
  expect bench.is_restored()
}

fn Bench.in_pipeline() -> Bench {
  Bench { ..Bench(), overlay: Overlay(sample_painter(), columns, rows, is_in_pipeline: true) }
}

test "whatever the rest of a pipeline writes, the main screen's text stays in place" (
  seed: u32,
  count: u8,
) {
  errors: List<Text> = ["ERROR\r\n", "ERR", "ERROR: FULL!", "\r\n\r\n"]
  var bench = Bench.in_pipeline(), rng = random.new(seed ^ 1)
  for piece in sample_output(seed, count).filter(piece => piece != ansi("␛[?1049h")) {
    bench.write(piece)
    if rng.below(3) == 0 { bench.inherit(errors[rng.below(errors.size)]) }
    if rng.below(4) == 0 { bench.switch() }
    expect bench.painted.frame(0).text() == bench.plain.frame(0).text()
    expect bench.painted.frame(0).cursor == bench.plain.frame(0).cursor
  }
}

test "a pipeline's error doesn't take the style of the letter before it" {
  var bench = Bench.in_pipeline()
  bench.write(ansi(each("a", "␛[32ma")))
  bench.inherit("E")
  expect bench.writing() is [(_, letter, own), (_, error, _)] and letter != own and error == own
}

test "in a pipeline, a letter is only sent again for its repeats, if nothing else has come since" {
  var bench = Bench.in_pipeline()
  bench.write("a")
  error = each("", "E")
  bench.inherit(error)
  bench.write(ansi("␛[3b"))
  expect bench.sent.contains(ansi("a␛[3b")) == error.is_empty()
  expect bench.painted.frame(0).text() == bench.plain.frame(0).text()
}

test "a long output is never cut between a carriage return and its line feed" {
  var long = Overlay(sample_painter(), columns, rows, is_in_pipeline: true)
  long.push(each("", "z") + "\r\n".repeat(batch_bytes))
  while long.advance(false) is some(batch) { expect batch.bytes.ends_with("\r\n") }
}

test "output that once went wrong" {
  var bench = Bench()
  bench.write(
    ansi(
      each(
        "␛[4h👩\u{200d}🚀b",
        "␛[2;11H␛[?7lab\u{301}",
        "␛[93m日␛[2Da",
        "\nb␛[H␛[4ha0123456789ab",
        "ab␛[4;12H␛[?7lq␛[?7h␛[H",
        "0123456789ab␛[A🇫🇷",
        "0123456789ab␛[2D🇫🇷\r",
        "ab␛[?1049h␛[?6h␛[?1049l",
        "q␛(0␛[s␛8␛(B",
        "␛[31m␛[!p👩\u{200d}🚀␛[m7",
        "␛[31m␛[?1049l␛[47m7",
        "␛[31m␛[?1048laz",
        "␛[31m␛7␛[m␛[?1048h␛8az",
        "␛[20h␛cz\nab",
        "␛[2;3r0123456789a␛[?1049l👩\u{200d}🚀",
        "0123456789ab␛[1;10H7\u{fe0f}\r",
      )
    )
  )
  bench.check_rules()
  bench.switch()
  expect bench.is_restored()
}

test "a vowel sign or a soft hyphen doesn't take the style of the letter before it" {
  var bench = Bench()
  bench.write(ansi("␛[31mक␛[m"))
  bench.sent.clear()
  joiner = each("ि", "\u{ad}")
  bench.write(joiner)
  expect bench.sent.ends_with(ansi("क␛[39m{joiner}"))
}

test "a line's last letter is restored after a long cluster is printed up to it" {
  var bench = Bench()
  bench.write(ansi("0123456789ab␛[1;8Hकािी\r"))
  bench.switch()
  expect bench.is_restored()
}

test "a line is restored, wherever a cluster of any width is printed over it" {
  (column, signs) = (each(1..=columns), each(0..=3))
  var bench = Bench()
  bench.write(ansi("abqabqabqabq␛[1;{column}H{each("क", "a", "🇫")}{"ा".repeat(signs)}\r"))
  bench.check_rules()
  bench.switch()
  expect bench.is_restored()
}

// Whether the top line is restored, after this output, a taller window and a switch.
fn is_restored_after_resize(last_output: Str) -> Bool {
  var bench = Bench()
  bench.write(ansi("abq\r\n\r\n␛7␛[s{last_output}"))
  bench.plain.resize(columns, rows + 1)
  bench.painted.resize(columns, rows + 1)
  bench.overlay.resize(columns, rows + 1)
  bench.switch()
  bench.write(ansi("\r␛[m"))
  cells(bench.painted)[..3] == cells(bench.plain)[..3]
}

test "a resize after a restored cursor or an emoji doesn't leave the screen painted" {
  expect is_restored_after_resize(each("␛[u", "⚠\u{fe0f}"))
}

test "the lines above the cursor are restored after a resize, whatever the output paused on" {
  expect is_restored_after_resize(each("", "z", "zzzzzzzzzzzzz") + each(samples))
}

test "links and rare styles are restored too" {
  var bench = Bench()
  bench.write(ansi("␛]8;;file:x␛\\␛[4:3;5;53ma␛[m␛]8;;␛\\"))
  bench.sent.clear()
  bench.switch()
  expect bench.sent == ansi("␛[1;1H␛]8;;file:x␛\\␛[4:3;5;53ma␛]8;;␛\\").bytes
}

test "a switch doesn't wait after a full line and an erase, which is how top ends its screen" {
  var bench = Bench()
  bench.write(ansi("0123456789ab␛[m␛[K␛[44m␛[J␛[m"))
  bench.switch()
  expect bench.is_restored()

  bench.write("next")
  expect bench.is_restored()
}

test "a switch waits for as long as the cursor can't be put back" {
  var bench = Bench()
  bench.write(ansi(each("ab␛[s␛[31m␛[u", "0123456789ab␛[K", "0123456789ab␛[A")))
  bench.switch()
  bench.check_rules()
  bench.write(ansi("\r␛[m"))
  expect bench.is_restored()
}

test "switching never moves the text" (seed: u32, count: u8) {
  var bench = Bench.drawn(seed, :direct), rng = random.new(seed ^ 1)
  for piece in sample_output(seed, count) {
    bench.write(piece)
    if rng.below(4) == 0 { bench.switch() }
    bench.check_rules()
  }
}

// Half of the output comes from `favored`, and the switch is pressed now and then.
fn Bench.check_text_stays(edit self, seed: u32, count: u8, favored: [Text]) {
  var rng = random.new(seed ^ 1)
  for piece in sample_output(seed, count) {
    @write(if rng.below(2) == 0 { piece } else { ansi(favored[rng.below(favored.size)]) })
    if rng.below(4) == 0 { @switch() }
    expect @painted.frame(0).text() == @plain.frame(0).text()
    expect @painted.frame(0).cursor == @plain.frame(0).cursor
  }
}

test "the text stays in place, however many screens the terminal has" (seed: u32, count: u8) {
  var bench = Bench { ..Bench(), has_one_screen: each(true, false) }
  on_and_off: List<Text> = ["␛[?1049h", "␛[?1049l", "␛[?47h", "␛[?47l", "ab\r\n", "q7\r\n"]
  bench.check_text_stays(seed, count, on_and_off)
}

test "the text stays in place, whatever tab stops and wrapping the terminal starts with" (
  seed: u32,
  count: u8,
  stops: u16,
) {
  var bench = Bench()
  bench.inherit("␛[3g")
  for column in 1..columns {
    if ((stops >> column) & 1) == 1 { bench.inherit("␛[{column + 1}G␛H\r") }
  }

  bench.inherit(each("", no_wrapping))
  bench.check_text_stays(seed, count, ["\t", "␛[Z", "␛[2Z", "ab", "abqz7abq", "\r\n", "␛[31m"])
}

test "the text stays in place, whatever scrolling region the terminal starts with" (
  seed: u32,
  count: u8,
) {
  var bench = each(Bench(), Bench.in_pipeline()), rng = random.new(seed ^ 3)
  top = rng.between(1, rows - 1)
  bench.inherit("␛[{top};{rng.between(top + 1, rows)}r␛[{rng.between(1, rows)}H")
  bench.inherit("z".repeat(rng.between(0, columns)))
  moves: List<Text> = ["ab\r\n", "q7\r\n", "abqz7abq", "␛M", "␛[3A", "␛[3B", "␛[H", "␛[?1049h"]
  bench.check_text_stays(seed, count, moves)
}

test "origin mode that was left on is turned off, with the cursor where it was" (
  seed: u32,
  count: u8,
) {
  var bench = Bench(), rng = random.new(seed ^ 3)
  top = rng.between(1, rows - 1)
  bottom = rng.between(top + 1, rows)
  (row, column) = (rng.between(top, bottom), rng.between(1, columns - 1))
  _ = bench.plain.push(ansi("␛[{top};{bottom}r␛[{row};{column}H"))
  _ = bench.painted.push(ansi("␛[{top};{bottom}r␛[?6h␛[{row - top + 1};{column}H"))
  bench.check_text_stays(seed, count, ["ab\r\n", "abqz7abq", "␛M", "␛[3A", "␛[H", "␛[2;3r"])
}

test "in origin mode, lines land where they would, from any column and in a pipeline too" {
  var bench = each(Bench(), Bench.in_pipeline())
  bench.inherit("␛[{each("1;4", "2;3", "3;4")}r␛[?6h{"z".repeat(each(0, 5, columns - 1, columns))}")
  for line in ["abq\r\n", "q7\r\n", "ba"] {
    bench.write(line)
    bench.switch()
    bench.check_rules()
  }
}

test "whenever the overlay is off, the screen is exactly the program's" (
  seed: u32,
  count: u8,
  palette: Palette,
) {
  var bench = Bench.drawn(seed, palette), rng = random.new(seed ^ 1)
  for piece in sample_output(seed, count) {
    bench.write_and_settle(piece)
    if rng.below(if bench.overlay.is_on { 20 } else { 3 }) == 0 { bench.switch() }
    expect bench.overlay.is_on or bench.is_restored()
  }
}

// Leaves the two states in which a switch has to wait, which the test above covers.
fn Bench.write_and_settle(edit self, piece: Str) {
  @write(piece)
  if not @overlay.model.cursor.has_sure_look() { @write(ansi("␛(B␛[m")) }
  is_at_edge = @plain.frame(0).cursor?.0 == columns - 1
  if is_at_edge and not piece.bytes.all(byte => byte is '!'..='~') { @write("\r") }
}

test "letters are fitted again when a program changes the background" {
  var bench = Bench()
  bench.write("b")
  expect cells(bench.painted)[0].1.color == :rgb(0x5e, 0x5e, 0xff)

  bench.painted.set_colors((0, 0, 0), (255, 255, 255))
  bench.write(ansi("␛]11;white\u{7}"))
  expect cells(bench.painted)[0].1.color == :rgb(0, 0, 0x80)
}

test "nothing is recolored while the background isn't known" {
  (change, undo) = each(("␛]11;white\u{7}", "␛]111\u{7}"), ("␛[?5h", "␛[?5l"))
  var bench = Bench()
  bench.write(ansi("a{change}b"))
  expect bench.is_restored()

  bench.write(ansi(undo))
  expect cells(bench.painted)[1].1.color == :rgb(0x5e, 0x5e, 0xff)
}

test "a repeated character is the program's, even after a switch" {
  var bench = Bench()
  bench.write("az")
  bench.switch()
  bench.write(ansi(each("␛[3b!", "␛[14b!")))
  expect bench.is_restored()
  expect relayed("a␛[K␛[2b") == "␛[91ma␛[39m␛[K␛[2b"
  expect relayed("a␛[2bz") == "␛[91ma␛[2b␛[39mz"
}

test "no change of style parts a character from its repeats, which tmux would then drop" {
  expect relayed("␛[4h␛[11Ga␛[3b").contains("a␛[3b")
}

test "an accent in the last column is drawn again with wrapping on, or tmux would move it" {
  var bench = Bench()
  bench.write(ansi("{"z".repeat(2 * columns - 1)}b\u{301}␛[?7l\r"))
  bench.switch()
  expect bench.sent.contains(ansi("␛[?7hb\u{301}␛[?7l"))
}

test "with the overlay off, repeats of a painted letter that it has forgotten aren't left painted" {
  var bench = Bench()
  bench.write("a")
  bench.overlay.resize(1, rows)
  bench.overlay.resize(columns, rows)
  bench.switch()
  bench.write(ansi("␛[2b"))
  expect cells(bench.painted)[1..3] == cells(bench.plain)[1..3]
}

test "in a hurry, the rest passes without questions, and is painted afterward" {
  var bench = Bench(:basic)
  bench.write("a")
  bench.overlay.push(ansi("🇫🇷a␛[2Hq"))
  bench.overlay.hurry()
  passed = ansi("␛[1;1H␛[39ma🇫🇷a␛[2Hq").into_bytes()
  expect bench.overlay.advance(true) == Batch { bytes: passed, ours: [:cursor], theirs: [] }

  bench.overlay.answer(:cursor(1, 1))
  expect bench.overlay.advance(true)?.bytes == ansi("␛[2;1H␛[92mq").into_bytes()
}

test "no output and no reply can make it panic" (seed: u32, noise: List<List<u8>>) {
  var rng = random.new(seed), wild = Overlay(sample_painter(), 1, 1)
  for piece in sample_output(seed, 200) {
    wild.push(if rng.below(10) == 0 { rng.choice(noise) else [] } else { piece.bytes })
    if rng.below(10) == 0 { wild.resize(rng.between(1, 12), rng.between(1, 5)) }
    if rng.below(10) == 0 { wild.switch() }
    while wild.advance(rng.below(20) > 0) is some(batch) {
      if not batch.ours.is_empty() { wild.answer(:cursor(rng.below(4), rng.below(6))) }
    }
  }
}

// Counts the cells that are blank and have a background.
fn filled_blanks(pane: Pane) -> Int {
  cells(pane).count(((char, shown)) => char == ' ' and shown.background is not :usual)
}

test "backings follow the rules and stay in their cells, and a switch removes them" (
  seed: u32,
  count: u8,
) {
  var bench = Bench.drawn(seed, each(:indexed, :direct), uses_backing: true)
  var rng = random.new(seed ^ 1)
  for piece in sample_output(seed, count) {
    bench.write_and_settle(piece)
    if rng.below(if bench.overlay.is_on { 20 } else { 3 }) == 0 { bench.switch() }
    bench.check_rules()
    expect bench.overlay.is_on or bench.is_restored()
    expect filled_blanks(bench.painted) == filled_blanks(bench.plain)
  }
}

// A white terminal, on which an i is backed.
fn Bench.with_backing(is_in_pipeline: Bool = false) -> Bench {
  overlay = Overlay(backing_painter(light_theme()), columns, rows, is_in_pipeline)
  Bench { ..Bench(), overlay, colors: light_theme() }
}

const gray_backing = tui.Color.rgb(0x76, 0x76, 0x76)

// The characters that are on the backing of an i, with a space for each empty cell.
fn Bench.backed_text(self) -> Text {
  cells(@painted)
    .filter(((_, shown)) => shown.background == gray_backing)
    .map(((char, _)) => "{char}")
    .join("")
}

test "a backing doesn't spread when its letter wraps and scrolls a line" {
  count = each(1, 2, 3)
  var bench = Bench.with_backing()
  bench.write(
    "\n".repeat(rows) + "0".repeat(columns) + "i{"0".repeat(columns - 1)}".repeat(count - 1) + "i"
  )
  expect bench.backed_text() == "i".repeat(count)

  bench.switch()
  expect bench.is_restored()
  bench.switch()
  expect bench.backed_text() == "i".repeat(count)
}

test "a backing doesn't spread when its letter's repeats wrap and scroll a line" {
  var bench = Bench.with_backing()
  bench.write(ansi("{"\n".repeat(rows)}{"0".repeat(each(0..=columns))}i␛[{columns}b"))
  expect not bench.backed_text().contains(" ")
}

test "in a pipeline, a backing outlasts a switch, and a letter that wraps has none" {
  var bench = Bench.with_backing(is_in_pipeline: true)
  bench.write("\n".repeat(rows) + "0".repeat(columns) + "iI")
  bench.inherit("E")
  bench.switch()
  expect bench.backed_text() == "I"
}

test "backings come and go as a program changes the background" {
  var bench = Bench.with_backing()
  bench.write("ix")
  bench.painted.set_colors((255, 255, 255), (0, 0, 0))
  bench.write(ansi("␛]10;white;black\u{7}"))
  expect cells(bench.painted)[..2].map(((_, shown)) => shown.background)
    == [:usual, :rgb(0x75, 0x75, 0x75)]
}

// Passes output to a terminal that never answers.
fn Bench.write_unasked(edit self, text: Str) {
  _ = @plain.push(text)
  @overlay.push(text)
  while @overlay.advance(false) is some(batch) { _ = @painted.push(batch.bytes) }
}

test "a terminal that never answers gets backings, except where a letter may wrap" {
  var bench = Bench.with_backing()
  bench.write_unasked(ansi("I\r\n\r\n\r\n␛[1m00000000000Ii\r\nI"))
  expect bench.backed_text() == "II"
}

test "a backing doesn't spread on a terminal that never answers" (seed: u32, count: u8) {
  var bench = Bench.with_backing(), rng = random.new(seed ^ 1)
  for piece in sample_output(seed, count) {
    bench.write_unasked(piece)
    bench.write_unasked("i".repeat(rng.below(columns)))
    expect not bench.backed_text().contains(" ")
  }
}

// On this terminal, the é of the samples has been kept, and à and ḃ haven't.
fn Bench.with_accents(seed: u32, is_in_pipeline: Bool, colors_accents: Bool) -> Bench {
  drawn = Bench.drawn(seed, :direct, uses_backing: seed % 2 == 0)
  var painter = Painter { ..drawn.overlay.painter, colors_accents }
  painter.letters["e"] = Rgb(0x20, 0x70, 0x30)
  painter.letters["é"] = Rgb(0x70, 0x30, 0x90)
  Bench { ..drawn, overlay: Overlay(painter, columns, rows, is_in_pipeline) }
}

// Every cell, without the styles of à, ḃ and ẍ, or of the accents that are printed after them.
fn Bench.cells_but_accented(self) -> List<(Char, tui.Style?)> {
  var found = List<(Char, tui.Style?)>(), is_accented = false
  for (char, shown) in cells(@painted) {
    if not widths.joins_previous(char) { is_accented = char is 'à' | 'ḃ' | 'ẍ' }
    found.push((char, if is_accented { none } else { shown }))
  }

  found
}

// The repeats don't wrap. Where they do, a backing or a tint may fill the new line, as NOTES.md
// says.
const accented_samples: List<Text> =
  ansi("à ḃ àḃé àḃàḃàḃàḃàḃà à\u{301} à\u{fe0f} \rà␛[3b").split(' ').map(piece => "{piece}")

test "accents change nothing but the style of accented letters that aren't kept" (
  seed: u32,
  count: u8,
  is_in_pipeline: Bool,
) {
  var accented = Bench.with_accents(seed, is_in_pipeline, colors_accents: true)
  var usual = Bench.with_accents(seed, is_in_pipeline, colors_accents: false)
  var rng = random.new(seed ^ 1)
  for sample in sample_output(seed, count) {
    piece = if rng.below(4) == 0 {
      accented_samples[rng.below(accented_samples.size)]
    } else {
      sample
    }

    accented.write(piece)
    usual.write(piece)
    if rng.below(if usual.overlay.is_on { 20 } else { 3 }) == 0 {
      accented.switch()
      usual.switch()
    }

    expect accented.cells_but_accented() == usual.cells_but_accented()
    expect accented.painted.frame(0).cursor == usual.painted.frame(0).cursor
  }
}

test "painting an accented letter at a line's edge doesn't decide when others are drawn again" {
  // The move from the end of a full line leaves its a in the program's style, until a redraw.
  text =
    ansi("␛[4H{"z".repeat(columns - 1)}a␛[F{"z".repeat(columns - 1)}") + each("ẍ\r🇫🇷\r", "zẍ\r")
  [accented, usual] = [true, false].map(colors_accents => {
    painter = Painter { ..backing_painter(dark_theme()), colors_accents }
    var bench = Bench { ..Bench(), overlay: Overlay(painter, columns, rows) }
    bench.write(text)
    bench.cells_but_accented()
  }) else panic("there are two")

  expect accented == usual
}

test "an accented letter is sent as its base would be, through any output and any switch" (
  seed: u32,
  count: u8,
  is_in_pipeline: Bool,
) {
  var accented = Bench.with_accents(seed, is_in_pipeline, colors_accents: true)
  var bare = Bench.with_accents(seed, is_in_pipeline, colors_accents: false)
  var rng = random.new(seed ^ 1)
  for piece in sample_output(seed, count) {
    accented.write(if piece.starts_with("\u{1b}") { piece } else { piece.replace("a", "à") })
    bare.write(piece)
    if rng.below(if bare.overlay.is_on { 20 } else { 3 }) == 0 {
      accented.switch()
      bare.switch()
    }
  }

  expect accented.sent.replace("à", "a") == bare.sent
}
