// Decides the style that each character is shown in while the overlay is on.
import unicode
import ./color { Contrast, Percent, Rgb, distance, has_contrast, hue_gap }
import ./highlights
import ./profile { Letter }
import ./style { Color, Style }
import ./terms { displayed, fill, is_backed, is_filled, kept_for, strokes }
import ./theme { Theme }

// How far a letter fades toward its background, in text that the program plays down.
const fade: Percent = 35

const max_letter_hue_gap = 45.0

// Anything less colorful than this is a gray, which any letter may be shown in.
const gray_chroma = 0.04

pub data Painter {
  letters: Map<Letter, Rgb>,
  terminal: Theme,
  contrast: Contrast,
  uses_backing: Bool = false,
  colors_accents: Bool = false,
  rejected: Set<Letter> = Set(),  // picked inconsistently or as having no color
}

// The color that was kept for this character or, if that's asked for, for its base.
spec fn Painter.pick_for(self, char: Char) -> Rgb? {
  if kept_for(@letters, char) is some(pick) { return pick }
  if not @colors_accents or terms.is_among(@rejected, char) { return none }
  kept_for(@letters, try terms.base_of(char))
}

// Both of a style's colors are known and have this contrast, however the terminal treats bold text.
spec fn is_legible(terminal: Theme, shown: Style, contrast: Contrast) -> Bool {
  not shown.is_dim and every brightens: Bool {
    is_bright = brightens and shown.is_bold
    displayed(terminal, shown.foreground, :foreground, is_bright) is some(front)
      and displayed(terminal, shown.background, :background, is_bright and shown.is_reversed)
        is some(back)
      and has_contrast(front, back, contrast)
  }
}

spec fn may_stand_for(shade: Rgb, pick: Rgb) -> Bool {
  shade == pick
    or terms.has_no_hue(shade)
    or terms.chroma(shade) < 0.04
    or terms.are_hues_within(shade, pick, 45.0)
}

// The character is a gray or has the hue of `pick`, however the terminal treats bold text.
spec fn is_true_to(terminal: Theme, shown: Style, pick: Rgb) -> Bool {
  strokes(shown) is not :usual and every brightens: Bool {
    displayed(terminal, strokes(shown), :foreground, brightens and shown.is_bold) is some(front)
      and may_stand_for(front, pick)
  }
}

// A letter with this pick may be drawn in `ink` on `paper`, however the terminal treats bold text.
spec fn Painter.allows(self, ink: Color, is_bold: Bool, pick: Rgb, paper: Rgb) -> Bool {
  displayed(@terminal, ink, :foreground, false) is some(plain)
    and displayed(@terminal, ink, :foreground, is_bold) is some(bright)
    and may_stand_for(plain, pick)
    and has_contrast(plain, paper, @contrast)
    and may_stand_for(bright, pick)
    and has_contrast(bright, paper, @contrast)
}

// The terminal has some color that would do.
spec fn Painter.can_show(self, is_bold: Bool, pick: Rgb, paper: Rgb) -> Bool {
  if @terminal.palette is :direct {
    any shade: Rgb { has_contrast(shade, paper, @contrast) }
  } else {
    any number: u8 {
      terms.numbered_ink(@terminal.palette, number) is some(ink)
        and @allows(ink, is_bold, pick, paper)
    }
  }
}

// None of the palette's numbered colors that would do is closer to `wanted` than `ink` is.
spec fn Painter.is_closest(
  self,
  ink: Color,
  wanted: Rgb,
  is_bold: Bool,
  pick: Rgb,
  paper: Rgb,
) -> Bool {
  every number: u8 {
    if terms.numbered_ink(@terminal.palette, number) is some(other)
        and @allows(other, is_bold, pick, paper) {
      displayed(@terminal, ink, :foreground, false) is some(chosen)
        and @terminal.shades.get(:numbered(number)) is some(rival)
        and terms.is_no_farther(chosen, rival, wanted)
    }
  }
}

// The terminal has true color, the text isn't played down, and the pick can be read in `cell`.
spec fn needs_no_fitting(
  terminal: Theme,
  own: Style,
  cell: Style,
  pick: Rgb,
  contrast: Contrast,
) -> Bool {
  terminal.palette is :direct
    and not terms.may_be_faint(terminal, own)
    and fill(terminal, cell) is some(paper)
    and has_contrast(pick, paper, contrast)
}

fn Painter.suits(self, shade: Rgb, pick: Rgb, paper: Rgb) -> Bool {
  claim result == (may_stand_for(shade, pick) and has_contrast(shade, paper, @contrast))

  if not shade.is_legible_on(paper, @contrast) { return false }
  is_gray = shade.is_pure_gray() or shade.lab().chroma() < gray_chroma
  is_gray or shade == pick or hue_gap(shade, pick) is some(gap) and gap <= max_letter_hue_gap
}

fn Painter.can_use(self, ink: Color, is_bold: Bool, pick: Rgb, paper: Rgb) -> Bool {
  claim result == @allows(ink, is_bold, pick, paper)

  bright: Color = if is_bold and ink.index() is some(n) and n < 8 { :indexed(n + 8) } else { ink }
  @terminal.shade(ink, :foreground) is some(plain_shade)
    and @terminal.shade(bright, :foreground) is some(bright_shade)
    and @suits(plain_shade, pick, paper)
    and @suits(bright_shade, pick, paper)
}

fn Painter.closest_usable(self, wanted: Rgb, is_bold: Bool, pick: Rgb, paper: Rgb) -> Color? {
  claim if result is some(ink) { @allows(ink, is_bold, pick, paper) and ink is not :usual }
  claim if result is some(ink) { @is_closest(ink, wanted, is_bold, pick, paper) }
  claim if @terminal.palette is :direct {
    if @allows(:direct(wanted), is_bold, pick, paper) { result == :direct(wanted) }
  } else {
    if @can_show(is_bold, pick, paper) { result is not none }
  }

  for (ink, _) in @terminal.closest(wanted) {
    if ink is not :usual and @can_use(ink, is_bold, pick, paper) { return ink }
  }

  none
}

// Returns the palette's closest color to the faded pick that's true to it and can be read on
// `paper`.
fn Painter.fit(self, pick: Rgb, fading: Percent, is_bold: Bool, paper: Rgb) -> Color? {
  claim if result is some(ink) { @allows(ink, is_bold, pick, paper) and ink is not :usual }
  claim if @can_show(is_bold, pick, paper) { result is not none }
  claim if @terminal.palette is :direct and fading == 0 and has_contrast(pick, paper, @contrast) {
    result == :direct(pick)
  }

  claim if fading == 0 and has_contrast(pick, paper, @contrast) and result is some(ink) {
    @is_closest(ink, pick, is_bold, pick, paper)
  }

  // True color only offers the one shade that's wanted, which the paper may have turned to its own
  // hue.
  faded = pick.toward(paper, fading)
  for wanted in [faded, pick.toward(paper.grayed(), fading), faded.grayed()] {
    legible = try wanted.made_legible(paper, @contrast)
    if @closest_usable(legible, is_bold, pick, paper) is some(ink) { return ink }
  }

  none
}

// Returns none if the background isn't known, or if nothing that's true to the pick has enough
// contrast against it.
fn Painter.recolored(self, base: Style, pick: Rgb) -> Style? {
  claim if result is some(shown) {
    is_legible(@terminal, shown, @contrast)
      and is_true_to(@terminal, shown, pick)
      and fill(@terminal, shown) == fill(@terminal, base)
      and shown.underline == base.underline
      and (shown.is_hidden, shown.is_bold, shown.effects)
        == (base.is_hidden, base.is_bold, base.effects)
      and (base.is_reversed or not shown.is_reversed and shown.background == base.background)
  }

  claim if fill(@terminal, base) is some(paper) and @can_show(base.is_bold, pick, paper) {
    result is not none
  }

  claim if needs_no_fitting(@terminal, base, base, pick, @contrast) {
    result is some(shown) and strokes(shown) == :direct(pick)
  }

  claim if not terms.may_be_faint(@terminal, base)
      and fill(@terminal, base) is some(paper)
      and has_contrast(pick, paper, @contrast)
      and result is some(shown) {
    @is_closest(strokes(shown), pick, base.is_bold, pick, paper)
  }

  filling = if base.is_reversed { base.foreground } else { base.background }
  paper = try @terminal.shade(filling, if base.is_reversed { :foreground } else { :background })
  fading: Percent = if highlights.is_faint(@terminal, base) { fade } else { 0 }
  ink = try @fit(pick, fading, base.is_bold, paper)

  // The usual text color can only fill a cell in reverse video. Dimming would spoil the contrast.
  if base.is_reversed and filling is :usual {
    Style { ..base, background: ink, is_dim: false }
  } else {
    Style { ..base, foreground: ink, background: filling, is_reversed: false, is_dim: false }
  }
}

// Whether a letter in this color is as close to its pick as two picks have to be.
pub fn Painter.is_on_color(self, ink: Color, pick: Rgb) -> Bool {
  claim result == terms.is_on_color(@terminal, Style { foreground: ink }, pick)

  ink is not :usual
    and @terminal.shade(ink, :foreground) is some(shade)
    and (shade == pick or distance(shade, pick) <= profile.tolerance)
}

// Returns a color for a letter and a gray to put behind it, or none if the terminal has no such
// pair.
fn Painter.ink_and_backing(self, pick: Rgb, is_bold: Bool, paper: Rgb) -> (Color, Color)? {
  claim if result is some((ink, backing)) {
    ink is not :usual
      and backing is not :usual
      and displayed(@terminal, backing, :background, false) is some(gray)
      and terms.has_no_hue(gray)
      and @allows(ink, is_bold, pick, gray)
      and if has_contrast(pick, gray, @contrast) { @is_closest(ink, pick, is_bold, pick, gray) }
  }

  claim if @terminal.palette is :direct and result is some((ink, backing)) {
    backing is :direct(gray) and if has_contrast(pick, gray, @contrast) { ink == :direct(pick) }
  }

  claim if @terminal.palette is :direct and @contrast <= 4.50 {
    result is some((ink, _)) and ink == :direct(pick)
  }

  truest = try Painter { ..self, contrast: 1.00 }.fit(pick, 0, is_bold, paper)
  grays = @terminal.grays()
  usable = grays.filter(((_, shade)) => @can_use(truest, is_bold, pick, shade))

  // Every color has a contrast of 4.5 with black or with white.
  prove if @terminal.palette is :direct and @contrast <= 4.50 {
    truest == :direct(pick)
      and (has_contrast(pick, color.black, @contrast) or has_contrast(pick, color.white, @contrast))
      and (usable.has((:direct(color.black), color.black))
        or usable.has((:direct(color.white), color.white)))
  }

  if usable.min_by(((_, shade)) => (distance(shade, paper), shade.red)) is some((nearest, _)) {
    return (truest, nearest)
  }

  darkest = try grays.min_by(((_, shade)) => shade.red)
  lightest = try grays.max_by(((_, shade)) => shade.red)
  (backing, shade) = if pick.stands_out_more_on(darkest.1, lightest.1) { darkest } else { lightest }
  (try @fit(pick, 0, is_bold, shade), backing)
}

// Puts a letter on a gray backing. Returns none if its text can't have one, or if it would still be
// off color.
fn Painter.backed(self, own: Style, pick: Rgb) -> Style? {
  if own.has_background() or highlights.is_faint(@terminal, own) { return none }

  // A backing leaves the underline as a warning's only mark, so the program mustn't be using it.
  is_warning = highlights.signal(@terminal, own) is not none
  if is_warning and own.underline is not :off { return none }

  paper = try @terminal.shade(:usual, :background)
  (ink, backing) = try @ink_and_backing(pick, own.is_bold, paper)
  if not @is_on_color(ink, pick) { return none }

  base = if is_warning { highlights.underlined(@terminal, own) } else { own }
  Style { ..base, foreground: ink, background: backing }
}

// Whether a character that was painted like this got a backing, and not a tint.
pub fn Painter.has_backed(self, own: Style, shown: Style) -> Bool {
  claim result == is_backed(@terminal, own, shown)

  not own.has_background()
    and not shown.is_reversed
    and shown.background is not :usual
    and @terminal.shade(shown.background, :background) is some(shade)
    and shade.is_pure_gray()
}

fn Painter.color_of(self, char: Char) -> Rgb? {
  claim result == @pick_for(char)

  if profile.letter_of(char) is some(letter) {
    if @letters.get(letter) is some(pick) { return pick }
    if @rejected.has(letter) { return none }
  }

  if not @colors_accents { return none }
  @letters.get(try profile.letter_of(try profile.base_of(char)))
}

// Spaces, borders and bars are left as they are, so that a program's layout looks the same. So is a
// wide letter that keeps its color, since half of its tint could outlast it.
fn Painter.is_writing(self, char: Char) -> Bool {
  claim result == terms.is_writing(char, @pick_for(char))

  char is '!'..='~'
    or @color_of(char) is not none
    or profile.is_letter_or_digit(char) and unicode.char_width(char) == 1
}

fn Painter.is_hidden(self, own: Style) -> Bool {
  claim result == terms.is_hidden(@terminal, own)

  number = own.foreground.index()
  shade = @terminal.shade(own.foreground, :foreground)
  may_brighten = own.is_bold and number is some(0..=7)
  blends_in = number is not none and number == own.background.index()
    or shade is not none and shade == @terminal.shade(own.background, :background)
  own.is_hidden or blends_in and not may_brighten
}

spec fn keeps_color(own: Style, shown: Style) -> Bool {
  shown.foreground == own.foreground
    and (shown.background == own.background or not own.is_reversed)
    and (shown.is_reversed, shown.is_bold, shown.is_dim)
      == (own.is_reversed, own.is_bold, own.is_dim)
}

// `own` is the style that the program gave the character.
pub fn Painter.paint(self, char: Char, own: Style) -> Style {
  // Every recolored character meets the chosen contrast against its actual background.
  claim keeps_color(own, result) or is_legible(@terminal, result, @contrast)

  // Only a letter that was kept, or counts as one, is recolored, and never in a hue that wasn't
  // picked for it.
  claim keeps_color(own, result)
    or @pick_for(char) is some(pick) and is_true_to(@terminal, result, pick)

  // An inconsistent letter keeps the program's color, whatever its base has.
  claim if terms.is_among(@rejected, char) and kept_for(@letters, char) is none {
    keeps_color(own, result)
  }

  // A kept letter is recolored whenever the terminal has a color that would do.
  claim if @pick_for(char) is some(pick)
      and not terms.is_hidden(@terminal, own)
      and fill(@terminal, result) is some(paper)
      and @can_show(own.is_bold, pick, paper) {
    is_legible(@terminal, result, @contrast) and is_true_to(@terminal, result, pick)
  }

  // With true color, a pick that can be read as it is gets exactly its own color.
  claim if @pick_for(char) is some(pick)
      and not terms.is_hidden(@terminal, own)
      and needs_no_fitting(@terminal, own, result, pick, @contrast) {
    strokes(result) == :direct(pick)
  }

  // With fewer colors, such a pick gets the closest that would do.
  claim if @pick_for(char) is some(pick)
      and not terms.is_hidden(@terminal, own)
      and not terms.may_be_faint(@terminal, own)
      and fill(@terminal, result) is some(paper)
      and has_contrast(pick, paper, @contrast) {
    @is_closest(strokes(result), pick, own.is_bold, pick, paper)
  }

  // A selection keeps its background, and a warning gains one or is underlined.
  claim if is_filled(own) { fill(@terminal, result) == fill(@terminal, own) }
  claim if terms.is_writing(char, @pick_for(char))
      and not terms.is_hidden(@terminal, own)
      and terms.is_colored(@terminal, own) {
    terms.is_marked(@terminal, own, result)
  }

  // Whatever counts as writing, a warning never loses its color without gaining a mark.
  claim if terms.is_colored(@terminal, own) {
    result == own or terms.is_marked(@terminal, own, result)
  }

  // Plain text is never made to look like a warning, and spaces and borders aren't touched.
  claim if terms.is_plain(@terminal, own) {
    result.underline == own.underline
      and (fill(@terminal, result) == fill(@terminal, own) or is_backed(@terminal, own, result))
  }

  claim if not terms.is_writing(char, @pick_for(char)) { result == own }

  // A background that stands for the program's color has that color's hue.
  claim if not is_filled(own) and is_filled(result) and not is_backed(@terminal, own, result) {
    not result.is_reversed and terms.shows_hue_of(@terminal, result.background, own.foreground)
  }

  // A backing has to be asked for, and its letter is always legible and close to its pick.
  claim if is_backed(@terminal, own, result) {
    @uses_backing
      and is_legible(@terminal, result, @contrast)
      and @pick_for(char) is some(pick)
      and terms.is_on_color(@terminal, result, pick)
  }

  // Text that's played down gets none, and nor does any on an unknown background.
  claim if is_backed(@terminal, own, result) {
    @terminal.shades.has(:background)
      and not own.is_dim
      and not (terms.is_plain(@terminal, own) and terms.may_be_faint(@terminal, own))
  }

  // A gray says nothing of a warning, so a backed one gains an underline that it didn't have.
  claim if is_backed(@terminal, own, result) and terms.is_colored(@terminal, own) {
    own.underline is :off and result.underline is not :off
  }

  // With backings, true color and a contrast up to 4.5, no letter in plain text is off color.
  claim if @uses_backing
      and @terminal.palette is :direct
      and @contrast <= 4.50
      and @terminal.shades.has(:background)
      and terms.is_plain(@terminal, own)
      and not (is_filled(own)
        or terms.is_hidden(@terminal, own)
        or terms.may_be_faint(@terminal, own))
      and @pick_for(char) is some(pick) {
    terms.is_on_color(@terminal, result, pick)
  }

  // No text is hidden, and none loses its bold, italics, underline or other effects.
  claim (result.is_hidden, result.is_bold, result.effects)
    == (own.is_hidden, own.is_bold, own.effects)
  claim if own.underline is not :off { result.underline == own.underline }

  // A hidden password or a spoiler is left as it is.
  claim if terms.is_hidden(@terminal, own) { result == own }

  if @is_hidden(own) or not @is_writing(char) { return own }
  base = highlights.marked(@terminal, own, @contrast)
  pick = @color_of(char) else return base
  fitted = @recolored(base, pick)
  if @uses_backing and not (fitted is some(shown) and @is_on_color(shown.ink(), pick)) {
    if @backed(own, pick) is some(backed) { return backed }
  }

  fitted else base
}

// Asking for backings changes nothing but the letters that get one, which were off color.
pub proof fn only_off_color_letters_change(painter: Painter, char: Char, own: Style) {
  claim if painter.paint(char, own) returns shown {
    if Painter { ..painter, uses_backing: false }.paint(char, own) returns unbacked {
      shown == unbacked
        or is_backed(painter.terminal, own, shown)
          and painter.pick_for(char) is some(pick)
          and (keeps_color(own, unbacked)
            or not terms.is_on_color(painter.terminal, unbacked, pick))
    }
  }
}

// Asking for accents changes nothing but the accented letters that aren't kept.
pub proof fn only_accented_letters_change(painter: Painter, char: Char, own: Style) {
  claim if painter.paint(char, own) returns shown {
    if Painter { ..painter, colors_accents: false }.paint(char, own) returns usual {
      shown == usual or terms.base_of(char) is not none and kept_for(painter.letters, char) is none
    }
  }
}

// An accented letter that hasn't been judged is drawn exactly as its kept base is.
pub proof fn accented_letter_matches_base(painter: Painter, char: Char, base: Char, own: Style) {
  claim if painter.paint(char, own) returns shown {
    if painter.paint(base, own) returns base_shown {
      if painter.colors_accents
          and kept_for(painter.letters, char) is none
          and not terms.is_among(painter.rejected, char)
          and terms.base_of(char) == base
          and kept_for(painter.letters, base) is not none {
        shown == base_shown
      }
    }
  }
}
