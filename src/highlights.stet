// Moves the meaning of a program's colored text into a background or an underline, which frees the
// letters to take their own colors.
import ./color { Contrast, Distance, Percent, Rgb, distance, hue_gap }
import ./style { Color, Style }
import ./terms { is_colored, is_filled, is_marked, is_noticeable, is_plain, shows_hue_of, strokes }
import ./theme { Theme, standard_shade }

// Anything less colorful than this is taken for a theme's shade of white or gray.
const min_signal_chroma = 0.07

const max_tint_hue_gap = 30.0
const min_tint_chroma = 0.025
const min_tint_distance: Distance = 50
const tint_shares: [Percent; 4] = [30, 25, 20, 15]

// What a color probably looks like. That's enough to tell if it needs a mark, but not to choose a
// tint.
fn likely_shade(terminal: Theme, ink: Color) -> Rgb? {
  if ink is :usual { return none }
  terminal.shade(ink, :foreground) else ink.index().map(standard_shade)
}

// Returns the color of this style's characters, if it's one that could carry a meaning.
pub fn signal(terminal: Theme, own: Style) -> Rgb? {
  claim if is_colored(terminal, own) { result is not none }
  claim if is_plain(terminal, own) { result is none }

  shade = try likely_shade(terminal, own.ink())
  is_named_hue = own.ink().index() is some(1..=6 | 9..=14)

  // One from 16 up is only unknown once a program has changed it, and then it may be anything.
  is_unknown = own.ink() is :indexed(16..=255) and terminal.shade(own.ink(), :foreground) is none
  is_colorful = shade.lab().chroma() >= min_signal_chroma
  if is_named_hue or is_unknown or is_colorful { shade } else { none }
}

// Whether the program plays this text down, as it might a hint or a comment.
pub fn is_faint(terminal: Theme, own: Style) -> Bool {
  claim if result { terms.may_be_faint(terminal, own) }

  if own.is_dim { return true }
  shade = likely_shade(terminal, own.ink()) else return false
  signal(terminal, own) is none and 0.35 < shade.lab().lightness < 0.7
}

// A tint has to be noticed, to leave the characters that stay `ink` about as easy to read as they
// were, and to allow the chosen contrast for the rest.
fn is_good_tint(tint: Rgb, ink: Rgb, paper: Rgb, contrast: Contrast) -> Bool {
  distance(tint, paper) >= min_tint_distance
    and distance(tint, ink) >= 2 * min_tint_distance
    and (ink.is_legible_on(tint, contrast) or not tint.is_legible_on(paper, 1.35))
    and (color.black.is_legible_on(tint, contrast) or color.white.is_legible_on(tint, contrast))
}

// Among 256 colors, the closest to a dark green can be a dark red, which would reverse its meaning.
fn can_stand_for(near: Rgb, wanted: Rgb) -> Bool {
  near.lab().chroma() >= min_tint_chroma and near.lab().has_hue_of(wanted.lab())
}

// A mix takes on some of the paper's hue, so the tint is judged against the ink itself.
fn keeps_hue(tint: Rgb, ink: Rgb) -> Bool {
  hue_gap(tint, ink) is some(gap)
    and gap <= max_tint_hue_gap
    and tint.lab().chroma() >= min_tint_chroma
}

fn find_tint(terminal: Theme, meant: Color, contrast: Contrast) -> Color? {
  claim if result is some(tint) {
    is_noticeable(terminal, tint) and shows_hue_of(terminal, tint, meant)
  }

  ink = try terminal.shade(meant, :foreground)
  paper = try terminal.shade(:usual, :background)

  // If the paper's own hue spoils every mix, a gray takes its place.
  for base in Set.of([paper, paper.grayed()]) {
    for share in tint_shares {
      wanted = base.toward(ink, share)
      (tint, _) = terminal.closest(wanted).first_where(((_, near)) => can_stand_for(near, wanted))
        else continue
      if terminal.shade(tint, :background) is some(shade)
          and keeps_hue(shade, ink)
          and is_good_tint(shade, ink, paper, contrast) {
        return tint
      }
    }
  }

  none
}

// Gives colored text a background of its hue. If it has a background already, as a selection does,
// or if no tint will do, it's underlined.
pub fn marked(terminal: Theme, own: Style, contrast: Contrast) -> Style {
  claim result == Style {
    ..own,
    background: result.background,
    underline: result.underline,
    underline_color: result.underline_color,
  }

  claim if is_filled(own) { result.background == own.background }
  claim result.background == own.background
    or shows_hue_of(terminal, result.background, strokes(own))
  claim if own.underline is not :off { result.underline == own.underline }
  claim if is_colored(terminal, own) { is_marked(terminal, own, result) }
  claim if is_plain(terminal, own) { result == own }
  claim result == own or is_marked(terminal, own, result)

  if signal(terminal, own) is none { return own }
  can_tint = terminal.palette is not :basic and not own.has_background()
  if can_tint and find_tint(terminal, own.ink(), contrast) is some(tint) {
    return Style { ..own, background: tint }
  }

  underlined(terminal, own)
}

// The mark for colored text that isn't tinted.
pub fn underlined(terminal: Theme, own: Style) -> Style {
  var shown = own
  if own.underline is :off { shown.underline = :single }
  if own.underline_color is :usual and terminal.palette is not :basic {
    shown.underline_color = own.ink()
  }

  shown
}
