// The list of a profile's letters that `show` prints.
import colors { ColorSupport }
import extra/tui { Run }
import ./color { Rgb }
import ./profile { Letter, Pick, Profile, judge }

pub fn tui_color(shade: Rgb) -> tui.Color { :rgb(shade.red, shade.green, shade.blue) }

fn swatch(pick: Pick, support: ColorSupport) -> List<Run> {
  shade = pick else return [Run { text: " none" }]
  name = Run { text: " {shade}" }
  if support is :plain | :no_color { return [name] }
  [Run { text: " ██", style: tui.Style { color: tui_color(shade) } }, name]
}

fn line(letter: Letter, picks: [Pick], support: ColorSupport) -> List<Run> {
  (label, shown): (Str, List<Pick>) = match judge(picks) {
    :kept(shade) => ("kept", [shade])
    :inconsistent => ("inconsistent", copy picks)
    :colorless => ("no color", [])
    // These picks stay hidden, or they could be copied in the rounds that are left.
    :unfinished => ("unfinished", [])
  }

  [Run { text: "{letter}  {label}" }] + shown.flat_map(pick => swatch(pick, support))
}

pub fn of(saved: Profile, support: ColorSupport) -> Text {
  letters = saved.picked_letters().sorted()
  var text = ""
  for letter in letters {
    text.add("{tui.format_runs(line(letter, saved.picks_for(letter), support), support)}\n")
  }

  text + "Kept {saved.kept_colors().size} of {letters.size}.\n"
}
