import ./color { distance }
import ./theme { Theme, standard_shade }

const exact = Chart(Theme(:direct))
const enter = tui.Event.key(:enter, :plain)

fn answer(seed: u32, events: [tui.Event], shades: Chart = exact) -> Answer? {
  var rng = random.new(seed)
  var picker = Picker("a", edit rng)
  for event in events {
    if picker.handle(event, shades) is some(given) { return given }
  }

  none
}

fn click(column: Int, row: Int) -> tui.Event {
  :mouse(tui.MouseEvent { act: :press(:left), column, row, mods: :plain })
}

test "a click picks the color that's drawn there" (seed: u32, column: Column, row: Row) {
  var rng = random.new(seed)
  var display = tui.Display.new(tui.Modes {})
  var pane = tui.Pane.new(80, 24, 0)
  _ = pane.push(display.draw(Picker("a", edit rng).draw((80, 24), exact, "")).bytes)
  drawn =
    pane.row(chart_top + row).flat_map(run => run.text.char_list().map(_ => run.style.background))

  x = margin + 2 * column + 1
  expect answer(seed, [click(x, chart_top + row), enter]) is some(:picked(some(shade)))
    and tui_color(shade) == drawn[x]
}

test "the same keys pick another color next time" {
  keys: List<tui.Event> = [:key(:right, :plain), :key(:up, :plain), enter]
  expect answer(1, keys) != answer(2, keys)
}

test "a terminal with 256 colors only offers those" {
  expect answer(1, [:key(:tab, :plain), enter], Chart(Theme(:indexed)))
      is some(:picked(some(shade)))
    and List.filled_by(256, index => standard_shade(u8(index))).has(shade)
}

test "a slip of one square still counts as the same color" (spot: Spot) {
  if spot.column > 0 {
    expect distance(exact.shade(spot), exact.shade(Spot { ..spot, column: spot.column - 1 }))
      <= profile.tolerance
  }

  if 0 < spot.row < chart.rows - 1 {
    expect distance(exact.shade(spot), exact.shade(Spot { ..spot, row: spot.row - 1 }))
      <= profile.tolerance
  }
}

test "the other answers" {
  expect answer(1, [:key(:char('n'), :plain)]) == :picked(none)
  expect answer(1, [:key(:backspace, :plain)]) == :go_back
  expect answer(1, [:key(:char('c'), :ctrl)]) == :quit
  expect answer(1, [click(0, 0), enter]) == answer(1, [enter])
}
