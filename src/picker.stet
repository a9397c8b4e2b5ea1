// The screen on which a volunteer picks one letter's color.
import random
import unicode
import extra/tui { Frame }
import ./chart { Chart, Column, Row, Spot, Strength }
import ./color { Rgb }
import ./profile { Letter, Pick }
import ./summary { tui_color }

// The chart is turned by `shift` columns, so that a color can't be found again by its place.
pub type Picker { pub readonly letter: Letter, shift: Column, chosen: Spot }

pub type Answer = picked(Pick) | go_back | quit

const margin = 4
const card_top = 3
const card_width = 36
const chart_top = 9

pub fn Picker.new(letter: Letter, edit rng: random.Rng) -> Picker {
  shift = rng.below(chart.columns)
  column = (shift + chart.columns / 2) % chart.columns
  Picker { letter, shift, chosen: Spot { column, row: chart.pure_row, strength: :vivid } }
}

fn Picker.spot_at(self, column: Column, row: Row) -> Spot {
  Spot { ..@chosen, column: (column + @shift) % chart.columns, row }
}

fn Picker.move(edit self, across: Int, down: Int) {
  @chosen.column = (@chosen.column + across).floor_mod(chart.columns)
  @chosen.row = (@chosen.row + down).floor_mod(chart.rows)
}

fn Picker.point(edit self, mouse: tui.MouseEvent) {
  column = Column.of((mouse.column - margin).floor_div(2)) else return
  row = Row.of(mouse.row - chart_top) else return
  if mouse.act is :press(:left) | :drag(:left) { @chosen = @spot_at(column, row) }
}

// Returns none until the volunteer has answered.
pub fn Picker.handle(edit self, event: tui.Event, shades: Chart) -> Answer? {
  match event {
    :key(:enter, _) => return :picked(shades.shade(@chosen))
    :key(:char('n'), :plain) => return :picked(none)
    :key(:backspace, _) => return :go_back
    :key(:char('q'), :plain) | :key(:char('c'), :ctrl) => return :quit
    :key(:left, _) => @move(-1, 0)
    :key(:right, _) => @move(1, 0)
    :key(:up, _) => @move(0, -1)
    :key(:down, _) => @move(0, 1)
    :key(:tab, _) =>
      @chosen.strength = Strength.all[(Int(@chosen.strength) + 1) % Strength.all.size]
    :mouse(mouse) => @point(mouse)
    else => {}
  }

  none
}

fn Picker.draw_card(self, edit frame: Frame, left: Int, ink: Rgb, paper: Rgb) {
  style = tui.Style { color: tui_color(ink), background: tui_color(paper), bold: true }
  capital = unicode.upper(@letter)
  sample = if capital == @letter { capital } else { "{capital} {@letter}" }
  for row in 0..5 {
    frame.put(
      left,
      card_top + row,
      unicode.center(if row == 2 { sample } else { "" }, card_width),
      style,
    )
  }
}

fn Picker.draw_chart(self, edit frame: Frame, shades: Chart) {
  for row in 0..chart.rows {
    for column in 0..chart.columns {
      spot = @spot_at(column, row)
      shade = shades.shade(spot)
      ink = if color.black.is_legible_on(shade, 4.50) { color.black } else { color.white }
      style = tui.Style { color: tui_color(ink), background: tui_color(shade), bold: true }
      frame.put(
        margin + 2 * column,
        chart_top + row,
        if spot == @chosen { "[]" } else { "  " },
        style,
      )
    }
  }
}

pub fn fits(size: (Int, Int)) -> Bool { size.0 >= 76 and size.1 >= 23 }

pub fn Picker.draw(self, size: (Int, Int), shades: Chart, progress: Str) -> Frame {
  var frame = Frame.new(size)
  if not fits(size) {
    frame.put(0, 0, "Enlarge the window to 76 by 23, or press q.", tui.Style {})
    return frame
  }

  frame.put(margin, 1, "What color is this?", tui.Style { bold: true })
  frame.put(margin + 2 * card_width - progress.size, 1, progress, tui.Style {})
  @draw_card(edit frame, margin, shades.shade(@chosen), color.black)
  @draw_card(edit frame, margin + card_width, shades.shade(@chosen), color.white)
  @draw_chart(edit frame, shades)
  help = "Arrows choose  Tab softer  Enter pick  n no color  Bksp undo  q stop"
  frame.put(margin, chart_top + chart.rows + 1, help, tui.Style {})
  frame
}
