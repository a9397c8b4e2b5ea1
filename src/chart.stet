// The chart of colors that a volunteer picks from.
import ./color { Percent, Rgb, black, white }
import ./theme { Theme }

pub const columns = 36
pub const rows = 12

pub type Column = Int where 0 <= it < columns
pub type Row = Int where 0 <= it < rows

pub table Strength | gray_share: Percent {
  vivid            | 0
  soft             | 35
  muted            | 65
}

// Each column is a hue, from light down to dark. The last row is the grays.
pub data Spot { column: Column, row: Row, strength: Strength }

const rainbow = [
  Rgb(255, 0, 0),
  Rgb(255, 255, 0),
  Rgb(0, 255, 0),
  Rgb(0, 255, 255),
  Rgb(0, 0, 255),
  Rgb(255, 0, 255),
]

pub const pure_row = 5

fn exact_shade(spot: Spot) -> Rgb {
  if spot.row == rows - 1 {
    return black.toward(white, spot.column * 100 / (columns - 1))
  }

  band = spot.column / 6
  hue = rainbow[band].toward(rainbow[(band + 1) % 6], spot.column % 6 * 100 / 6)
  toned = hue.toward(Rgb(128, 128, 128), spot.strength.gray_share)
  toned.toward(if spot.row < pure_row { white } else { black }, (spot.row - pure_row).abs() * 15)
}

// Holds each color as the terminal will show it, so that what's saved is what the volunteer saw.
pub type Chart { shades: Map<Spot, Rgb> }

pub fn Chart.new(terminal_theme: Theme) -> Chart {
  require terminal_theme.palette is not :basic

  var shades = Map<Spot, Rgb>()
  for strength in Strength.all {
    for row in 0..rows {
      for column in 0..columns {
        spot = Spot { column, row, strength }
        shades[spot] = terminal_theme.closest(exact_shade(spot))[0].1
      }
    }
  }

  Chart { shades }
}

pub fn Chart.shade(self, spot: Spot) -> Rgb {
  @shades.get(spot) else panic("every spot has a color")
}
