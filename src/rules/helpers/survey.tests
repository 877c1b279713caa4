// Draws surveyed ground.
import random { Rng }

// A survey from x = 0, as its points and their heights.
pub data Survey { rows: List<(F64, F64)> }

pub fn drawn_survey(edit rng: Rng, length: F64, steepest: F64, floor: F64) -> Survey {
  var x = 0.0, height = floor, rows: List<(F64, F64)> = [(0.0, floor)]
  while x < length {
    width = length / 4.0 * F64(1e-4).pow(rng.float())
    x += width
    height += width * steepest * (2.0 * rng.float() - 1.0)
    rows.push((x, height))
  }

  Survey { rows }
}

pub fn Survey.file(self) -> Text {
  "x,g " + @rows.map(((x, height)) => "{x},{height}").join(" ")
}
