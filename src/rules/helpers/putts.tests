// Balls that friction slows, for the tests of rates that flip.
import ../../settings { Settings }
import ./story { Story, play }

// Ways to write which way the ball is slipping.
pub table Friction | direction: Str {
  sign             | `sign(slip)`
  division         | `slip / abs(slip)`
  power            | `slip * (slip^2)^-0.5`
  if_above         | `(if slip > 0 then 1 else -1)`
  if_below         | `(if vx < rim then -1 else 1)`
  rescaled         | `sign(vx / 3 - rim / 3)`
  logarithm        | `slip * exp(-ln(abs(slip)))`
  exponent         | `(1 - 2 * 0^max(slip, 0))`
  clamped          | `min(max(1e30 * slip, -1), 1)`
  no_width         | `tanh(slip / 1e-300)`
}

pub table Accuracy | tolerance: F64 {
  usual            | 1e-9
  finest           | 1e-14
  loose            | 1e-5
  loosest          | 0.1
}

pub type Tilt = Int where -95 <= it <= 95
pub type Milliseconds = Int where 1 <= it <= 9000
pub type Magnitude = Int where -2 <= it <= 4

// Friction takes a ball's slip steadily to zero. The slope pulls it along with `tilt` percent of
// the friction. Unless it skids, its rim stays still, so the slip is just its speed.
pub data Slide {
  tilt: Tilt,
  milliseconds: Milliseconds,
  friction: Friction = :sign,
  accuracy: Accuracy = :usual,
  magnitude: Magnitude = 0,
  is_backward: Bool = false,
  skids: Bool = false,
}

pub fn Slide.time(self) -> F64 { F64(@milliseconds) / 1000.0 }

// In `events`, ENDS is the way that the slip goes to zero, and STARTS is the other. `prelude` is
// any mode that comes first.
pub fn Slide.play(self, events: Str, uphill_by: Int = 0, prelude: Str = "") -> Story {
  unit = F64(10.0).powi(@magnitude)
  (way, ends, starts) = if @is_backward { (-1, "rises", "falls") } else { (1, "falls", "rises") }
  source = """
    let friction = 1.2 * {unit}; let pull = {way * (@tilt - uphill_by)} / 100 * friction
    let first_slip = ({way} * friction - pull) * {@time()}
    state x = 0; state vx = first_slip; state rim = 0; state n = 0
    let slip = vx - rim
    let grip = friction * {@friction.direction}
    let spin_up = {if @skids { "5 / 7 * grip" } else { "0" }}
    {prelude}
    mode slide \{ x' = vx; vx' = pull - grip + spin_up; rim' = spin_up; {events} }
    """
  play(source.replace("ENDS", ends).replace("STARTS", starts), Settings {
    until: 20.0,
    tolerance: @accuracy.tolerance,
    step_limit: 600,
  })
}

pub type Degrees = Int where -60 <= it <= 60

// A ball on a green, and how long it's followed for.
pub table Ball | vx: Int | vy: Int | until: F64 {
  putted       | 3       | 1       | 100.0
  still        | 0       | 0       | 10.0
}

pub fn Ball.source(self, statements: Str) -> Text {
  "state vx = {@vx}; state vy = {@vy}; let speed = hypot(vx, vy); mode roll \{ {statements} }"
}

pub fn Ball.roll(self, statements: Str) -> Story {
  play(@source(statements), Settings { until: @until, step_limit: 3000 })
}

pub const friction = `10 * downhill - 1.2 * sign(vx)`
pub const rest = `event rest when vx falls { stop }`
pub const total_and_time = "measure total = x at end; measure time = t at end"

pub fn putt_model(rate: Str, event: Str, measures: Str = total_and_time) -> Text {
  """
    param downhill = 0.07; param speed = 3
    state x = 0; state vx = speed
    mode roll \{ x' = vx; vx' = {rate}; {event} }
    {measures}
    """
}
