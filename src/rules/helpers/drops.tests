// Balls that are dropped, for the tests of bounces.
import ../../settings { Settings }
import ./story { Story, play }

// This is in percent.
pub type Restitution = Int where 1 <= it <= 70

pub table Resolution | seconds: F64 {
  usual              | 1e-5
  fine               | 1e-8
}

// Drops a ball 5 m onto ground whose height is `floor + tilt * x`. It lands at t = 1. In `events`,
// FALL stands for the rates of a fall, and REBOUND for the resets of a bounce.
pub fn drop_ball(
  restitution: F64,
  floor: F64,
  tilt: F64,
  events: Str,
  resolution: F64 = 1e-5,
) -> Story {
  source = """
    state x = 0; state y = {floor} + 5; state vx = 0; state vy = 0
    state landed = 0; state clock = 0
    let height = y - ({floor} + {tilt} * x)
    let kick = -(1 + {restitution}) * (vy - {tilt} * vx) / (1 + ({tilt})^2)
    mode flight \{ FALL; {events} }
    """
  falling = source.replace("FALL", "x' = vx; y' = vy; vy' = -10")
  play(falling.replace("REBOUND", "vx := vx - {tilt} * kick; vy := vy + kick"), Settings {
    until: 300.0,
    max_step: 10.0,
    resolution,
  })
}

// Ends the flight mode of `drop_ball`, and adds a bounce mode that waits for the ball to rise.
pub const lifting_off = ` }; mode bounce { FALL; event lift_off when height rises { goto flight }`

pub fn expect_pile_up(restitution: F64, floor: F64, tilt: F64, style: Str) {
  story = drop_ball(restitution, floor, tilt, style)
  expect story.outcome.ending is :diagnosed(:endless("bounce", _))
  expect story.outcome.point.time.is_near((1.0 + restitution) / (1.0 - restitution), 1e-3)
  [x, y, ..] = story.outcome.point.state else panic("expected a position")
  expect y.is_near(floor + tilt * x, 1e-9)
}

// `contact` is how long the ball's nth bounce lasts. It stops at its first landing that's slower
// than `least_speed`, if there is one.
pub fn drop_with_contacts(restitution: F64, contact: Str, least_speed: F64? = none) -> Story {
  (rule, settle) = match least_speed {
    some(speed) => ("if vy < -{speed}", "event settle when y falls \{ stop }")
    none => ("", "")
  }

  source = """
    let e = {restitution}; state y = 5; state vy = 0; state landed = 0; state n = 0
    mode flight \{
      y' = vy; vy' = -10
      event land when y falls {rule} \{ landed := t; n := n + 1; goto bounce }
      {settle}
    }
    mode bounce \{ event leave when t - landed - ({contact}) rises \{ vy := -e * vy; goto flight } }
    """
  play(source, Settings {})
}
