# Two balls are compared by their tables of lift and drag, over surveyed ground, in metres,
# kilograms and seconds. The tables are plausible ones for illustration, and aren't measurements.

table ground = "measured/hole7.csv"

# A ball slows to below the wind tunnel's least speed, so these keep the values at their edges.
table lift = "measured/lift.csv" clamped
table drag = "measured/drag.csv" clamped

param g = 9.81
param air_factor = 1.2 * pi * 0.02134^2 / (2 * 0.04593)
param launch_speed = 70
param launch_degrees = 11
param launch_rpm = 2700
param restitution = 0.35
param grip = 0.45                # the share of its speed along the ground that a bounce takes
param rolling_resistance = 0.25

state x = 0
state y = ground(0)
state vx = launch_speed * cos(launch_degrees * pi / 180)
state vy = launch_speed * sin(launch_degrees * pi / 180)
state rpm = launch_rpm

let airspeed = hypot(vx, vy)
let height = y - ground(x)
let descent = ground'(x) * vx - vy    # how fast the ball is nearing the ground

mode flight {
  x' = vx
  y' = vy
  vx' = -air_factor * airspeed * (drag(airspeed, rpm) * vx + lift(airspeed, rpm) * vy)
  vy' = air_factor * airspeed * (lift(airspeed, rpm) * vx - drag(airspeed, rpm) * vy) - g
  rpm' = -0.001 * airspeed * rpm

  event land when height falls if descent > 1 {
    vx := (1 - grip) * vx
    vy := (1 - grip) * vx * ground'(x) + restitution * descent
  }
  event settle when height falls if descent <= 1 { vy := 0; goto roll }
}

mode roll {
  x' = vx
  y' = ground'(x) * vx
  vx' = -g * (ground'(x) + rolling_resistance * sign(vx))

  event rest when vx falls { stop }
}

design tour { lift = "measured/tour_lift.csv"; drag = "measured/tour_drag.csv" }

measure carry = x at first land
measure total = x at end
measure hang_time = t at first land
measure rise = ground(x) - ground(0) at end
