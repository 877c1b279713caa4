# A drive, from the tee until the ball rests, in metres, kilograms and seconds.
# The coefficients are plausible ones for illustration, and aren't measurements.

# The ball
param mass = 0.04593
param radius = 0.02134
param inertia = 0.4              # the moment of inertia, over mass * radius^2
param drag_base = 0.22
param drag_per_spin = 0.3
param lift_scale = 0.5
param spin_decay = 2e-5

# The launch
param launch_speed = 70
param launch_degrees = 11
param launch_rpm = 2700

# The air
param g = 9.81
param air_density = 1.2
param tailwind = 0
param air_factor = air_density * pi * radius^2 / (2 * mass)

# The turf
param stiffness = 2e5            # N / m^1.5
param damping = 0.15             # s / m
param plowing = 25               # sideways push from the crater's wall, per metre of depth
param friction = 0.4
param rolling_resistance = 0.25
param least_bounce = 3           # a gentler landing than this starts the roll

state x = 0
state y = 0
state vx = launch_speed * cos(launch_degrees * pi / 180)
state vy = launch_speed * sin(launch_degrees * pi / 180)
state spin = launch_rpm * pi / 30    # backspin, in radians per second

let rpm = spin * 30 / pi
let airspeed = hypot(vx - tailwind, vy)
let unrest = hypot(vx, radius * spin) - 0.01    # below zero, the ball counts as still
let slip = vx + radius * spin                   # how fast the ball's underside slides
let grip = friction * tanh(slip / 0.05)         # a smooth form of friction * sign(slip)

mode flight {
  let spin_ratio = if airspeed > 0 then min(radius * abs(spin) / airspeed, 1) else 0
  let drag = drag_base + drag_per_spin * spin_ratio
  let lift = lift_scale * sign(spin) * sqrt(spin_ratio)

  x' = vx
  y' = vy
  vx' = -air_factor * airspeed * (drag * (vx - tailwind) + lift * vy)
  vy' = air_factor * airspeed * (lift * (vx - tailwind) - drag * vy) - g
  spin' = -spin_decay * spin * airspeed / radius

  event apex when vy falls

  # These three tie, so the first whose condition holds decides.
  event land when y falls if vy < -least_bounce { y := 0; goto bounce }
  event rest when y falls if unrest < 0 { stop }
  event settle when y falls { y := 0; vy := 0; goto roll }
}

mode bounce {
  let depth = -y
  let push = max(stiffness * depth^1.5 * (1 - damping * vy), 0) / mass

  x' = vx
  y' = vy
  vx' = -push * (grip + plowing * depth * tanh(vx))
  vy' = push - g
  spin' = -push * grip / (inertia * radius)

  event lift_off when y rises { y := 0; goto flight }
  event rest when vy falls if unrest < 0 { stop }
  event settle when vy falls { y := 0; vy := 0; goto roll }
}

mode roll {
  x' = vx
  vx' = -g * (grip + rolling_resistance * tanh(vx / 0.01))
  spin' = -g * grip / (inertia * radius)

  event rest when unrest falls { stop }
}

design distance { drag_base = 0.95 * drag_base; launch_rpm = 2300 }
design tour { launch_rpm = 3200; friction = 0.5 }
design smooth { drag_base = 0.47; lift_scale = 0.15 }

measure carry = x at first land
measure total = x at end
measure height = y at first apex
measure hang_time = t at first land
measure descent_degrees = atan2(-vy, vx) * 180 / pi at first land
measure bounces = count land
