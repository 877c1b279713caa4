// A quantity that lies at zero fires nothing, until it really leaves its event's way.
import server/scenarios { CommandResult }
import ../main { lines, with_model }
import ../settings { Settings }
import ./helpers/putts { Tilt }
import ./helpers/story { Story, climb, play }

// Motions that keep `q` at zero, until PUSH sends it up. They begin with `v` at `u`.
table Stay | rates: Str                                  | quantity: Str {
  still    | `w' = PUSH`                                 | `w - u / r`
  placed   | `y' = z; z' = PUSH`                         | `y`
  raised   | `y' = z; z' = PUSH`                         | `(y + 1600) - 1600`
  signed   | `z' = PUSH`                                 | `sign(z)`
  rolling  | `v' = -0.7; w' = (-0.7 - PUSH) / r`         | `v - r * w`
  dragged  | `v' = -v^2; w' = (-v^2 - PUSH) / r`         | `v - r * w`
  unrolled | `v' = -0.7; w' = (-0.7 - PUSH) / r; y' = w` | `x - r * y`
  on_plane | `v' = -0.7; y' = r * v + PUSH`              | `y - r * x`
  on_waves | `y' = cos(x) * v + PUSH`                    | `y - sin(x)`
  on_ridge | `y' = sign(x - 0.01) * v + PUSH`            | `y + 0.01 - abs(x - 0.01)`
  timed    | `y' = u + PUSH`                             | `y - u * t`
  swinging | `v' = -100 * x; z' = PUSH`                  | `v^2 + 100 * x^2 - u^2 + z`
}

// Pushes that begin as `s` passes zero, and never pull.
table Push | force: Str {
  sudden   | `(if s > 0 then 1 else 0)`
  ramp     | `(30 * max(s, 0))`
  dent     | `(1e3 * max(s, 0)^1.5)`
  pulse    | `(10 * sin(30 * max(s, 0))^2)`
  creeping | `((30 * max(s, 0))^7)`
}

type Nudge { stay: Stay, push: Push, speed: u8, radius: u8, delay: u8, is_mirrored: Bool }

fn Nudge.time(self) -> F64 { F64(@delay) / 500.0 }

// `up` and `down` are the events for the two ways of leaving zero.
fn Nudge.play(self, strength: F64, tolerance: F64) -> Story {
  (sign, up, down) = if @is_mirrored { (-1, "falls", "rises") } else { (1, "rises", "falls") }
  source = """
    let u = {(F64(@speed) + 1.0) / 32.0}; let r = {(F64(@radius) + 1.0) / 1000.0}
    state x = 0; state y = 0; state z = 0; state v = u; state w = u / r
    let s = t - {@time()}; let q = {sign} * ({@stay.quantity})
    mode m \{
      x' = v; {@stay.rates.replace("PUSH", "{strength} * {@push.force}")}
      event up when q {up}; event down when q {down}; event either when q crosses
    }
    """
  play(source, Settings { until: @time() + 0.3, tolerance, resolution: 1e-3 })
}

test "a quantity that stays at zero fires nothing, at any tolerance" (nudge: Nudge) {
  story = nudge.play(0.0, each(1e-13, 1e-9, 1e-5, 0.1))
  expect story.log() == "" and story.outcome.ending == :time_up
}

test "two balls that go on together have one collision" (speeds: [i8; 2], mass: u8, place: i8) {
  (slow, closing) = (F64(speeds[0]) / 10.0, (F64(speeds[1]).abs() + 1.0) / 10.0)
  source = """
    let m = {(F64(mass) + 1.0) / 64.0}; state va = {slow + closing}; state vb = {slow}
    state a = {place} - {slow + closing} / 10; state b = {place} + 0.04268 - {slow} / 10
    let kick = (va - vb) / (1 + m)
    mode roll \{
      a' = va; b' = vb; va' = -0.3 * va; vb' = -0.3 * vb
      event hit when b - a - 0.04268 falls \{ va := va - m * kick; vb := vb + kick }
    }
    """
  story = play(source, Settings { until: 5.0, resolution: 1e-3 })
  expect story.names() == ["hit"] and story.outcome.ending == :time_up
}

test "a reset or a change of mode that leaves no slip doesn't fire its event" (
  speed: u8,
  radius: u8,
) {
  rolling = `v' = -0.7; w' = -0.7 / r; event slips when v - r * w rises`
  source = """
    let r = {(F64(radius) + 1.0) / 1000.0}
    state v = {speed} / 7; state w = ({speed} / 7 + {each(0, 1)}) / r
    mode a \{ {rolling}; event grip when t - 1 rises \{ w := v / r; goto {each("a", "b")} } }
    mode b \{ {rolling}; event rough when t - 2 rises \{ v := 0.3 * v; w := 0.3 * w } }
    """
  expect not play(source, Settings { until: 3.0, resolution: 1e-3 }).names().has("slips")
}

test "a ball that swings in a bowl for a minute stays on it" {
  source = `
    state x = 1; state y = 1; state vx = 0; state vy = 0
    let push = (10 + 2 * vx^2) / (1 + 4 * x^2)
    mode roll {
      x' = vx; y' = vy; vx' = -2 * x * push; vy' = push - 10
      event off when y - x^2 rises; event under when y - x^2 falls
    }
    `
  expect play(source, Settings { resolution: 1e-3 }).log() == ""
}

test "a ball that friction rolls to rest doesn't slip as it arrives" (
  speed: u8,
  radius: u8,
  tilt: Tilt,
) {
  source = """
    let r = {(F64(radius) + 1.0) / 1000.0}; let u = {(F64(speed) + 1.0) / 512.0}
    state v = u; state w = u / r
    mode roll \{
      v' = {tilt} / 100 - sign(v); w' = ({tilt} / 100 - sign({each("v", "w")})) / r
      event ahead when v - r * w rises; event behind when v - r * w falls
      event rest when v falls \{ stop }
    }
    """
  settings = Settings { tolerance: each(1e-13, 1e-9, 1e-3), resolution: 1e-2 }
  expect play(source, settings).names() == ["rest"]
}

test "a ball that rolls without slipping doesn't fire its slip event" with scenarios {
  source = `
    param r = 0.02134; param braking = 0.7
    state x = 0; state vx = 3; state spin = 3 / r
    mode roll {
      x' = vx; vx' = -0.7; spin' = -braking / r
      event slips when vx - r * spin rises { stop }
      event rest when vx falls { stop }
    }
    design skids { braking = 1.7 }
    measure total = x at end
    `
  with_model(source, "compare m", result => {
    expect result == CommandResult {
      stdout: lines([
        "measure   baseline     skids",
        "total     6.428571  0.000000  (-100.0%)",
        "ended by      rest     slips",
      ]),
    }
  })
}

test "a still ball doesn't rest as the club comes up to it" with scenarios {
  source = `
    state club = -0.02; state vc = 1; state x = 0; state vx = 0
    let force = 1e6 * max(club - x, 0)
    mode putt {
      club' = vc; vc' = -force / 0.35; x' = vx; vx' = force / 0.046
      event rest when vx falls { stop }
    }
    measure speed = vx at highest
    `
  with_model(source, "compare m --until 1", result => {
    expect result.exit_code == 0
    expect result.stdout
      == lines(["measure    baseline", "speed      1.767677", "ended by  (time up)"])
  })
}

fn expect_one_departure(nudge: Nudge) {
  (strength, name) = each((1.0, "up"), (-1.0, "down"))
  story = nudge.play(strength, each(1e-13, 1e-9, 1e-6))
  expect story.names().join(" ") == name and story.outcome.ending == :time_up

  // A step's errors blur the start of a gentle push, either way.
  expect story.firings[0].before.time.is_near(nudge.time(), 0.05)
}

test "a quantity that's pushed off zero fires just the event for that way, in time" (nudge: Nudge) {
  expect_one_departure(nudge)
}

test "the pushes whose steps waver the most fire nothing else" {
  slip = Nudge { stay: :dragged, push: :dent, speed: 87, radius: 0, delay: 1, is_mirrored: false }
  position = Nudge { ..slip, stay: :placed, speed: 0, delay: 226 }
  early_in_step = Nudge { ..slip, stay: :timed, push: :pulse, speed: 18, delay: 27 }
  in_a_later_step = Nudge { ..slip, stay: :signed, push: :creeping, speed: 0, delay: 2 }
  expect_one_departure(each(slip, position, early_in_step, in_a_later_step))
}

test "a sudden push off zero fires at its moment" (nudge: Nudge) {
  story = Nudge { ..nudge, push: :sudden }.play(10.0, 1e-9)
  expect story.firings is [only] and only.before.time.is_near(nudge.time(), 1e-6)
}

test "a steady push off zero fires at once, however slight" {
  story = play("""
    state y = 0; state v = 0
    mode m \{ y' = v; v' = -{each(10.0, 1e-6, 1e-30)}; event a when {each("y", "v")} falls }
    """)
  expect story.log() == "a@0"
}

test "a slip fires though a stiff grip keeps it slight" {
  story = play(`
    let r = 0.02134; state v = 3; state w = 3 / r; let grip = 4 * tanh((v - r * w) / 0.05)
    mode roll {
      v' = -0.7 - grip; w' = (2.5 * grip - 0.7 - 0.01 * max(t - 2, 0)) / r
      event ahead when v - r * w rises { stop }; event behind when v - r * w falls
    }
    `)
  expect story.names() == ["ahead"] and story.outcome.point.time.is_near(2.0, 0.05)
}

test "a still ball that's pushed gently falls only if it's pushed that way" with scenarios {
  source = `
    param ramp = 1; param pulse = 0; param lift = 0
    state x = 0; state vx = 0; state y = 0; state vy = 0
    mode go {
      x' = vx; vx' = ramp * max(t - 1, 0) + pulse * sin(pi * t / 0.1)^2
      y' = vy; vy' = lift * max(10 * t^2 - 9.81, 0)
      event rest when vx falls { stop }
      event back when x falls { stop }
      event land when y falls { stop }
      event done when t - 2 rises { stop }
    }
    design pulsed { ramp = 0; pulse = 10 }
    design lifted { ramp = 0; lift = 1 }
    design pressed { ramp = 0; lift = -1 }
    measure landings = count land
    `
  with_model(source, "compare m --csv", result => {
    expect result == CommandResult {
      stdout: lines([
        "measure,baseline,pulsed,lifted,pressed",
        "landings,0,0,0,1",
        "ended by,done,done,done,land",
      ]),
    }
  })
}

test "a long step doesn't hide a brief trip from zero, or a loss of value there" {
  expect climb(`event a when max(1e-4 - abs(x - 5), 0) rises`).log() == "a@4.9999"
  expect climb(`event a when if abs(x - 5) < 1e-4 then 5 - x else 0 falls`).log() == "a@5"
  outcome = climb(`event a when 0 * sqrt(abs(x - 5) - 1e-4) falls`).outcome
  expect outcome.ending is :diagnosed(:undefined(_)) and outcome.point.time.is_near(4.9999, 1e-9)
}
