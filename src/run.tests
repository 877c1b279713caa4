import ./rules/helpers/drops { Restitution, drop_ball }
import ./rules/helpers/story { Story, climb, play }

test "a value that isn't a number stops the run" {
  for (statements, subject) in [
    (`event a when x - 1 rises { n := 1 / n }`, "`n` after event `a`"),
    (`event a when sqrt(1 - x) + 1 falls`, "the quantity of event `a`"),
    (`event a when x - 1 rises if ln(-x) > 0`, "a value in the condition of event `a`"),
  ] {
    story = climb(statements)
    expect story.outcome.ending == :diagnosed(:undefined(subject))
    expect story.outcome.point.time.is_near(1.0, 1e-9)
  }

  expect climb("n' = sqrt(1 - x)").outcome.ending == :diagnosed(:undefined_rate("n"))
  expect play(`state x = 1 / 0; mode m {}`).outcome.ending
    == :diagnosed(:undefined("`x` at the start"))
}

test "a long step doesn't hide a stretch where a quantity has no value" {
  story = climb(`event a when max(sqrt((x - 1.05)^2 - 1e-4), 1) falls`)
  expect story.outcome.ending == :diagnosed(:undefined("the quantity of event `a`"))
  expect story.outcome.point.time.is_near(1.04, 1e-9)
}

test "a run that can't get on is diagnosed" {
  expect climb("n' = 1 + n^2").outcome.ending == :diagnosed(:too_abrupt("n"))
  expect play(`state v = 1; mode m { v' = -sign(v) }`, Settings { step_limit: 500 }).outcome.ending
    == :diagnosed(:out_of_steps(500))
}

test "an event is reached though a rate has no value past it" {
  contact = play(`
    state y = 0; state vy = -20
    mode bounce { y' = vy; vy' = 1e7 * (-y)^1.5; event leave when y rises { stop } }
    `)
  expect contact.outcome.ending == :stopped("leave")
  expect contact.outcome.point.state[1].is_near(20.0, 1e-5)
  expect climb(`n' = sqrt(1 - x); event edge when x - 1 rises { goto other }`).log() == "edge@1"
}

test "a ball lands though the wind in another event's quantity has no value underground" {
  events = `
    event crisis when hypot(3 * (y / 10)^0.14, vy) - 30 falls
    event land when y falls { y := 0; stop }
    `
  expect drop_ball(0.0, 0.0, 0.0, events).outcome.ending == :stopped("land")
}

test "a quantity needs no value under a ground that the ball never passes" (percent: Restitution) {
  set_time_limit(120s)
  landing =
    "event land when y falls \{ {each("stop", "goto away", "y := 0; REBOUND", "y := 9; vy := 0")} }"
  other = "event other when sqrt(HEIGHT) {each("- 1", "+ 1")} {each("falls", "rises", "crosses")}"
  events = each("{landing}; {other}", "{other}; {landing}") + ` }; mode away {`
  [plain, guarded] = ["y", "max(y, 0)"].map(height => {
    drop_ball(F64(percent) / 100.0, 0.0, 0.0, events.replace("HEIGHT", height))
  }) else panic("expected two runs")

  expect plain.outcome == guarded.outcome and plain.log() == guarded.log()
}

test "a hop that lands by its speed isn't beaten by a quantity that ends at the ground" {
  events = `event low when sqrt(y) - 1 falls; event land when y falls { y := 0; REBOUND }`
  expect drop_ball(0.04, 0.0, 0.0, events).outcome.ending is :diagnosed(:endless("land", _))
}

test "a quantity that tied events leave with no value stops the run, and doesn't fire" {
  story = climb(`event a when sqrt(1 - x) + 1 falls { stop }; event b when x - 1 rises { n := 1 }`)
  expect story.outcome.ending == :diagnosed(:undefined("the quantity of event `a`"))
  expect story.log() == "b@1"
}

test "a struck ball leaves the club at its exact speed, wherever they meet" (
  distance: u8,
  gentleness: u8,
  drift: i8,
) {
  place = each(1.0, -1.0) * F64(10.0).pow(F64(distance) / 50.0 - 1.0)
  closing = 50.0 * F64(0.1).pow(F64(gentleness) / 64.0)
  source = """
    state club = {place}; state vc = {drift} + {closing}; state x = {place}; state vx = {drift}
    let depth = club - x; let force = 2e7 * {each("depth^1.5", "depth * sqrt(depth)")}
    mode hit \{
      club' = vc; vc' = -force / 0.35; x' = vx; vx' = force / 0.046
      event off when {each("depth falls", "-depth rises", "depth crosses")} \{ stop }
    }
    """
  outcome = play(source, Settings { step_limit: 2000 }).outcome
  expect outcome.ending == :stopped("off")
  expect outcome.point.state[3].is_near(F64(drift) + closing * 0.7 / 0.396, 1e-4)
}

test "a rate that loses its value is blamed, wherever that is" (place: i16, slowness: u8) {
  speed = F64(0.1).pow(F64(slowness) / 100.0)
  source = """
    state x = {place} - {speed}; state n = 0
    mode m \{ x' = {speed}; n' = ({place} - x)^1.5 }
    """
  outcome = play(source, Settings { step_limit: 2000 }).outcome
  expect outcome.ending == :diagnosed(:undefined_rate("n"))
    and outcome.point.time.is_near(1.0, 1e-6)
}

test "a variable that comes to rest where its rate ends isn't diagnosed" {
  edge = each(1, 1600)
  source =
    "state x = {edge} - 1; mode m \{ x' = {each("sqrt({edge} - x)", "30 * sqrt({edge} - x)^2")} }"
  expect play(source).outcome.ending == :time_up
}

// A height above some ground, and the `y` that makes it zero at the time NOW.
table Ground | height: Str                       | on_it: Str {
  origin     | `y`                               | `0`
  level      | `y - floor - r`                   | `floor + r`
  sloped     | `y - floor - 0.3 * x - r`         | `floor + r + 0.3 * x`
  wavy       | `y - floor - sin(x) - r`          | `floor + r + sin(x)`
  shaking    | `y - floor - sin(t + 1) / 9`      | `floor + sin(NOW + 1) / 9`
  round      | `hypot(x, y + 6e6) - 6e6 - floor` | `sqrt((6e6 + floor)^2 - x^2) - 6e6`
  slip       | `(1 + r) * y - x`                 | `x / (1 + r)`
}

// Ways to get to the mode `go` with the quantity `q` at zero, at this time. The first value of `y`
// is this many seconds' travel past that. PUT is the reset that brings it there.
table Way    | lead: Int | time: F64 | modes: Str {
  first      | 0         | 0.0       | ""
  at_once    | 0         | 0.0       | `mode a { event a when t rises { goto go } }`
  moving     | 0         | 0.0       | `mode a { MOVE; event a when t rises { goto go } }`
  sideways   | 0         | 0.0       | `mode a { MOVE; event a when x - spot rises { goto go } }`
  held       | 0         | 0.0       | `mode a { y' = -sign(y - ON); event a when y - ON crosses { goto go } }`
  from_short | -5        | 1.0       | `mode a { event a when t - 1 rises { PUT; goto go } }`
  from_past  | 5         | 1.0       | `mode a { event a when t - 1 rises { PUT; goto go } }`
  shifted    | 5         | 1.0       | `mode a { event a when t - 1 rises { y := y - 5 * v; goto go } }`
  snapped    | -1        | 1.0       | `mode a { y' = v; event a when q ONWARD { PUT; goto go } }`
  tied       | 5         | 1.0       | `mode a { event a when t - 1 rises { PUT }; event b when t - 1 rises { goto go } }`
  relayed    | 5         | 1.0       | `mode a { event a when t - 1 rises { PUT; goto b } }; mode b { MOVE; event b when x - spot rises { goto go } }`
}

type Picometres = Int where -400 <= it <= 400

// A ball that's put on the ground, but for rounding and an `error`, and is heading through it.
type Placing {
  ground: Ground,
  floor: i16,
  spot: u8,
  speed: u8,
  error: Picometres,
  is_slight: Bool,  // This makes the error 10,000 times less.
  is_rising: Bool,
}

// In `events`, ONWARD is the way that the quantity is heading, and BACK is the other.
fn Placing.play(self, way: Way, events: Str) -> Story {
  (sign, onward, back) = if @is_rising { (1, "rises", "falls") } else { (-1, "falls", "rises") }

  // Only the first value can allow for a ground that has moved by the time that the ball is there.
  start = @ground.on_it.replace("NOW", "{way.time}")
  source = """
    let floor = {@floor} / 7; let r = 0.02134; let spot = {@spot} / 3
    state x = spot; state v = {sign} * (2 + {@speed} / 9); state n = 0
    state y = {start.replace("x", "spot")} + ERROR + {way.lead} * {sign} * (2 + {@speed} / 9)
    let q = {@ground.height}
    {way.modes}
    mode go \{ MOVE; {events} }
    """
  story = play(
    source
      .replace("MOVE", "x' = 1; y' = v")
      .replace("PUT", "y := ON + ERROR")
      .replace("ONWARD", onward)
      .replace("BACK", back)
      .replace("ON", "({@ground.on_it.replace("NOW", "t")})")
      .replace("ERROR", "{@error}e-{if @is_slight { 16 } else { 12 }}"),
    Settings { until: way.time + 0.01 },
  )
  expect story.outcome.ending == :time_up
  expect story.firings.all(firing => firing.before.time.is_near(way.time, 1e-8))
  Story { ..story, firings: story.firings.filter(firing => not ["a", "b"].has(firing.name)) }
}

test "a quantity that's put at zero fires just the events for its way, at once" (placing: Placing) {
  events = `
    event land when q ONWARD; event mirrored when -q BACK
    event lift_off when q BACK; event either when q crosses
    `
  expect placing.play(each(Way.all), events).names() == ["land", "mirrored"]
}

test "a quantity that's put at zero, and passes through a change of mode, fires once" (
  placing: Placing,
) {
  events = each(
    `event land when q ONWARD { goto sand }`,
    `event land when -3 * q BACK { v := 0.8 * v; goto sand }`,
    `event land when q ONWARD { y := y; goto sand }`,
    `event land when q ONWARD { y := y + q / 2; goto sand }`,
    `event land when q ONWARD { n := 1 }; event b when n - 0.5 rises { goto sand }`,
    `event land when q ONWARD if n == 0 { goto sand }; event cut_off when q ONWARD`,
  )
  sand = ` }; mode sand { MOVE; event again when q ONWARD; event mirrored when -2 * q BACK`
  expect placing.play(each(Way.all), events + sand).names() == ["land"]
}

test "a hop from the start is seen however slight, whichever side of zero it begins on" (
  floor: i16,
  error: Picometres,
) {
  speed = each(1e-3, 1e-5)
  story = play("""
    let floor = {floor} / 7; state y = floor + 0.02134 + {error}e-12; state vy = {speed}
    mode only \{ y' = vy; vy' = -1e3; event up when y - floor - 0.02134 rises \{ vy := vy / 2 } }
    """)
  expect story.names() == ["up"] and story.firings[0].before.time <= speed / 1e3
}

test "a ball that's put back just above the ground lands once more, and not twice" {
  events = `
    event land when y falls { y := 1e-15; goto turf } }
    mode turf { FALL; event sink when y falls { goto sand } }
    mode sand { FALL; event again when y falls
    `
  expect drop_ball(0.0, 0.0, 0.0, events).log() == "land@1 sink@1"
}

test "a depth that only begins at zero fires, though the first mode is left at once" {
  depth = each("max(-height, 0)", "abs(height)")
  story = play("""
    state y = 1 + 0.02134; let height = y - 1 - 0.02134
    mode a \{ event go when t rises \{ goto b } }
    mode b \{ y' = -15; event dent when {depth} rises }
    """)
  expect story.log() == "go@0 dent@0"
}

test "a reset puts a timer at zero only if it goes by the time" {
  (quantity, reset, expected) = each(
    ("t - n", "n := t", "first@1 again@1"),
    ("t - n", "n := 1", "first@1"),
    ("(t - 1) * n", "n := 2", "first@1"),
  )
  story = play("""
    state n = 1
    mode a \{ event first when {quantity} rises \{ {reset}; goto b } }
    mode b \{ event again when {quantity} rises }
    """)
  expect story.log() == expected
}

test "a ball is still where it was put, though that event fires again within the moment" {
  story = play(`
    state y = 5; state drop = 5 + 1e-12; state due = 1
    mode a {
      event put when t - due rises { y := y - drop; drop := 0; due := due + 1e-11 }
      event go when t - 1 - 1.5e-11 rises { goto b }
    }
    mode b { y' = -1; event land when y falls }
    `)
  expect story.log() == "put@1 put@1 go@1 land@1"
}
