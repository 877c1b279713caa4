// A quantity that's put at zero behaves as if it were exactly 0, whichever side rounding leaves it
// on.
import random
import server/scenarios { CommandResult, run_command, write_file }
import ../main { lines, with_model, with_tool }
import ../settings { Settings }
import ./helpers/drops { drop_ball }
import ./helpers/story { Story, few_steps, play }
import ./helpers/survey { drawn_survey }

// A height above some ground, and the `y` that makes it zero at the time NOW.
table Ground | height: Str                       | on_it: Str {
  origin     | `y`                               | `0`
  level      | `y - floor - r`                   | `floor + r`
  sloped     | `y - floor - 0.3 * x - r`         | `floor + r + 0.3 * x`
  wavy       | `y - floor - sin(x) - r`          | `floor + r + sin(x)`
  shaking    | `y - floor - sin(t + 1) / 9`      | `floor + sin(NOW + 1) / 9`
  round      | `hypot(x, y + 6e6) - 6e6 - floor` | `sqrt((6e6 + floor)^2 - x^2) - 6e6`
  slip       | `(1 + r) * y - x`                 | `x / (1 + r)`
}

// Ways to get to the mode `go` with the quantity `q` at zero, at this time. The first value of `y`
// is this many seconds' travel past that. PUT is the reset that brings it there.
table Way    | lead: Int | time: F64 | modes: Str {
  first      | 0         | 0.0       | ""
  at_once    | 0         | 0.0       | `mode a { event a when t rises { goto go } }`
  moving     | 0         | 0.0       | `mode a { MOVE; event a when t rises { goto go } }`
  sideways   | 0         | 0.0       | `mode a { MOVE; event a when x - spot rises { goto go } }`
  held       | 0         | 0.0       | `mode a { y' = -sign(y - ON); event a when y - ON crosses { goto go } }`
  from_short | -5        | 1.0       | `mode a { event a when t - 1 rises { PUT; goto go } }`
  from_past  | 5         | 1.0       | `mode a { event a when t - 1 rises { PUT; goto go } }`
  shifted    | 5         | 1.0       | `mode a { event a when t - 1 rises { y := y - 5 * v; goto go } }`
  snapped    | -1        | 1.0       | `mode a { y' = v; event a when q ONWARD { PUT; goto go } }`
  tied       | 5         | 1.0       | `mode a { event a when t - 1 rises { PUT }; event b when t - 1 rises { goto go } }`
  relayed    | 5         | 1.0       | `mode a { event a when t - 1 rises { PUT; goto b } }; mode b { MOVE; event b when x - spot rises { goto go } }`
}

type Picometres = Int where -400 <= it <= 400

// A ball that's put on the ground, but for rounding and an `error`, and is heading through it.
type Placing {
  ground: Ground,
  floor: i16,
  spot: u8,
  speed: u8,
  error: Picometres,
  is_slight: Bool,  // This makes the error 10,000 times less.
  is_rising: Bool,
}

// In `events`, ONWARD is the way that the quantity is heading, and BACK is the other.
fn Placing.play(self, way: Way, events: Str) -> Story {
  (sign, onward, back) = if @is_rising { (1, "rises", "falls") } else { (-1, "falls", "rises") }

  // Only the first value can allow for a ground that has moved by the time that the ball is there.
  start = @ground.on_it.replace("NOW", "{way.time}")
  source = """
    let floor = {@floor} / 7; let r = 0.02134; let spot = {@spot} / 3
    state x = spot; state v = {sign} * (2 + {@speed} / 9); state n = 0
    state y = {start.replace("x", "spot")} + ERROR + {way.lead} * {sign} * (2 + {@speed} / 9)
    let q = {@ground.height}
    {way.modes}
    mode go \{ MOVE; {events} }
    """
  story = play(
    source
      .replace("MOVE", "x' = 1; y' = v")
      .replace("PUT", "y := ON + ERROR")
      .replace("ONWARD", onward)
      .replace("BACK", back)
      .replace("ON", "({@ground.on_it.replace("NOW", "t")})")
      .replace("ERROR", "{@error}e-{if @is_slight { 16 } else { 12 }}"),
    Settings { until: way.time + 0.01 },
  )
  expect story.outcome.ending == :time_up
  expect story.firings.all(firing => firing.before.time.is_near(way.time, 1e-8))
  Story { ..story, firings: story.firings.filter(firing => not ["a", "b"].has(firing.name)) }
}

test "a quantity that's put at zero fires just the events for its way, at once" (placing: Placing) {
  events = `
    event land when q ONWARD; event mirrored when -q BACK
    event lift_off when q BACK; event either when q crosses
    `
  expect placing.play(each(Way.all), events).names() == ["land", "mirrored"]
}

test "a quantity that's put at zero, and passes through a change of mode, fires once" (
  placing: Placing,
) {
  events = each(
    `event land when q ONWARD { goto sand }`,
    `event land when -3 * q BACK { v := 0.8 * v; goto sand }`,
    `event land when q ONWARD { y := y; goto sand }`,
    `event land when q ONWARD { y := y + q / 2; goto sand }`,
    `event land when q ONWARD { n := 1 }; event b when n - 0.5 rises { goto sand }`,
    `event land when q ONWARD if n == 0 { goto sand }; event cut_off when q ONWARD`,
  )
  sand = ` }; mode sand { MOVE; event again when q ONWARD; event mirrored when -2 * q BACK`
  expect placing.play(each(Way.all), events + sand).names() == ["land"]
}

test "a hop from the start is seen however slight, whichever side of zero it begins on" (
  floor: i16,
  error: Picometres,
) {
  speed = each(1e-3, 1e-5)
  story = play("""
    let floor = {floor} / 7; state y = floor + 0.02134 + {error}e-12; state vy = {speed}
    mode only \{ y' = vy; vy' = -1e3; event up when y - floor - 0.02134 rises \{ vy := vy / 2 } }
    """)
  expect story.names() == ["up"] and story.firings[0].before.time <= speed / 1e3
}

test "a ball that's put back just above the ground lands once more, and not twice" {
  events = `
    event land when y falls { y := 1e-15; goto turf } }
    mode turf { FALL; event sink when y falls { goto sand } }
    mode sand { FALL; event again when y falls
    `
  expect drop_ball(0.0, 0.0, 0.0, events).log() == "land@1 sink@1"
}

test "a depth that only begins at zero fires, though the first mode is left at once" {
  depth = each("max(-height, 0)", "abs(height)")
  story = play("""
    state y = 1 + 0.02134; let height = y - 1 - 0.02134
    mode a \{ event go when t rises \{ goto b } }
    mode b \{ y' = -15; event dent when {depth} rises }
    """)
  expect story.log() == "go@0 dent@0"
}

test "a reset puts a timer at zero only if it goes by the time" {
  (quantity, reset, expected) = each(
    ("t - n", "n := t", "first@1 again@1"),
    ("t - n", "n := 1", "first@1"),
    ("(t - 1) * n", "n := 2", "first@1"),
  )
  story = play("""
    state n = 1
    mode a \{ event first when {quantity} rises \{ {reset}; goto b } }
    mode b \{ event again when {quantity} rises }
    """)
  expect story.log() == expected
}

test "a ball is still where it was put, though that event fires again within the moment" {
  story = play(`
    state y = 5; state drop = 5 + 1e-12; state due = 1
    mode a {
      event put when t - due rises { y := y - drop; drop := 0; due := due + 1e-11 }
      event go when t - 1 - 1.5e-11 rises { goto b }
    }
    mode b { y' = -1; event land when y falls }
    `)
  expect story.log() == "put@1 put@1 go@1 land@1"
}

test "a ball that's put on any survey, heading into it, lands at once" (seed: u64) {
  var rng = random.new(seed)
  ground = drawn_survey(edit rng, 20.0, 0.5, each(0.0, 1500.0))
  spot = each(20.0 * rng.float(), ground.rows[rng.below(ground.rows.size)].0)
  (start, action) = each(("g({spot}) + 0.02134", ""), ("0", "y := g(x) + 0.02134;"))
  source = """
    table g = "{ground.file()}" clamped; state x = {spot}; state y = {start}
    mode wait \{ event place when t - {each(0, 1)} rises \{ {action} goto flight } }
    mode flight \{
      x' = {each(20, -20)}; y' = -15; event land when y - g(x) - 0.02134 falls \{ stop }
    }
    """
  story = play(source, few_steps)
  expect story.outcome.ending == :stopped("land")
  expect story.outcome.point.time.is_near(story.firings[0].before.time, 1e-12)
}

test "a ball that's hit from a point leaves it the same way in either direction" {
  (way, start) = (each(1.0, -1.0), each(0.0, 1.0))
  source = """
    table g = "x,g -90,{min(-100.0 * way, 0.0)} 10,0 110,{min(100.0 * way, 0.0)}"
    state x = 10; state y = 0; state vy = 5
    {if start > 0.0 { `mode wait { event hit when t - 1 rises { goto flight } }` } else { "" }}
    mode flight \{
      x' = {10.0 * way}; y' = vy; vy' = -10
      event land when y - g(x) {each("falls", "crosses")} \{ stop }
    }
    """
  expect play(source, few_steps).outcome.point.time.is_near(start + 1.0, 1e-9)
}

test "a quantity that only touches zero doesn't fire on an edge" {
  source = """
    table g = "x,g 0,0.3 99,0.3"; state x = 0; state y = 0.1 + 0.2
    mode m \{ x' = 1; y' = -1; event a when abs(y - g(x)) {each("falls", "crosses")} }
    """
  story = play(source, few_steps)
  expect story.log() == "" and story.outcome.ending == :time_up
}

test "a ball that starts on a surveyed turf lands at once" with scenarios {
  source = `
    table ground = "hole.csv"
    param spot = 200; param radius = 0.02134
    state x = spot; state y = ground(spot) + radius; state vx = 20; state vy = -15
    mode flight {
      x' = vx; y' = vy; vy' = -10
      event land when y - ground(x) - radius falls { vy := -0.4 * vy }
      event apex when vy falls { stop }
    }
    measure landing = t at first land
    measure total = x at end
    measure height = y - ground(x) - radius at end
    `
  with_tool(() => {
    write_file("m", source)
    write_file("hole.csv", "x,height\n0,0\n100,2.5\n300,1\n")
    expect run_command("compare m --until 2") == CommandResult {
      stdout: lines([
        "measure     baseline",
        "landing     0.000000",
        "total     212.000000",
        "height      1.890000",
        "ended by        apex",
      ]),
    }
  })
}

const on_turf = "param turf = 1; param radius = 0.02134\n"

test "a ball that starts on level turf bounces until it's diagnosed" with scenarios {
  source = `
    state y = turf + radius; state vy = -15
    mode flight { y' = vy; vy' = -10; event land when y - turf - radius falls { vy := -0.4 * vy } }
    measure landing = t at first land
    `
  with_model(on_turf + source, "compare m", result => {
    expect result.stdout
      == lines(["measure      baseline", "landing      0.000000", "ended by  (diagnosis)"])
    expect result.exit_code == 1 and result.stderr.contains("pile up at t = 2.000000")
  })
}

test "a ball that's on the turf as it's sent into flight lands at once" with scenarios {
  (start, event, time) = each(
    ("50", `place when t - 1 rises { y := turf + radius; goto flight }`, "1.000000"),
    ("turf + radius", `go when t rises { goto flight }`, "0.000000"),
  )
  source = """
    state y = {start}; state vy = -15
    mode wait \{ event {event} }
    mode flight \{ y' = vy; vy' = -10; event land when y - turf - radius falls \{ stop } }
    measure time = t at end
    """
  with_model(on_turf + source, "compare m --until 3", result => {
    expect result == CommandResult {
      stdout: lines(["measure   baseline", "time      {time}", "ended by      land"]),
    }
  })
}

test "leaving the turf fires just the events for that way, unless it's from below" with scenarios {
  source = `
    param above = 0; param up = -15
    state y = turf + radius + above; state vy = up
    let height = y - turf - radius
    mode flight {
      y' = vy; vy' = -10
      event land when height falls
      event sink when -height rises
      event lift_off when height rises
      event either when height crosses
    }
    design thrown { up = 5 }
    design buried { above = -1e-6 }
    design dropped { above = 1e-6 }
    measure landings = count land
    measure sinkings = count sink
    measure lift_offs = count lift_off
    measure crossings = count either
    `
  with_model(on_turf + source, "compare m --csv --until 2", result => {
    expect result.exit_code == 0
      and result.stdout == lines([
        "measure,baseline,thrown,buried,dropped",
        "landings,1,1,0,1",
        "sinkings,1,1,0,1",
        "lift_offs,0,1,0,0",
        "crossings,0,1,0,1",
        "ended by,(time up),(time up),(time up),(time up)",
      ])
  })
}

test "a ball that starts on the turf, and goes on into sand, lands once" with scenarios {
  source = `
    param above = 0
    state y = turf + radius + above; state vy = -15
    let height = y - turf - radius
    mode flight { y' = vy; vy' = -10; event land when height falls { goto sand } }
    mode sand { y' = vy; vy' = -10; event again when height falls }
    design dropped { above = 5 }
    measure landings = count land
    measure repeats = count again
    `
  with_model(on_turf + source, "compare m --csv --until 2", result => {
    expect result.exit_code == 0
      and result.stdout == lines([
        "measure,baseline,dropped",
        "landings,1,1",
        "repeats,0,0",
        "ended by,(time up),(time up)",
      ])
  })
}

test "a landing fires the next mode's event too, only if it puts the ball on the turf"
    with scenarios {
  source = `
    param turf = 1; param radius = 0.02134; param snaps = 1
    state y = turf + radius + 5; state vy = 0
    let height = y - turf - radius
    mode flight {
      y' = vy; vy' = -10
      event snap when height falls if snaps == 1 { y := turf + radius; goto sand }
      event pass when height falls if snaps == 0 { goto sand }
    }
    mode sand { y' = vy; vy' = -10; event sink when height falls }
    design plain { snaps = 0 }
    measure snapped = count snap
    measure passed = count pass
    measure sank = count sink
    `
  with_model(source, "compare m --csv --until 2", result => {
    expect result.exit_code == 0
    expect result.stdout == lines([
      "measure,baseline,plain",
      "snapped,1,0",
      "passed,0,1",
      "sank,1,0",
      "ended by,(time up),(time up)",
    ])
  })
}

test "a ball that starts with no slip, and skids at once, fires its slip event" with scenarios {
  source = `
    param r = 0.02134; param braking = 0.7
    state x = 0; state vx = 3.6; state spin = 3.6 / r
    mode roll {
      x' = vx; vx' = -0.7; spin' = -braking / r
      event slips when vx - r * spin rises { stop }
      event rest when vx falls { stop }
    }
    design skids { braking = 1.7 }
    measure total = x at end
    `
  with_model(source, "compare m", result => {
    expect result == CommandResult {
      stdout: lines([
        "measure   baseline     skids",
        "total     9.257143  0.000000  (-100.0%)",
        "ended by      rest     slips",
      ]),
    }
  })
}

test "a ball that's reset to no slip, and skids at once, fires its slip event" with scenarios {
  source = `
    param r = 0.02134
    state vx = 2.9; state spin = 0
    mode slide { vx' = -0.7; event grab when t - 0.1 rises { spin := vx / r; goto roll } }
    mode roll {
      vx' = -0.7; spin' = -1.7 / r
      event slips when vx - r * spin rises { stop }
      event rest when vx falls { stop }
    }
    measure time = t at end
    measure speed = vx at end
    `
  with_model(source, "compare m", result => {
    expect result == CommandResult {
      stdout: lines([
        "measure   baseline", "time      0.100000", "speed     2.830000", "ended by     slips",
      ]),
    }
  })
}
