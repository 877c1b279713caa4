// A ball doesn't pass through a surface because it hit another at the same moment.
import server/scenarios { run_command }
import ../main { field, number, with_model }
import ../settings { Settings }
import ./helpers/drops { Restitution, drop_ball }
import ./helpers/story { play }

test "a ball that's dropped into the corner of a V stays in it" with scenarios {
  source = `
    state x = 0; state y = 5; state vx = 0; state vy = 0
    let a = vy - 2 * vx; let b = vy + 2 * vx
    mode flight {
      x' = vx; y' = vy; vy' = -10
      event right when y - 2 * x falls { vx := vx + 0.76 * a; vy := vy - 0.38 * a }
      event left when y + 2 * x falls { vx := vx - 0.76 * b; vy := vy - 0.38 * b }
    }
    `
  with_model(source, "events m --until 1.5", result => {
    expect result.exit_code == 0
    expect result.stdout.lines()[1..].map(row => row.words().list().join(" ")) == [
      "1.000000 right flight flight 0.000000 0.000000 0.000000 -10.000000 "
        + "vx := -7.600000; vy := -6.200000",
      "1.000000 left flight flight 0.000000 0.000000 -7.600000 -6.200000 "
        + "vx := 8.664000; vy := 1.932000",
      "1.000000 right flight flight 0.000000 0.000000 8.664000 1.932000 "
        + "vx := -3.036960; vy := 7.782480",
      "1.341712 left flight flight -1.037766 2.075531 -3.036960 4.365360 "
        + "vx := -1.738454; vy := 5.014613",
    ]
    whole = run_command("events m")
    expect whole.exit_code == 1 and whole.stderr.contains("stopped at t = 12.04")
    expect whole.stderr.contains("fires endlessly")
  })
}

// The events of a ball's bounces off planes through the origin, which have these slopes.
fn bounces_off(slopes: [F64], restitution: F64, way: Str, last_action: Str) -> Text {
  var events = ""
  for at, slope in slopes {
    kick = "{(1.0 + restitution) / (1.0 + slope * slope)} * ({slope} * vx - vy)"
    events.add("event side_{at} when y - {slope} * x {way} \{ vx := vx - {slope} * {kick}; ")
    events.add("vy := vy + {kick}; {if at == slopes.size - 1 { last_action } else { "" }} }\n")
  }

  events
}

type Aim = Int where -95 <= it <= 95

test "a ball that's thrown into the corner of any V stays in it" (
  right: u8,
  left: u8,
  percent: Restitution,
  aim: Aim,
) {
  slopes = [(F64(right) + 1.0) / 64.0, -(F64(left) + 1.0) / 64.0]
  (e, speed) = (0.25 + F64(percent) / 100.0, each(0.0, F64(aim) / 100.0))
  (way, next) = (each("falls", "crosses"), each("a", "b"))
  story = play("""
    state x = {-speed}; state y = 5; state vx = {speed}; state vy = 0
    mode a \{ x' = vx; y' = vy; vy' = -10; {bounces_off(slopes, e, way, "goto {next}")} }
    mode b \{ x' = vx; y' = vy; vy' = -10; {bounces_off(slopes, e, way, "goto a")} }
    """)
  expect story.outcome.ending is :time_up | :diagnosed(:endless(_, _))
  for point in story.firings.map(firing => firing.before) + [story.outcome.point] {
    expect slopes.all(slope => point.state[1] - slope * point.state[0] > -1e-8)
  }
}

test "two balls that strike a third together have all their collisions" with scenarios {
  source = `
    state a = -1; state b = 0; state c = 1; state va = 1; state vb = 0; state vc = -1
    mode roll {
      a' = va; b' = vb; c' = vc
      event ab when b - a falls { va := vb; vb := va }
      event bc when c - b falls { vb := vc; vc := vb }
    }
    `
  with_model(source, "events m --until 3 --csv", result => {
    rows = result.stdout.lines()
    expect rows[1..].map(row => field(row, 1)).join(" ") == "ab bc ab"
    expect rows[1..].all(row => number(row, 0).is_near(1.0, 1e-12))
  })
}

type Speeds = List<i8> where 3 <= it.size <= 5

test "balls that all meet at one moment keep their order" (speeds: Speeds, percent: Restitution) {
  share = each(1.0, 0.65 + F64(percent) / 200.0)
  var states = "", statements = ""
  for at, speed in speeds.sorted().reversed() {
    states.add("state x{at} = {-Int(speed)}; state v{at} = {speed}\n")
    statements.add("x{at}' = v{at}\n")
    if at == 0 { continue }
    kick = "{share} * (v{at - 1} - v{at})"
    statements.add("event hit_{at} when x{at} - x{at - 1} falls ")
    statements.add("\{ v{at} := v{at} + {kick}; v{at - 1} := v{at - 1} - {kick} }\n")
  }

  outcome =
    play("{states} mode roll \{ {statements} }", Settings { until: 1.1, resolution: 1e-3 }).outcome
  expect outcome.ending is :time_up | :diagnosed(:endless(_, _))
  for at in 1..speeds.size {
    expect outcome.point.state[2 * at] - outcome.point.state[2 * at - 2] > -1e-8
  }
}

test "a ball that's sent back into the ground lands once, however its height is written" {
  landing = each("y falls", "-y rises", "2 * y crosses")
  events = """
    event turn when y falls \{ vy := -vy }; event back when y falls \{ vy := -vy; goto b } }
    mode b \{ FALL; event land when {landing} \{ goto c } }
    mode c \{ FALL; event again when y {each("falls", "crosses")}
    """
  expect drop_ball(0.0, 0.0, 0.0, events).log() == "turn@1 back@1 land@1"
}
