// A run that can't follow its equations stops and says why. It needs no value past an event.
import server/scenarios { CommandResult }
import ../main { golf_model, lines, with_model }
import ../settings { Settings }
import ./helpers/drops { Restitution, drop_ball }
import ./helpers/story { climb, play }

test "a value that isn't a number stops the run" {
  for (statements, subject) in [
    (`event a when x - 1 rises { n := 1 / n }`, "`n` after event `a`"),
    (`event a when sqrt(1 - x) + 1 falls`, "the quantity of event `a`"),
    (`event a when x - 1 rises if ln(-x) > 0`, "a value in the condition of event `a`"),
  ] {
    story = climb(statements)
    expect story.outcome.ending == :diagnosed(:undefined(subject))
    expect story.outcome.point.time.is_near(1.0, 1e-9)
  }

  expect climb("n' = sqrt(1 - x)").outcome.ending == :diagnosed(:undefined_rate("n"))
  expect play(`state x = 1 / 0; mode m {}`).outcome.ending
    == :diagnosed(:undefined("`x` at the start"))
}

test "a long step doesn't hide a stretch where a quantity has no value" {
  story = climb(`event a when max(sqrt((x - 1.05)^2 - 1e-4), 1) falls`)
  expect story.outcome.ending == :diagnosed(:undefined("the quantity of event `a`"))
  expect story.outcome.point.time.is_near(1.04, 1e-9)
}

test "a run that can't get on is diagnosed" {
  expect climb("n' = 1 + n^2").outcome.ending == :diagnosed(:too_abrupt("n"))
  expect play(`state v = 1; mode m { v' = -sign(v) }`, Settings { step_limit: 500 }).outcome.ending
    == :diagnosed(:out_of_steps(500))
}

test "a run that can't follow its equations says why" with scenarios {
  (source, reason) = each(
    (`param p = 1 / 0; mode m {}`, "the parameter `p` isn't a finite number."),
    (`state x = 0; mode m { x' = sqrt(1 - t) }`, "the rate of `x` stops being a finite number"),
    (`state x = 1; mode m { x' = x^2 }`, "`x` changes too abruptly"),
    (
      `state y = 1; state v = 0; mode m { y' = v; v' = -1; event e when y falls { v := 0 } }`,
      "It fired 10 times in a row",
    ),
  )
  with_model(source, "events m", result => {
    expect result.exit_code == 1 and result.stderr.contains(reason)
  })
}

test "the log goes as far as a rate has a value" with scenarios {
  source = `
    state x = 0
    mode m { x' = 1.5 * sqrt(1 - t); event note when t - 0.75 rises }
    `
  with_model(source, "events m", result => {
    expect result.exit_code == 1 and result.stderr.contains("the rate of `x`")
    expect result.stdout == lines([
      "          t  event  from  to            x  changes",
      "   0.750000  note   m     m      0.875000",
    ])
  })
}

test "a rate that loses its value is blamed, wherever that is" (place: i16, slowness: u8) {
  speed = F64(0.1).pow(F64(slowness) / 100.0)
  source = """
    state x = {place} - {speed}; state n = 0
    mode m \{ x' = {speed}; n' = ({place} - x)^1.5 }
    """
  outcome = play(source, Settings { step_limit: 2000 }).outcome
  expect outcome.ending == :diagnosed(:undefined_rate("n"))
    and outcome.point.time.is_near(1.0, 1e-6)
}

test "a quantity that tied events leave with no value stops the run, and doesn't fire" {
  story = climb(`event a when sqrt(1 - x) + 1 falls { stop }; event b when x - 1 rises { n := 1 }`)
  expect story.outcome.ending == :diagnosed(:undefined("the quantity of event `a`"))
  expect story.log() == "b@1"
}

test "a variable that comes to rest where its rate ends isn't diagnosed" {
  edge = each(1, 1600)
  source =
    "state x = {edge} - 1; mode m \{ x' = {each("sqrt({edge} - x)", "30 * sqrt({edge} - x)^2")} }"
  expect play(source).outcome.ending == :time_up
}

test "an event is reached though a rate has no value past it" {
  contact = play(`
    state y = 0; state vy = -20
    mode bounce { y' = vy; vy' = 1e7 * (-y)^1.5; event leave when y rises { stop } }
    `)
  expect contact.outcome.ending == :stopped("leave")
  expect contact.outcome.point.state[1].is_near(20.0, 1e-5)
  expect climb(`n' = sqrt(1 - x); event edge when x - 1 rises { goto other }`).log() == "edge@1"
}

test "a struck ball leaves the club at its exact speed, wherever they meet" (
  distance: u8,
  gentleness: u8,
  drift: i8,
) {
  place = each(1.0, -1.0) * F64(10.0).pow(F64(distance) / 50.0 - 1.0)
  closing = 50.0 * F64(0.1).pow(F64(gentleness) / 64.0)
  source = """
    state club = {place}; state vc = {drift} + {closing}; state x = {place}; state vx = {drift}
    let depth = club - x; let force = 2e7 * {each("depth^1.5", "depth * sqrt(depth)")}
    mode hit \{
      club' = vc; vc' = -force / 0.35; x' = vx; vx' = force / 0.046
      event off when {each("depth falls", "-depth rises", "depth crosses")} \{ stop }
    }
    """
  outcome = play(source, Settings { step_limit: 2000 }).outcome
  expect outcome.ending == :stopped("off")
  expect outcome.point.state[3].is_near(F64(drift) + closing * 0.7 / 0.396, 1e-4)
}

test "a contact force with no value past the contact lets go away from the origin" with scenarios {
  source = `
    state club = 1; state vc = 2; state x = 1; state vx = 0
    let force = 2e7 * (club - x)^1.5
    mode hit {
      club' = vc; vc' = -force / 0.35; x' = vx; vx' = force / 0.046
      event off when club - x falls { stop }
    }
    measure speed = vx at end; measure time = t at end
    `
  with_model(source, "compare m --step-limit 5000", result => {
    expect result == CommandResult {
      stdout: lines([
        "measure   baseline", "speed     3.535354", "time      0.000935", "ended by       off",
      ]),
    }
  })
}

test "every design of the golf model rests on high ground" with scenarios {
  ground = each(600, 1600)
  source = golf_model.utf8_lossy()
    .replace("state y = 0", "state y = {ground}")
    .replace("when y ", "when y - {ground} ")
    .replace(" y := 0", " y := {ground}")
    .replace("depth = -y", "depth = {ground} - y")
  with_model(source, "compare m --csv --step-limit 20000", result => {
    expect result.exit_code == 0 and result.stdout.ends_with("ended by,rest,rest,rest,rest\n")
  })
}

test "a ball lands though the wind in another event's quantity has no value underground" {
  events = `
    event crisis when hypot(3 * (y / 10)^0.14, vy) - 30 falls
    event land when y falls { y := 0; stop }
    `
  expect drop_ball(0.0, 0.0, 0.0, events).outcome.ending == :stopped("land")
}

test "a quantity needs no value under a ground that the ball never passes" (percent: Restitution) {
  set_time_limit(120s)
  landing =
    "event land when y falls \{ {each("stop", "goto away", "y := 0; REBOUND", "y := 9; vy := 0")} }"
  other = "event other when sqrt(HEIGHT) {each("- 1", "+ 1")} {each("falls", "rises", "crosses")}"
  events = each("{landing}; {other}", "{other}; {landing}") + ` }; mode away {`
  [plain, guarded] = ["y", "max(y, 0)"].map(height => {
    drop_ball(F64(percent) / 100.0, 0.0, 0.0, events.replace("HEIGHT", height))
  }) else panic("expected two runs")

  expect plain.outcome == guarded.outcome and plain.log() == guarded.log()
}

test "a hop that lands by its speed isn't beaten by a quantity that ends at the ground" {
  events = `event low when sqrt(y) - 1 falls; event land when y falls { y := 0; REBOUND }`
  expect drop_ball(0.04, 0.0, 0.0, events).outcome.ending is :diagnosed(:endless("land", _))
}
