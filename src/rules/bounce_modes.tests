// A bounce may be spread over several modes. Its rebound is seen however slight, and none is made
// up.
import server/scenarios { CommandResult, run_command, write_file }
import ../main { lines, with_model, with_tool }
import ./helpers/drops { Resolution, Restitution, drop_ball, lifting_off }
import ./helpers/story { Story, play }

// A mode that a ball passes through after its rebound, and what ends it.
table Stage | rule: Str {
  rises     | `when height rises {`
  snaps     | `when height rises { y := y - height;`
  flips     | `when height rises { y := y - 2 * height;`
  waits     | `when t - landed rises {`
  ticks     | `when clock rises {`
}

// Where the rebound happens: as the ball lands, after it's held still, or in the mode that it lands
// in, which then waits for it to come up.
type Contact = instant | held | kicked
type Stages = List<Stage> where it.size <= 3

// One of the many ways to spread the same bounce over modes.
type Route {
  percent: Restitution,
  floor: i16,
  tilt: i8,
  resolution: Resolution,
  contact: Contact,
  stages: Stages,
  has_apex_mode: Bool,
}

fn Route.restitution(self) -> F64 { F64(@percent) / 100.0 }

fn Route.slope(self) -> F64 { F64(@tilt) / 100.0 }

// The events of one bounce, in order.
fn Route.cycle(self) -> List<Text> {
  var names: List<Text> = ["land"]
  if @contact != :instant { names.push("kick") }
  for at in 0..@stages.size { names.push("stage_{at}") }
  names.push("lift_off")
  if @has_apex_mode { names.push("apex") }
  names
}

// Drops the ball, which stops at a landing slower than `least_speed`, if there is one.
fn Route.play(self, least_speed: F64?) -> Story {
  kick = `event kick when t - landed rises { REBOUND`
  (rule, settle) = match least_speed {
    some(speed) =>
      ("if vy - {@slope()} * vx < -{speed}", "event settle when height falls \{ stop }")
    none => ("", "")
  }

  var source = "event land when height falls {rule} \{ landed := t; clock := 0; "
  source.add(match @contact {
    :instant => "REBOUND; goto m0 }; {settle} }\nmode m0 \{"
    :held => "goto held }; {settle} }\nmode held \{ {kick}; landed := t; goto m0 } }\nmode m0 \{"
    :kicked => "goto m0 }; {settle} }\nmode m0 \{ {kick} };"
  })

  for at, stage in @stages {
    // A kick's own mode has to last until the kick.
    ending = if at == 0 and @contact == :kicked { Stage.rises } else { stage }
    source.add(" FALL; clock' = 1; event stage_{at} {ending.rule} ")
    source.add("landed := t; clock := 0; goto m{at + 1} } }\nmode m{at + 1} \{")
  }

  source.add(" FALL; event lift_off when height rises \{ goto ")
  if @has_apex_mode {
    source.add("rising } }\nmode rising \{ FALL; event apex when kick rises \{ goto ")
  }

  drop_ball(@restitution(), F64(@floor) / 7.0, @slope(), source + "flight }", @resolution.seconds)
}

fn expect_endless(route: Route) {
  story = route.play(none)
  expect story.outcome.ending is :diagnosed(:endless(_, _))
  e = route.restitution()
  expect story.outcome.point.time.is_near((1.0 + e) / (1.0 - e), 1e-4)
  [x, y, ..] = story.outcome.point.state else panic("expected a position")
  expect y.is_near(F64(route.floor) / 7.0 + route.slope() * x, 1e-9)
  cycle = route.cycle()
  for at, name in story.names() { expect name == cycle[at % cycle.size] }
}

fn expect_settled(route: Route) {
  // The ball lands at 10, and then at e times the speed before. The hop up to a landing lasts a
  // fifth of its speed, so the last of these is shorter than the resolution.
  var speed = 10.0, time = 1.0, expected = List<Text>()
  while speed / 5.0 >= route.resolution.seconds {
    speed *= route.restitution()
    time += speed / 5.0
    expected += route.cycle()
  }

  story = route.play(speed / route.restitution().sqrt())
  expect story.outcome.ending == :stopped("settle") and story.names() == expected + ["settle"]
  expect story.outcome.point.time.is_near(time, 1e-6)
}

test "endless bounces end in a diagnosis on the ground, through any modes" (route: Route) {
  expect_endless(route)
}

test "bounces that end have all their events, through any modes" (route: Route) {
  expect_settled(route)
}

test "the routes that have lost a slight rebound" {
  plain = Route {
    percent: 1,
    floor: 0,
    tilt: 0,
    resolution: :usual,
    contact: :instant,
    stages: [],
    has_apex_mode: false,
  }

  route = each(
    Route { ..plain, contact: :kicked, stages: [:rises, :waits], has_apex_mode: true },
    Route { ..plain, floor: 15, tilt: -53, resolution: :fine, has_apex_mode: true },
    Route { ..plain, stages: [:flips] },
    Route {
      percent: 5,
      floor: -28672,
      tilt: -35,
      resolution: :fine,
      contact: :kicked,
      stages: [:waits],
      has_apex_mode: true,
    },
    Route { ..plain, floor: 1, resolution: :fine, contact: :kicked },
  )
  expect_endless(route)
  expect_settled(route)
}

test "endless bounces are diagnosed, whatever pulls on the ball as it lifts off" (
  percent: Restitution,
  floor: i16,
  tilt: i8,
  resolution: Resolution,
) {
  events = """
    event land when height falls \{ REBOUND; goto bounce } }
    mode bounce \{
      x' = vx; y' = vy; vy' = {each("0", "-1e-20", "-1e-9", "-vy / 10")}
      event lift_off when height rises \{ goto flight }
    """
  (e, ground, slope) = (F64(percent) / 100.0, F64(floor) / 7.0, each(0.0, F64(tilt) / 100.0))
  outcome = drop_ball(e, ground, slope, events, resolution.seconds).outcome
  expect outcome.ending is :diagnosed(:endless(_, _))
  expect outcome.point.time.is_near((1.0 + e) / (1.0 - e), 1e-4)
  expect outcome.point.state[1].is_near(ground + slope * outcome.point.state[0], 1e-9)
}

test "endless bounces are diagnosed though their bounce mode has no gravity" with scenarios {
  source = `
    state y = 6; state vy = 0
    mode flight {
      y' = vy; vy' = -10
      event land when y - 1 falls { vy := -0.05 * vy; goto bounce }
    }
    mode bounce { y' = vy; event lift_off when y - 1 rises { goto flight } }
    measure landing = t at first land
    `
  with_model(source, "compare m", result => {
    expect result.stdout
      == lines(["measure      baseline", "landing      1.000000", "ended by  (diagnosis)"])
    expect result.exit_code == 1 and result.stderr.contains("fires endlessly")
    expect result.stderr.contains("pile up at t = 1.105263")
  })
}

// The ball leaves its bounce mode as it comes off the ground.
fn with_bounce_mode(floor: F64, landing: Str) -> Text {
  """
    param e = 0.5
    state y = {floor} + 5; state vy = 0
    let height = y - {floor}
    mode flight \{ y' = vy; vy' = -10; {landing} }
    mode bounce \{ y' = vy; vy' = -10; event lift_off when height rises \{ goto flight } }

    """
}

const plain_landing = `event land when height falls { vy := -e * vy; goto bounce }`
const landing_and_height = `measure landing = t at first land; measure height = y at end`

test "endless bounces through a bounce mode are diagnosed" with scenarios {
  put_back = `event land when height falls { vy := -e * vy; y := 12.5; goto bounce }`
  (floor, landing, restitution, pile_up) = each(
    (0.0, plain_landing, 0.5, "3.000000"),
    (0.0, plain_landing, 0.9, "19.000000"),
    (12.5, put_back, 0.1, "1.222222"),
  )
  source = with_bounce_mode(floor, landing) + landing_and_height
  with_model(source, "compare m --set e={restitution}", result => {
    expect result.stdout == lines([
      "measure      baseline",
      "landing      1.000000",
      "height              -",
      "ended by  (diagnosis)",
    ])
    expect result.exit_code == 1 and result.stderr.contains("`land` fires endlessly")
    expect result.stderr.contains("pile up at t = {pile_up}")
  })
}

test "a ball with a bounce mode stops at its first gentle landing" with scenarios {
  landing = `
    event land when y falls if vy < -0.0001 { vy := -e * vy; goto bounce }
    event settle when y falls if vy >= -0.0001 { stop }
    `
  measures = `
    measure landings = count land; measure lift_offs = count lift_off; measure time = t at end
    `
  with_model(with_bounce_mode(0.0, landing) + measures, "compare m --set e=0.01", result => {
    expect result == CommandResult {
      stdout: lines([
        "measure    baseline",
        "landings          3",
        "lift_offs         3",
        "time       1.020202",
        "ended by     settle",
      ]),
    }
  })
}

const springy_turf = `
  state y = 5; state vy = 0
  mode flight { y' = vy; vy' = -10; event land when y falls { goto bounce } }
  mode bounce {
    y' = vy; vy' = -10 - 1e4 * y - 100 * vy
    event lift_off when y rises { goto flight }
  }
  `

test "a ball with no rebound falls on, and one on springy turf settles" with scenarios {
  with_tool(() => {
    write_file("dead", with_bounce_mode(0.0, plain_landing) + landing_and_height)
    write_file("turf", "{springy_turf}\n{landing_and_height}")
    for (command, height) in [
      ("compare dead --set e=0 --until 2", "-5.000000"),
      ("compare turf --until 20", "-0.001000"),
    ] {
      result = run_command(command)
      expect result.exit_code == 0
        and result.stdout == lines([
          "measure    baseline",
          "landing    1.000000",
          "height    {height}",
          "ended by  (time up)",
        ])
    }
  })
}

test "rounding doesn't make a rebound out of none" {
  events = `event land when height falls { REBOUND; goto bounce }` + lifting_off
  story = drop_ball(0.0, each(0.0, 12.5), each(0.0, 0.3, -0.7, 1.0), events)
  expect story.log() == "land@1" and story.outcome.ending == :time_up
}

test "the least restitutions that README.md promises are told from none" {
  (restitution, tilt) = each((1e-12, 0.0), (1e-4, 0.3), (1e-4, -1.0))
  events = `event land when height falls { REBOUND; goto bounce }` + lifting_off
  story = drop_ball(
    restitution,
    each(0.0, 12.5),
    tilt,
    events.replace("REBOUND", if tilt == 0.0 { "vy := -{restitution} * vy" } else { "REBOUND" }),
  )
  expect story.outcome.ending is :diagnosed(:endless(_, _))
}

test "a rebound is seen when it comes a moment after the landing, in the same mode" {
  events = `
    event land when height falls { landed := 1 }
    event kick when landed - 0.5 rises { REBOUND; landed := 0 }
    `
  expect drop_ball(0.5, 0.0, 0.0, events).outcome.ending is :diagnosed(:endless(_, _))
}

test "a hop from the start is seen however slight, and once" {
  floor = each(0.0, 12.5)
  story = play(
    "let floor = {floor}; let speed = {each(1e-3, 1e-5)}\n" + `
      state y = floor; state vy = speed
      mode only { y' = vy; vy' = -1e3; event up when y - floor rises { vy := vy / 2 } }
      `
  )
  expect story.log() == "up@0"
}

test "a rebound too low to show fires once, though its event slows it" {
  events = `
    event land when height falls { REBOUND; goto bounce } }
    mode bounce { FALL; event up when height rises { vy := vy / 2 }
    `
  expect drop_ball(1e-6, 12.5, 0.0, events).log() == "land@1 up@1"
}

test "a turn that was far from zero isn't a rebound when the quantity is put there later" {
  story = play(`
    state y = 1; state vy = -1
    mode a { y' = vy; event turn when t - 0.5 rises { vy := 1e-12; goto b } }
    mode b { y' = vy; vy' = -1; event put when t - 1 rises { y := 0; goto c } }
    mode c { y' = vy; event through when y crosses }
    `)
  expect story.log() == "turn@0.5 put@1"
}

test "a quantity that's dying away as a mode begins isn't a rebound" {
  expect play(`
    state x = 1
    mode a { x' = -5 * x; event a when t - 5 rises { goto b } }
    mode b { x' = if t < 6 then -5 * x else 1; event b when x falls }
    `)
      .log()
    == "a@5"
}
