// Endless ever-smaller bounces stop the run with a diagnosis, and with the ball on the ground.
// bounce_modes.tests has those that pass through other modes.
import random
import server/scenarios { run_command, write_file }
import ../main { lines, with_model, with_tool }
import ../settings { Settings }
import ./helpers/drops { Restitution, drop_ball, drop_with_contacts, expect_pile_up, lifting_off }
import ./helpers/story { Story, play }
import ./helpers/survey { drawn_survey }

const bouncing_styles: List<Text> = [
  `event bounce when height falls { REBOUND }`,
  `event bounce when -height rises { REBOUND; y := y - height }`,
  `event apex when kick rises; event bounce when height crosses { REBOUND }`,
  `event bounce when height falls { REBOUND; goto again } }; `
    + `mode again { FALL; event bounce when height falls { REBOUND; goto flight }`,
  `event bounce when 1e9 * height falls { REBOUND; goto again } }; `
    + `mode again { FALL; event bounce when 1e-9 * height falls { REBOUND; goto flight }`,
]

test "endless bounces are diagnosed, with the ball on the ground" {
  restitution = each(0.0, 1e-9, 0.01, 0.5, 0.9)
  expect_pile_up(restitution, each(0.0, 1000.0), each(0.0, 0.3), each(bouncing_styles))
}

type Percent = Int where 0 <= it <= 80

test "no ball drops through any ground" (restitution: Percent, floor: i16, tilt: i8, style: u8) {
  events = bouncing_styles[Int(style) % bouncing_styles.size]
  expect_pile_up(F64(restitution) / 100.0, F64(floor) / 7.0, F64(tilt) / 100.0, events)
}

// The height is measured from a point `radius` below the ground, and is only as fine as that is.
fn expect_pile_up_from_afar(restitution: F64, radius: F64, style: Str) {
  height = "(hypot(x, y + {radius}) - {radius})"
  outcome = drop_ball(restitution, 0.0, 0.0, style.replace("height", height)).outcome
  expect outcome.ending is :diagnosed(:endless(_, _))
  expect outcome.point.time.is_near((1.0 + restitution) / (1.0 - restitution), 1e-3)
  expect outcome.point.state[1].is_near(0.0, 1e-9 + 16.0 * F64.epsilon() * radius)
}

test "a ball doesn't drop through the round earth" {
  expect_pile_up_from_afar(0.5, 6.371e6, bouncing_styles[0])
}

test "no ball drops through a ground that's measured from afar" (percent: Restitution, size: u8) {
  with_mode = `event land when height falls { REBOUND; goto bounce }` + lifting_off
  radius = F64(10.0).pow(F64(size) / 32.0)
  expect_pile_up_from_afar(F64(percent) / 100.0, radius, each(bouncing_styles + [with_mode]))
}

test "endless bounces are diagnosed though the hops are lost in the ground's rounding" {
  style =
    each(bouncing_styles[0], `event land when height falls { REBOUND; goto bounce }` + lifting_off)
  story = drop_ball(0.5, 1000.0, 0.0, style, resolution: 1e-8)
  expect story.outcome.ending is :diagnosed(:endless(_, _))
  expect story.outcome.point.state[1].is_near(1000.0, 1e-9)
}

// Drops a ball just far enough that its first hops are longer than a step.
fn patter(restitution: F64, floor: F64, direction: Str) -> Story {
  play("""
    state y = {floor} + 2e-6; state vy = 0
    mode flight \{
      y' = vy; vy' = -10; event bounce when y - {floor} {direction} \{ vy := -{restitution} * vy }
    }
    """)
}

test "a lively ball doesn't wear its way through high ground" {
  expect patter(0.999, 4000.0, "crosses").outcome.ending is :diagnosed(:endless("bounce", _))
}

test "the ground doesn't sink, however many times a ball lands on it" (
  size: u8,
  is_either_way: Bool,
) {
  set_time_limit(120s)
  floor = F64(10.0).pow(3.0 + F64(size) / 100.0)
  story = patter(0.999, floor, if is_either_way { "crosses" } else { "falls" })
  expect story.outcome.ending is :diagnosed(:endless("bounce", _))
  expect story.firings.all(firing => firing.before.state[0].is_near(floor, 1e-9 + 1e-13 * floor))
}

const survey_styles: List<Text> = [
  `event land when height falls { REBOUND }`,
  `event land when height crosses { REBOUND; y := g(x) }`,
  `event land when height falls { REBOUND; goto bounce } }; `
    + `mode bounce { FALL; event lift_off when height rises { goto flight }`,
]

// Drops a ball from 1 m above the ground at x. It rebounds square to the ground.
fn expect_pile_up_on_survey(file: Str, x: F64, speed: F64, restitution: F64, style: Str) {
  source = """
    table g = "{file}" clamped
    state x = {x}; state y = g({x}) + 1; state vx = {speed}; state vy = 0; state ground = 0
    let height = y - g(x)
    let kick = -(1 + {restitution}) * (vy - g'(x) * vx) / (1 + g'(x)^2)
    mode flight \{ FALL; {style} }
    """
  falling = source.replace("FALL", "x' = vx; y' = vy; vy' = -10")
  rebound = "vx := vx - g'(x) * kick; vy := vy + kick; ground := g(x)"
  outcome = play(falling.replace("REBOUND", rebound), Settings { max_step: 10.0 }).outcome
  expect outcome.ending is :diagnosed(:endless(_, _))
  expect outcome.point.state[1].is_near(outcome.point.state[4], 1e-9)
}

test "endless bounces on any survey are diagnosed, with the ball on the ground" (seed: u64) {
  var rng = random.new(seed)
  ground = drawn_survey(edit rng, 20.0, 0.5, each(0.0, 1500.0))
  (x, speed) = (20.0 * rng.float(), 3.0 * rng.normal())
  expect_pile_up_on_survey(ground.file(), x, speed, 0.01 + 0.8 * rng.float(), each(survey_styles))
}

test "a ball that lands exactly on a point doesn't drop through" {
  (x, left, right) = (each(0.0, 10.0), each(-0.2, 0.1, 3.0), each(-0.2, 0.1, 1.0))
  file = "x,g {x - 1.0},{left} {x},0 {x + 1.0},{right}"
  expect_pile_up_on_survey(file, x, 0.0, each(0.1, 0.5), each(survey_styles))
}

test "a ball doesn't drop through a corner that it takes a while to leave by a last bit" {
  x = each(100.0, 5e5)
  expect_pile_up_on_survey("x,g 0,0 {x},0 {x + 1.0},0.3", x, 0.0, 0.01, each(survey_styles))
}

const surveyed_bounces = `
  table ground = "hole.csv"
  state x = 0; state y = 6; state vy = 0
  let climb = 10 * ground'(x)
  mode flight {
    x' = 10; y' = vy; vy' = -10
    event land when y - ground(x) falls { vy := climb - 0.5 * (vy - climb) }
  }
  measure carry = x at first land
  measure total = x at end
  `

test "endless bounces on surveyed ground are diagnosed" with scenarios {
  with_tool(() => {
    write_file("ball", surveyed_bounces)
    write_file("hole.csv", "x,height\n0,0\n15,1.5\n1015,-18.5\n")
    result = run_command("compare ball")
    expect result.exit_code == 1 and result.stderr.contains("`land` fires endlessly")
    expect result.stdout == lines([
      "measure      baseline",
      "carry       10.000000",
      "total               -",
      "ended by  (diagnosis)",
    ])
  })
}

test "ever-smaller bounces are diagnosed even if each contact takes time" {
  expect drop_with_contacts(0.5, "0.001").outcome.ending is :diagnosed(:dwindling("land", ratio))
    and ratio.is_near(0.5, 1e-4)
  expect drop_with_contacts(0.5, "0").outcome.ending is :diagnosed(:endless("land", _))
  expect drop_with_contacts(1.0, each("0", "0.001")).outcome.ending == :time_up
}

test "bounces whose contacts take a fixed time are diagnosed by their stays" with scenarios {
  source = `
    state y = 5; state vy = 0; state landed = 0
    mode flight { y' = vy; vy' = -10; event land when y falls { landed := t; goto bounce } }
    mode bounce { event leave when t - landed - 0.001 rises { vy := -0.5 * vy; goto flight } }
    measure landing = t at first land
    measure leaving = t at first leave
    measure landings = count land
    `
  with_model(source, "compare m", result => {
    expect result.exit_code == 1 and result.stderr.contains("Each stay")
    expect result.stdout == lines([
      "measure      baseline",
      "landing      1.000000",
      "leaving      1.001000",
      "landings            -",
      "ended by  (diagnosis)",
    ])
  })
}

test "events that set each other off for ever are diagnosed" {
  story = play(
    each(
      `
        state x = 1
        mode down { x' = -1; event a when x falls { goto up } }
        mode up { x' = 1; event b when x rises { goto down } }
        `,
      `
        state x = 1; state y = 1
        mode only {
          x' = -1
          event a when x falls { x := 1; y := -1 }
          event b when y falls { x := -1; y := 1 }
        }
        `,
    )
  )
  expect story.outcome.ending == :diagnosed(:endless("a", none))
  expect story.outcome.point.time.is_near(1.0, 1e-9)
}

test "the diagnosis says how the bounces shrink, and when they pile up" {
  ending = drop_ball(0.8, 0.0, 0.0, bouncing_styles[0]).outcome.ending
  expect ending is :diagnosed(:endless(_, some(trend)))
    and trend.ratio.is_near(0.8, 1e-6)
    and trend.limit.is_near(9.0, 1e-8)
}

test "endless bounces end with a diagnosis, after the log so far" with scenarios {
  with_tool(() => {
    result = run_command("events drop --csv")
    expect result.exit_code == 1 and result.stdout.starts_with("t,event,from,to,y,vy,changes\n")
    expect result.stderr.contains("in mode `flight`: event `bounce` fires endlessly")
    expect result.stderr.contains("about 0.8 times the one before, so they pile up at t = 9.000000")
  })
}

test "the diagnosis says that its pile-up time is a guess" with scenarios {
  source = `
    state y = 1; state vy = 0
    mode flight { y' = vy; vy' = -9.81; event land when y falls { vy := -vy / (1 + abs(vy)) } }
    measure landing = t at first land
    `
  with_model(source, "{each("compare", "events", "trajectory")} m --resolution 1e-3", result => {
    expect result.exit_code == 1
    expect result.stderr.lines().first_where(line => line.contains("pile up at t = ")) is some(line)
      and line.ends_with(". That time assumes the ratio holds.")
  })
}
