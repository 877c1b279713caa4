// An event fires once for each crossing, however slow that is, and a long step doesn't hide one.
import server/scenarios { CommandResult, run_command, write_file }
import ../main { with_tool }
import ../settings { Settings }
import ./helpers/story { climb, long_steps, play }

test "a crossing with no speed fires once" {
  expect climb(`event a when (x - 1)^3 rises { n := n + 1 }`).log() == "a@1"
}

test "a speed that creeps below its least speed crosses once" {
  action =
    each("drag := 0.6", `goto b } }; mode b { v' = -v; event slow when v - 1e-6 falls { goto a`)
  source =
    `state v = 1; state drag = 0.5; mode a { v' = -drag * v; event slow when v - 1e-6 falls { `
  story = play(source + action + " } }", Settings {})
  expect story.outcome.ending == :time_up and story.log() == "slow@27.631021"
}

type Slowness = Int where -3 <= it <= 8

test "a quantity that carries on crosses once, at any speed" (slowness: Slowness, share: u8) {
  (quantity, way) = each(("x", "rises"), ("-x", "falls"), ("x", "crosses"), ("x^3", "rises"))
  reset = "v := v * {(F64(share) + 1.0) / 100.0}"
  action = each(reset, "goto b", "{reset}; goto b")
  story = play("""
    let speed = 10^{-slowness}; state x = -3 * speed; state v = speed
    mode a \{ x' = v; event first when {quantity} {way} \{ {action} } }
    mode b \{ x' = v; event again when {quantity} {way} }
    """)
  expect story.outcome.ending == :time_up and story.log() == "first@3"
}

test "a quantity that jumps across zero fires each time" {
  event = each(
    `event a when sign(sin(x)) crosses`,
    `event a when sign(sin(t)) crosses { x := x + 1e-8 }`,
    `event a when sign(sin(x)) + 0 * x crosses { x := x + 1e-8 }`,
  )
  expect climb(event).log() == "a@3.141593 a@6.283185 a@9.424778"
}

const low_drive = `
  table ground = "hole.csv"
  state x = 0; state y = 1
  mode flight { x' = 10; event land when y - ground(x) falls { stop } }
  measure carry = x at first land
  `

test "a narrow ridge is hit, however long the step" with scenarios {
  with_tool(() => {
    write_file("ball", low_drive)
    write_file("hole.csv", "x,height\n0,0\n53.2,0\n53.21,2\n53.22,0\n1000,0\n")
    expect run_command("compare ball --max-step 100")
      == CommandResult { stdout: "measure    baseline\ncarry     53.205000\nended by       land\n" }
  })
}

test "a rate doesn't step over a narrow part of its table" {
  (lookup, width) = (each("line(x)", "line(t)", "grid(t, x)"), each(0.01, 1e-7))
  (before, after, peak) = (5.0 - width, 5.0 + width, 1.0 / width)
  source = """
    table line = "x,g 0,0 {before},0 5,{peak} {after},0 20,0"
    table grid = "t,0,{before},5,{after},20 0,0,0,{peak},0,0 20,0,0,{peak},0,0"
    state x = 0; state n = 0
    mode m \{ x' = 1; n' = {lookup}; event half when n - 0.5 rises }
    """
  story = play(source, long_steps)
  expect story.log() == "half@5" and story.outcome.point.state[1].is_near(1.0, 1e-6)
}

test "a narrow ridge turns a putt back, however long the step" {
  story = play(
    `
      table g = "x,g -9,0 2.5,0 2.501,1 2.502,0 9,0"; state x = 0; state vx = 3
      mode roll { x' = vx; vx' = -10 * g'(x); event back when x falls { stop } }
      `,
    long_steps,
  )
  expect story.outcome.ending == :stopped("back")
    and story.outcome.point.state[1].is_near(-3.0, 1e-6)
}
