// A ball that friction holds as its mode begins fires its event at once, and once only.
import server/scenarios { CommandResult }
import ../main { with_model }
import ../settings { Settings }
import ./helpers/putts { Ball, Slide, Tilt, friction, putt_model, rest, total_and_time }
import ./helpers/story { Story, few_steps, play }

test "a ball that begins at rest arrives at once, or else after it has been away" {
  (pull, expected) = each(("0.7", "rest@0"), ("(if t < 1 then 1.7 else 0.7)", "rest@2"))
  source = "state v = 0; mode m \{ v' = {pull} - 1.2 * sign(v); event rest when v WAY \{ stop } }"
  settings = Settings { tolerance: 1e-12, step_limit: 3000 }
  expect play(source.replace("WAY", each("falls", "crosses")), settings).log() == expected
}

// Begins the slide with no slip, which a reset has made exact, or a crossing has left to rounding.
fn Slide.play_from_rest(self, events: Str, uphill_by: Int = 0) -> Story {
  ending = each(
    "event begin when t - {@time()} rises \{ vx := 0;",
    "event begin when t - {@time()} rises \{ rim := vx;",
    "vx' = -first_slip / {@time()}; event begin when slip ENDS \{",
    "rim' = first_slip / {@time()}; event begin when slip ENDS \{",
  )
  @play(events, uphill_by, "mode first \{ {ending} goto slide } }")
}

test "a ball that friction holds as its mode begins rests at once, on any slope" (slide: Slide) {
  set_time_limit(120s)
  way = each("falls", "rises", "crosses")
  story = slide.play_from_rest("event rest when slip {way} \{ stop }")
  expect story.names() == ["begin", "rest"] and story.outcome.point == story.firings[0].after
}

test "a ball that's held from the start fires each event that's due once, and no other" (
  slide: Slide,
  is_counted: Bool,
) {
  set_time_limit(120s)
  story = slide.play_from_rest("""
    event size when abs(slip) falls; event square when slip^2 falls
    event capped when max(slip, 0) crosses
    event down when slip falls {if is_counted { `{ n := n + 1; vx := vx }` } else { "" }}
    event up when slip rises; event either when 3 * slip crosses
    event too_late when slip ENDS if t > {slide.time()} + 1e-9 \{ stop }
    """)
  expect story.names() == ["begin", "down", "up", "either"]
  expect story.firings.all(firing => firing.before.time == story.firings[0].before.time)
}

test "a still ball doesn't rest on any hill that's too steep to hold it" (slide: Slide) {
  set_time_limit(120s)
  events = "event rest when slip STARTS; event either when slip crosses"
  expect Slide { ..slide, friction: :sign }.play_from_rest(events, uphill_by: 200).names()
    == ["begin"]
}

test "a still ball's rest is found by any quantity that changes sign there" {
  quantity = each("sign(vx)", "vx^3", "-1e9 * vx", "1e-9 * vx", "vy + vx", "vx - 1e-12")
  pull = each(0.0, 0.7, 1.199999, -1.199999)
  story =
    Ball.still.roll("vx' = {pull} - 1.2 * sign(vx); event rest when {quantity} crosses \{ stop }")
  expect story.log() == "rest@0" and story.outcome.point.time == 0.0
}

test "a still ball hasn't arrived unless a flip pushes it back from both sides" {
  rate = each(
    "-1.2 * tanh(vx / 0.01)",
    "0.7 - 1.2 * tanh(vx / 1e-6)",
    "-1.2 * tanh(vx / 1e-9)",
    "-sign(vx) * sqrt(abs(vx))",
    "1.2 * sign(vx)",
    "1.2 - 1.2 * sign(vx)",
    "if vx > 0 then -1.2 else 0",
  )
  expect Ball.still.roll("vx' = {rate}; event rest when vx crosses").log() == ""
}

test "a still ball isn't held if a stronger push begins at once" {
  rate = "(if t > 0 then {each(2, -2)} else 0) - 1.2 * sign(vx)"
  expect Ball.still.roll("vx' = {rate}; event rest when vx crosses if t == 0").log() == ""
}

test "friction in a plane holds a still ball only against a weaker pull" (tilt: Tilt, turn: u8) {
  (share, angle) = (1.005 + F64(tilt) / 100.0, (15.0 * F64(turn)).to_radians())
  story = Ball.still.roll("""
    let grip = if speed > 0 then 1.2 / speed else 0
    vx' = {1.2 * share * angle.cos()} - grip * vx; vy' = {1.2 * share * angle.sin()} - grip * vy
    event rest when vx crosses if t == 0 \{ stop }; event enough when t - 0.01 rises \{ stop }
    """)
  expect story.names().has("rest") == (share < 1.0)
}

test "friction in a plane holds a ball on an edge only against a weaker pull" {
  (pull, way) = (each(0.5, 0.9), each(1.0, -1.0))
  source = """
    table g = "x,g 0,{pull} 99,{pull}"; state x = 0; state vx = 0; state vz = 0
    let speed = max(hypot(vx, vz), 1e-300)
    mode roll \{
      x' = {way} * vx; vx' = {way} * g(x) - vx / speed; vz' = g(x) - vz / speed
      event rest when {way} * vx falls \{ stop }
    }
    """
  story = play(source, few_steps)
  expect story.outcome.ending == if pull < 0.7 { :stopped("rest") } else { :time_up }
}

test "a ball that was held from the start rests again after it's struck or pushed" {
  (way, falls) = each((1, "falls"), (-1, "rises"))
  (rates, expected) = each(
    ("vx' = -sign(vx); event strike when t - 1 rises \{ vx := {way} }", "rest@0 strike@1 rest@2"),
    ("vx' = (if t > 1 and t < 2 then 2 * {way} else 0) - sign(vx)", "rest@0 rest@3"),
  )
  expect Ball.still.roll("{rates}; event rest when vx {each(falls, "crosses")}").log() == expected
}

test "a ball can wait to be struck in a mode with no friction" {
  story = play(`
    state vx = 0
    mode wait { event strike when t - 1 rises { vx := 3; goto roll } }
    mode roll { vx' = 0.7 - 1.2 * sign(vx); event rest when vx falls { stop } }
    `)
  expect story.log() == "strike@1 rest@7"
}

test "a held ball rests though a rebound too slight to show is handled first" {
  story = play(`
    state y = 0; state vy = 0; state vx = 0; state n = 0
    mode a { event kick when t - 1 rises { vy := 1e-20; n := t; goto b } }
    mode b { y' = vy; vy' = -10; event on when t - n rises { goto c } }
    mode c {
      y' = vy; vy' = -10; vx' = -sign(vx)
      event up when y rises; event rest when vx falls { stop }
    }
    `)
  expect story.log() == "kick@1 on@1 up@1 rest@1"
}

test "a ball that's already still rests at once" with scenarios {
  downhill = each(0.0, -0.07, 0.01, 0.03, 0.05)
  source = putt_model(friction, rest)
  with_model(source, "compare m --set speed=0 --set downhill={downhill}", result => {
    expect result == CommandResult {
      stdout: "measure   baseline\ntotal     0.000000\ntime      0.000000\nended by      rest\n",
    }
  })
}

const chip = `
  state x = 0; state vx = 10; state y = 5; state vy = 0
  mode flight {
    x' = vx; y' = vy; vy' = -10
    event land when y falls { y := 0; vy := 0; vx := max(vx - 12, 0); goto roll }
  }
  mode roll { x' = vx; vx' = 0.7 - 1.2 * sign(vx); event rest when vx crosses { stop } }
  `

test "a chip that stops dead rests where it lands" with scenarios {
  with_model("{chip}\n{total_and_time}", "compare m", result => {
    expect result == CommandResult {
      stdout: "measure    baseline\ntotal     10.000000\ntime       1.000000\nended by       rest\n",
    }
  })
}

test "a still ball rolls down a hill too steep to hold it" with scenarios {
  source = putt_model(friction, rest)
  with_model(source, "compare m --set speed=0 --set downhill=0.2 --until 2", result => {
    expect result.exit_code == 0
    expect result.stdout
      == "measure    baseline\ntotal      1.600000\ntime       2.000000\nended by  (time up)\n"
  })
}
