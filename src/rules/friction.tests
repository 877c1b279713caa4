// When friction brings a speed or a slip to zero, its event fires at that moment, and once.
import random
import server/scenarios { CommandResult, run_command, write_file }
import ../main { lines, with_model, with_tool }
import ../settings { Settings }
import ./helpers/putts {
  Ball, Degrees, Friction, Slide, Tilt, friction, putt_model, rest, total_and_time,
}
import ./helpers/story { long_steps, play }
import ./helpers/survey { Survey, drawn_survey }

test "an event fires when friction ends a slip, on any slope that holds the ball" (slide: Slide) {
  story = slide.play("event rest when slip {each("ENDS", "crosses")} \{ stop }")
  expect story.outcome.ending == :stopped("rest")
  expect story.outcome.point.time.is_near(slide.time(), 1e-10)
}

test "a downhill putt rests however its friction is written" {
  slide = Slide { tilt: 58, milliseconds: 6000, friction: each(Friction.all) }
  expect slide.play(`event rest when slip falls { stop }`).log() == "rest@6"
}

test "a ball rests in a later mode, though nothing could flip in its first" {
  story = play(`
    state vx = 3
    mode glide { event touch when t - 1 rises { goto roll } }
    mode roll { vx' = 0.7 - 1.2 * sign(vx); event rest when vx falls { stop } }
    `)
  expect story.log() == "touch@1 rest@7"
}

test "a crossing just before a slip ends comes first, and one just after doesn't" (slide: Slide) {
  story = slide.play("""
    event late when t - {slide.time()} - 1e-9 rises
    event rest when slip ENDS \{ stop }
    event early when t - {slide.time()} + 1e-9 rises
    """)
  expect story.names() == ["early", "rest"]
  expect story.outcome.point.time.is_near(slide.time(), 1e-10)
}

test "a putt's rest is found by any quantity that changes sign there, or just before" {
  quantity = each("sign(vx)", "vx^3", "vx * t", "vx - 1e-12", "vx - 1e-10", "vx - 1e-9")
  expect Ball.putted.roll("vx' = 0.7 - 1.2 * sign(vx); event rest when {quantity} falls \{ stop }")
      .log()
    == "rest@6"
}

type Drag = Int where 1 <= it <= 30

test "a putt with drag comes to rest" (tilt: Tilt, drag: Drag) {
  pull = 1.2 * F64(tilt) / 100.0
  story = Ball.putted.roll(
    "vx' = {pull} - 1.2 * sign(vx) - {drag} * vx; event rest when vx falls \{ stop }"
  )
  expect story.outcome.ending == :stopped("rest")
  expect story.outcome.point.time.is_near(
    (1.0 + 3.0 * F64(drag) / (1.2 - pull)).ln() / F64(drag),
    1e-7,
  )
}

test "a putt that breaks across the slope comes to rest" (tilt: Tilt, fall_line: Degrees) {
  (pull, angle) = (1.2 * F64(tilt.abs()) / 100.0, F64(fall_line).to_radians())
  (along, across) = (pull * angle.cos(), pull * angle.sin())
  story = Ball.putted.roll("""
    vx' = {along} - 1.2 * vx / speed; vy' = {across} - 1.2 * vy / speed
    event rest when vx falls \{ stop }
    """)

  // The friction times the speed, plus the pull times the velocity, falls at a steady rate.
  time = (1.2 * F64(3.0).hypot(1.0) + 3.0 * along + across) / (1.2 * 1.2 - pull * pull)
  expect story.outcome.ending == :stopped("rest") and story.outcome.point.time.is_near(time, 1e-6)
}

test "friction brings a ball to rest after the slightest push" (slightness: u8) {
  push = F64(0.1).pow(F64(slightness) / 32.0)
  rate = "if t < 1 then 0 else if t < 2 then {push} else 0.7 - 1.2 * sign(vx)"
  outcome = Ball.still.roll("vx' = {rate}; event rest when vx falls \{ stop }").outcome
  expect outcome.ending == :stopped("rest") and outcome.point.time.is_near(2.0 + 2.0 * push, 1e-5)
}

test "a putt comes to rest, downhill as well as uphill" with scenarios {
  rising = `event rest when vx rises { stop }`
  by_division = `10 * downhill - 1.2 * vx / abs(vx)`
  with_tool(() => {
    write_file("sign", putt_model(friction, rest))
    write_file("abs", putt_model(by_division, rest))
    write_file("if", putt_model("if vx < 0 then 0.5 else -1.5", rising))
    expect run_command("compare sign") == CommandResult {
      stdout: "measure   baseline\ntotal     9.000000\ntime      6.000000\nended by      rest\n",
    }

    expect run_command("compare abs --set downhill=0.1") == CommandResult {
      stdout: "measure    baseline\ntotal     22.500000\ntime      15.000000\nended by       rest\n",
    }

    expect run_command("compare sign --set downhill=-0.03") == CommandResult {
      stdout: "measure   baseline\ntotal     3.000000\ntime      2.000000\nended by      rest\n",
    }

    expect run_command("compare if --set speed=-2") == CommandResult {
      stdout: "measure    baseline\ntotal     -4.000000\ntime       4.000000\nended by       rest\n",
    }
  })
}

const skidding = `
  state x = 0; state vx = 3; state rim = 0
  let slip = vx - rim
  mode skid {
    x' = vx; vx' = 1 - 2 * sign(slip); rim' = 5 * sign(slip)
    event grip when slip crosses { goto roll }
  }
  mode roll {
    x' = vx; vx' = 1 - 1.5 * sign(vx)
    event rest when vx falls { stop }
  }
  measure skid_time = t at first grip
  measure skid_length = x at first grip
  `

test "a downhill skid turns into a roll, and then rests" with scenarios {
  with_model("{skidding}\n{total_and_time}", "compare m", result => {
    expect result == CommandResult {
      stdout: lines([
        "measure      baseline",
        "skid_time    0.500000",
        "skid_length  1.375000",
        "total        7.625000",
        "time         5.500000",
        "ended by         rest",
      ]),
    }
  })
}

// Where a putt has spent its energy, with a gravity of 10 and a friction of 1.
fn Survey.resting_place(self, speed: F64) -> F64 {
  var energy = speed * speed / 2.0
  for at in 1..@rows.size {
    (from, to) = (@rows[at - 1], @rows[at])
    work = to.0 - from.0 + 10.0 * (to.1 - from.1)
    if work > energy { return from.0 + (to.0 - from.0) * energy / work }
    energy -= work
  }

  panic("the putt runs off the survey")
}

test "a putt rests on any gentle green, where its energy is spent" (seed: u64) {
  var rng = random.new(seed)
  green = drawn_survey(edit rng, 50.0, 0.09, 0.0)
  speed = each(0.0, 3.0 * rng.float())
  source = """
    table g = "{green.file()}"; state x = 0; state vx = {speed}
    mode roll \{ x' = vx; vx' = -10 * g'(x) - sign(vx); event rest when vx falls \{ stop } }
    """
  outcome = play(source, Settings { max_step: 100.0, tolerance: 1e-11 }).outcome
  expect outcome.ending == :stopped("rest")
  expect outcome.point.state[0].is_near(green.resting_place(speed), 1e-6)
}

test "a fine tolerance doesn't stall a ball at a corner" {
  source = `
    table g = "x,g 900,0 1000,0 1100,30"; state x = 1000; state vx = 0
    mode roll { x' = vx; vx' = -10 * g'(x) - sign(vx); event rest when vx crosses { stop } }
    `
  expect play(source, Settings { ..long_steps, tolerance: 1e-12 }).outcome.ending
    == :stopped("rest")
}

test "no event fires for a quantity that only touches zero as a slip ends" (slide: Slide) {
  story = slide.play(`
    event size when abs(slip) falls; event square when slip^2 falls
    event capped when max(slip / first_slip, 0) crosses
    event rest when slip ENDS { stop }
    `)
  expect story.names() == ["rest"]
}

test "a speed that dies away or only touches zero doesn't cross, though another rate could flip" {
  (rates, quantity) = each(
    ("vx' = -8 * vx * sign(vy)", "vx"),
    ("vx' = 0.7 * sign(vy) - 1.2 * tanh(vx / 1e-6)", "vx"),
    ("vx' = 0.7 - 1.2 * sign(vx)", "vx + 1e-9"),
    ("vx' = sign(t - 3 * vy)", "vx"),
  )
  expect Ball.putted.roll("{rates}; event rest when {quantity} falls").log() == ""
}

test "a putt whose speed dies away never rests" with scenarios {
  with_model(putt_model("-vx", rest), "compare m", result => {
    expect result.exit_code == 0
    expect result.stdout
      == "measure    baseline\ntotal      3.000000\ntime      60.000000\nended by  (time up)\n"
  })
}

test "a ball that friction holds at rest doesn't keep crossing zero" {
  story =
    Ball.putted.roll("vx' = -1.2 * sign(vx); event rest when vx falls; event back when vx rises")
  expect story.firings.size == 1 and story.log() == "rest@2.5"
  expect story.outcome.ending == :diagnosed(:out_of_steps(3000))
}

fn expect_one_crossing(slide: Slide) {
  action = each("", "\{ n := n + 1 }", "\{ vx := vx - 2 * slip }")
  story = slide.play("""
    event rest when slip ENDS {action}; event either when slip crosses
    event back when slip STARTS \{ stop }
    event too_late when slip ENDS if t > {slide.time()} + 1e-9 \{ stop }
    """)
  expect story.names() == ["rest", "either"]

  // On level ground, a friction that rounds to exactly zero has stopped flipping.
  [_, vx, rim, ..] = story.outcome.point.state else panic("expected two speeds")
  if slide.tilt == 0 and slide.friction is :sign | :rescaled and story.outcome.ending == :time_up {
    expect vx / 3.0 == rim / 3.0
  } else {
    expect story.outcome.ending is :diagnosed(_)
  }
}

test "a slip that ends crosses once, and flipping that goes on is diagnosed" (slide: Slide) {
  expect_one_crossing(slide)
}

test "a slip crosses once though its friction flips a last bit away from its zero" {
  expect_one_crossing(Slide {
    tilt: 3,
    milliseconds: 1,
    friction: :rescaled,
    accuracy: :finest,
    skids: true,
  })
}

test "a ball that's struck again after it rests has each of its rests" (slide: Slide) {
  story = slide.play(`
    event rest when slip ENDS { n := n + 1 }
    event strike when n - 0.5 rises { vx := rim + first_slip }
    event done when n - 1.5 rises { stop }
    `)
  expect story.names() == ["rest", "strike", "rest", "done"]
  expect story.outcome.point.time.is_near(2.0 * slide.time(), 1e-9)
}

test "a held ball that's let go has crossed only if it leaves the way that it came" {
  (pull, expected) =
    each((0.7, "rest@6 let_go@6.00001 on@6.00001"), (-0.3, "rest@2 let_go@2.00001"))
  story = Ball.putted.roll("""
    vx' = {pull} - 1.2 * vy * sign(vx)
    event rest when vx falls; event on when vx rises
    event let_go when t - {3.0 / (1.2 - pull)} - 1e-5 rises \{ vy := 0 }
    """)
  expect story.log() == expected
}

test "a putt up a steep hill turns, though its friction flips too abruptly for the tolerance" {
  source = `state v = 4000; mode roll { v' = -130 - 120 * sign(v); event turn when v falls }`
  story = play(source, Settings { tolerance: 1e-14 })
  expect story.outcome.ending == :time_up and story.log() == "turn@16"
}

test "a slip turns once on any hill that's too steep to hold the ball" (slide: Slide) {
  story = slide.play("event turn when slip crosses", uphill_by: 200)
  expect story.outcome.ending == :time_up and story.names() == ["turn"]

  // An ordinary step takes it across, so the time is only as good as the tolerance.
  slowing = 1.2 * F64(10.0).powi(slide.magnitude) * F64(300 - slide.tilt) / 100.0
  error = 300.0 * slide.accuracy.tolerance * (1.0 / slowing + slide.time())
  expect story.firings[0].before.time.is_near(slide.time(), error)
}

test "a putt up a hill too steep to hold it turns once" with scenarios {
  measures = "measure total = x at end; measure time = t at first turn; measure turns = count turn"
  source = putt_model(friction, "event turn when vx crosses", measures)
  with_model(source, "compare m --set downhill=-0.2 --set speed=3.2 --until 2", result => {
    expect result.exit_code == 0
    expect result.stdout == lines([
      "measure    baseline",
      "total      1.200000",
      "time       1.000000",
      "turns             1",
      "ended by  (time up)",
    ])
  })
}
