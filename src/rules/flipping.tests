// A rate that keeps flipping, with no event to end that, is diagnosed at any tolerance.
import server/scenarios
import ../main { lines, with_model }
import ../settings { Settings }
import ./helpers/putts { Accuracy, Ball, Degrees, Slide, Tilt, friction, putt_model }
import ./helpers/story { play }

test "a putt with no event for its rest is diagnosed" with scenarios {
  with_model(putt_model(friction, ""), "compare m --step-limit 20000", result => {
    expect result.exit_code == 1 and result.stderr.contains("give that moment an event")
    expect result.stdout == lines([
      "measure      baseline",
      "total               -",
      "time                -",
      "ended by  (diagnosis)",
    ])
  })
}

test "a loose tolerance doesn't let a stopped putt creep on" with scenarios {
  tolerance = each("1e-3", "1e-4")
  source = putt_model(friction, "", "measure total = x at end")
  with_model(source, "compare m --step-limit 20000 --tolerance {tolerance}", result => {
    expect result.exit_code == 1 and result.stderr.contains("give that moment an event")
    expect result.stdout == "measure      baseline\ntotal               -\nended by  (diagnosis)\n"
  })
}

test "a ball that friction has stopped stays put at any tolerance, with no event" (slide: Slide) {
  outcome = Slide { ..slide, skids: false }.play("").outcome
  slowing = 1.2 * F64(10.0).powi(slide.magnitude) * F64(100 - slide.tilt) / 100.0
  distance = slowing * slide.time().powi(2) / 2.0
  expect outcome.point.state[0].abs().is_near(distance, 1e-6 * (1.0 + distance))
  expect outcome.ending is :diagnosed(_) or (slide.tilt == 0 and outcome.point.state[1] == 0.0)
}

test "flipping with no event is diagnosed where it begins, at any tolerance" (
  tilt: Tilt,
  fall_line: Degrees,
  looseness: u8,
) {
  (pull, angle) = (1.2 * F64(tilt) / 200.0, F64(fall_line).to_radians())
  (along, across) = (pull * angle.cos(), pull * angle.sin())
  rates = each(
    "vx' = {along} - 1.2 * vx / speed; vy' = {across} - 1.2 * vy / speed",
    "vx' = {pull} - 2 * sign(vx - vy); vy' = 5 * sign(vx - vy)",
    "vx' = 2 + {pull} - 1.2 * sign(vx - 2 * t)",
    "vx' = {pull} - 1.2 * sign(vx) - 3 * vx",
  )
  source = Ball.putted.source(rates)
  [usual, loose] = [1e-9, F64(0.1).pow(1.0 + F64(looseness) / 32.0)].map(tolerance => {
    play(source, Settings { tolerance, step_limit: 1000 }).outcome
  }) else panic("expected two runs")

  expect loose.ending is :diagnosed(_) and loose.point.time.is_near(usual.point.time, 0.1)
}

test "a ball that only turns and rolls back isn't diagnosed, at any tolerance" (slide: Slide) {
  loose = Slide { ..slide, accuracy: each(Accuracy.loose, Accuracy.loosest) }
  expect loose.play("", uphill_by: 200).outcome.ending == :time_up
}

test "a loose tolerance still saves steps where no rate jumps" {
  source = `state x = 1; state v = 0; mode m { x' = v; v' = -100 * x - 0.001 * v * abs(v) }`
  expect play(source, Settings { tolerance: 1e-3, step_limit: 800 }).outcome.ending == :time_up
  expect play(source, Settings { step_limit: 5000 }).outcome.ending is :diagnosed(_)
}

test "a loose tolerance still gets past a jump that's too abrupt for the usual one" {
  source = `state v = 1e13; mode m { v' = -2e12 - 1e12 * sign(v) }`
  expect play(source, Settings { tolerance: 1e-2 }).outcome.ending == :time_up
  expect play(source, Settings {}).outcome.ending == :diagnosed(:too_abrupt("v"))
}
