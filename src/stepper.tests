fn steps(
  state: List<F64>,
  until: F64,
  tolerance: F64,
  rates: fn(Point) -> List<F64>,
) -> List<Step> {
  var stepper = Stepper { tolerance, max_step: 100.0 }, point = Point { time: 0.0, state }
  var taken = List<Step>()
  while point.time < until {
    step = stepper.step(point, until, rates)
    point = step.end
    taken.push(step)
  }

  expect point.time == until
  taken
}

test "an oscillator is followed to the tolerance, within steps as well as at their ends" {
  tolerance = each(1e-5, 1e-9, 1e-12)
  for step in steps([0.0, 1.0], 10.0, tolerance, at => [at.state[1], -at.state[0]]) {
    for fraction in [0.0, 0.3, 0.5, 0.9, 1.0] {
      point = step.at(fraction)
      expect point.state[0].is_near(point.time.sin(), 20.0 * tolerance)
    }
  }
}

test "a quartic in time is exact along a whole step" {
  step =
    attempt(Point { time: 1.0, state: [1.0] }, 3.0, 1e-9, 1e-9, at => [4.0 * at.time.powi(3)]).step
  expect step.at(0.25).state[0].is_near(F64(1.5).powi(4), 1e-12)
}

test "steps are short where the motion is quick, and long where it's calm" {
  taken = steps([1.0], 1000.0, 1e-9, at => [-100.0 * at.state[0] * at.state[0]])
  expect taken[0].length < 1e-3 and taken.any(step => step.length > 50.0) and taken.size < 150
}

test "equations that can't be followed name their state variable" {
  expect steps([0.0, 1.0], 2.0, 1e-9, at => [1.0, at.state[1] * at.state[1]]) fails Breakdown {
    state: 1,
    is_undefined: false,
    tried: _,
  }

  expect steps([0.0, 0.0], 2.0, 1e-9, at => [at.state[1], (1.0 - at.time).sqrt()]) fails Breakdown {
    state: 1,
    is_undefined: true,
    tried: _,
  }
}

test "a jump is seen however it divides the stages" {
  pattern = each(0..128)
  stages: List<List<F64>> = List.filled_by(7, stage => [F64((pattern >> stage) & 1) - 0.3])

  // The second stage has no weight in the step's result.
  if stages[2..].any(rates => rates != stages[0]) { expect has_jump(stages, 0) }
}
