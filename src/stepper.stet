// Advances differential equations by the Dormand-Prince 5(4) method, with adaptive steps. The
// coefficients are from Hairer, Nørsett and Wanner, "Solving Ordinary Differential Equations I".
import ./formula { Point }

// A state variable along a step, as a polynomial in the fraction of the step that has gone by. The
// constant term comes first.
pub type Curve = [F64; 5]

// A step is rough if a rate may jump in it or soon after. It has a kink, or a longer one missed the
// tolerance. It's near an edge if a longer one met a rate with no value.
pub data Step {
  start_time: F64,
  length: F64,
  curves: List<Curve>,
  end: Point,
  is_rough: Bool = false,
  is_near_edge: Bool = false,
}

// No step is short enough to follow this state variable. `tried` is where its rate had no value.
pub data Breakdown { state: Size, is_undefined: Bool, tried: Point? = none }

pub data Stepper {
  tolerance: F64,
  max_step: F64,
  proposed: F64 = first_step,
  may_flip: Bool = false,  // This says whether a rate may jump as the state changes.
}

const first_step = 1e-3

// Flipping that nothing ends runs out of steps at this tolerance. A loose one would step over it.
pub const flip_tolerance = 1e-9

// The last stage is taken at the step's result.
const stage_times: List<F64> = [0.2, 0.3, 0.8, 8.0 / 9.0, 1.0, 1.0]

const stage_weights: List<List<F64>> = [
  [0.2],
  [3.0 / 40.0, 9.0 / 40.0],
  [44.0 / 45.0, -56.0 / 15.0, 32.0 / 9.0],
  [19372.0 / 6561.0, -25360.0 / 2187.0, 64448.0 / 6561.0, -212.0 / 729.0],
  [9017.0 / 3168.0, -355.0 / 33.0, 46732.0 / 5247.0, 49.0 / 176.0, -5103.0 / 18656.0],
  [35.0 / 384.0, 0.0, 500.0 / 1113.0, 125.0 / 192.0, -2187.0 / 6784.0, 11.0 / 84.0],
]

const error_weights: List<F64> = [
  71.0 / 57600.0,
  0.0,
  -71.0 / 16695.0,
  71.0 / 1920.0,
  -17253.0 / 339200.0,
  22.0 / 525.0,
  -0.025,
]

const curve_weights: List<F64> = [
  -12715105075.0 / 11282082432.0,
  0.0,
  87487479700.0 / 32700410799.0,
  -10690763975.0 / 1880347072.0,
  701980252875.0 / 199316789632.0,
  -1453857185.0 / 822651844.0,
  69997945.0 / 29380423.0,
]

// At 1 this is exactly where the next step starts, so that no crossing can hide between two steps.
pub fn Step.at(self, fraction: F64) -> Point {
  if fraction >= 1.0 { return @end }
  Point {
    time: min(@start_time + fraction * @length, @end.time),
    state: @curves.map(c => {
      c[0] + fraction * (c[1] + fraction * (c[2] + fraction * (c[3] + fraction * c[4])))
    }),
  }
}

pub fn Step.holds_still(self, state: Size) -> Bool { @curves[state][1..].all(term => term == 0.0) }

// The step's end, with the last bit rounded onward in each variable that it's too short to change.
pub fn Step.onward(self) -> Point {
  var point = copy @end
  for state, curve in @curves {
    is_stalled = point.state[state] == curve[0] and curve[0] + curve[1] == curve[0]
    if is_stalled { point.state[state] += 2.0 * curve[1] }
  }

  point
}

// Each error is a share of what the tolerance allows for that state variable.
type Attempt { step: Step, errors: List<F64> }

fn weighted_rate(stages: [List<F64>], weights: [F64], state: Size) -> F64 {
  var total = 0.0
  for at, weight in weights { total += weight * stages[at][state] }
  total
}

fn finite(take values: List<F64>) -> List<F64> {
  if values.find_where(value => not value.is_finite()) is some(state) {
    fail Breakdown { state, is_undefined: true }
  }

  values
}

// However a jump divides the stages that count, it bends the curve by over a fifth of its size. A
// smooth rate does that only in a step that's too long to follow it.
fn has_jump(stages: [List<F64>], state: Size) -> Bool {
  bend = weighted_rate(stages, curve_weights, state).abs()
  stages.all(rates => bend > 0.1 * (rates[state] - stages[0][state]).abs())
}

// `jump_tolerance` is for a state variable whose rate jumps within the step, if it's tighter.
fn attempt(
  start: Point,
  end_time: F64,
  tolerance: F64,
  jump_tolerance: F64,
  rates: fn(Point) -> List<F64>,
) -> Attempt {
  length = end_time - start.time
  var stages: List<List<F64>> = [finite(rates(start))], end = start
  for stage, weights in stage_weights {
    end.time = min(start.time + stage_times[stage] * length, end_time)
    end.state = finite(List.filled_by(start.state.size, state => {
      start.state[state] + length * weighted_rate(stages, weights, state)
    }))

    stages.push(finite(rates(end)) catch breakdown { fail Breakdown { ..breakdown, tried: end } })
  }

  end.time = end_time
  var curves = List<Curve>(), errors = List<F64>()
  for state, first in start.state {
    last = end.state[state]
    is_strict = jump_tolerance < tolerance and has_jump(stages, state)
    size = 1.0 + max(first.abs(), last.abs())
    allowed = size * if is_strict { jump_tolerance } else { tolerance }
    errors.push((length * weighted_rate(stages, error_weights, state)).abs() / allowed)

    // This is the cubic that matches both ends and their rates, plus a correction in between.
    start_slope = length * stages[0][state]
    end_slope = length * stages[6][state]
    correction = length * weighted_rate(stages, curve_weights, state)
    curves.push([
      first,
      start_slope,
      3.0 * (last - first) - 2.0 * start_slope - end_slope + correction,
      start_slope + end_slope - 2.0 * (last - first) - 2.0 * correction,
      correction,
    ])
  }

  Attempt { step: Step { start_time: start.time, length, curves, end }, errors: finite(errors) }
}

// A smooth curve's terms fall off quickly, until they're only rounding error.
fn has_kink(curve: Curve) -> Bool {
  curve[4].abs() > 0.01 * curve[2].abs() + 1e-9 * curve[1].abs()
}

// A step any shorter than this would hardly change the time.
fn shortest_step(time: F64) -> F64 { 16.0 * F64.epsilon() * max(time, 1e-6) }

pub fn Step.is_sliver(self) -> Bool { @length < 5.0 * shortest_step(@start_time) }

// Takes one step that meets the tolerance, and ends no later than `until`.
pub fn Stepper.step(edit self, start: Point, until: F64, rates: fn(Point) -> List<F64>) -> Step {
  shortest = shortest_step(start.time)
  var is_retry = false, is_near_edge = false
  loop {
    length = max(min(@proposed, @max_step), shortest)
    end_time = min(start.time + length, until)

    // The shortest step is let off, so that a huge jump can still be passed.
    jump_tolerance = if @may_flip and length > shortest { flip_tolerance } else { @tolerance }
    tried = attempt(start, end_time, @tolerance, jump_tolerance, rates) catch breakdown {
      if length <= shortest { fail breakdown }
      @proposed = length / 4.0
      is_near_edge = true
      continue
    }

    // A model with no state variables has no error.
    error = tried.errors.max() else 0.0
    @proposed = length * (0.9 * error.pow(-0.2)).clamp(0.2, 5.0)
    state = tried.errors.find_where(share => share > 1.0) else {
      var step = take tried.step
      step.is_rough = is_retry or step.curves.any(has_kink)
      step.is_near_edge = is_near_edge
      return step
    }

    if length <= shortest { fail Breakdown { state, is_undefined: false } }
    is_retry = true
  }
}

// After an event, the steps so far say nothing of how long the next can be.
pub fn Stepper.restart(edit self) { @proposed = first_step }

// The next step won't be any longer than this.
pub fn Stepper.shorten_to(edit self, length: F64) { @proposed = min(@proposed, length) }

// A step in a straight line, a little longer than `least`. It needs the rates only at its start.
pub fn straight_step(start: Point, until: F64, rates: [F64], least: F64 = 0.0) -> Step? {
  if not rates.all(rate => rate.is_finite()) { return none }
  time = min(start.time + least + 4.0 * shortest_step(start.time), until)
  length = time - start.time
  curves: List<Curve> =
    List.filled_by(rates.size, at => [start.state[at], length * rates[at], 0.0, 0.0, 0.0])
  end = Point { time, state: curves.map(curve => curve[0] + curve[1]) }
  Step { start_time: start.time, length, curves, end, is_rough: true }
}

// A step that takes no time, and so needs no rates.
pub fn empty_step(at: Point) -> Step {
  curves: List<Curve> = at.state.map(value => [value, 0.0, 0.0, 0.0, 0.0])
  Step { start_time: at.time, length: 0.0, curves, end: at }
}
