// Tells when a quantity that lies at zero really leaves it.
//
// Its sign can't say. Rounding jostles a slip while its variables move, and a step wavers to both
// sides where a push begins. So the variables' errors are added up for as long as it lies there,
// and it can't cross until its value or its slope is more than those errors could account for.
import ./bounds
import ./cells { Cells, finest_division }
import ./formula { Formula, Point, Variable }
import ./machine { Machine, last_bits_of }
import ./model { Equation }
import ./search
import ./slope
import ./stepper { Step }
import ./watch { Watch }

// There's an error for each state variable that the quantity or its slope depends on.
pub type Lull { formula: Formula, errors: Map<Size, Error> }

// A generous estimate of how far out a state variable is as a step begins, and what the whole step
// adds by rounding and by straying from the equations. `drift` is how far the lasting errors in
// other variables have carried it, as a speed's carry a position.
type Error { so_far: F64, rounding: F64 = 0.0, straying: F64 = 0.0, drift: F64 = 0.0 }

// A curve may do most of its straying early in the step.
fn Error.at(self, fraction: F64) -> F64 {
  @so_far + fraction * @rounding + min(2.0 * fraction, 1.0) * @straying
}

// A step's own estimate of its error can be far too low where a rate has a jump or a corner. So its
// curve is compared with the rate at this many places.
const samples = 8

fn Error.along(self, machine: Machine, rate: Equation, step: Step) -> Error {
  if step.holds_still(rate.state) { return self }
  curve = step.curves[rate.state]
  var worst = 0.0, total = 0.0
  for sample in 0..samples {
    at = (F64(sample) + 0.5) / F64(samples)
    followed = curve[1] + at * (2.0 * curve[2] + at * (3.0 * curve[3] + at * 4.0 * curve[4]))
    gap = followed - step.length * rate.formula.value(machine.givens, step.at(at))
    if not gap.is_finite() { continue }  // The curve has wavered over the edge of the rate's range.
    worst = max(worst, gap.abs())
    total += gap
  }

  // Most of a curve's straying is undone by its end, and only the rest adds up from step to step.
  lasting = (total.abs() + worst / 2.0) / F64(samples)
  Error {
    ..self,
    rounding: curve.sum(last_bits_of) + step.length * machine.rate_rounding(rate.formula, step.end),
    straying: lasting + max(worst - @so_far, 0.0),
  }
}

// A variable that has just been reset is no finer than it was at the `earlier` point.
pub fn Lull.new(machine: Machine, formula: Formula, earlier: Point) -> Lull {
  rates = machine.active().rates.filter(rate => formula.reads(rate.state))
  var errors = Map<Size, Error>()
  for node in formula.nodes + rates.flat_map(rate => rate.formula.nodes) {
    :state(state) = node else continue
    errors[state] = Error { so_far: last_bits_of(earlier.state[state]) }
  }

  Lull { formula, errors }
}

// How far an error in a state variable that this rate reads could carry its own in one step.
fn carried_by(error: F64, state: Size, machine: Machine, rate: Equation, step: Step) -> F64 {
  if error == 0.0 { return 0.0 }
  on_rate = effect_of(error, :state(state), step.end, at => rate.formula.value(machine.givens, at))
  step.length * on_rate
}

fn Lull.add_errors(edit self, machine: Machine, step: Step) {
  for rate in machine.active().rates {
    edit error = @errors.get(rate.state) else continue
    error = error.along(machine, rate, step)
  }

  // A position also follows its speed's errors. Those that the quantity reads count already.
  own = copy @errors
  for rate in machine.active().rates {
    if not @formula.reads(rate.state) { continue }
    edit error = @errors[rate.state]
    for state, source in own {
      if @formula.reads(state) or not rate.formula.reads(state) { continue }
      error.straying += carried_by(source.straying, state, machine, rate, step)
      error.drift += carried_by(source.so_far, state, machine, rate, step)
    }
  }
}

// Takes in the step that starts where the machine stands. Returns the time at which the quantity
// sets off across zero or loses its value, which is infinite if it does neither in this step.
pub fn Lull.begin_step(
  edit self,
  machine: Machine,
  watch: Watch,
  step: Step,
  resolution: F64,
) -> F64 {
  is_still = not @formula.nodes.has(:time) and @errors.all((state, _) => step.holds_still(state))
  if is_still and not watch.has_crossed(machine.value(@formula)) { return F64.infinity() }

  @add_errors(machine, step)
  gauge = Gauge { lull: self, machine, watch, step, slack: machine.state_slack(@formula) }
  step.at(gauge.departure(resolution) else return F64.infinity()).time
}

// The run has followed the step as far as this fraction of it.
pub fn Lull.end_step(edit self, fraction: F64) {
  for _, edit error in @errors {
    error = Error { so_far: error.at(fraction), drift: error.drift }
  }
}

// A step may stray by this many times the tolerance, where a rate has a jump or a corner.
const widest_straying = 1e3

// Forgets the errors so far if the quantity has got clear of them, on its own side. Returns whether
// it's out of reach of any later step's too, which ends the lull.
pub fn Lull.relax(edit self, machine: Machine, watch: Watch, tolerance: F64) -> Bool {
  height = -watch.distance_past(machine.value(@formula))
  is_clear = height > 0.0
    and @is_beyond(height, machine, machine.point, state => @errors[state].so_far)
    and not machine.snapshot(@formula).is_lying()

  if not is_clear { return false }
  for _, edit error in @errors { error = Error { so_far: 0.0 } }
  @is_beyond(height, machine, machine.point, state => {
    widest_straying * tolerance * (1.0 + machine.point.state[state].abs())
  })
}

// Whether a distance from zero is more than rounding and these errors could account for.
fn Lull.is_beyond(
  self,
  distance: F64,
  machine: Machine,
  point: Point,
  error_in: fn(Size) -> F64,
) -> Bool {
  distance
    > slope.rounding(@formula, machine.givens, point)
      + @doubt(point, error_in, at => @formula.value(machine.givens, at))
}

// How much these errors, and the last bits of the time and the state, could change a reading.
fn Lull.doubt(self, point: Point, error_in: fn(Size) -> F64, reading: fn(Point) -> F64) -> F64 {
  var total = effect_of(last_bits_of(point.time), :time, point, reading)
  for state, _ in @errors {
    error = error_in(state) + last_bits_of(point.state[state])
    total += effect_of(error, :state(state), point, reading)
  }

  total
}

// Weighs a quantity against its errors along one step.
type Gauge { lull: read Lull, machine: read Machine, watch: Watch, step: read Step, slack: F64 }

// One that sets off within this share of a step can still tie with others that cross at its start.
const at_once = 1e-9

fn Gauge.departure(self, resolution: F64) -> F64? {
  if @has_set_off(0.0) { return 0.0 }
  cells = Cells(@step.length, resolution)
  cell = cells.first_where(
    at => @is_across(at),
    (from, to) => {
      range = bounds.along(@lull.formula, @machine.givens, @step, from, to)
      not (@is_at_zero(range.low) and @is_at_zero(range.high))
    },
  )

  reach = cells.end(cell else cells.count)
  if not @has_set_off(reach) { return none }
  tick = reach / F64(finest_division)
  fraction = tick * F64(search.narrow(finest_division, at => @has_set_off(tick * F64(at))) - 1)
  if fraction < at_once { 0.0 } else { fraction }
}

fn Gauge.has_set_off(self, fraction: F64) -> Bool {
  @is_across(fraction) or @is_heading_across(fraction)
}

// This spares the search from weighing every cell. It's half, so that `sign(y)` can get beyond it.
fn Gauge.is_at_zero(self, value: F64) -> Bool { @watch.distance_out(value) <= @slack / 2.0 }

fn Gauge.is_across(self, fraction: F64) -> Bool {
  point = @step.at(fraction)
  value = @lull.formula.value(@machine.givens, point)
  if value.is_nan() { return true }
  distance = @watch.distance_out(value)
  not @is_at_zero(value) and @lull.is_beyond(distance, @machine, point, state => {
    @lull.errors[state].at(fraction) + @lull.errors[state].drift
  })
}

fn Gauge.is_heading_across(self, fraction: F64) -> Bool {
  point = @step.at(fraction)
  speed = @watch.across(@machine.slope_at(@lull.formula, point))
  if not speed > 0.0 { return false }
  rounding = slope.rounding_in_slope(@lull.formula, @machine.givens, point, state => {
    rate = @machine.active().rates.first_where(rate => rate.state == state) else return 0.0
    @machine.rate_rounding(rate.formula, point)
  })

  doubt = @lull.doubt(
    point,
    state => @lull.errors[state].at(fraction),
    at => @machine.slope_at(@lull.formula, at),
  )
  speed > rounding + doubt
}

// How much an error in a variable could change a reading. A side on which it has no value doesn't
// count.
fn effect_of(error: F64, variable: Variable, point: Point, reading: fn(Point) -> F64) -> F64 {
  exact = reading(point)
  var widest = 0.0
  for amount in [-error, error] {
    widest = widest.max_ignoring_nan((reading(point.nudged(variable, amount)) - exact).abs())
  }

  widest
}
