// The active mode and the state of a run. Only this module can change them.
import ./formula { Formula, Givens, Point }
import ./model { Equation, Event, Mode, Model }
import ./slope { Reading }
import ./snapshot { Side, Snapshot }
import ./tables { Miss }

pub type Machine {
  pub readonly model: Model,
  pub readonly givens: Givens,
  pub readonly mode: Size,
  pub readonly point: Point,
  flipping_modes: List<Bool>,  // These two are asked for at every step, so they're worked out once.
  table_modes: List<Bool>,
}
  // Exactly one of the model's modes is active.
  claim @mode < @model.modes.size

pub fn Machine.new(model: Model, givens: Givens) -> Machine {
  require model.modes.size > 0
  claim result.mode == 0

  state =
    model.states.map(definition => definition.formula.fixed_value(givens.parameters, givens.tables))
  Machine {
    model,
    givens,
    mode: 0,
    point: Point { time: 0.0, state },
    flipping_modes: model.modes.map(mode => mode.rates.any(rate => rate.formula.may_flip())),
    table_modes: model.modes.map(mode => mode.reads_a_table()),
  }
}

pub fn Machine.active(self) -> read Mode { @model.modes[@mode] }

// Whether the active mode has a rate that may flip.
pub fn Machine.may_flip(self) -> Bool { @flipping_modes[@mode] }

// Whether it has a rate or a quantity that reads a table.
pub fn Machine.reads_a_table(self) -> Bool { @table_modes[@mode] }

// Each state variable's rate in the active mode.
pub fn Machine.rates(self, point: Point) -> List<F64> {
  var rates = List.filled(point.state.size, 0.0)
  for rate in @active().rates { rates[rate.state] = rate.formula.value(@givens, point) }
  rates
}

pub fn Machine.value(self, formula: Formula) -> F64 { formula.value(@givens, @point) }

pub fn Machine.miss(self, formula: Formula) -> Miss? { formula.miss(@givens, @point) }

// Whether a rate needs a table outside its range there.
pub fn Machine.is_off_table(self, point: Point) -> Bool {
  @active().rates.any(rate => rate.formula.miss(@givens, point) is not none)
}

// The state at one moment, and its rates in the mode that was active then.
pub data Course { point: Point, rates: List<F64> }

// Where a straight line leads after this much time.
pub fn Course.ahead(self, time: F64) -> Point {
  Point {
    time: @point.time + time,
    state: List.filled_by(@rates.size, state => @point.state[state] + time * @rates[state]),
  }
}

pub fn Machine.course(self, take point: Point) -> Course { Course { rates: @rates(point), point } }

pub fn Machine.reading(self, formula: Formula, course: Course) -> Reading {
  slope.reading(formula, @givens, course.point, course.rates)
}

// How fast a formula would be changing at this point, in the active mode.
pub fn Machine.slope_at(self, formula: Formula, point: Point) -> F64 {
  slope.reading(formula, @givens, point, @rates(point)).slope
}

pub fn Machine.snapshot(self, formula: Formula) -> Snapshot {
  rates = @rates(@point)
  now = slope.reading(formula, @givens, @point, rates)
  (sensitivities, rounding) = (@sensitivities(formula), slope.rounding(formula, @givens, @point))
  drift = now.slope.abs() * @time_rounding()
  slack = @slack_from(sensitivities, of_time: if drift.is_finite() { drift } else { 0.0 })
  Snapshot {
    time: @point.time,
    value: now.value,
    slope: now.slope,
    slack: max(slack, roundings_allowed * rounding),
    blur: @blur_from(sensitivities, rounding),
    slope_blur: @slope_blur_from(sensitivities, rates),
  }
}

// The rounding error in a formula's value. This costs much less than the whole snapshot.
pub fn Machine.blur(self, formula: Formula) -> F64 {
  @blur_from(@sensitivities(formula), slope.rounding(formula, @givens, @point))
}

// The part of a quantity's slack that comes from the state. A snapshot's slack also allows for
// rounding in the time, and in the formula's own operations.
pub fn Machine.state_slack(self, formula: Formula) -> F64 {
  @slack_from(@sensitivities(formula), of_time: 0.0)
}

fn Machine.blur_from(self, sensitivities: [Sensitivity], own_rounding: F64) -> F64 {
  max(sensitivities.sum(to => to.ratio * @last_bits(to.state)), own_rounding)
}

fn Machine.slack_from(self, sensitivities: [Sensitivity], of_time: F64) -> F64 {
  var slack = of_time
  for to in sensitivities { slack += to.ratio * @allowance(to.state) }
  slack
}

fn Machine.slope_blur_from(self, sensitivities: [Sensitivity], rates: [F64]) -> F64 {
  sensitivities.sum(to => {
    rate = @active().rates.first_where(rate => rate.state == to.state) else return 0.0
    to.ratio * @blur(rate.formula).max_ignoring_nan(last_bits_of(rates[to.state]))
  })
}

// The rounding error in a rate, even if the state is exact.
pub fn Machine.rate_rounding(self, rate: Formula, point: Point) -> F64 {
  slope.rounding(rate, @givens, point).max_ignoring_nan(last_bits_of(rate.value(@givens, point)))
}

// These are generous allowances for the rounding in a state variable.
const absolute_rounding = 1e-9
const relative_rounding = 1e-13

// This is the allowance for a formula's own rounding, as a multiple of it.
const roundings_allowed = 16.0

pub fn allowance_for(value: F64) -> F64 { absolute_rounding + relative_rounding * value.abs() }
pub fn Machine.allowance(self, state: Size) -> F64 { allowance_for(@point.state[state]) }

pub fn rounding_of(time: F64) -> F64 { relative_rounding * time }
pub fn Machine.time_rounding(self) -> F64 { rounding_of(@point.time) }

// This is what a few operations' rounding really does to a number.
pub fn last_bits_of(value: F64) -> F64 { 4.0 * F64.epsilon() * value.abs() }
fn Machine.last_bits(self, state: Size) -> F64 { last_bits_of(@point.state[state]) }

// A formula changes `ratio` times as much as this state variable, which it reads.
type Sensitivity { state: Size, ratio: F64 }

fn Machine.sensitivities(self, formula: Formula) -> List<Sensitivity> {
  value = @value(formula)
  var all = List<Sensitivity>()
  for node in formula.nodes {
    :state(state) = node else continue

    // The smaller of the two changes is taken, so that a jump on one side doesn't count.
    up = (formula.value(@givens, @nudged(state, 1.0)) - value).abs()
    down = (formula.value(@givens, @nudged(state, -1.0)) - value).abs()
    ratio = up.min_ignoring_nan(down) / @allowance(state)
    if ratio.is_finite() { all.push(Sensitivity { state, ratio }) }
  }

  all
}

// Some of these get past any formula's rounding, and some find a narrow dip.
const side_nudges: List<F64> = [-1e6, -1.0, 0.0, 1.0, 1e6]

// The side that a formula keeps to if it only touches zero here, as `abs(vx)` does, or else
// neither. What's past a table's edge doesn't count.
pub fn Machine.only_side(self, formula: Formula) -> Side {
  if formula.nodes.has(:time) { return :neither }
  var values = List<F64>()
  for node in formula.nodes {
    :state(state) = node else continue
    for nudge in side_nudges {
      point = @nudged(state, nudge)
      value = formula.value(@givens, point)
      if not value.is_nan() or formula.miss(@givens, point) is none { values.push(value) }
    }
  }

  match (values.all(value => value >= 0.0), values.all(value => value <= 0.0)) {
    (true, false) => :above
    (false, true) => :below
    else => :neither
  }
}

// The present point, with one state variable moved by this many times its allowance.
pub fn Machine.nudged(self, state: Size, allowances: F64) -> Point {
  @point.nudged(:state(state), allowances * @allowance(state))
}

pub fn Machine.move_to(edit self, take point: Point) {
  claim @mode == old @mode and identical(@point, point)

  @point = point
}

// Every reset read the values from `before`, and the other variables are as they were.
spec fn is_reset(resets: [Equation], givens: Givens, before: Point, after: [F64]) -> Bool {
  after.size == before.state.size
    and (every reset in resets {
      reset.state < after.size
        and identical(after[reset.state], reset.formula.value(givens, before))
    })
    and every state in 0..after.size {
      (any reset in resets { reset.state == state }) or identical(after[state], before.state[state])
    }
}

pub fn Machine.fire(edit self, event: Event) {
  require every i in 0..event.resets.size {
    every j in 0..i { event.resets[i].state != event.resets[j].state }
  }

  require if event.sequel is :switch(target) { target < @model.modes.size }

  claim is_reset(event.resets, @givens, old @point, @point.state)
  claim identical(@point.time, old @point.time)
  claim @mode == if event.sequel is :switch(target) { target } else { old @mode }

  var after = @point.state
  for reset in event.resets { after[reset.state] = reset.formula.value(@givens, @point) }

  @point.state = after
  if event.sequel is :switch(target) { @mode = target }
}
