// Brings a quantity to zero when a rate flips there and would push it back, as friction does.
//
// An ordinary step can't. It samples the rates on both sides of the flip, and their blend may hold
// the quantity just short of zero for ever. So the flip is sought along a straight line, the steps
// close in on it from one side, and a straight step covers the last sliver.
import ./formula { Formula, Point }
import ./machine { Course, Machine }
import ./search
import ./stepper { Step, Stepper, straight_step }
import ./watch { Watch, legible_height }

// The step to take. It's an arrival if it covers the last sliver.
pub data Approach { step: Step, is_arrival: Bool = false }

// A straight line is followed for this many steps. One isn't enough, because friction in a plane
// grows stiff as the ball slows, and keeps each step to a small share of the time that's left.
const sight = 256.0

// The rates are read on each side of zero, at this share of the quantity's run-up.
const margin_share = 1.0 / 16.0

// A step's error is kept to this share of a `Flip.effect`, so that it doesn't blur the flip.
const error_share = 1e-9

// A sliver's effect is within the tolerance, but also between these. Any less is lost in rounding,
// and any more would let a smooth rate such as `tanh(vx / 1e-6)` pass for a flip.
const finest_sliver = 1e-12
const coarsest_sliver = 1e-9

// The times that are tried make a ladder, whose rungs are 1% apart.
const rungs = 4096

fn share_at(rung: Int) -> F64 { F64(0.99).powi(rungs - rung) }

// A quantity gets to zero in `time`, and is plainly past it after `reach`. The flip is between the
// two, or else further on. `effect` is how much it would change the state in that time, as the
// tolerance measures it.
type Flip = at_zero(time: F64, reach: F64, effect: F64) | past_zero(reach: F64)

// One event's quantity.
type Probe { machine: read Machine, formula: read Formula, watch: Watch }

fn Probe.new(machine: Machine, watches: [Watch], event: Size) -> Probe {
  Probe { machine, formula: machine.active().events[event].formula, watch: watches[event] }
}

fn Probe.distance_past(self, point: Point) -> F64 {
  @watch.distance_past(@formula.value(@machine.givens, point))
}

fn Probe.is_past(self, point: Point) -> Bool { @distance_past(point) > 0.0 }

// This is positive if the quantity is heading for the other side. One such as `sign(vx)` has no
// slope, so it's judged along a straight line, for a `time` that's negative to look back.
fn Probe.heading(self, course: Course, time: F64) -> F64 {
  slope = @watch.across(@machine.reading(@formula, course).slope)
  if slope != 0.0 { return slope }
  (@distance_past(course.ahead(time)) - @distance_past(course.point)) / time
}

fn Probe.is_leaving_zero(self, point: Point, time: F64) -> Bool {
  @heading(@machine.course(point), -time).sign() * @distance_past(point) > 0.0
}

// Whether the rates push the quantity back from here, where the `earlier` ones would let it go on.
// If it would then leave zero for good, they turned for some other reason, such as the time.
fn Probe.is_pushed_back(self, from: Course, earlier: [F64], time: F64) -> Bool {
  heading = @heading(from, time)
  heading < 0.0
    and @heading(Course { ..from, rates: earlier }, time) >= 0.0
    and not @is_leaving_zero(from.ahead(4.0 * @distance_past(from.point) / -heading), 4.0 * time)
}

// How long before zero to start judging the quantity's speed. That's longer than the `time` that's
// left, in case it's already lost in rounding.
fn Probe.run_up(self, now: Course, time: F64) -> F64 {
  speed = @machine.reading(@formula, now).slope.abs()
  lead = if speed > 0.0 { legible_height * @machine.blur(@formula) / speed } else { 3.0 * time }
  lead + time + @machine.time_rounding()
}

// It's dying away if it had twice its speed at the start, or will have half of it at the margin.
fn Probe.is_dying_away(self, now: Course, time: F64, run_up: F64) -> Bool {
  early = @machine.course(now.ahead(time - run_up))
  late = Course { ..early, rates: @machine.rates(now.ahead(time - margin_share * run_up)) }
  @is_past(early.ahead(run_up / 2.0)) or not @is_past(late.ahead(2.0 * run_up))
}

// The flip that's in the way of a quantity which a straight line takes to zero in `time`.
fn Probe.flip(self, now: Course, time: F64, run_up: F64, step: Step) -> Flip? {
  reach = time + margin_share * run_up
  beyond = @machine.course(now.ahead(reach))
  if @is_pushed_back(beyond, now.rates, sight * run_up) {
    var jump = 0.0
    for state, value in now.point.state {
      jump = max(jump, (beyond.rates[state] - now.rates[state]).abs() / (1.0 + value.abs()))
    }

    return :at_zero(time, reach, time * jump)
  }

  if reach < step.length
      and @is_pushed_back(@machine.course(now.ahead(step.length)), now.rates, step.length) {
    return :past_zero(reach)
  }

  none
}

fn first_flip(machine: Machine, watches: [Watch], now: Course, step: Step) -> Flip? {
  limit = sight * step.length
  horizon = now.ahead(limit)
  var coming = List<(F64, Size)>()
  for event, watch in watches {
    probe = Probe(machine, watches, event)
    if watch.footing == :free and probe.is_past(horizon) {
      rung = search.narrow(rungs, at => probe.is_past(now.ahead(limit * share_at(at))))
      coming.push((limit * share_at(rung), event))
    }
  }

  for (time, event) in coming.sorted_by(((time, _)) => time) {
    probe = Probe(machine, watches, event)
    run_up = probe.run_up(now, time)
    if probe.flip(now, time, run_up, step) is some(flip)
        and not probe.is_dying_away(now, time, run_up) {
      return flip
    }
  }

  none
}

// Keeps this ordinary step, unless a flip is in its way.
pub fn approach(
  machine: Machine,
  watches: [Watch],
  edit stepper: Stepper,
  take step: Step,
  until: F64,
) -> Approach {
  if watches.all(watch => watch.footing != :free) { return Approach { step } }
  now = machine.course(machine.point)
  var careful = copy stepper
  match first_flip(machine, watches, now, step) {
    none => return Approach { step }
    some(:past_zero(reach)) => careful.proposed = reach
    some(:at_zero(time, reach, effect)) => {
      sliver = stepper.tolerance.clamp(finest_sliver, coarsest_sliver)
      if (effect <= sliver or time <= machine.time_rounding())
          and reach <= stepper.max_step
          and straight_step(now.point, until, now.rates, least: reach) is some(last) {
        return Approach { step: last, is_arrival: true }
      }

      careful.proposed = time / 2.0
      careful.tolerance = min(stepper.tolerance, error_share * max(effect, sliver))
    }
  }

  // Some other rate may jump too abruptly for the finer tolerance. The ordinary step gets past it.
  shorter = careful.step(now.point, until, at => machine.rates(at)) catch _ {
    return Approach { step }
  }

  stepper.proposed = careful.proposed
  Approach { step: shorter }
}

// Whether the quantity is moving away from zero by the step's end. Jitter is always being pushed
// back, unless it's within a rounding error of zero.
pub fn has_left(machine: Machine, watches: [Watch], event: Size, step: Step) -> Bool {
  var probe = Probe(machine, watches, event)
  is_stuck = probe.watch.footing == :stuck
  if is_stuck { probe.watch = Watch.by_sign(1.0) }  // It jitters about the true zero.
  if not probe.has_left_by(step.end, step) { return false }

  // The search reads the whole step, so it has to have left by the start if that would mislead. One
  // with no side would take its jitter's, and a rough step from a standstill wavers about zero.
  is_still = machine.slope_at(probe.formula, machine.point) == 0.0
  would_mislead = (is_stuck and watches[event].side == :neither) or (step.is_rough and is_still)
  not would_mislead or probe.has_left_by(machine.point, step)
}

fn Probe.has_left_by(self, point: Point, step: Step) -> Bool {
  @is_leaving_zero(point, sight * step.length)
    and @distance_past(point).abs() > @machine.blur(@formula)
}

// A quantity that begins at zero has no speed to follow, so its state variables are nudged instead.
// Its exact zero is sought within the widest nudge, and the rates are read at the other two from
// there. These are multiples of a variable's allowance for rounding.
const widest_nudge = 4.0
const far_nudge = 1.0 / 4.0
const near_nudge = margin_share * far_nudge

// Whether a quantity that's at zero would be pushed back from both sides, by a rate that flips.
pub fn is_held(machine: Machine, formula: Formula) -> Bool {
  formula.nodes.any(node => node is :state(state) and is_held_by(machine, formula, state))
}

fn is_held_by(machine: Machine, formula: Formula, state: Size) -> Bool {
  zero = nudge_to_zero(machine, formula, state) else return false
  near = either_side(machine, state, zero, near_nudge)
  far = either_side(machine, state, zero, far_nudge)

  // A smooth rate differs less and less toward zero.
  jump = (near[0].rates[state] - near[1].rates[state]).abs()
  if not jump > (far[0].rates[state] - far[1].rates[state]).abs() / 2.0 { return false }

  time = sight * machine.allowance(state) / jump
  is_pushed_back = near.all(side => {
    watch = Watch.by_sign(formula.value(machine.givens, side.point))
    Probe { machine, formula, watch }.heading(side, sight * time) > 0.0
  })

  is_pushed_back and not can_slide_off(machine, near, time, jump)
}

// The nudge at which a quantity changes sign. There's none if it only touches zero.
fn nudge_to_zero(machine: Machine, formula: Formula, state: Size) -> F64? {
  first = formula.value(machine.givens, machine.nudged(state, nudge_at(0)))
  probe = Probe { machine, formula, watch: Watch.by_sign(first) }
  if not probe.is_past(machine.nudged(state, nudge_at(rungs))) { return none }
  nudge_at(search.narrow(rungs, rung => probe.is_past(machine.nudged(state, nudge_at(rung)))))
}

fn nudge_at(rung: Int) -> F64 { widest_nudge * (2.0 * F64(rung) / F64(rungs) - 1.0) }

fn either_side(machine: Machine, state: Size, zero: F64, nudge: F64) -> List<Course> {
  [zero - nudge, zero + nudge].map(amount => machine.course(machine.nudged(state, amount)))
}

// Friction in a plane may push back along each axis, and still not hold the ball. So this sets off
// down the slope, which is what the two sides share, and looks for rates that would last.
fn can_slide_off(machine: Machine, sides: [Course], time: F64, jump: F64) -> Bool {
  pull = List.filled_by(sides[0].rates.size, state => sides.sum(side => side.rates[state]) / 2.0)
  var slide = Course { ..sides[0], rates: pull }
  for _ in 0..2 { slide.rates = rates_toward(machine, slide.ahead(time)) }
  for side in sides {
    slide.point = side.point
    for state, later in rates_toward(machine, slide.ahead(time)) {
      if not (later - slide.rates[state]).abs() < jump / 4.0 { return false }
    }
  }

  true
}

// The rates at a nearby point. A variable that would go over a table's edge stays where it is.
fn rates_toward(machine: Machine, target: Point) -> List<F64> {
  rates = machine.rates(target)
  if not (rates.any(rate => rate.is_nan()) and machine.is_off_table(target)) { return rates }
  var point = copy machine.point
  for state, value in target.state {
    point.state[state] = value
    if machine.is_off_table(point) { point.state[state] = machine.point.state[state] }
  }

  machine.rates(point)
}
