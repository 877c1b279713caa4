// Chooses a run's next step.
//
// Usually that's the one that the stepper offers, which only has to meet the tolerance. It's made
// shorter, or straight, where it would pass over part of a table, over a flip in a rate, or over
// the edge of where a rate has a value.
import ./arrival { Approach }
import ./crossing
import ./diagnosis { Diagnosis }
import ./machine { Machine }
import ./settings { Settings }
import ./stepper { Breakdown, Step, Stepper, empty_step, flip_tolerance, straight_step }
import ./stretches
import ./watch { Watch }

type Planner { machine: read Machine, watches: [Watch], settings: Settings }

// `watches` has one watch for each event of the active mode.
pub fn next_step(
  machine: Machine,
  watches: [Watch],
  settings: Settings,
  edit stepper: Stepper,
) -> Approach {
  if watches.any(watch => watch.footing == :caught) {
    return Approach { step: empty_step(machine.point) }
  }

  is_stuck = watches.any(watch => watch.footing == :stuck)
  stepper.tolerance = if is_stuck {
    min(settings.tolerance, flip_tolerance)
  } else {
    settings.tolerance
  }

  stepper.may_flip = machine.may_flip()
  planner = Planner { machine, watches, settings }
  planner.look_for_true_zeros(edit stepper)
  if machine.reads_a_table() {
    planner.step_along_tables(edit stepper)
  } else {
    planner.propose_step(edit stepper)
  }
}

// Each hop that fits in one step lands a rounding error lower than the last. Before those add up, a
// step is cut short to end just above the true ground, which restores it.
fn Planner.look_for_true_zeros(self, edit stepper: Stepper) {
  for at, watch in @watches {
    depth = watch.sunk_by() else continue
    speed = -watch.across(@machine.slope_at(@machine.active().events[at].formula, @machine.point))
    if speed > 0.0 { stepper.shorten_to(2.0 * depth / speed) }
  }
}

// Shortens the step until it passes over no part of a table. A straight one covers the last sliver.
fn Planner.step_along_tables(self, edit stepper: Stepper) -> Approach {
  var approach = @propose_step(edit stepper)
  while not approach.is_arrival
      and stretches.shorter_length(@machine, approach.step, @settings.resolution) is some(length) {
    if approach.step.is_sliver() and @sliver() is some(last) {
      approach.step = last
      break
    }

    stepper.max_step = length
    approach = @propose_step(edit stepper)
  }

  stepper.max_step = @settings.max_step
  stretches.unstall(@machine, edit approach.step)
  approach
}

// The shortest straight step.
fn Planner.sliver(self) -> Step? {
  straight_step(@machine.point, @settings.until, @machine.rates(@machine.point))
}

fn Planner.propose_step(self, edit stepper: Stepper) -> Approach {
  var step = stepper.step(
    @machine.point,
    @settings.until,
    at => @machine.rates(at),
  ) catch breakdown {
    @step_over_edge(breakdown)
  }

  // Far from the origin, steps that close in on an edge get too short to change the state.
  if step.is_near_edge {
    if @step_past_rounding() is some(last) { return Approach { step: last } }
    onward = step.onward()
    if @machine.rates(onward).any(rate => rate.is_nan()) { step.end = onward }
  }

  if not (step.is_rough and @machine.may_flip()) { return Approach { step } }
  arrival.approach(@machine, @watches, edit stepper, step, @settings.until)
}

// A rate such as `depth^1.5` has no value past the event that ends its mode, so ordinary steps
// close in on that event and never reach it. So they do if a rate jumps there by too much for the
// tolerance. A straight step covers the last sliver, if an event is there. It's also taken at a
// table's edge, since a step's trials can stray over one that the run keeps within.
fn Planner.step_over_edge(self, breakdown: Breakdown) -> Step {
  if @step_past_rounding() is some(step) { return step }
  name = @machine.model.states[breakdown.state].name
  is_table_edge = breakdown.tried is some(point) and @machine.is_off_table(point)
  if @sliver() is some(step)
      and (is_table_edge
        or crossing.earliest(@machine, @watches, step, @settings.resolution) is not none) {
    return step
  }

  for rate in @machine.active().rates {
    miss = @machine.miss(rate.formula) else continue
    fail Diagnosis.off_table("the rate of `{@machine.model.states[rate.state].name}`", miss)
  }

  if not breakdown.is_undefined { fail Diagnosis.too_abrupt(name) }
  fail Diagnosis.undefined_rate(name)
}

// A straight step any longer than this could be out by more than the usual tolerance.
const longest_sliver = 1e-5

// A straight step to an event whose quantity is heading for zero, and is within rounding of it.
fn Planner.step_past_rounding(self) -> Step? {
  now = @machine.course(@machine.point)
  for at, watch in @watches {
    formula = @machine.active().events[at].formula
    (reading, blur) = (@machine.reading(formula, now), @machine.blur(formula))
    least = 2.0 * blur / watch.across(reading.slope)
    if -watch.distance_past(reading.value) <= blur
        and 0.0 < least <= longest_sliver
        and straight_step(now.point, @settings.until, now.rates, least) is some(step)
        and crossing.earliest(@machine, @watches, step, @settings.resolution) is not none {
      return step
    }
  }

  none
}
