// Runs a model: takes a step, cuts it at the earliest crossing, handles that, and goes on from
// there.
import ./aftermath { Round }
import ./crossing
import ./diagnosis { Diagnosis }
import ./formula { Givens, Point }
import ./history { History }
import ./lookout { Lookout }
import ./machine { Machine }
import ./model { Event, Model }
import ./origins { Inquiry }
import ./pace { Paces }
import ./planner
import ./settings { Settings }
import ./stepper { Step, Stepper }
import ./tables { Miss }

// What a run reports as it goes, in order of time.
pub type Happening = moved(Motion) | fired(Firing)

// The run followed `step` as far as `end_time`, which is at this fraction of it.
pub data Motion { mode: Size, step: Step, fraction: F64, end_time: F64 }

pub data Firing { name: Text, mode: Size, next_mode: Size, before: Point, after: Point }

pub type Ending = stopped(event: Text) | time_up | diagnosed(Diagnosis)
pub data Outcome { ending: Ending, mode: Size, point: Point }

type Run {
  machine: Machine,
  settings: Settings,
  stepper: Stepper,
  history: History,
  paces: Paces,
  lookout: Lookout = Lookout.idle(),
  step_count: Int = 0,
  stopped_by: Text? = none,
}

pub fn simulate(model: Model, givens: Givens, settings: Settings, observe: fn(Happening)) -> Outcome
    uses nothing {
  // Nothing moves the run or fires an event, except by way of the claims below.
  claim never uses Machine.move_to except [Run.advance]
  claim never uses Run.handle except [Run.advance]
  claim never uses Run.fire_in_turn except [Run.handle]
  claim never uses Run.fire except [Run.fire_in_turn]
  claim never uses Machine.fire except [Run.fire]

  machine = Machine(model, givens)
  var run = Run {
    history: History(machine),
    machine,
    settings,
    stepper: Stepper { tolerance: settings.tolerance, max_step: settings.max_step },
    paces: Paces(model.modes.size),
  }

  ending = run.finish(observe) catch diagnosis { Ending.diagnosed(diagnosis) }
  Outcome { ending, mode: run.machine.mode, point: run.machine.point }
}

fn Run.finish(edit self, observe: fn(Happening)) -> Ending {
  if @machine.givens.parameters.find_where(value => not value.is_finite()) is some(at) {
    name = @machine.model.parameters[at].name
    fail Diagnosis.missing("the parameter `{name}`", @machine.givens.misses.get(at))
  }

  @check_state("at the start", at => @machine.miss(@machine.model.states[at].formula))
  @lookout = Lookout(@history, @machine, old_watches: [])
  while @step_count < @settings.step_limit {
    @step_count += 1
    @advance(observe)
    if @stopped_by is some(event) { return :stopped(event) }
    if @machine.point.time >= @settings.until { return :time_up }
  }

  fail Diagnosis.out_of_steps(@settings.step_limit)
}

fn Run.check_state(self, occasion: Str, miss_of: fn(Size) -> Miss?) {
  if @machine.point.state.find_where(value => not value.is_finite()) is some(at) {
    fail Diagnosis.missing("`{@machine.model.states[at].name}` {occasion}", miss_of(at))
  }
}

// The value of each of the active mode's quantities. It fails if one has none.
fn Run.event_values(self) -> List<F64> {
  @machine.active().events.map(event => {
    value = @machine.value(event.formula)
    if value.is_nan() {
      fail Diagnosis.missing("the quantity of event `{event.name}`", @machine.miss(event.formula))
    }

    value
  })
}

fn Run.advance(edit self, observe: fn(Happening)) {
  // The run goes exactly as far as a search from where it stands says.
  claim before Machine.move_to(moved, point) {
    last crossing.earliest(searched, _, step, resolution) returned found
      and identical((searched, resolution), (moved, old @settings.resolution))
      and identical(point, found?.point else step.end)
  }

  claim if succeeds { Machine.move_to.calls.size == 1 }

  // The events that it found are handled first, at their point, and then those that resets carry.
  claim before Run.handle(run, crossed, were_carried, _) {
    if were_carried {
      last Run.handle returned carried and carried == crossed
    } else {
      not Run.handle called
        and last crossing.earliest returned some(found)
        and crossed == found.events
        and identical(run.machine.point, found.point)
    }
  }

  // None is left over.
  claim if succeeds {
    last crossing.earliest returned none or (last Run.handle returned left and left.is_empty())
  }

  @lookout.relax(@event_values())
  approach = planner.next_step(@machine, @lookout.watches, @settings, edit @stepper)
  step = approach.step
  @lookout.begin_step(@machine, approach, @settings)
  found = crossing.earliest(@machine, @lookout.watches, step, @settings.resolution)
  fraction = found?.fraction else 1.0
  var crossed: List<Size> = found?.events else []
  @lookout.end_step(approach, fraction, crossed)

  @machine.move_to(found?.point else step.end)
  @paces.spend(@machine.mode, @machine.point.time - step.start_time)
  observe(:moved(Motion { mode: @machine.mode, step, fraction, end_time: @machine.point.time }))

  spec reached = @machine.point
  var were_carried = false
  while not crossed.is_empty() {
    // Only resets can take the run from the point where the crossing was found.
    invariant were_carried or identical(@machine.point, reached)

    @history.add_crossings(@step_count, @machine, @lookout.watches, crossed)
    crossed = @handle(crossed, were_carried, observe)
    were_carried = true
  }
}

fn Run.is_due(self, at: Size) -> Bool {
  spec waiting = @machine.active().events[at]
  claim if succeeds {
    result
      == (@lookout.watches[at].is_armed(waiting.direction)
        and not @machine.value(waiting.formula).is_nan()
        and not (waiting.condition is some(condition) and @machine.value(condition) != 1.0))
  }

  event = @machine.active().events[at]
  if not @lookout.watches[at].is_armed(event.direction) { return false }
  if @machine.value(event.formula).is_nan() { return false }
  condition = event.condition else return true
  truth = @machine.value(condition)
  if truth.is_nan() {
    fail Diagnosis.missing(
      "a value in the condition of event `{event.name}`",
      @machine.miss(condition),
    )
  }

  truth == 1.0
}

fn Run.due_among(self, crossed: [Size]) -> List<Size> {
  claim if succeeds {
    every at in result { crossed.has(at) }
  }

  claim if succeeds {
    every at in crossed { result.has(at) == @is_due(at) }
  }

  claim if succeeds and crossing.is_in_order(crossed) { crossing.is_in_order(result) }

  crossed.filter(at => @is_due(at))
}

// Handles the events whose quantities have just crossed together, or were carried across by resets.
// Returns those whose quantities these events' resets then carried across zero.
fn Run.handle(
  edit self,
  crossed: [Size],
  were_carried: Bool,
  observe: fn(Happening),
) -> List<Size> {
  // It fires the events that were due before any of them fired, and no others.
  claim before Run.fire_in_turn(run, events, _) {
    last Run.due_among(asked, crossed) returned due
      and identical(asked, old self)
      and identical(run, old self)
      and events.size == due.size
      and every at in 0..due.size { identical(events[at], run.machine.active().events[due[at]]) }
  }

  claim if succeeds { Run.fire_in_turn.calls.size == 1 }

  before = @machine.course(@machine.point)

  // Every condition is read first, so that a bounce can't make a tied landing look gentle.
  positions = @due_among(crossed)
  due = positions.map(at => @machine.active().events[at])
  if not @fire_in_turn(due, observe) { return [] }

  // A quantity may have lost its value here. That's a fault only if these events have left it so.
  _ = @event_values()
  after = @machine.course(@machine.point)
  round = Round { crossed, were_carried, fired: due, before, after }
  @lookout.after_round(@history, @machine, round)
}

// Fires these events, as far as the first that leaves the mode. Returns whether none did.
fn Run.fire_in_turn(edit self, events: [Event], observe: fn(Happening)) -> Bool {
  claim before Run.fire(run, event, _) {
    events.get(Run.fire.calls.size) is some(next)
      and identical(event, next)
      and run.machine.mode == old @machine.mode
      and identical(run.machine.point.time, old @machine.point.time)
  }

  spec leaving = events.find_where(event => event.sequel != :stay)
  claim if succeeds {
    result == (leaving is none)
      and Run.fire.calls.size == if leaving is some(at) { at + 1 } else { events.size }
  }

  for event in events {
    @fire(event, observe)
    if event.sequel != :stay { return false }
  }

  true
}

fn Run.fire(edit self, event: Event, observe: fn(Happening)) {
  claim before Machine.fire(from, fired) {
    identical(from, old @machine) and identical(fired, event)
  }

  claim Machine.fire.calls.size == 1
  claim @machine.mode == if event.sequel is :switch(target) { target } else { old @machine.mode }
  claim identical(@machine.point.time, old @machine.point.time)
  claim if succeeds and event.sequel == :stop { @stopped_by == event.name }
  claim if succeeds and (event.sequel != :stay or event.resets.size > 0) {
    Paces.check(_, old @machine.mode, event.name, _, _) returned _
  }

  claim before Paces.check(paces, _, _, time, resolution) {
    identical(
      (paces, time, resolution),
      (old @paces, old @machine.point.time, old @settings.resolution),
    )
  }

  (mode, before) = (@machine.mode, @machine.course(@machine.point))
  @machine.fire(event)
  @check_state("after event `{event.name}`", at => {
    reset = try event.resets.first_where(reset => reset.state == at)
    reset.formula.miss(@machine.givens, before.point)
  })

  observe(:fired(Firing {
    name: event.name,
    mode,
    next_mode: @machine.mode,
    before: before.point,
    after: @machine.point,
  }))

  @history.add_firing(event, mode, before, @machine)

  // An event that only logs can't hold time back, and shouldn't be blamed for one that does.
  if not event.only_logs() {
    @paces.check(mode, event.name, @machine.point.time, @settings.resolution)
  }

  @stepper.restart()
  match event.sequel {
    :stay => {}
    :switch(_) => @lookout = Lookout(@history, @machine, @lookout.watches)
    :stop => @stopped_by = event.name
  }
}
