// Brings one quantity's watch up to date, after events that have left the mode as it was.
import ./formula { Formula }
import ./history { History }
import ./machine { Course, Machine }
import ./model { Event }
import ./origins { Inquiry }
import ./slope { Reading }
import ./snapshot { Snapshot }
import ./watch { Watch }

// Quantities that crossed together or were carried across by resets, those of their events that
// then fired, and the run's course on each side of that.
pub data Round {
  crossed: [Size],
  were_carried: Bool,
  fired: [Event],
  before: Course,
  after: Course,
}

fn Round.resets_part_of(self, formula: Formula) -> Bool {
  @fired.any(event => event.resets_part_of(formula))
}

// What a round did to one event's quantity.
pub type Aftermath {
  history: read History,
  machine: read Machine,
  round: read Round,
  event: read Event,
  has_crossed: Bool,
  before: Reading,
  after: Reading,
}

// `at` is the event's position in the active mode.
pub fn Aftermath.new(history: History, machine: Machine, round: Round, at: Size) -> Aftermath {
  event = machine.active().events[at]
  Aftermath {
    history,
    machine,
    round,
    event,
    has_crossed: round.crossed.has(at),
    before: machine.reading(event.formula, round.before),
    after: machine.reading(event.formula, round.after),
  }
}

fn Aftermath.was_moved(self) -> Bool { @after.value != @before.value }
fn Aftermath.now(self) -> Snapshot { @machine.snapshot(@event.formula) }
fn Aftermath.inquiry(self) -> Inquiry { Inquiry(@history, @machine, @event) }

// Returns whether the resets have carried the quantity across zero, which is a new crossing. Its
// watch is then left on the side that it came from.
pub fn Aftermath.update(self, edit watch: Watch) -> Bool {
  @update_footing(edit watch)

  // The search also stops where a quantity loses its value, and resets have just mended that.
  if not @has_crossed or @before.value.is_nan() { return @update_bystander(edit watch) }
  if @was_acted_on() { return @update_acted_on(edit watch) }
  watch = watch.passed(@now())
  false
}

// Whether the resets can have changed the quantity, or its slope in this mode.
fn Aftermath.was_acted_on(self) -> Bool {
  @round.resets_part_of(@event.formula) or @machine.active().rates.any(rate => {
    @event.formula.reads(rate.state) and @round.resets_part_of(rate.formula)
  })
}

fn Aftermath.update_footing(self, edit watch: Watch) {
  // One that was caught has now had its one arrival.
  if watch.footing == :caught and @has_crossed { watch.footing = :stuck }

  // One that a reset has taken away from zero can come back and arrive again.
  if watch.footing != :free and @was_moved() and @now().is_clear_of_zero() { watch.footing = :free }
}

// The quantity hadn't crossed, but other events' resets may have moved it or turned it.
fn Aftermath.update_bystander(self, edit watch: Watch) -> Bool {
  var is_carried = false
  if @was_moved() and watch.footing != :stuck and watch.has_crossed(@after.value) {
    // If they've left it lying at zero, it's only rounding that put it on the other side.
    now = @now()
    is_carried = not (now.value.abs() < now.slack and now.is_lying())
    if not is_carried { watch = watch.settled(now) }
  } else if @after.slope.sign() != @before.slope.sign() {
    // If it's at zero, this may begin a rebound or a hop.
    watch = watch.resumed(@inquiry().after_turn())
  }

  // No step will start from the value that was replaced, so it's only seen here.
  if @was_moved() { watch.restore_zero(@before.value) }
  is_carried
}

// The quantity crossed, and then resets had a bearing on its value or its slope, as in a bounce.
fn Aftermath.update_acted_on(self, edit watch: Watch) -> Bool {
  now = @inquiry().after_crossing()

  // If one reset carried it across and another has carried it back, that's a second crossing. But
  // an event's own reset never makes one.
  is_carried_back = @round.were_carried
    and @before.value * @after.value < 0.0
    and now.is_clear_of_zero()
    and not @has_reset_itself()
  watch = if is_carried_back {
    Watch.by_sign(@before.value)
  } else {
    watch.after_resets(@before.value, now)
  }

  is_carried_back
}

fn Aftermath.has_reset_itself(self) -> Bool {
  @event.resets_part_of(@event.formula) and @round.fired.any(event => event.name == @event.name)
}

// Whether the quantity may have come to lie at zero, or have stopped lying there. Its own crossing
// doesn't end a lull, since it's still within reach of the errors as it sets off.
pub fn Aftermath.may_change_lull(self, is_in_lull: Bool) -> Bool {
  @was_moved() or @after.slope != @before.slope or (@has_crossed and not is_in_lull)
}
