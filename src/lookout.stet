// Watches all the quantities of the active mode, from when it begins until an event leaves it.
import ./aftermath { Aftermath, Round }
import ./arrival { Approach }
import ./history { History }
import ./lull { Lull }
import ./machine { Machine }
import ./model { Event }
import ./origins { Inquiry }
import ./settings { Settings }
import ./watch { Watch }

pub type Lookout {
  pub readonly watches: List<Watch>,  // There's one for each event of the active mode.
  lulls: Map<Size, Lull> = Map(),     // These are for the quantities that lie at zero.
}

// A run watches nothing until its first values have been checked.
pub fn Lookout.idle() -> Lookout { Lookout { watches: [] } }

// The lookout of a mode that's just beginning. `old_watches` are those of the one before, if any.
pub fn Lookout.new(history: History, machine: Machine, old_watches: [Watch]) -> Lookout {
  watches = machine.active().events.map(event => first_watch(history, machine, event, old_watches))
  var lookout = Lookout { watches }
  for at in 0..lookout.watches.size { lookout.look_for_lull(history, machine, at) }
  lookout
}

fn first_watch(history: History, machine: Machine, event: Event, old_watches: [Watch]) -> Watch {
  inquiry = Inquiry(history, machine, event)
  if inquiry.now.is_clear_of_zero() { return Watch(event.direction, inquiry.now) }
  if machine.may_flip() and arrival.is_held(machine, event.formula) {
    return Watch.caught(event.direction, inquiry.now.value)
  }

  // One with no other side isn't on its way there, whatever its slope says.
  side = machine.only_side(event.formula)
  if side == :above and event.direction != :rises { return Watch.by_sign(1.0) }
  if side == :below and event.direction != :falls { return Watch.by_sign(-1.0) }

  Watch(event.direction, inquiry.as_mode_begins(old_watches), has_goto: event.sequel is :switch(_))
}

// An event has a lull if its quantity lies at zero. One that goes on keeps its errors.
fn Lookout.look_for_lull(edit self, history: History, machine: Machine, at: Size) {
  formula = machine.active().events[at].formula
  if @watches[at].rebound is not none or not machine.snapshot(formula).is_lying() {
    _ = @lulls.swap_remove(at)
  } else if not @lulls.has(at) {
    @lulls[at] = Lull(machine, formula, history.step_end().point)
  }
}

// Takes in the value of each quantity, before a step is chosen.
pub fn Lookout.relax(edit self, values: [F64]) {
  for at, value in values { @watches[at].relax(value) }
}

// Makes the watches ready for a search of this step.
pub fn Lookout.begin_step(edit self, machine: Machine, approach: Approach, settings: Settings) {
  for at in 0..@watches.size {
    if @watches[at].footing is :starting | :stuck
        and arrival.has_left(machine, @watches, at, approach.step) {
      @watches[at].footing = :free
    }
  }

  // A quantity that lies at zero can't cross until it really sets off. But one that friction brings
  // to zero in this step has no need to get any further.
  for at, edit lull in @lulls {
    formula = machine.active().events[at].formula
    has_arrived = approach.is_arrival and not machine.snapshot(formula).is_lying()
    is_over = has_arrived or lull.relax(machine, @watches[at], settings.tolerance)
    @watches[at].lull_until = if is_over {
      none
    } else {
      lull.begin_step(machine, @watches[at], approach.step, settings.resolution)
    }
  }

  @lulls.retain((at, _) => @watches[at].lull_until is not none)
}

// The run follows that step as far as this fraction of it, where these quantities cross.
pub fn Lookout.end_step(edit self, approach: Approach, fraction: F64, crossed: [Size]) {
  for at, edit lull in @lulls {
    lull.end_step(fraction)
    @watches[at].lull_until = none
  }

  if approach.is_arrival {
    for at in crossed { @watches[at].footing = :stuck }
  }
}

// Takes in a round of events. Returns those whose quantities its resets have carried across zero.
pub fn Lookout.after_round(
  edit self,
  history: History,
  machine: Machine,
  round: Round,
) -> List<Size> {
  var carried = List<Size>()
  for at in 0..@watches.size {
    aftermath = Aftermath(history, machine, round, at)
    if aftermath.update(edit @watches[at]) { carried.push(at) }
    if aftermath.may_change_lull(@lulls.has(at)) { @look_for_lull(history, machine, at) }
  }

  carried
}
