// Tells how a quantity came to be at zero, from the run's history.
//
// Its value can't say, since rounding may leave it a little to either side. There are four ways,
// one for each part of an `Origin`, and this file takes them in turn:
// - It *entered*, by crossing from afar.
// - It was *sent in* by a bounce, and has yet to cross.
// - It was *launched* from zero, and has had no time to get clear.
// - It was *placed* there, by its first value, by a reset or by standing still.
//
// None of them is judged by how a reset is written, as `y := y` puts nothing anywhere. The quantity
// is read on each deed's own course instead.
import ./formula { Formula, Point }
import ./history { History, Jolt, Passage, instant, jolts }
import ./machine { Course, Machine, allowance_for, last_bits_of }
import ./model { Equation, Event }
import ./slope { Reading }
import ./snapshot { Snapshot }
import ./watch { Watch }

// An inquiry into one event's quantity. `now` is what's known of it so far.
pub type Inquiry {
  history: read History,
  machine: read Machine,
  event: read Event,
  pub readonly now: Snapshot,
}

pub fn Inquiry.new(history: History, machine: Machine, event: Event) -> Inquiry {
  Inquiry { history, machine, event, now: machine.snapshot(event.formula) }
}

// There are three occasions to ask, and each needs all that the one before it does.

// For a quantity that has just crossed, and that resets have then acted on.
pub fn Inquiry.after_crossing(self) -> Snapshot {
  var now = @now
  if now.is_clear_of_zero() { return now }
  now.origin.entry = @entry() else 0.0
  now.origin.is_sent_in = @was_turned()
  now
}

// For a quantity that hasn't crossed, and that other events have turned.
pub fn Inquiry.after_turn(self) -> Snapshot {
  if @now.is_clear_of_zero() { return @now }
  Inquiry { ..self, now: @after_crossing() }.with_launch()
}

// For a quantity at zero as its mode begins. `old_watches` are those of the mode that has ended.
pub fn Inquiry.as_mode_begins(self, old_watches: [Watch]) -> Snapshot {
  so_far = Inquiry { ..self, now: @after_turn() }
  var now = so_far.with_onward_slope()
  now.origin.is_sent_in = now.origin.is_sent_in or so_far.was_beaten_by_a_bounce(old_watches)
  now.origin.is_placed = so_far.was_put() or so_far.has_stood()
  now
}

fn Inquiry.value(self, point: Point) -> F64 { @event.formula.value(@machine.givens, point) }
fn Inquiry.reading(self, course: Course) -> Reading { @machine.reading(@event.formula, course) }
fn Inquiry.is_zero(self, value: F64) -> Bool { value.abs() <= @now.slack }

// Entered

// The slope with which it crossed as the last step ended, if it came from afar.
fn Inquiry.entry(self) -> F64? {
  :crossed(ending) = @history.this_step()[0] else return none
  is_from_afar = ending.passages.any(passage => {
    passage.formula == @event.formula and passage.watch.is_from_afar()
  })

  if is_from_afar { @reading(ending.course).slope } else { none }
}

// Sent in

// Whether this moment's resets have turned it from the way that it's now heading, with no crossing
// since. One that a new mode's rates stop for an instant is only passing through.
fn Inquiry.was_turned(self) -> Bool {
  moment = @history.this_moment()
  last_crossing = jolts(moment).first_where(jolt => jolt.formula == @event.formula)?.step else 0
  for jolt in jolts(moment) {
    if jolt.step < last_crossing { break }
    if jolt.next_mode != jolt.mode { continue }
    (before, after) = (@reading(jolt.before), @reading(jolt.after))
    if @is_zero(after.value) and @now.is_turn(before.slope, after.slope) {
      return not @has_fired_since(jolt)
    }
  }

  false
}

// Whether it had yet to cross when a bounce off something else changed the mode.
fn Inquiry.was_beaten_by_a_bounce(self, old_watches: [Watch]) -> Bool {
  switch = jolts(@history.this_step()).first() else return false
  old_events = @machine.model.modes[switch.mode].events
  at = old_events.find_where(event => event.formula == @event.formula) else return false
  watch = old_watches[at]
  then = @reading(@history.step_end())

  // One that had only just left zero may be the bounce's own quantity, written another way.
  approach = watch.across(then.slope)
  (approach > 0.0 or 0.0 < -approach * instant < then.value.abs())
    and @is_zero(then.value)
    and not watch.has_crossed(then.value)
    and watch.across(@now.slope) > 0.0
    and jolts(@history.this_step()).any(jolt => is_bounce(@machine, jolt))
}

fn is_bounce(machine: Machine, jolt: Jolt) -> Bool {
  before = machine.reading(jolt.formula, jolt.before)
  before.slope * machine.reading(jolt.formula, jolt.after).slope < 0.0
}

// Launched

// Adds how it was launched from zero. That may have been several events and modes ago, so long as
// it has had no time to get clear.
fn Inquiry.with_launch(self) -> Snapshot {
  var now = @now, value = @now.value, is_overwritten = false
  if jolts(@history.deeds).first() is none { now.origin.launch = now.slope }
  for jolt in jolts(@history.deeds) {
    (before, after) = (@reading(jolt.before), @reading(jolt.after))

    // This goes by the exact time since the jolt. `History.this_time` rounds its limit to the
    // clock's last bit, and using that here would change some logs.
    elapsed = now.time - jolt.after.point.time
    is_this_time = elapsed <= @machine.time_rounding()
    has_been_clear = not is_this_time and after.value.abs() > now.slack
    if has_been_clear or not elapsed <= now.longest_hop(after.slope) { break }

    // A mode that's left at once still lasts a rounding error. That mustn't use up a slight
    // rebound, whether the quantity is the ball's height or its speed.
    if now.heading(before.slope) != now.heading(after.slope) {
      is_rounding = after.slope.abs() <= last_bits_of(before.slope)
      now.origin.launch = if is_rounding { 0.0 } else { after.slope }
      if is_this_time { now.slope = after.slope }
      return now
    }

    // Nor may it undo a reset that put the quantity back across zero. But a value from before a
    // later reset or crossing says nothing of where it is now.
    is_current = is_this_time and not is_overwritten and @is_zero(after.value)
    if is_current and before.value * after.value < 0.0 and not @has_fired_since(jolt) {
      value = after.value
    }

    if before.value != after.value { is_overwritten = true }
    if jolt.is_of(@machine.mode, @event) { break }  // An event fires once for each launch.
  }

  Snapshot { ..now, value }
}

// At a table's point, a quantity has the slope of one stretch, but may set off along the other. A
// ball that has just landed there keeps the one that it rebounded from, and lands on the other
// next.
fn Inquiry.with_onward_slope(self) -> Snapshot {
  if not @event.formula.is_at_a_point(@machine.givens, @machine.point)
      or jolts(@history.this_time()).any(jolt => jolt.formula.reads_a_table()) {
    return @now
  }

  course = @machine.course(@machine.point)
  slope = @reading(Course { ..course, point: course.ahead(instant) }).slope
  if slope.is_nan() { return @now }
  var now = Snapshot { ..@now, slope }
  if now.origin.launch != 0.0 { now.origin.launch = slope }
  now
}

// Placed

// Whether the first values or a reset put it at zero in this moment, and it hasn't crossed since.
// Even a firing that has been replaced counts, as its event may have put nothing the next time.
fn Inquiry.was_put(self) -> Bool {
  for _, deed in reverse @history.this_moment() {
    match deed {
      :start(_) => return true
      :fired(jolt) => if @is_put_by(jolt.resets, jolt.before.point) { return true }
      :crossed(crossings) => if @is_among(crossings.passages, crossings.course.point) {
        return false
      }
    }
  }

  false
}

// Whether these resets brought it to zero, or would have if it had been further past.
fn Inquiry.is_put_by(self, resets: [Equation], before: Point) -> Bool {
  if not resets.any(reset => @event.formula.reads(reset.state)) { return false }
  if not @is_zero(@value(before)) { return true }
  further = @around(before).filter(nudged => nudged.is_past)
  not further.is_empty() and further.all(nudged => {
    var after = copy nudged.point
    for reset in resets {
      after.state[reset.state] = reset.formula.value(@machine.givens, nudged.point)
    }

    @is_zero(@value(after))
  })
}

// A quantity was standing still if it had less than this share of the speed that it has now.
const standing_share = 1e-9

// Whether it stood at zero until this moment's events, and none of them saw it set off.
fn Inquiry.has_stood(self) -> Bool {
  (earlier, moment) = (@history.before_this_moment(), @history.this_moment())
  start = earlier.first() else return false
  gap_end = jolts(moment).last() else return false
  @was_standing(jolts(earlier).first()?.after else start.course())
    and @was_standing(gap_end.before)
    and jolts(moment).all(jolt => {
      not jolt.formula.shares_a_variable(@event.formula) or @was_standing(jolt.before)
    })
}

fn Inquiry.was_standing(self, course: Course) -> Bool {
  then = @reading(course)
  @is_zero(then.value) and then.slope.abs() <= standing_share * @now.slope.abs()
}

// A crossing ends each of those, however its event writes the quantity: `-2 * y` crosses when `y`
// does. So the rest of this file tells a quantity's own crossings, by nudging the state.

// Whether an event has fired for it since this jolt's step.
fn Inquiry.has_fired_since(self, jolt: Jolt) -> Bool {
  jolts(@history.after_step(jolt.step)).any(later => @crossed_with(later.formula, later.before))
}

// Whether it crossed along with `other`, which did so on this course.
fn Inquiry.crossed_with(self, other: Formula, course: Course) -> Bool {
  then = Snapshot { ..@now, slope: @reading(course).slope }
  passage = Passage { formula: other, watch: Watch.by_sign(-@machine.reading(other, course).slope) }
  Inquiry { ..self, now: then }.is_among([passage], course.point)
}

// Whether one of these crossings was its own, in that no nudge takes just one of the two past zero.
fn Inquiry.is_among(self, passages: [Passage], point: Point) -> Bool {
  around = @around(point)
  passages.any(
    passage => passage.formula.shares_a_variable(@event.formula) and around.all(nudged => {
      passage.watch.has_crossed(passage.formula.value(@machine.givens, nudged.point))
        == nudged.is_past
    })
  )
}

// The time or a state variable is nudged by this many times its allowance for rounding.
const nudge = 1e3

// A point at which the quantity is clear of zero, and whether that's on the side it's heading for.
type Nudged { point: Point, is_past: Bool }

fn Inquiry.around(self, point: Point) -> List<Nudged> {
  var all = List<Nudged>()
  for node in @event.formula.nodes {
    variable = node.variable() else continue
    for amount in [-nudge, nudge] {
      nudged = point.nudged(variable, amount * allowance_for(point.value_of(variable)))
      value = @value(nudged)
      if value.abs() > @now.slack {
        all.push(Nudged { point: nudged, is_past: value.sign() == @now.slope.sign() })
      }
    }
  }

  all
}
