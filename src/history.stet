// What has happened in a run: its start, and its latest crossings and firings. origins.stet reads
// this to tell how a quantity came to be at zero.
//
// There are three ways to have "just" happened. From the narrowest to the widest:
// - In `this_step` are the crossings that ended the last step, and all that they set off. Those are
//   the only deeds that the watches haven't taken in yet.
// - At `this_time` are the deeds that the clock can't tell from now. Nothing has really moved
//   since, so a value or a slope from then can stand in for the present one.
// - In `this_moment` are also those from before modes that were left at once. That's enough to say
//   what put a quantity at zero. But a slight hop can come and go within a moment, so a value or a
//   slope from then may be out of date.
import ./formula { Formula }
import ./machine { Course, Machine, rounding_of }
import ./model { Equation, Event }
import ./watch { Watch }

// The oldest deed is first, and is always the start. The latest one says what time it is.
pub type History {
  pub readonly deeds: List<Deed>,
  room: Int = 0,  // It forgets what it can once it has more deeds than this.
}

pub type Deed = start(Course) | crossed(Crossings) | fired(Jolt)

// Quantities that crossed together after this step, whether or not their events then fired.
pub data Crossings { step: Int, course: Course, passages: List<Passage> }

// A quantity that crossed, and its watch until then.
pub data Passage { formula: Formula, watch: Watch }

// What one firing did to the motion, by its resets and by the rates of the mode that it led to.
pub data Jolt {
  step: Int,  // Tied firings come after the same step.
  mode: Size,
  next_mode: Size,
  event: Text,
  formula: Formula,
  resets: List<Equation>,
  before: Course,
  after: Course,
  is_replaced: Bool = false,  // A later firing of its event now says how that left the motion.
}

pub fn Jolt.is_of(self, mode: Size, event: Event) -> Bool { @mode == mode and @event == event.name }

fn Deed.step(self) -> Int {
  match self {
    :start(_) => 0
    :crossed(crossings) => crossings.step
    :fired(jolt) => jolt.step
  }
}

// The course that the run was on as this happened.
pub fn Deed.course(self) -> read Course {
  match self {
    :start(course) => course
    :crossed(crossings) => crossings.course
    :fired(jolt) => jolt.before
  }
}

fn Deed.time(self) -> F64 { @course().point.time }

pub fn History.new(machine: Machine) -> History {
  History { deeds: [:start(machine.course(machine.point))] }
}

fn History.latest(self) -> read Deed { @deeds[@deeds.size - 1] }

// A quantity that friction caught is left out, since it hasn't left zero.
pub fn History.add_crossings(
  edit self,
  step: Int,
  machine: Machine,
  watches: [Watch],
  crossed: [Size],
) {
  passages = crossed.filter(at => watches[at].footing != :caught).map(at => {
    Passage { formula: machine.active().events[at].formula, watch: watches[at] }
  })

  @deeds.push(:crossed(Crossings { step, course: machine.course(machine.point), passages }))
  if @deeds.size > @room { @forget() }
}

// The machine has just fired this event, which found it in `mode` and on the course `before`.
pub fn History.add_firing(
  edit self,
  event: Event,
  mode: Size,
  take before: Course,
  machine: Machine,
) {
  // An earlier firing at this time may be the one that turned a quantity, so it isn't replaced.
  time_began = @time_began()
  for edit deed in @deeds {
    if edit deed is :fired(earlier) and earlier.is_of(mode, event) {
      if earlier.before.point.time < time_began or event.only_logs() { earlier.is_replaced = true }
    }
  }

  @deeds.push(:fired(Jolt {
    step: @latest().step(),
    mode,
    next_mode: machine.mode,
    event: event.name,
    formula: event.formula,
    resets: event.resets,
    before,
    after: machine.course(machine.point),
  }))
}

// Keeps all of this moment. From before it, keeps only what may have set up the present motion,
// which is the start and each event's last firings. Nothing reads the rest, so this can wait until
// there's enough of it to be worth a pass.
fn History.forget(edit self) {
  moment_began = @moment_began()
  @deeds.retain(deed => deed is :start(_) or deed.jolt() is not none or deed.time() > moment_began)
  @room = @deeds.size + @deeds.size / 8
}

// A mode that's left at once may last this long by rounding.
pub const instant = 1e-10

fn History.time_began(self) -> F64 { @latest().time() - rounding_of(@latest().time()) }
fn History.moment_began(self) -> F64 { min(@latest().time() - instant, @time_began()) }

fn History.since(self, is_too_old: fn(Deed) -> Bool) -> [Deed] {
  @deeds[@deeds.partition_point(is_too_old)..]
}

pub fn History.after_step(self, step: Int) -> [Deed] { @since(deed => deed.step() <= step) }

// The first of these is the start, or else the crossings that ended the step.
pub fn History.this_step(self) -> [Deed] { @after_step(@latest().step() - 1) }

pub fn History.this_time(self) -> [Deed] { @since(deed => deed.time() < @time_began()) }
pub fn History.this_moment(self) -> [Deed] { @since(deed => deed.time() <= @moment_began()) }
pub fn History.before_this_moment(self) -> [Deed] { @deeds[..@deeds.size - @this_moment().size] }

// The course on which the last step ended, before any resets.
pub fn History.step_end(self) -> read Course { @this_step()[0].course() }

fn Deed.jolt(self) -> read Jolt? {
  if self is :fired(jolt) and not jolt.is_replaced { jolt } else { none }
}

// The firings among these deeds that haven't been replaced, from the latest back.
pub fn jolts(deeds: [Deed]) -> Jolts { Jolts { rest: deeds } }

pub type Jolts { rest: [Deed] }

pub Jolts is Iterator {
  fn next(edit self) -> read Jolt? {
    deeds = @rest
    at = try deeds.find_last_where(deed => deed.jolt() is not none)
    @rest = deeds[..at]
    deeds[at].jolt()
  }
}
