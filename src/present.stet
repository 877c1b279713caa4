// Tells a quantity that has just been put at zero from one that has just crossed it.
//
// Its value can't say, since rounding may leave either a little past zero. So the deeds of the
// present moment are kept, and the last one that bears on the quantity decides. That isn't judged
// by how they're written, as `y := y` puts nothing anywhere and `-2 * y` crosses when `y` does.
// They're tried again with the state nudged instead.
import ./formula { Formula, Point }
import ./machine { Course, Machine, allowance_for }
import ./model { Equation, Event }
import ./snapshot { Snapshot }
import ./watch { Watch }

pub type Present { deeds: Deque<Deed> }

type Deed { before: Point, action: Action }
type Action = start | resets(List<Equation>) | crossings(List<Passage>)

// A quantity that crossed, and its watch until then.
type Passage { formula: Formula, watch: Watch }

// The moment at which a run begins.
pub fn Present.new(machine: Machine) -> Present {
  var deeds = Deque<Deed>()
  deeds.push_back(Deed { before: machine.point, action: :start })
  Present { deeds }
}

pub fn Present.forget_until(edit self, time: F64) {
  while @deeds.first() is some(deed) and deed.before.time <= time { _ = @deeds.pop_front() }
}

pub fn Present.add_resets(edit self, before: Point, event: Event) {
  if event.resets.is_empty() { return }
  @deeds.push_back(Deed { before, action: :resets(event.resets) })
}

// They count whether or not their events fire. One that friction caught hasn't left zero.
pub fn Present.add_crossings(edit self, machine: Machine, watches: [Watch], crossed: [Size]) {
  passages = crossed.filter(at => watches[at].footing != :caught).map(at => {
    Passage { formula: machine.active().events[at].formula, watch: watches[at] }
  })

  @deeds.push_back(Deed { before: machine.point, action: :crossings(passages) })
}

// Whether the first values or a reset put this quantity at zero, and it hasn't crossed since.
pub fn Present.has_put(self, machine: Machine, formula: Formula, now: Snapshot) -> Bool {
  trial = Trial { machine, formula, now }
  for at in reverse 0..@deeds.size {
    before = @deeds[at].before
    match @deeds[at].action {
      :start => return true
      :resets(resets) => if trial.is_put_by(resets, before) { return true }
      :crossings(passages) => if trial.is_among(passages, before) { return false }
    }
  }

  false
}

// Whether a quantity that's at zero now crossed along with `other`, which did so on this course.
pub fn crossed_with(
  machine: Machine,
  formula: Formula,
  now: Snapshot,
  other: Formula,
  course: Course,
) -> Bool {
  then = Snapshot { ..now, slope: machine.reading(formula, course).slope }
  passage = Passage { formula: other, watch: Watch.by_sign(-machine.reading(other, course).slope) }
  Trial { machine, formula, now: then }.is_among([passage], course.point)
}

// A quantity that's at zero now.
type Trial { machine: read Machine, formula: read Formula, now: Snapshot }

// The time or a state variable is nudged by this many times its allowance for rounding.
const nudge = 1e3

// A point at which the quantity is clear of zero, and whether that's on the side it's heading for.
type Nudged { point: Point, is_past: Bool }

fn Trial.value(self, point: Point) -> F64 { @formula.value(@machine.givens, point) }

fn Trial.around(self, point: Point) -> List<Nudged> {
  var all = List<Nudged>()
  for node in @formula.nodes {
    variable = node.variable() else continue
    for amount in [-nudge, nudge] {
      nudged = point.nudged(variable, amount * allowance_for(point.value_of(variable)))
      value = @value(nudged)
      if value.abs() > @now.slack {
        all.push(Nudged { point: nudged, is_past: value.sign() == @now.slope.sign() })
      }
    }
  }

  all
}

// Whether these resets brought it to zero, or would have if it had been further past.
fn Trial.is_put_by(self, resets: [Equation], before: Point) -> Bool {
  if not resets.any(reset => @formula.reads(reset.state)) { return false }
  if not @value(before).abs() <= @now.slack { return true }
  further = @around(before).filter(nudged => nudged.is_past)
  not further.is_empty() and further.all(nudged => {
    var after = copy nudged.point
    for reset in resets {
      after.state[reset.state] = reset.formula.value(@machine.givens, nudged.point)
    }

    @value(after).abs() <= @now.slack
  })
}

// Whether one of these crossings was its own, in that no nudge takes just one of the two past zero.
fn Trial.is_among(self, passages: [Passage], point: Point) -> Bool {
  around = @around(point)
  passages.any(
    passage => passage.formula.shares_a_variable(@formula) and around.all(nudged => {
      passage.watch.has_crossed(passage.formula.value(@machine.givens, nudged.point))
        == nudged.is_past
    })
  )
}
