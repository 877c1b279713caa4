// Finds the earliest crossing within a step.
//
// The step is divided into cells no longer than the time resolution. The search finds the first
// cell at whose end a quantity has crossed, and then narrows each such quantity down to a tick. If
// a rebound would be back before a cell's end could show it, the search stops short, at its hop.
import ./bounds
import ./formula { Point }
import ./machine { Machine }
import ./search { Candidate }
import ./stepper { Step }
import ./watch { Watch }

// The point just after the crossing, and the active mode's events whose quantities crossed there.
pub data Crossing { point: Point, events: List<Size> }

// A fraction of a step can't tell more positions than this apart.
const finest_division = 1 << 52

// `watches` has one watch for each event of the active mode. The cells cover the step as far as the
// fraction `reach`.
type Scan {
  machine: read Machine,
  watches: [Watch],
  step: read Step,
  cells: Size,
  reach: F64 = 1.0,
}

fn Scan.cell_end(self, cell: Int) -> F64 { F64(cell) / F64(@cells) * @reach }

fn Scan.tick(self, cell: Int, tick: Int) -> F64 {
  (F64(cell) - 1.0 + F64(tick) / F64(finest_division)) / F64(@cells) * @reach
}

fn Scan.value(self, event: Size, point: Point) -> F64 {
  @machine.active().events[event].quantity.value(@machine.parameters, point)
}

fn Scan.slope(self, event: Size, point: Point) -> F64 {
  @machine.reading(@machine.active().events[event].quantity, @machine.course(point)).slope
}

fn Scan.has_crossed(self, event: Size, point: Point) -> Bool {
  @watches[event].has_crossed_at(point.time, @value(event, point), () => @slope(event, point))
}

fn Scan.is_heading_back(self, event: Size, fraction: F64) -> Bool {
  @watches[event].across(@slope(event, @step.at(fraction))) < 0.0
}

// How far into the step to search, so as to end while this event's rebound shows. It's 0 if the
// rebound turns back without ever showing, and 1 if it needs no help.
fn Scan.reach_for(self, event: Size) -> F64 {
  watch = @watches[event]
  rebound = watch.rebound else return 1.0
  var fraction = [@cell_end(1), 1.0].first_where(at => @is_heading_back(event, at)) else return 1.0
  while watch.distance_past(@value(event, @step.at(fraction))) <= rebound.least_height {
    if fraction == 0.0 or not @is_heading_back(event, fraction) { return 0.0 }
    fraction /= 2.0
  }

  fraction
}

// The events whose quantities have crossed at the end of a cell.
fn Scan.crossed_by(self, cell: Int) -> List<Size> {
  point = @step.at(@cell_end(cell))
  var crossed = List<Size>()
  for event in 0..@watches.size {
    if @has_crossed(event, point) { crossed.push(event) }
  }

  crossed
}

fn Scan.may_cross(self, from: Int, to: Int) -> Bool {
  for at, event in @machine.active().events {
    range = bounds.along(event.quantity, @machine.parameters, @step, @cell_end(from), @cell_end(to))
    if @watches[at].may_cross(range) { return true }
  }

  // The end is tested too, since the bounds may be short by a rounding error.
  not @crossed_by(to).is_empty()
}

fn Scan.locate(self, event: Size, cell: Int) -> Candidate {
  position = search.narrow(finest_division, at => @has_crossed(event, @step.at(@tick(cell, at))))
  Candidate { event, position }
}

pub fn earliest(machine: Machine, watches: [Watch], step: Step, resolution: F64) -> Crossing? {
  cells = (step.length / resolution).ceil().to_int_clamped(1, finest_division)
  whole = Scan { machine, watches, step, cells }
  var reach = 1.0, unseen = List<Size>()
  for event in 0..watches.size {
    needed = whole.reach_for(event)
    if needed == 0.0 { unseen.push(event) }
    reach = min(reach, needed)
  }

  // A rebound that never shows crosses as it starts, while it's still on its way.
  if not unseen.is_empty() { return Crossing { point: step.at(0.0), events: unseen } }

  scan = Scan { ..whole, reach }
  cell = try search.first_crossed(
    cells,
    at => not scan.crossed_by(at).is_empty(),
    (from, to) => scan.may_cross(from, to),
  )

  winners = search.earliest(scan.crossed_by(cell).map(event => scan.locate(event, cell)))
  Crossing {
    point: step.at(scan.tick(cell, winners[0].position)),
    events: winners.map(winner => winner.event),
  }
}
