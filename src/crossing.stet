// Finds the earliest crossing within a step.
//
// The step is divided into cells no longer than the time resolution. The search finds the first
// cell at whose end a quantity has crossed, and then narrows each such quantity down to a tick. If
// a rebound would be back before a cell's end could show it, the search stops short, at its hop.
import ./bounds
import ./cells { Cells, finest_division }
import ./formula { Point }
import ./machine { Machine, rounding_of }
import ./search { Candidate }
import ./stepper { Step }
import ./watch { Rebound, Watch, legible_height }

// The point just after the crossing, and the active mode's events whose quantities crossed there.
// That's at this tick of this cell, when the cells cover the step as far as the fraction `reach`.
// The point is at `fraction` of the whole step.
pub data Crossing {
  point: Point,
  fraction: F64,
  events: List<Size>,
  reach: F64,
  cell: Size,
  tick: Int,
}

// `watches` has one watch for each event of the active mode.
type Scan { machine: read Machine, watches: [Watch], step: read Step, cells: Cells }

fn Scan.new(machine: Machine, watches: [Watch], step: Step, resolution: F64) -> Scan {
  claim result.cells.count >= 1 and identical(result.cells.reach, 1.0)
  claim result.cells.count == finest_division
    or not F64(result.cells.count) < step.length / resolution

  Scan { machine, watches, step, cells: Cells(step.length, resolution) }
}

// A scan of the start of the step, with just as many cells.
fn Scan.as_far_as(self, reach: F64) -> Scan {
  // The claims below use this too, so they'd share a slip in it.
  claim result.cells.count == @cells.count and identical(result.cells.reach, reach)
  claim identical(Scan { ..result, cells: @cells }, self)

  Scan { ..self, cells: Cells { ..@cells, reach } }
}

fn Scan.tick(self, cell: Int, tick: Int) -> F64 {
  if tick == finest_division { return @cells.end(cell) }
  (F64(cell) - 1.0 + F64(tick) / F64(finest_division)) / F64(@cells.count) * @cells.reach
}

// A quantity keeps its last value for a rounding error's time, so that losing it can't get ahead of
// an event that's located there too.
fn Scan.value(self, event: Size, point: Point) -> F64 {
  formula = @machine.active().events[event].formula
  value = formula.value(@machine.givens, point)
  if not value.is_nan() { return value }
  elapsed = point.time - rounding_of(point.time) - @step.start_time
  formula.value(@machine.givens, @step.at(max(elapsed / @step.length, 0.0)))
}

fn Scan.slope(self, event: Size, point: Point) -> F64 {
  @machine.slope_at(@machine.active().events[event].formula, point)
}

fn Scan.has_crossed(self, event: Size, point: Point) -> Bool {
  @watches[event].has_crossed_at(point.time, @value(event, point), () => @slope(event, point))
}

fn Scan.has_crossed_by(self, event: Size, cell: Int, tick: Int) -> Bool {
  @has_crossed(event, @step.at(@tick(cell, tick)))
}

fn Scan.is_heading_back(self, event: Size, fraction: F64) -> Bool {
  @watches[event].across(@slope(event, @step.at(fraction))) < 0.0
}

// Rounding may hold a rebound up for this share of a cell. Much more, and endless bounces would
// never come faster than the resolution.
const longest_holdup = 0.25

// Whether it's only rounding that keeps a rebound from crossing, and would for too long.
fn Scan.is_too_slow(self, event: Size, rebound: Rebound) -> Bool {
  start = @step.at(0.0)
  holdup = longest_holdup * @cells.end(1) * @step.length
  holdup > 0.0
    and holdup * @slope(event, start).abs() < rebound.least_height / legible_height
    and -@watches[event].distance_past(@value(event, start)) < rebound.least_height
}

// How far into the step to search, so as to end while this event's rebound shows. It's 0 if the
// rebound is too slow to show or turns back first, and 1 if it needs no help.
fn Scan.reach_for(self, event: Size) -> F64 {
  claim result == 0.0 or result == 1.0 or @as_far_as(result).ends_past(event)
  claim if result != 1.0 { is_rebounding(@watches[event]) }

  watch = @watches[event]
  rebound = watch.rebound else return 1.0
  if watch.footing == :stuck { return 1.0 }
  var fraction = [@cells.end(1), 1.0].first_where(at => @is_heading_back(event, at)) else {
    return if @is_too_slow(event, rebound) { 0.0 } else { 1.0 }
  }

  while watch.distance_past(@value(event, @step.at(fraction))) <= rebound.least_height
      or not @has_crossed(event, @step.at(fraction)) {
    if fraction == 0.0 or not @is_heading_back(event, fraction) { return 0.0 }
    fraction /= 2.0
  }

  fraction
}

// The events whose quantities have crossed at the end of a cell.
fn Scan.crossed_by(self, cell: Int) -> List<Size> {
  claim every event in result { event < @watches.size }
  claim every event in 0..@watches.size {
    result.has(event) == @is_past(event, cell, finest_division)
  }

  claim is_in_order(result)

  point = @step.at(@cells.end(cell))
  var crossed = List<Size>()
  for event in 0..@watches.size {
    if @has_crossed(event, point) { crossed.push(event) }
  }

  crossed
}

// Whether the bounds leave room for this event's quantity to cross between the ends of two cells.
fn Scan.is_in_doubt(self, event: Size, from: Int, to: Int) -> Bool {
  if @watches[event].is_in_lull_at(@step.end.time) { return false }
  formula = @machine.active().events[event].formula
  range = bounds.along(formula, @machine.givens, @step, @cells.end(from), @cells.end(to))
  @watches[event].may_cross(range)
}

fn Scan.may_cross(self, from: Int, to: Int) -> Bool {
  claim result or every event in 0..@watches.size { not @is_past(event, to, finest_division) }
  claim result or every event in 0..@watches.size { not @is_in_doubt(event, from, to) }

  for event in 0..@watches.size {
    if @is_in_doubt(event, from, to) { return true }
  }

  // The end is tested too, since the bounds may be short by a rounding error.
  not @crossed_by(to).is_empty()
}

fn Scan.locate(self, event: Size, cell: Size) -> Candidate {
  claim result.event == event
  claim if @is_past(event, cell, finest_division) { @crosses_at(event, cell, result.position) }

  position = search.narrow(finest_division, tick => @has_crossed_by(event, cell, tick))
  proof {
    unfold @is_past(event, cell, finest_division)
    unfold @is_short(event, cell, position)
    unfold @is_past(event, cell, position - 1)
  }

  Candidate { event, position }
}

fn Scan.first_in(self, cell: Size) -> Crossing {
  claim result.cell == cell and identical(result.reach, @cells.reach)
  claim @is_first_in_cell(result)
  claim not result.events.is_empty() and is_in_order(result.events)

  crossed = @crossed_by(cell)
  candidates = crossed.map(event => @locate(event, cell))

  winners = search.earliest(candidates)
  (events, tick) = (winners.map(winner => winner.event), winners[0].position)
  prove every winner in winners {
    winner.position == tick and @crosses_at(winner.event, cell, tick)
  }

  prove every at in 0..crossed.size {
    events.has(crossed[at]) or not @stays_past(crossed[at], cell, tick)
  }

  fraction = @tick(cell, tick)
  Crossing { point: @step.at(fraction), fraction, events, reach: @cells.reach, cell, tick }
}

fn Scan.first_cell(self) -> Size? {
  claim if result is some(cell) { 1 <= cell <= @cells.count }
  claim if @has_right_bounds() { @has_no_crossing_by((result else (@cells.count + 1)) - 1) }
  claim if result is none and @cells.count > 0 and @can_test_end() {
    every event in 0..@watches.size { not @ends_past(event) }
  }

  try search.first_crossed(
    @cells.count,
    cell => not @crossed_by(cell).is_empty(),
    (from, to) => @may_cross(from, to),
  )
}

pub fn earliest(machine: Machine, watches: [Watch], step: Step, resolution: F64) -> Crossing? {
  spec grid = Scan(machine, watches, step, resolution)
  spec searched = grid.as_far_as(result?.reach else 1.0)

  // Each event is listed once, in the order written.
  claim if result is some(found) { not found.events.is_empty() and is_in_order(found.events) }

  claim if result is some(found) and found.reach != 0.0 {
    1 <= found.cell <= searched.cells.count
      and searched.is_first_in_cell(found)
      and (searched.has_no_crossing_by(found.cell - 1) or not searched.has_right_bounds())
  }

  // Only a rebound crosses without showing it, and nothing is earlier than that.
  claim if result is some(found) and found.reach == 0.0 {
    identical(found.point, step.at(0.0))
      and every event in found.events { event < watches.size and is_rebounding(watches[event]) }
  }

  // If none is found, the whole step was searched, and nothing is past zero as the next begins.
  spec is_testable = every fraction: F64 { grid.as_far_as(fraction).can_test_end() }
  claim if result is none and is_testable and searched.has_right_bounds() {
    searched.has_no_crossing_by(searched.cells.count)
  }

  claim if result is none and is_testable {
    identical(step.at(searched.tick(searched.cells.count, finest_division)), step.end)
      and every event in 0..watches.size { not searched.ends_past(event) }
  }

  whole = Scan(machine, watches, step, resolution)
  var reach = 1.0, unseen = List<Size>()
  for event in 0..watches.size {
    invariant is_in_order(unseen)
      and every other in unseen { other < event and is_rebounding(watches[other]) }
    invariant identical(reach, 1.0)
      or any other in 0..event { whole.as_far_as(reach).ends_past(other) }

    needed = whole.reach_for(event)
    if needed == 0.0 { unseen.push(event) } else if needed < reach { reach = needed }
  }

  // A rebound that never shows crosses as it starts, while it's still on its way.
  if not unseen.is_empty() {
    return Crossing {
      point: step.at(0.0),
      fraction: 0.0,
      events: unseen,
      reach: 0.0,
      cell: 0,
      tick: 0,
    }
  }

  scan = whole.as_far_as(reach)
  scan.first_in(try scan.first_cell())
}

// The rest of this file defines the terms of the claims above.

// This and `is_short` are opposites, except that neither is true if a malformed formula panics.
spec fn Scan.is_past(self, event: Size, cell: Int, tick: Int) -> Bool {
  opaque
  @has_crossed_by(event, cell, tick) returns _ and @has_crossed_by(event, cell, tick)
}

spec fn Scan.is_short(self, event: Size, cell: Int, tick: Int) -> Bool {
  opaque
  @has_crossed_by(event, cell, tick) returns _ and not @has_crossed_by(event, cell, tick)
}

spec fn Scan.ends_past(self, event: Size) -> Bool { @is_past(event, @cells.count, finest_division) }

// No formula panics when it's tested at the last cell.
spec fn Scan.can_test_end(self) -> Bool {
  opaque
  @crossed_by(@cells.count) returns _
    and every from in 0..@cells.count { @may_cross(from, @cells.count) returns _ }
}

// The bounds never rule out a stretch in which a quantity has crossed.
spec fn Scan.has_right_bounds(self) -> Bool {
  every from in 0..@cells.count {
    every to in 0..=@cells.count {
      every cell in from + 1..=to {
        @may_cross(from, to) returns _
          and @crossed_by(cell) returns _
          and (@may_cross(from, to) or @crossed_by(cell).is_empty())
      }
    }
  }
}

// No quantity has crossed at the end of any of the first `count` cells.
spec fn Scan.has_no_crossing_by(self, count: Int) -> Bool {
  every cell in 1..=min(count, @cells.count) {
    every event in 0..@watches.size { not @is_past(event, cell, finest_division) }
  }
}

// The quantity is past zero from this tick to the end of the cell.
spec fn Scan.stays_past(self, event: Size, cell: Size, from: Int) -> Bool {
  every tick in max(from, 1)..=finest_division { @is_past(event, cell, tick) }
}

// The quantity is past zero at this tick, and wasn't at the one before.
spec fn Scan.crosses_at(self, event: Size, cell: Size, tick: Int) -> Bool {
  1 <= tick <= finest_division
    and not @is_short(event, cell, tick)
    and (tick == 1 or not @is_past(event, cell, tick - 1))
}

// Its events cross at its tick. None crosses for good earlier in its cell, and no tie is left out.
spec fn Scan.is_first_in_cell(self, found: Crossing) -> Bool {
  identical(found.point, @step.at(@tick(found.cell, found.tick)))
    and (every event in found.events { @crosses_at(event, found.cell, found.tick) })
    and every event in 0..@watches.size {
      found.events.has(event) or not @stays_past(event, found.cell, found.tick)
    }
}

spec fn is_rebounding(watch: Watch) -> Bool {
  watch.rebound is not none and watch.footing != :stuck
}

pub spec fn is_in_order(events: [Size]) -> Bool {
  every j in 0..events.size {
    every i in 0..j { events[i] < events[j] }
  }
}
