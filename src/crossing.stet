// Finds the earliest crossing within a step.
//
// The step is divided into cells no longer than the time resolution. The search finds the first
// cell at whose end a quantity has crossed, and then narrows each such quantity down to a tick.
import ./bounds
import ./formula { Point }
import ./machine { Machine }
import ./search { Candidate }
import ./stepper { Step }
import ./watch { Watch }

// The point just after the crossing, and the active mode's events whose quantities crossed there.
pub data Crossing { point: Point, events: List<Size> }

// A fraction of a step can't tell more positions than this apart.
const finest_division = 1 << 52

// `watches` has one watch for each event of the active mode.
type Scan { machine: read Machine, watches: [Watch], step: read Step, cells: Size }

fn Scan.cell_end(self, cell: Int) -> F64 { F64(cell) / F64(@cells) }

fn Scan.tick(self, cell: Int, tick: Int) -> F64 {
  (F64(cell) - 1.0 + F64(tick) / F64(finest_division)) / F64(@cells)
}

fn Scan.has_crossed(self, event: Size, fraction: F64) -> Bool {
  quantity = @machine.active().events[event].quantity
  @watches[event].has_crossed(quantity.value(@machine.parameters, @step.at(fraction)))
}

fn Scan.may_cross(self, event: Size, from: F64, to: F64) -> Bool {
  quantity = @machine.active().events[event].quantity
  range = bounds.along(quantity, @machine.parameters, @step, from, to)

  // The end is tested too, since the bounds may be short by a rounding error.
  @watches[event].may_cross(range) or @has_crossed(event, to)
}

pub fn earliest(machine: Machine, watches: [Watch], step: Step, resolution: F64) -> Crossing? {
  cells = (step.length / resolution).ceil().to_int_clamped(1, finest_division)
  scan = Scan { machine, watches, step, cells }
  events: List<Size> = List.filled_by(watches.size, event => event)
  cell = try search.first_crossed(
    cells,
    at => events.any(event => scan.has_crossed(event, scan.cell_end(at))),
    (from, to) => events.any(
      event => scan.may_cross(event, scan.cell_end(from), scan.cell_end(to))
    ),
  )

  crossed = events.filter(event => scan.has_crossed(event, scan.cell_end(cell)))
  winners = search.earliest(crossed.map(event => Candidate {
    event,
    position: search.narrow(finest_division, at => scan.has_crossed(event, scan.tick(cell, at))),
  }))

  Crossing {
    point: step.at(scan.tick(cell, winners[0].position)),
    events: winners.map(winner => winner.event),
  }
}
