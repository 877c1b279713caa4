// Keeps a step from passing over any part of a table.
//
// A step samples its rates at a few moments, and would miss a narrow ridge between them, or a brief
// trip outside the range. So it may take each input only as far as the next stretch of its table.
import ./bounds { Bounds }
import ./cells { Cells }
import ./formula { Formula, Givens, Point }
import ./machine { Machine }
import ./search
import ./stepper { Step }

// A formula that reads a table, and the values of its nodes as a step begins. An event's quantity
// needs none. The search for crossings follows it anywhere, so it only has to stay in range.
// `reach` is how many points an input may pass.
type Tether { formula: read Formula, givens: read Givens, start: List<F64>?, reach: Int = 1 }

// `ranges` has bounds on each node.
fn Tether.may_break(self, ranges: [Bounds]) -> Bool {
  is_needed = @formula.needs((condition, truth) => ranges[condition].has(truth))
  for at, node in @formula.nodes {
    table = node.table() else continue
    if not is_needed[at] { continue }
    for input, operand in node.operands() {
      axis = @givens.tables[table].axis(input)
      range = ranges[operand]
      if not range.is_on(axis) { return true }
      start = @start else continue
      rank = axis.rank(start[operand])
      if axis.rank(range.low) < rank - @reach or axis.rank(range.high) > rank + @reach {
        return true
      }
    }
  }

  false
}

fn Tether.is_broken(self, point: Point) -> Bool {
  @may_break(@formula.node_values(@givens, point).map(value => bounds.around([value])))
}

// The end is tested too, since the bounds may be short by a rounding error.
fn Tether.may_break_along(self, step: Step, from: F64, to: F64) -> Bool {
  @may_break(bounds.of_nodes(@formula, @givens, step, from, to)) or @is_broken(step.at(to))
}

fn tethers(machine: Machine, from: Point, with_quantities: Bool) -> List<Tether> {
  var all = List<Tether>()
  for rate in machine.active().rates {
    if not rate.formula.reads_a_table() { continue }
    start = rate.formula.node_values(machine.givens, from)
    all.push(Tether { formula: rate.formula, givens: machine.givens, start })
  }

  for event in machine.active().events {
    if with_quantities and event.formula.reads_a_table() {
      all.push(Tether { formula: event.formula, givens: machine.givens, start: none })
    }
  }

  all
}

// A step that plainly goes too far is cut into just this many cells, since the next is tested too.
const coarse = Cells { count: 32 }

// The length to try instead, if this step goes too far.
pub fn shorter_length(machine: Machine, step: Step, resolution: F64) -> F64? {
  // A rough step from a standstill wavers, so it can't be trusted to take a quantity over an edge.
  all = tethers(machine, machine.point, with_quantities: step.is_rough)
  if is_any_broken(all, step.end) {
    cell = search.narrow(coarse.count, at => is_any_broken(all, step.at(coarse.end(at))))
    return share_before(cell, coarse) * step.length
  }

  cells = Cells(step.length, resolution)
  cell = try cells.first_where(
    at => is_any_broken(all, step.at(at)),
    (from, to) => all.any(tether => tether.may_break_along(step, from, to)),
  )

  share_before(cell, cells) * step.length
}

fn is_any_broken(all: [Tether], point: Point) -> Bool { all.any(tether => tether.is_broken(point)) }

fn share_before(cell: Int, cells: Cells) -> F64 { max(F64(cell - 1), 0.5) / F64(cells.count) }

// Steps that close in on an edge or a corner get too short to change a state variable, and would
// never get past it. So such a variable's last bit is rounded onward, if that takes it over.
pub fn unstall(machine: Machine, edit step: Step) {
  onward = step.onward()
  if onward != step.end
      and tethers(machine, step.end, with_quantities: true)
        .any(tether => Tether { ..tether, reach: 0 }.is_broken(onward)) {
    step.end = onward
  }
}
