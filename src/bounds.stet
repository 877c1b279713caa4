// Interval arithmetic: bounds on a formula over a stretch of a step. They let the search for
// crossings skip a stretch without guessing that nothing happens between its ends. Bounds may be
// too wide, which only costs time. They aren't rounded outward, so they may be too narrow by a
// rounding error.
import math { pi }
import ./formula { Formula, Givens }
import ./operators { Binary, Unary }
import ./stepper { Curve, Step }
import ./tables { Axis, Table }

pub data Bounds { low: F64, high: F64 }

// Only these bounds leave room for having no value, so no operator may narrow them.
pub const unbounded = Bounds { low: -F64.infinity(), high: F64.infinity() }

pub fn around(values: [F64]) -> Bounds {
  var bounds = Bounds { low: F64.infinity(), high: -F64.infinity() }
  for value in values {
    if value.is_nan() { return unbounded }
    bounds = Bounds { low: min(bounds.low, value), high: max(bounds.high, value) }
  }

  bounds
}

pub fn Bounds.has(self, value: F64) -> Bool { @low <= value <= @high }

fn Bounds.abs(self) -> Bounds {
  if @has(0.0) { around([0.0, -@low, @high]) } else { around([@low.abs(), @high.abs()]) }
}

fn of_unary(operator: Unary, x: Bounds) -> Bounds {
  if x == unbounded { return unbounded }
  first = operator.apply(x.low)
  last = operator.apply(x.high)
  ends = around([first, last])
  width = x.high - x.low
  match operator {
    :negate | :sign | :sqrt | :exp | :ln | :asin | :acos | :atan | :tanh => ends
    :abs => x.abs()
    :sin | :cos => {
      if not width.is_finite() { return unbounded }
      bulge = width * width / 8.0  // This is the farthest that either gets from its chord.
      Bounds { low: max(ends.low - bulge, -1.0), high: min(ends.high + bulge, 1.0) }
    }
    :tan => if width < 1.0 and first <= last { ends } else { unbounded }
  }
}

fn of_binary(operator: Binary, x: Bounds, y: Bounds) -> Bounds {
  if x == unbounded or y == unbounded { return unbounded }
  corners = around([
    operator.apply(x.low, y.low),
    operator.apply(x.low, y.high),
    operator.apply(x.high, y.low),
    operator.apply(x.high, y.high),
  ])

  match operator {
    :add | :subtract | :multiply | :min | :max | :less | :at_most => corners
    :divide => if y.has(0.0) { unbounded } else { corners }
    :hypot => around([x.abs().low.hypot(y.abs().low), x.abs().high.hypot(y.abs().high)])
    :atan2 => if x.has(0.0) and y.low <= 0.0 { around([-pi, pi]) } else { corners }
    :power if x.low > 0.0 => corners
    :power if y.low != y.high => unbounded
    :power if not x.has(0.0) => corners
    :power => if y.low >= 0.0 { around([corners.low, corners.high, 0.0]) } else { unbounded }
  }
}

pub fn Bounds.is_on(self, axis: Axis) -> Bool {
  self != unbounded and axis.covers(@low) and axis.covers(@high)
}

// A table is linear between its points, so its extremes are at those, or at the ends of the range.
fn of_table(table: Table, x: Bounds) -> Bounds {
  if not x.is_on(table.first) { return unbounded }
  ends = around([table.value(x.low), table.value(x.high)])
  between = around(table.columns[0][table.first.rank(x.low)..table.first.rank(x.high)])
  Bounds { low: min(ends.low, between.low), high: max(ends.high, between.high) }
}

fn Bounds.ends_and_points(self, axis: Axis) -> List<F64> {
  [@low, @high] + axis.points[axis.rank(@low)..axis.rank(@high)]
}

fn of_slope(table: Table, x: Bounds) -> Bounds {
  if not x.is_on(table.first) { return unbounded }
  around(x.ends_and_points(table.first).map(input => table.slope(input)))
}

fn of_grid(table: Table, x: Bounds, y: Bounds) -> Bounds {
  second = table.axis(1)
  if not (x.is_on(table.first) and y.is_on(second)) { return unbounded }
  (rows, columns) = (x.ends_and_points(table.first), y.ends_and_points(second))
  around(rows.flat_map(row => columns.map(column => table.grid_value(row, column))))
}

// Rewrites the polynomial around `from`, and bounds each of its terms.
fn of_curve(curve: Curve, from: F64, to: F64) -> Bounds {
  var shifted = curve
  for done in 0..4 {
    for degree in reverse done..4 { shifted[degree] += from * shifted[degree + 1] }
  }

  var low = shifted[0], high = shifted[0], power = 1.0
  for coefficient in shifted[1..] {
    power *= to - from
    low += min(coefficient * power, 0.0)
    high += max(coefficient * power, 0.0)
  }

  around([low, high])
}

// Bounds the formula between two fractions of the step.
pub fn along(formula: Formula, givens: Givens, step: Step, from: F64, to: F64) -> Bounds {
  of_nodes(formula, givens, step, from, to)[formula.nodes.size - 1]
}

pub fn of_nodes(formula: Formula, givens: Givens, step: Step, from: F64, to: F64) -> List<Bounds> {
  var all = List.filled(formula.nodes.size, unbounded)
  for at, node in formula.nodes {
    all[at] = match node {
      :constant(number) => around([number])
      :time => of_curve([step.start_time, step.length, 0.0, 0.0, 0.0], from, to)
      :parameter(index) => around([givens.parameters[index]])
      :state(index) => of_curve(step.curves[index], from, to)
      :unary(operator, x) => of_unary(operator, all[x])
      :binary(operator, x, y) => of_binary(operator, all[x], all[y])
      :choice(condition, _, _) if all[condition] == unbounded => unbounded
      :choice(condition, yes, _) if not all[condition].has(0.0) => all[yes]
      :choice(condition, _, no) if not all[condition].has(1.0) => all[no]
      :choice(_, yes, no) => around([all[yes].low, all[yes].high, all[no].low, all[no].high])
      :table_value(table, x) => of_table(givens.tables[table], all[x])
      :table_slope(table, x) => of_slope(givens.tables[table], all[x])
      :grid_value(table, x, y) => of_grid(givens.tables[table], all[x], all[y])
    }
  }

  all
}
