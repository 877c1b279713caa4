// How fast a formula is changing, by the chain rule. A difference of two nearby values wouldn't do,
// since rounding swamps it in the smallest bounces, which is where it's needed.
import ./formula { Formula, Givens, Node, Point }
import ./operators { Binary, Unary }

// A value and its rate of change. At a corner, as of `abs`, it's the rate just after. At a table's
// point it goes by the table's own slope, so that it agrees with a reset that reads that.
pub data Reading { value: F64, slope: F64 }

// How much the result changes with a small change `dx` in `x`. That may be a slope or an error.
fn of_unary(operator: Unary, x: F64, dx: F64) -> F64 {
  if dx == 0.0 { return 0.0 }
  derivative = match operator {
    :negate => -1.0
    :abs => if x == 0.0 { dx.sign() } else { x.sign() }
    :sign => 0.0
    :sqrt => 0.5 / x.sqrt()
    :exp => x.exp()
    :ln => 1.0 / x
    :sin => x.cos_full_range()
    :cos => -x.sin_full_range()
    :tan => 1.0 + x.tan().powi(2)
    :asin => 1.0 / (1.0 - x * x).sqrt()
    :acos => -1.0 / (1.0 - x * x).sqrt()
    :atan => 1.0 / (1.0 + x * x)
    :tanh => 1.0 - x.tanh().powi(2)
  }

  derivative * dx
}

fn of_binary(operator: Binary, x: F64, dx: F64, y: F64, dy: F64) -> F64 {
  match operator {
    :add => dx + dy
    :subtract => dx - dy
    :multiply => dx * y + x * dy
    :divide => (dx - x / y * dy) / y
    :power => {
      by_base = if dx == 0.0 { 0.0 } else { y * x.pow(y - 1.0) * dx }
      by_exponent = if dy == 0.0 { 0.0 } else { x.pow(y) * x.ln() * dy }
      by_base + by_exponent
    }
    :min => if x == y { min(dx, dy) } else if x < y { dx } else { dy }
    :max => if x == y { max(dx, dy) } else if x > y { dx } else { dy }
    :hypot => if x == 0.0 and y == 0.0 { dx.hypot(dy) } else { (x * dx + y * dy) / x.hypot(y) }
    :atan2 => (y * dx - x * dy) / (x * x + y * y)
    :less | :at_most => 0.0
  }
}

pub fn reading(formula: Formula, givens: Givens, point: Point, rates: [F64]) -> Reading {
  var all = List<Reading>()
  for at, value in formula.node_values(givens, point) {
    slope = match formula.nodes[at] {
      :constant(_) | :parameter(_) => 0.0
      :time => 1.0
      :state(index) => rates[index]
      :unary(operator, x) => of_unary(operator, all[x].value, all[x].slope)
      :binary(operator, x, y) =>
        of_binary(operator, all[x].value, all[x].slope, all[y].value, all[y].slope)
      :choice(condition, yes, no) => all[if all[condition].value == 1.0 { yes } else { no }].slope
      :table_value(table, x) => givens.tables[table].slope(all[x].value) * all[x].slope
      :table_slope(_, _) => 0.0
      :grid_value(table, x, y) => {
        (by_x, by_y) = givens.tables[table].grid_slopes(all[x].value, all[y].value)
        by_x * all[x].slope + by_y * all[y].slope
      }
    }

    all.push(Reading { value, slope })
  }

  all[all.size - 1]
}

// A value, and how far out it may be.
type Estimate { value: F64, error: F64 }

// A table's input counts with its last bit, since at a corner, a nudge to the state can't show
// that.
fn input_error(input: Estimate, precision: F64) -> F64 {
  input.error + precision * input.value.abs()
}

// The error that a formula's own operations leave in its value. It's far more than the state's if
// large terms cancel, as in `y + altitude - ground`. `with_state` adds the state's last bits.
pub fn rounding(formula: Formula, givens: Givens, point: Point, with_state: Bool = false) -> F64 {
  worst_error(formula, givens, point, F64.epsilon(), variable => {
    if with_state and variable is :state(at) { F64.epsilon() * point.state[at].abs() } else { 0.0 }
  })
}

// The rounding error in a formula's slope, given that in each state variable's rate.
pub fn rounding_in_slope(
  formula: Formula,
  givens: Givens,
  point: Point,
  of_rate: fn(Size) -> F64,
) -> F64 {
  worst_error(formula, givens, point, 0.0, variable => {
    if variable is :state(at) { of_rate(at) } else { 4.0 * F64.epsilon() }
  })
}

// Passes on the errors in the time and the state just as slopes are, except that two of them never
// cancel. Each operation adds its own, which is this `precision` times its value.
fn worst_error(
  formula: Formula,
  givens: Givens,
  point: Point,
  precision: F64,
  error_in: fn(Node) -> F64,
) -> F64 {
  var all = List<Estimate>()
  for at, value in formula.node_values(givens, point) {
    own = precision * value.abs()
    error = match formula.nodes[at] {
      :constant(_) | :parameter(_) => 0.0
      :time | :state(_) => error_in(formula.nodes[at])
      :unary(operator, x) => own + of_unary(operator, all[x].value, all[x].error).abs()
      :binary(operator, x, y) => own
        + of_binary(operator, all[x].value, all[x].error, all[y].value, 0.0).abs()
        + of_binary(operator, all[x].value, 0.0, all[y].value, all[y].error).abs()
      :choice(condition, yes, no) => all[if all[condition].value == 1.0 { yes } else { no }].error
      :table_value(table, x) => precision * givens.tables[table].magnitude(all[x].value)
        + givens.tables[table].slope(all[x].value).abs() * input_error(all[x], precision)
      :table_slope(_, _) => own
      :grid_value(table, x, y) => {
        (by_x, by_y) = givens.tables[table].grid_slopes(all[x].value, all[y].value)
        precision * givens.tables[table].magnitude(all[x].value, all[y].value)
          + by_x.abs() * input_error(all[x], precision)
          + by_y.abs() * input_error(all[y], precision)
      }
    }

    all.push(Estimate { value, error: if error.is_finite() { error } else { 0.0 } })
  }

  all[all.size - 1].error
}
