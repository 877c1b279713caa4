import ./expressions { Reader }
import ./table_file

const nudge = 1e-6

test "a function's slope agrees with a small difference" {
  operator = each(Unary.all)
  change = operator.apply(0.4 - 3.0 * nudge) - operator.apply(0.4)
  expect of_unary(operator, 0.4, -3.0).is_near(change / nudge, 1e-3)
}

test "an operator's slope agrees with a small difference" {
  operator = each(Binary.all)
  y = each(0.3, 1.7)
  change = operator.apply(0.8 - 3.0 * nudge, y + 2.0 * nudge) - operator.apply(0.8, y)
  slope = of_binary(operator, 0.8, -3.0, y, 2.0)
  expect slope.is_near(change / nudge, 1e-3)
}

fn parsed(source: Str) -> Formula {
  var reader = Reader("x line grid {source}")
  reader.declare(reader.tokens.advance(), :state(0))
  for input_count in 1..=2 { reader.declare_table(reader.tokens.advance(), input_count) }
  reader.formula(:number)
}

// `line` is twice its input as far as 8, and `grid` is the product of its two.
fn measured() -> Givens {
  tables = ["x,y\n-8,-16\n8,16\n9,0", "x,0,4\n0,0,0\n8,0,32"].map(text => {
    Frozen.of(table_file.parse("", true, "", text) else panic("expected a table"))
  })

  Givens { tables }
}

// The slope at t = 2, where x is 0 and falls at 3.
fn slope_of(source: Str) -> F64 {
  reading(parsed(source), measured(), Point { time: 2.0, state: [0.0] }, [-3.0]).slope
}

test "a formula's slope follows the rates, and looks ahead at a corner" {
  expect slope_of("if t > 1 then x * t + t^2 else x") == -2.0
  expect slope_of("abs(x)") == 3.0 and slope_of("hypot(x, 0)") == 3.0
  expect slope_of("max(x, 0)") == 0.0 and slope_of("min(x, 0)") == -3.0
}

test "a table's slope follows each input that's within its range" {
  expect slope_of("line(x)") == -6.0 and slope_of("line(x + 8)") == 48.0
  expect slope_of("line(x + 10)") == 0.0 and slope_of("line'(x)") == 0.0
  expect slope_of("grid(x + 1, t)") == -5.0 and slope_of("grid(x + 9, t)") == 8.0
}

test "a table's rounding goes by its measurements, though they cancel" {
  formula = parsed(each("line(x)", "grid(1e-9, 1e-9)"))
  expect rounding(formula, measured(), Point { time: 0.0, state: [0.0] }) == 32.0 * F64.epsilon()
}
