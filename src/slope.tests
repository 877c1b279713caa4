import ./expressions { Reader }

const nudge = 1e-6

test "a function's slope agrees with a small difference" {
  operator = each(Unary.all)
  change = operator.apply(0.4 - 3.0 * nudge) - operator.apply(0.4)
  expect of_unary(operator, Reading { value: 0.4, slope: -3.0 }).is_near(change / nudge, 1e-3)
}

test "an operator's slope agrees with a small difference" {
  operator = each(Binary.all)
  y = each(0.3, 1.7)
  change = operator.apply(0.8 - 3.0 * nudge, y + 2.0 * nudge) - operator.apply(0.8, y)
  slope = of_binary(operator, Reading { value: 0.8, slope: -3.0 }, Reading { value: y, slope: 2.0 })
  expect slope.is_near(change / nudge, 1e-3)
}

// The slope at t = 2, where x is 0 and falls at 3.
fn slope_of(source: Str) -> F64 {
  var reader = Reader("x {source}")
  reader.declare(reader.tokens.advance(), :state(0))
  reading(reader.formula(:number), Givens {}, Point { time: 2.0, state: [0.0] }, [-3.0]).slope
}

test "a formula's slope follows the rates, and looks ahead at a corner" {
  expect slope_of("if t > 1 then x * t + t^2 else x") == -2.0
  expect slope_of("abs(x)") == 3.0 and slope_of("hypot(x, 0)") == 3.0
  expect slope_of("max(x, 0)") == 0.0 and slope_of("min(x, 0)") == -3.0
}
