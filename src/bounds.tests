import random { Rng }
import ./drawn
import ./expressions { Reader }
import ./formula { Point }

const marks: List<F64> = [-7.0, -2.0, -1.6, -1.0, -0.5, 0.0, 0.5, 1.0, 1.5, 2.0, 3.0, 3.5]

// Every range between two marks, with each mark and the midpoint in it.
fn samples() -> List<(Bounds, F64)> {
  var all = List<(Bounds, F64)>()
  for at, low in marks {
    for high in marks[at..] {
      range = Bounds { low, high }
      all.push((range, (low + high) / 2.0))
      for mark in marks {
        if range.has(mark) { all.push((range, mark)) }
      }
    }
  }

  all
}

// The search has to stop where there's no value, whichever side of zero it's watching.
fn Bounds.covers(self, value: F64) -> Bool {
  if value.is_nan() { self == unbounded } else { @low - 1e-12 <= value <= @high + 1e-12 }
}

test "a function stays within its bounds" {
  operator = each(Unary.all)
  for (range, x) in samples() { expect of_unary(operator, range).covers(operator.apply(x)) }
  expect of_unary(operator, unbounded).covers(operator.apply(0.5))
}

test "an operator stays within its bounds" {
  operator = each(Binary.all)
  all = samples() + [(unbounded, 0.5)]
  for (x_range, x) in all {
    for (y_range, y) in all {
      expect of_binary(operator, x_range, y_range).covers(operator.apply(x, y))
    }
  }
}

test "a formula stays within its bounds along a step" (coefficients: [i8; 5], places: [u8; 3]) {
  var reader = Reader("x if x > t then x * t else cos(x) - t^2")
  reader.declare(reader.tokens.advance(), :state(0))
  quantity = reader.formula(:number)
  var curve = [0.0; 5]
  for at, coefficient in coefficients { curve[at] = F64(coefficient) / 8.0 }
  end = Point { time: 3.0, state: [curve.sum()] }
  step = Step { start_time: 1.0, length: 2.0, curves: [curve], end }
  fractions = places.sorted().map(place => F64(place) / 255.0)
  expect along(quantity, Givens {}, step, fractions[0], fractions[2])
    .covers(quantity.value(Givens {}, step.at(fractions[1])))
}

fn drawn_expression(edit rng: Rng, depth: Int) -> Text {
  if depth == 0 or rng.chance(0.2) {
    return match rng.below(4) {
      0 | 1 => "x"
      2 => "t"
      else => "({F64(rng.between(-6, 6)) / 2.0})"
    }
  }

  [a, b, c, d] =
    List.filled_by(4, _ => drawn_expression(edit rng, depth - 1)) else panic("expected four")
  function = Unary.all[rng.below(Unary.all.size)]
  match rng.below(8) {
    0..=2 => "({if function == :negate { "-" } else { function.name }}({a}))"
    3..=5 => "({a} {["+", "-", "*", "/", "^"][rng.below(5)]} {b})"
    6 => "{["min", "max", "hypot", "atan2"][rng.below(4)]}({a}, {b})"
    else => "(if {a} {["<", ">=", "!="][rng.below(3)]} {b} then {c} else {d})"
  }
}

fn expect_within_bounds(edit rng: Rng, text: Str, givens: Givens = Givens {}) {
  var reader = Reader("x line grid {text}")
  reader.declare(reader.tokens.advance(), :state(0))
  for input_count in 1..=2 { reader.declare_table(reader.tokens.advance(), input_count) }
  quantity = reader.formula(:number)
  var curve = [0.0; 5]
  for edit coefficient in curve { coefficient = 2.0 * rng.normal() }
  end = Point { time: 3.0, state: [curve.sum()] }
  step = Step { start_time: 1.0, length: 2.0, curves: [curve], end }
  for _ in 0..10 {
    from = rng.float()
    width = (1.0 - from) * F64(0.001).pow(rng.float())
    range = along(quantity, givens, step, from, from + width)
    for tenths in 1..10 {
      expect range.covers(quantity.value(givens, step.at(from + width * F64(tenths) / 10.0)))
    }
  }
}

// The proof of the search takes the bounds on trust.
test "any formula stays within its bounds along a step" (seed: u64) {
  var rng = random.new(seed)
  text = drawn_expression(edit rng, 3)
  expect_within_bounds(edit rng, text)
}

test "any table stays within its bounds along a step" (seed: u64) {
  var rng = random.new(seed)
  tables = List.filled_by(2, at => drawn.jagged_table(edit rng, at + 1))
  (a, b) = (drawn_expression(edit rng, 1), drawn_expression(edit rng, 1))
  text = each("line({a})", "line'({a})", "grid({a}, {b})", "grid(line({a}), line'({b}))")
  expect_within_bounds(edit rng, text, Givens { tables })
}
