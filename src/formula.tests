import math { pi }

const marks: List<F64> = [-3.0, -1.0, -0.5, 0.0, 0.5, 1.0, pi / 2.0, 2.0, 3.0]

// Each way to apply one operator to a state variable, with `other` as any other operand.
fn uses_of_state(other: F64) -> List<Formula> {
  var roots: List<Node> = [:choice(0, 0, 1)]
  for operator in Unary.all { roots.push(:unary(operator, 0)) }
  for operator in Binary.all {
    roots += [:binary(operator, 0, 1), :binary(operator, 1, 0), :binary(operator, 0, 0)]
  }

  roots.map(root => Formula { nodes: [:state(0), :constant(other), root] })
}

fn Formula.at(self, x: F64) -> F64 { @value(Givens {}, Point { time: 0.0, state: [x] }) }

// Friction can be made of a jump, of two corners, or of a curve that levels off.
fn Formula.could_make_friction(self) -> Bool {
  has_corner = marks.any(x => (@at(x - 1e-6) - 2.0 * @at(x + 1e-6) + @at(x + 3e-6)).abs() > 1e-9)
  has_edge = marks.any(x => @at(x).is_finite()) and marks.any(x => not @at(x).is_finite())
  levels_off = [-1e30, 1e30].any(far => @at(far) == @at(2.0 * far)) and @at(0.25) != @at(0.75)
  has_corner or has_edge or levels_off
}

test "any operator that friction could be made of may flip" {
  for formula in uses_of_state(each(marks)) {
    expect formula.may_flip() or not formula.could_make_friction()
  }
}

test "each function that may flip could make friction" {
  formula = Formula { nodes: [:state(0), :unary(each(Unary.all), 0)] }
  expect formula.may_flip() == formula.could_make_friction()
}

test "a rate that jumps only with the time doesn't flip" {
  nodes: List<Node> = [:time, :unary(:sign, 0), :state(0), :binary(:divide, 2, 1)]
  expect not Formula { nodes }.may_flip()
}
