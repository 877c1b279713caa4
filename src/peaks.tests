// These tests measure whole runs. Each file's name is its rows, with spaces between them.
import ./comparison
import ./designs
import ./parser
import ./run { Settings }

fn measured(source: Str, method: Str, settings: Settings = Settings { until: 3.0 }) -> F64? {
  model = parser.parse("{source}\nmeasure m = {method}", name => name.replace(" ", "\n"))
  givens = designs.givens(model, designs.all(model)[0], Map())
  comparison.trial(model, "", givens, settings).values[0]
}

test "a value counts even between two events that tie" {
  source = `
    state x = 0
    mode a { event up when t - 1 rises { x := 7 }; event down when t - 1 rises { x := -1 } }
    `
  expect measured(source, "x at highest") == 7.0 and measured(source, "x at lowest") == -1.0
}

test "a mode that's left at once has still been active" {
  source = `
    state x = 1; state vx = 0
    mode a { vx' = -sign(vx); event held when vx falls { x := 2; goto b } }
    mode b { vx' = -sign(vx); event held when vx falls { x := 3; goto c } }
    mode c {}
    `
  (mode, value) = each(("a", 1.0), ("b", 2.0), ("c", 3.0))
  expect measured(source, "x at {each(Extreme.all).name} in {mode}") == value
}

test "the part of a step that an event cuts off doesn't count" {
  source = `
    state x = 0
    mode a { x' = 70 + t; event out when x - 100.3 rises { goto b } }; mode b { x' = 1 }
    `
  expect measured(source, "x at highest in a") == measured(source, "x at first out")
  expect measured(source, "x at lowest in b") == measured(source, "x at first out")
  expect measured(source, "x at highest") == measured(source, "x at end")
}

const steady = `state x = 0; mode a { x' = 1 }`

test "a pulse as long as the resolution is found, however long the step" {
  (resolution, max_step) = (each(1e-2, 1e-5, 1e-8), each(0.1, 100.0))
  pulse = "(if abs(x - {each(0.3, 1.2345678, 2.9)}) < {0.501 * resolution} then 9 else sin(x))"
  settings = Settings { until: 3.0, resolution, max_step }
  expect measured(steady, "{pulse} at highest", settings) == 9.0
  expect measured(steady, "-{pulse} at lowest", settings) == -9.0
}

test "a peak has no value if its expression has none for a while" {
  formula = each(
    "sqrt(x - 1)",
    "sqrt(2 - x)",
    "sqrt(abs(x - 1.234) - 1e-5)",
    "g(x)",
    "g'(x)",
    "1 / x + sqrt(abs(x - 1.234) - 1e-5)",
  )
  value = measured(`table g = "x,g 0,1 2,3"; ` + steady, "{formula} at {each(Extreme.all).name}")
  expect value is some(number) and number.is_nan()
}

test "a value that isn't needed isn't missed" {
  source = `
    table g = "x,g 0,1 2,3"
    mode a { event out when t - 1 rises { goto b } }; mode b {}
    `
  expect measured(source, "g(t) at lowest in a") == 1.0
  expect measured(source, "if t < 2 then g(t) else 5 at lowest") == 1.0
}

test "an infinite value counts" {
  expect measured(steady, "ln(x) at lowest") == -F64.infinity()
  expect measured(steady, "1 / x at lowest") == measured(steady, "1 / x at end")
}
