// These tests measure whole runs. Each file's name is its rows, with spaces between them.
import ./comparison
import ./designs
import ./parser
import ./settings { Settings }

fn measured(source: Str, method: Str, settings: Settings = Settings { until: 3.0 }) -> F64? {
  model = parser.parse("{source}\nmeasure m = {method}", name => name.replace(" ", "\n"))
  givens = designs.givens(model, designs.all(model)[0], Map())
  comparison.trial(model, "", givens, settings).values[0]
}

test "a value counts even between two events that tie" {
  source = `
    state x = 0
    mode a { event up when t - 1 rises { x := 7 }; event down when t - 1 rises { x := -1 } }
    `
  expect measured(source, "x at highest") == 7.0 and measured(source, "x at lowest") == -1.0
}

test "a mode that's left at once has still been active" {
  source = `
    state x = 1; state vx = 0
    mode a { vx' = -sign(vx); event held when vx falls { x := 2; goto b } }
    mode b { vx' = -sign(vx); event held when vx falls { x := 3; goto c } }
    mode c {}
    `
  (mode, value) = each(("a", 1.0), ("b", 2.0), ("c", 3.0))
  expect measured(source, "x at {each(Extreme.all).name} in {mode}") == value
}

test "the part of a step that an event cuts off doesn't count" {
  source = `
    state x = 0
    mode a { x' = 70 + t; event out when x - 100.3 rises { goto b } }; mode b { x' = 1 }
    `
  expect measured(source, "x at highest in a") == measured(source, "x at first out")
  expect measured(source, "x at lowest in b") == measured(source, "x at first out")
  expect measured(source, "x at highest") == measured(source, "x at end")
}

const steady = `state x = 0; mode a { x' = 1 }`

test "a pulse as long as the resolution is found, however long the step" {
  (resolution, max_step) = (each(1e-2, 1e-5, 1e-8), each(0.1, 100.0))
  pulse = "(if abs(x - {each(0.3, 1.2345678, 2.9)}) < {0.501 * resolution} then 9 else sin(x))"
  settings = Settings { until: 3.0, resolution, max_step }
  expect measured(steady, "{pulse} at highest", settings) == 9.0
  expect measured(steady, "-{pulse} at lowest", settings) == -9.0
}

test "a peak has no value if its expression has none for a while" {
  formula = each(
    "sqrt(x - 1)",
    "sqrt(2 - x)",
    "sqrt(abs(x - 1.234) - 1e-5)",
    "g(x)",
    "g'(x)",
    "1 / x + sqrt(abs(x - 1.234) - 1e-5)",
  )
  value = measured(`table g = "x,g 0,1 2,3"; ` + steady, "{formula} at {each(Extreme.all).name}")
  expect value is some(number) and number.is_nan()
}

test "a value that isn't needed isn't missed" {
  source = `
    table g = "x,g 0,1 2,3"
    mode a { event out when t - 1 rises { goto b } }; mode b {}
    `
  expect measured(source, "g(t) at lowest in a") == 1.0
  expect measured(source, "if t < 2 then g(t) else 5 at lowest") == 1.0
}

test "an infinite value counts" {
  expect measured(steady, "ln(x) at lowest") == -F64.infinity()
  expect measured(steady, "1 / x at lowest") == measured(steady, "1 / x at end")
}

test "a peak between samples is narrowed down, whatever its shape" {
  // Each is highest where u is 0. The first places are close to the ends of the run.
  (shape, error) = each(
    ("-1e6 * u^2", 1e-12),
    ("-70 * abs(u)", 1e-12),
    ("min(u, -500 * u)", 1e-12),
    ("(if u < 0 then u else -5)", 1e-12),
    ("(if u > 0 then -u else -5)", 1e-12),
    ("g(u)", 1e-12),
    ("grid(u, 2 * u)", 1e-12),
    ("-sqrt(abs(u))", 1e-7),
  )
  source = """
    table g = "x,g -4,-1 -1,-9 0,0 4,-3"; table grid = "x,-8,0,8 -4,-9,-2,-9 0,-1,0,-1 4,-9,-2,-9"
    {steady}; let u = x - {each(0.000125, 1.25e-6, 2.9999999, 1.2345678)}
    """
  settings = Settings { until: 3.0, resolution: each(0.3, 1e-5) }
  expect measured(source, "{shape} at highest", settings) is some(top) and -error <= top <= 0.0
  expect measured(source, "-{shape} at lowest", settings) is some(low) and 0.0 <= low <= error
}

test "a spike that's only just the higher of two is found" {
  place = 2.0 + F64(each(0..20)) * 7e-7
  spike = "max(sin(x), 1.000001 * (1 - abs(x - {place}) / 1e-4))"
  expect measured(steady, "{spike} at highest") is some(top) and top.is_near(1.000001, 1e-10)

  ridge =
    `table g = "x,g 0,0 1,1 1.5,0 ` + "{place - 5.1e-6},0 {place},1.01 {place + 5.1e-6},0 4,0\""
  expect measured("{ridge}; {steady}", "g(x) at highest") is some(crest)
    and crest.is_near(1.01, 1e-9)
}

test "a formula that's level by cancellation is measured" {
  source = `state y = 0; state vy = 70; mode a { y' = vy; vy' = -10 }`
  energy =
    measured(source, "vy * vy / 2 + 10 * y at {each(Extreme.all).name}", Settings { until: 0.3 })
  expect energy is some(value) and value.is_near(2450.0, 1e-10)
}
