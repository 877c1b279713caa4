// These tests measure whole runs. Each file's name is its rows, with spaces between them.
import ./comparison
import ./designs
import ./parser
import ./run { Settings }

fn measured(source: Str, method: Str, settings: Settings = Settings { until: 3.0 }) -> F64? {
  model = parser.parse("{source}\nmeasure m = {method}", name => name.replace(" ", "\n"))
  givens = designs.givens(model, designs.all(model)[0], Map())
  comparison.trial(model, "", givens, settings).values[0]
}

test "a value counts even between two events that tie" {
  source = `
    state x = 0
    mode a { event up when t - 1 rises { x := 7 }; event down when t - 1 rises { x := -1 } }
    `
  expect measured(source, "x at highest") == 7.0 and measured(source, "x at lowest") == -1.0
}

test "a mode that's left at once has still been active" {
  source = `
    state x = 1; state vx = 0
    mode a { vx' = -sign(vx); event held when vx falls { x := 2; goto b } }
    mode b { vx' = -sign(vx); event held when vx falls { x := 3; goto c } }
    mode c {}
    `
  (mode, value) = each(("a", 1.0), ("b", 2.0), ("c", 3.0))
  expect measured(source, "x at {each(Extreme.all).name} in {mode}") == value
}

test "the part of a step that an event cuts off doesn't count" {
  source = `
    state x = 0
    mode a { x' = 70 + t; event out when x - 100.3 rises { goto b } }; mode b { x' = 1 }
    `
  expect measured(source, "x at highest in a") == measured(source, "x at first out")
  expect measured(source, "x at lowest in b") == measured(source, "x at first out")
  expect measured(source, "x at highest") == measured(source, "x at end")
}
