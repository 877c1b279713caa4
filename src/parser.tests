import ./tokens { Mistake }

const sample = `
  param g = 9.81  # gravity
  state y = 2 * g; state vy = 0
  let is_fast = vy < -1
  mode flight {
    let pull = -g
    y' = vy
    vy' = pull
    event apex when vy falls
    event hop when y falls if is_fast { vy := -vy / 2; goto flight }
    event land when y crosses if not is_fast {
      goto roll
      vy := 0
    }
  }
  mode roll { let pull = 0; event rest when t - 9 rises { stop } }
  `

test "a model has its parts in the order written" {
  parsed = parse(sample)
  expect parsed.parameters.map(parameter => parameter.name) == ["g"]
  expect parsed.states.map(state => state.formula.fixed_value([10.0], [])) == [20.0, 0.0]
  [flight, roll] = parsed.modes else panic("expected two modes")
  expect flight.rates.map(rate => rate.state) == [0, 1]
  expect flight.events.map(event => event.direction) == [:falls, :falls, :crosses]
  expect flight.events.map(event => event.condition is none) == [true, false, false]
  expect flight.events.map(event => event.resets.size) == [0, 1, 1]
  expect flight.events.map(event => event.sequel) == [:stay, :stay, :switch(1)]
  expect roll.events[0].sequel == :stop
}

fn sample_file(name: Str) -> Text {
  if name == "grid" { "x,0,1\n0,0,0\n1,0,1" } else { "x,y\n0,0\n1,1" }
}

fn mistake(source: Str) -> Text {
  _ = parse("param p = 1; state x = 0; {source}", sample_file) catch Mistake(found) {
    return found.message
  }

  "no mistake"
}

test "a model that could mean two things is refused" {
  expect mistake(`state p = 1`) == "`p` is already defined"
  expect mistake(`mode a {}; mode a {}`) == "there's already a mode called `a`"
  expect mistake(`mode a { x' = 1; x' = 2 }`) == "`x` already has a rate in this mode"
  expect mistake(`mode a { event e when x falls; event e when x rises }`)
    == "there's already an event in this mode called `e`"
  expect mistake(`mode a { event e when x falls { x := 1; x := 2 } }`)
    == "`x` is already reset by this event"
  expect mistake(`mode a { event e when x falls { goto a; goto b } }; mode b {}`)
    == "an event can have only one `goto` or `stop`"
}

test "other mistakes" {
  expect mistake("") == "expected at least one `mode`, but found the end of the file"
  expect mistake(`mode a {`) == "expected `}`, but found the end of the file"
  expect mistake(`mode a { x' = 1 2 }`) == "expected the end of the line, but found `2`"
  expect mistake(`param q = x`) == "`q` is set before the run, so it can't depend on `t` or a state"
  expect mistake(`let a = a + 1`) == "`a` isn't defined above this point"
  expect mistake(`state stop = 1`) == "`stop` is a reserved word"
  expect mistake(`mode a { p' = 1 }`) == "`p` isn't a state that's declared above this point"
  expect mistake(`mode a { let k = 1 }; mode b { x' = k }`) == "`k` isn't defined above this point"
  expect mistake(`mode a { event e when x falls { goto b } }`) == "there's no mode called `b`"
  expect mistake(`mode a { event e when x < 0 }`) == "expected a number, but this is a condition"
  expect mistake(`mode a { event e when x }`)
    == "expected `falls`, `rises` or `crosses`, but found `}`"
}

test "mistakes in designs" {
  expect mistake(`design baseline {}`) == "there's already a design called `baseline`"
  expect mistake(`design d { p = 1; p = 2 }`) == "`p` is already set by this design"
  expect mistake(`design d { x = 1 }`) == "`x` isn't a parameter that's declared above this point"
}

test "mistakes in measures" {
  expect mistake(`measure m = count e`) == "`e` isn't an event that's declared above this point"
  expect mistake(`measure m = x at e`)
    == "expected `first`, `last`, `end`, `highest` or `lowest`, but found `e`"
  expect mistake(`measure m = x at lowest in a; mode a {}`)
    == "`a` isn't a mode that's declared above this point"
  expect mistake(`mode a {}; measure m = x at lowest in`)
    == "expected a name, but found the end of the file"
  expect mistake(`mode a {}; measure m = x at end in a`)
    == "expected the end of the line, but found `in`"
}

test "a damaged model is read or refused, with no panic" (position: u16, inserted: Text, cut: u8) {
  at = Int(position) % sample.size
  source = "{sample[..at]}{inserted}{sample[min(at + Int(cut), sample.size)..]}"
  _ = parse(source) catch Mistake(found) { expect found.offset <= source.size }
}

const two_tables = `table line = "line"; table grid = "grid"`

test "mistakes with tables" {
  (source, message) = each(
    (`table line = "line"`, "`line` is already defined"),
    (`table p = "line"`, "`p` is already defined"),
    (`table t = "line"`, "`t` is already defined"),
    (`mode a { let line = 1 }`, "`line` is already defined"),
    (`table sin = "line"`, "`sin` is already a built-in function"),
    (`table max = "line"`, "`max` is already a built-in function"),
    (`table if = "line"`, "`if` is a reserved word"),
    (`table a = line`, "expected a file's name in quotes, but found `line`"),
    ("table a = \"line\n\"", "this quote isn't closed on its line"),
    (`let a = b(1); table b = "line"`, "there's no function called `b`"),
    (`let a = line`, "`line` is a table, so it needs its inputs in parentheses"),
    (`let a = line(1, 2)`, "`line` takes one input"),
    (`let a = line'(1, 2)`, "`line` takes one input"),
    (`let a = grid(1)`, "`grid` takes two inputs"),
    (`let a = grid'(1, 2)`, "`grid` has two inputs, so it has no slope"),
    (`design d { line = "grid" }`, "`line` has 1 input, but this file has 2"),
    (`design d { grid = "line" }`, "`grid` has 2 inputs, but this file has 1"),
    (`design d { line = "a"; line = "b" }`, "`line` is already set by this design"),
    (`design d { line = "a" clamped }`, "expected the end of the line, but found `clamped`"),
    (`design d { line = 1 }`, "expected a file's name in quotes, but found `1`"),
    (`design d { p = "line" }`, "expected a value, but found `\"line\"`"),
  )
  expect mistake("{two_tables}; {source}") == message
}

test "`table` and `clamped` are still names" {
  source = each(
    `param table = 1; state clamped = table; mode table { clamped' = table }`,
    `table table = "line"; table clamped = "line" clamped; mode a { x' = table(clamped'(x)) }`,
    `table power = "line"; table negate = "grid"; mode power { x' = power(negate(x, x)) }`,
  )
  expect mistake(source) == "no mistake"
}
