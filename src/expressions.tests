import ./formula { Givens, Point }
import ./tokens { Mistake }

// The value at t = 2.
fn value(source: Str) -> F64 {
  var reader = Reader(source)
  parsed = reader.formula(:number)
  expect reader.tokens.peek().kind == :file_end
  parsed.value(Givens {}, Point { time: 2.0, state: [] })
}

fn holds(condition: Str) -> Bool { value("if {condition} then 1 else 0") == 1.0 }

fn mistake(source: Str) -> Text {
  _ = value(source) catch Mistake(found) { return "{found.offset}: {found.message}" }
  "no mistake"
}

test "operators group as they do in mathematics" {
  expect value("1 + 2 * 3") == 7.0
  expect value("(1 + 2) * 3") == 9.0
  expect value("8 - 3 - t") == 3.0
  expect value("8 / 4 / t") == 1.0
  expect value("-t^2") == -4.0
  expect value("2^3^t") == 512.0
  expect value("t^-1 * 4") == 2.0
}

test "numbers, comments and line ends inside parentheses" {
  expect value("1.5e3 + .5 + 25E-2  # café") == 1500.75
  expect value("(1 + # one\r\n 2)") == 3.0
}

test "each function is the one that it's named for" {
  for (source, expected) in [
    ("abs(-3)", 3.0),
    ("sign(-3)", -1.0),
    ("sqrt(9)", 3.0),
    ("exp(1)", 2.718281828459045),
    ("ln(exp(t))", 2.0),
    ("sin(pi / 6)", 0.5),
    ("cos(pi / 3)", 0.5),
    ("tan(pi / 4)", 1.0),
    ("asin(0.5)", pi / 6.0),
    ("acos(0.5)", pi / 3.0),
    ("atan(1)", pi / 4.0),
    ("tanh(ln(2))", 0.6),
    ("min(t, 3)", 2.0),
    ("max(t, 3)", 3.0),
    ("hypot(3, 4)", 5.0),
    ("atan2(1, 0)", pi / 2.0),
  ] {
    expect value(source).is_near(expected, 1e-15)
  }
}

test "comparisons and logic" {
  x = each(1, 2, 3)
  expect holds("{x} < t") == (x < 2) and holds("{x} <= t") == (x <= 2)
  expect holds("{x} > t") == (x > 2) and holds("{x} >= t") == (x >= 2)
  expect holds("{x} == t") == (x == 2) and holds("{x} != t") == (x != 2)
  expect holds("{x} == 3 or not {x} == 1 and {x} < 3") == (x != 1)
}

test "an undefined value spreads, except from a branch that isn't taken" {
  expect value("if sqrt(-1) < 1 then 1 else 0").is_nan()
  expect value("sqrt(-1)^0").is_nan()
  expect value("if t > 0 then 5 else sqrt(-1)") == 5.0
  expect not holds("t < 0 and sqrt(-t) < 1")
}

test "a mistake says where and what" {
  expect mistake("1 +") == "3: expected a value, but found the end of the file"
  expect mistake("(1 2") == "3: expected `)`, but found `2`"
  expect mistake("2x") == "0: `2x` isn't a number"
  expect mistake("1e999") == "0: `1e999` isn't a number"
  expect mistake("1 + é") == "4: this character can only be in a comment"
  expect mistake("spin") == "0: `spin` isn't defined above this point"
  expect mistake("add(1, 2)") == "0: there's no function called `add`"
  expect mistake("sin(1, 2)") == "0: `sin` takes one argument"
  expect mistake("max(1)") == "0: `max` takes two arguments"
  expect mistake("t < 1") == "0: expected a number, but this is a condition"
  expect mistake("0 < t < 1") == "6: `<` needs a number, not a condition"
  expect mistake("if t then 1 else 2") == "0: `if` needs a condition, not a number"
}

test "deep nesting is refused, and a long sum is fine" {
  expect mistake("(".repeat(5000)) == "0: this expression is nested too deeply"
  expect value("0" + " + 1".repeat(5000)) == 5000.0
}
