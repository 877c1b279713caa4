// A highest or lowest value covers every moment that counts, and doesn't change the run.
import random { Rng }
import server/scenarios { run_command, write_file }
import ../comparison
import ../designs
import ../drawn
import ../main { field, golf_model, lines, number, refused, with_model, with_tool }
import ../model { Extreme }
import ../parser
import ../settings { Settings }

test "peaks are found between events, and compared with the baseline's" with scenarios {
  source = `
    param up = 10
    param along = 20
    state x = 0; state y = 1; state vy = up
    let speed = hypot(along, vy)
    mode flight {
      x' = along; y' = vy; vy' = -9.81
      event land when y falls { stop }
    }
    design lofted { up = 16; along = 15 }
    measure height = y at highest
    measure slowest = speed at lowest
    measure fastest = speed at highest
    `
  with_model(source, "compare m", result => {
    expect result.exit_code == 0
    expect result.stdout == lines([
      "measure    baseline     lofted",
      "height     6.096840  14.047910  (+130.4%)",
      "slowest   20.000000  15.000000   (-25.0%)",
      "fastest   22.795175  22.374539    (-1.8%)",
      "ended by       land       land",
    ])
  })
}

test "a dent is measured in the turf" with scenarios {
  source = `
    state y = 5; state vy = 0
    mode flight {
      y' = vy; vy' = -10
      event land when y falls { y := 0; goto bounce }
    }
    mode bounce {
      y' = vy; vy' = -250 * y - 10
      event lift_off when y rises { stop }
    }
    measure dent = -y at highest
    measure in_air = vy at lowest in flight
    measure in_turf = vy at lowest in bounce
    measure rebound = vy at highest in bounce
    `
  with_model(source, "compare m", result => {
    expect result.exit_code == 0
    expect result.stdout == lines([
      "measure     baseline",
      "dent        0.673719",
      "in_air    -10.000000",
      "in_turf   -10.019980",
      "rebound    10.019980",
      "ended by    lift_off",
    ])
  })
}

test "a run whose time is up is measured as far as it went" with scenarios {
  source = `
    state x = 2
    mode roll { x' = 3 }
    measure furthest = x at highest
    measure nearest = x at lowest
    measure gust = t * exp(-0.7 * t) at highest
    `
  with_model(source, "compare m --until 2.55", result => {
    expect result.exit_code == 0
    expect result.stdout == lines([
      "measure    baseline",
      "furthest   9.650000",
      "nearest    2.000000",
      "gust       0.525542",
      "ended by  (time up)",
    ])
  })
}

test "a run that's diagnosed has no peak" with scenarios {
  source = `
    param least_speed = 6
    state y = 5; state vy = 0
    mode flight {
      y' = vy; vy' = -10
      event hop when y falls if vy < -least_speed { vy := -0.5 * vy }
      event rest when y falls if vy >= -least_speed { stop }
    }
    design endless { least_speed = -1 }
    measure rebound = vy at highest
    measure limit = least_speed at first hop
    `
  with_model(source, "compare m", result => {
    expect result.exit_code == 1 and result.stderr.contains("endlessly")
    expect result.stdout == lines([
      "measure   baseline      endless",
      "rebound   5.000000            -",
      "limit     6.000000    -1.000000  (-116.7%)",
      "ended by      rest  (diagnosis)",
    ])
  })
}

test "`highest`, `lowest` and `in` are still names" with scenarios {
  source = `
    param highest = 2.5
    param lowest = -1.5
    state in = highest
    mode in { event lowest when t - 1 rises { in := lowest; stop } }
    mode highest { in' = 1 }
    measure highest = in at highest in in
    measure lowest = in at lowest
    measure in = lowest at lowest in highest
    `
  with_model(source, "compare m --csv", result => {
    expect result.exit_code == 0
    expect result.stdout == lines([
      "measure,baseline",
      "highest,2.5",
      "lowest,-1.5",
      "in,",
      "ended by,lowest",
    ])
  })
}

test "a peak's mode has to be declared" with scenarios {
  source = lines([
    `state y = 5`,
    `mode flight { y' = -1; event land when y falls { stop } }`,
    `measure dent = -y at highest in bounce`,
  ])
  with_model(source, "compare m", result => {
    expect result == refused("m:3:33: `bounce` isn't a mode that's declared above this point")
  })
}

test "a peak counts both sides of each event, each in its own mode" with scenarios {
  source = `
    state x = 1
    mode a {
      x' = 1
      event out when t - 1 rises { x := 5; goto b }
      event done when t - 3 rises { x := -4; stop }
    }
    mode b {
      x' = -2
      event back when t - 2 rises { x := 2.5; goto a }
    }
    mode c { x' = 100 }
    measure top = x at highest
    measure top_a = x at highest in a
    measure low_a = x at lowest in a
    measure top_b = x at highest in b
    measure low_b = x at lowest in b
    measure top_c = x at highest in c
    `
  with_model(source, "compare m", result => {
    expect result.exit_code == 0
    expect result.stdout == lines([
      "measure    baseline",
      "top        5.000000",
      "top_a      3.500000",
      "low_a     -4.000000",
      "top_b      5.000000",
      "low_b      3.000000",
      "top_c             -",
      "ended by       done",
    ])
  })
}

// Each table's file name is its rows, with spaces between them.
fn measured(source: Str, method: Str, settings: Settings = Settings { until: 3.0 }) -> F64? {
  model = parser.parse("{source}\nmeasure m = {method}", name => name.replace(" ", "\n"))
  givens = designs.givens(model, designs.all(model)[0], Map())
  comparison.trial(model, "", givens, settings).values[0]
}

test "a value counts even between two events that tie" {
  source = `
    state x = 0
    mode a { event up when t - 1 rises { x := 7 }; event down when t - 1 rises { x := -1 } }
    `
  expect measured(source, "x at highest") == 7.0 and measured(source, "x at lowest") == -1.0
}

test "a mode that's left at once has still been active" {
  source = `
    state x = 1; state vx = 0
    mode a { vx' = -sign(vx); event held when vx falls { x := 2; goto b } }
    mode b { vx' = -sign(vx); event held when vx falls { x := 3; goto c } }
    mode c {}
    `
  (mode, value) = each(("a", 1.0), ("b", 2.0), ("c", 3.0))
  expect measured(source, "x at {each(Extreme.all).name} in {mode}") == value
}

test "the part of a step that an event cuts off doesn't count" {
  source = `
    state x = 0
    mode a { x' = 70 + t; event out when x - 100.3 rises { goto b } }; mode b { x' = 1 }
    `
  expect measured(source, "x at highest in a") == measured(source, "x at first out")
  expect measured(source, "x at lowest in b") == measured(source, "x at first out")
  expect measured(source, "x at highest") == measured(source, "x at end")
}

const steady = `state x = 0; mode a { x' = 1 }`

test "a pulse as long as the resolution is found, however long the step" {
  (resolution, max_step) = (each(1e-2, 1e-5, 1e-8), each(0.1, 100.0))
  pulse = "(if abs(x - {each(0.3, 1.2345678, 2.9)}) < {0.501 * resolution} then 9 else sin(x))"
  settings = Settings { until: 3.0, resolution, max_step }
  expect measured(steady, "{pulse} at highest", settings) == 9.0
  expect measured(steady, "-{pulse} at lowest", settings) == -9.0
}

test "a peak has no value if its expression has none for a while" {
  formula = each(
    "sqrt(x - 1)",
    "sqrt(2 - x)",
    "sqrt(abs(x - 1.234) - 1e-5)",
    "g(x)",
    "g'(x)",
    "1 / x + sqrt(abs(x - 1.234) - 1e-5)",
  )
  value = measured(`table g = "x,g 0,1 2,3"; ` + steady, "{formula} at {each(Extreme.all).name}")
  expect value is some(number) and number.is_nan()
}

test "a value that isn't needed isn't missed" {
  source = `
    table g = "x,g 0,1 2,3"
    mode a { event out when t - 1 rises { goto b } }; mode b {}
    `
  expect measured(source, "g(t) at lowest in a") == 1.0
  expect measured(source, "if t < 2 then g(t) else 5 at lowest") == 1.0
}

test "an infinite value counts" {
  expect measured(steady, "ln(x) at lowest") == -F64.infinity()
  expect measured(steady, "1 / x at lowest") == measured(steady, "1 / x at end")
}

test "a peak between samples is narrowed down, whatever its shape" {
  // Each is highest where u is 0. The first places are close to the ends of the run.
  (shape, error) = each(
    ("-1e6 * u^2", 1e-12),
    ("-70 * abs(u)", 1e-12),
    ("min(u, -500 * u)", 1e-12),
    ("(if u < 0 then u else -5)", 1e-12),
    ("(if u > 0 then -u else -5)", 1e-12),
    ("g(u)", 1e-12),
    ("grid(u, 2 * u)", 1e-12),
    ("-sqrt(abs(u))", 1e-7),
  )
  source = """
    table g = "x,g -4,-1 -1,-9 0,0 4,-3"; table grid = "x,-8,0,8 -4,-9,-2,-9 0,-1,0,-1 4,-9,-2,-9"
    {steady}; let u = x - {each(0.000125, 1.25e-6, 2.9999999, 1.2345678)}
    """
  settings = Settings { until: 3.0, resolution: each(0.3, 1e-5) }
  expect measured(source, "{shape} at highest", settings) is some(top) and -error <= top <= 0.0
  expect measured(source, "-{shape} at lowest", settings) is some(low) and 0.0 <= low <= error
}

test "a spike that's only just the higher of two is found" {
  place = 2.0 + F64(each(0..20)) * 7e-7
  spike = "max(sin(x), 1.000001 * (1 - abs(x - {place}) / 1e-4))"
  expect measured(steady, "{spike} at highest") is some(top) and top.is_near(1.000001, 1e-10)

  ridge =
    `table g = "x,g 0,0 1,1 1.5,0 ` + "{place - 5.1e-6},0 {place},1.01 {place + 5.1e-6},0 4,0\""
  expect measured("{ridge}; {steady}", "g(x) at highest") is some(crest)
    and crest.is_near(1.01, 1e-9)
}

test "a formula that's level by cancellation is measured" {
  source = `state y = 0; state vy = 70; mode a { y' = vy; vy' = -10 }`
  energy =
    measured(source, "vy * vy / 2 + 10 * y at {each(Extreme.all).name}", Settings { until: 0.3 })
  expect energy is some(value) and value.is_near(2450.0, 1e-10)
}

// Measures a formula in a drawn model, over the whole run and in each mode. `check` gets the lowest
// and highest values, the trajectory's rows, and the positions of those that they cover. A row has
// t, the mode, y, v, n and the formula.
fn check_peaks(
  edit rng: Rng,
  sketch: drawn.Sketch,
  formula: Str,
  check: fn(F64, F64, [Str], [Size]),
) {
  var source = "{sketch.source()}let q = {formula}\n"
  scopes: List<Text> = [""] + List.filled_by(sketch.stages.size, at => "in m{at}")
  for at, scope in scopes {
    source.add("measure low{at} = q at lowest {scope}; measure top{at} = q at highest {scope}\n")
  }

  write_file("all", source)
  options = "--csv --until 4 --resolution 1e-3 --tolerance 1e-{rng.between(3, 12)} "
    + "--max-step {rng.between(1, 9)}"
  compared = run_command("compare all {options}")
  alone = run_command("trajectory all --show q --every 0.05 {options}")
  expect compared.exit_code == alone.exit_code and compared.exit_code <= 1

  (results, rows) = (compared.stdout.lines(), alone.stdout.lines())
  for at, scope in scopes {
    var covered = List<Size>()
    for row in 1..rows.size {
      if scope == "" or scope == "in {field(rows[row], 1)}" { covered.push(row) }
    }

    (low, top) = (results[2 * at + 1], results[2 * at + 2])
    if covered.is_empty() or compared.exit_code == 1 {
      expect field(low, 1) == "" and field(top, 1) == ""
    } else {
      check(number(low, 1), number(top, 1), rows, covered)
    }
  }
}

test "no row that a measure covers is beyond its highest or lowest value" (seed: u64)
    with scenarios {
  var rng = random.new(seed)
  sketch = drawn.sketch(edit rng)
  terms: List<Text> = [
    "y * v",
    "hypot(v, n)",
    "abs(y - n)",
    "sin(9 * y)",
    "atan2(v, n)",
    "min(y, cos(20 * t))",
    "(if y < 0.33 then n else v)",
    "exp(-100 * n^2)",
  ]
  formula = rng.sample(terms, rng.between(1, 3)).join(" - ")
  with_tool(() => check_peaks(edit rng, sketch, formula, (low, top, rows, covered) => {
    for at in covered { expect low - 1e-12 <= number(rows[at], 5) <= top + 1e-12 }
  }))
}

test "a drawn model's peaks are where its parabolas turn, or at its events" (seed: u64)
    with scenarios {
  var rng = random.new(seed)
  sketch = drawn.sketch(edit rng)
  with_tool(() => check_peaks(edit rng, sketch, "y", (low, top, rows, covered) => {
    var heights = covered.map(at => number(rows[at], 2))
    for at in covered {
      next = rows.get(at + 1) else continue
      (time, y, v) = (number(rows[at], 0), number(rows[at], 2), number(rows[at], 3))
      stage = sketch.stages[field(rows[at], 1)[1..].to_int() else panic("expected a mode")]
      if stage.moves and number(next, 0) > time and v * number(next, 3) < 0.0 {
        heights.push(y - v * v / (2.0 * stage.pull))
      }
    }

    expect heights.min() is some(least) and low.is_near(least, 1e-10)
    expect heights.max() is some(most) and top.is_near(most, 1e-10)
  }))
}

test "peaks agree with events on their slopes, and don't change the other measures" with scenarios {
  with_tool(() => {
    write_file("golf", golf_model)
    write_file("peaked", concat([golf_model, "measure height_too = y at highest"]))
    (plain, peaked) = (run_command("compare golf --csv"), run_command("compare peaked --csv"))
    rows = peaked.stdout.lines()
    expect rows.filter(row => not row.starts_with("height_too")) == plain.stdout.lines()
    for column in 1..=4 {
      expect number(rows[7], column).is_near(number(rows[3], column), 1e-12)
    }
  })
}
