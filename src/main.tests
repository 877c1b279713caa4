// These tests run the real main on a simulated machine, and check its options and its output. The
// tests of each rule are in rules/, and share the helpers here.
import random { Rng }
import server/scenarios { CommandResult, run_command, write_file }
import ./drawn

const drop_model: [u8] = embed "../examples/drop.model"
pub const golf_model: [u8] = embed "../examples/golf.model"

// Runs a scene on a machine that has the model `drop`. It may write any other files that it needs.
pub fn with_tool(scene: fn()) {
  scenarios.run(main, autostart: false, () => {
    write_file("drop", drop_model)
    scene()
  })
}

// Runs a command on a model called `m`. `check` gets its result, and may run more.
pub fn with_model(source: [u8], command: Str, check: fn(CommandResult)) {
  with_tool(() => {
    write_file("m", source)
    check(run_command(command))
  })
}

pub fn lines(rows: [Text]) -> Text { rows.join("\n") + "\n" }

pub fn refused(message: Str) -> CommandResult {
  CommandResult { exit_code: 2, stderr: "fairway: {message}\n" }
}

pub fn field(row: Str, column: Int) -> Text { row.split(',').list()[column] }

pub fn number(row: Str, column: Int) -> F64 {
  field(row, column).to_float() else panic("expected a number")
}

test "the event log" with scenarios {
  with_tool(() => {
    expect run_command("events drop --until 3") == CommandResult {
      stdout: lines([
        "          t  event   from    to                y           vy  changes",
        "   1.000000  bounce  flight  flight     0.000000   -10.000000  vy := 8.000000",
        "   2.600000  bounce  flight  flight     0.000000    -8.000000  vy := 6.400000",
      ]),
      stderr: "fairway: reached --until at t = 3.000000, in mode `flight`\n",
    }
  })
}

test "bad input is refused" with scenarios {
  with_model("state x = 0\nstate y = z\n", "events m", result => {
    expect result == refused("m:2:11: `z` isn't defined above this point")
    expect run_command("events missing") == refused("missing: no such file or folder")
    for option in ["until=0", "tolerance=1e-20", "max-step=-1", "resolution=nan", "step-limit=0"] {
      expect run_command("events drop --{option}").exit_code == 2
    }
  })
}

test "a trajectory has regular rows, both sides of each event, and the end" with scenarios {
  with_tool(() => {
    expect run_command("trajectory drop --until 1.5 --every 0.6").stdout == lines([
      "          t  mode              y           vy  event",
      "   0.000000  flight     5.000000     0.000000",
      "   0.600000  flight     3.200000    -6.000000",
      "   1.000000  flight     0.000000   -10.000000  bounce",
      "   1.000000  flight     0.000000     8.000000",
      "   1.200000  flight     1.400000     6.000000",
      "   1.500000  flight     2.750000     3.000000",
    ])
  })
}

test "a trajectory can show a let" with scenarios {
  source = `let twice = 2 * t; mode on {}`
  with_model(source, "trajectory m --until 0.9 --every 0.3 --show twice --csv", result => {
    expect result.stdout
      == lines(["t,mode,twice,event", "0,on,0,", "0.3,on,0.6,", "0.6,on,1.2,", "0.9,on,1.8,"])
    expect run_command("trajectory m --show x")
      == refused("--show: no `let` outside a mode defines the number `x`")
  })
}

test "a design and --set choose the parameters" with scenarios {
  source = concat([drop_model, `design moon { g = 1.6 }`])
  with_model(source, "events m moon --until 3 --set restitution=0.5", result => {
    expect result.stdout.lines()[1]
      == "   2.500000  bounce  flight  flight     0.000000    -4.000000  vy := 2.000000"
    expect run_command("events m mars")
      == refused("there's no design called `mars`. The model has: baseline, moon")
    expect run_command("events m --set y=1") == refused("--set: there's no parameter called `y`")
  })
}

test "each option for accuracy has its effect" with scenarios {
  with_tool(() => {
    write_file(
      "pulse",
      `
        state x = 0
        mode m { x' = if abs(t - 1) < 1e-3 then 1e3 else 0; event felt when x - 1 rises }
        `,
    )
    write_file("dip", `mode m { event felt when abs(t - 1.0000035) - 1e-7 falls }`)
    for (name, option) in [("pulse", "--max-step 1e-3"), ("dip", "--resolution 1e-7")] {
      expect not run_command("events {name} --until 2").stdout.contains("felt")
      expect run_command("events {name} --until 2 {option}").stdout.contains("felt")
    }

    write_file("growth", `state x = 1; mode m { x' = 10 * x }; measure x = x at end`)
    exact = "22026.465795"
    expect not run_command("compare growth --until 1").stdout.contains(exact)
    expect run_command("compare growth --until 1 --tolerance 1e-13").stdout.contains(exact)
  })
}

const drop_designs = `
  design dead { restitution = 0.2 }
  design moon { g = 1.6 }
  measure landing = t at first bounce
  measure height = y at end
  measure bounces = count bounce
  `

test "a comparison goes on past a design that's diagnosed" with scenarios {
  with_model(concat([drop_model, drop_designs]), "compare m --until 2", result => {
    expect result.stdout == lines([
      "measure    baseline         dead                moon",
      "landing    1.000000     1.000000  (+0.0%)          -",
      "height     3.000000            -            1.800000   (-40.0%)",
      "bounces           1            -                   0  (-100.0%)",
      "ended by  (time up)  (diagnosis)           (time up)",
    ])
    expect result.exit_code == 1 and result.stderr.contains("design `dead` stopped at t = 1.500000")
    expect run_command("compare m --until 2 --csv").stdout.lines()[3] == "bounces,1,,0"
    expect run_command("compare drop").exit_code == 2
  })
}

test "a design goes exactly as far in a comparison as it does alone" with scenarios {
  with_model(golf_model, "compare m --csv", result => {
    compared = result.stdout
    for column in 1..=4 {
      design = field(compared.lines()[0], column)
      alone = run_command("trajectory m {design} --csv --every {column}").stdout
      rows = alone.lines()
      expect field(rows[rows.size - 1], 2) == field(compared.lines()[2], column)
    }
  })
}

// Changes some of the parameters a, b and c, perhaps by reading another.
fn drawn_design(edit rng: Rng, name: Str) -> Text {
  parameters: List<Text> = ["a", "b", "c"]
  changes = rng.sample(parameters, rng.below(4)).map(changed => {
    "{changed} = {rng.between(-5, 15)} / 10 * {parameters[rng.below(3)]}"
  })

  "design {name} \{ {changes.join("; ")} }\n"
}

// The column that a comparison should have, read off a design's own trajectory of y, v and n.
fn column_from(alone: CommandResult, design: Str, events: [Text]) -> List<Text> {
  rows = alone.stdout.lines()
  is_diagnosed = alone.exit_code == 1
  var cells: List<Text> = [design]
  for event in events {
    fired = rows.filter(row => field(row, 5) == event)
    cells.push(fired.first().map(row => field(row, 0)) else "")
    cells.push(if not is_diagnosed and fired.last() is some(row) { field(row, 2) } else { "" })
    cells.push(if is_diagnosed { "" } else { "{fired.size}" })
  }

  if is_diagnosed { return cells + ["", "(diagnosis)"] }
  last_event = rows.map(row => field(row, 5)).last_where(name => name != "").map(name => copy name)
  ending: Text = if alone.stderr == "" { last_event else "" } else { "(time up)" }
  cells + [field(rows[rows.size - 1], 3), ending]
}

test "every design gets the same digits in a comparison as in a file of its own" (seed: u64)
    with scenarios {
  var rng = random.new(seed)
  sketch = drawn.sketch(edit rng)
  events = sketch.stages.flat_map(stage => stage.rules.map(rule => rule.name))
  source = "param a = 1; param b = 1.5; param c = a * b\n"
    + sketch.source()
      .replace("state y = ", "state y = a * ")
      .replace("n' = ", "n' = b * ")
      .replace("v' = ", "v' = c * ")
  measures = events.map(name => """
    measure first_{name} = t at first {name}; measure last_{name} = y at last {name}
    measure count_{name} = count {name}
    """)
  names: List<Text> = ["baseline", "firm", "soft", "worn"]
  written = names.map(name => if name == "baseline" { "" } else { drawn_design(edit rng, name) })
  options = "--csv --until 8 --tolerance 1e-{rng.between(4, 12)} --max-step {rng.between(1, 9)}"
    + ["", " --set a=0.8", " --set c=2"][rng.below(3)]

  with_tool(() => {
    write_file("all", source + written.join("") + lines(measures) + "measure speed = v at end")
    compared = run_command("compare all {options}")
    var worst = 0
    for at, name in names {
      write_file("one", source + written[at])
      alone = run_command("trajectory one {name} --every {at + 1} {options}")
      expect compared.stdout.lines().map(row => field(row, at + 1))
        == column_from(alone, name, events)
      worst = max(worst, Int(alone.exit_code))
    }

    expect Int(compared.exit_code) == worst
  })
}

const paced = `
  table pace = "plain.csv"
  param speed = pace(1)
  param table = 1
  state x = pace(0)
  mode flight { x' = speed + table; event done when t - 1 rises { stop } }
  design tour { pace = "tour.csv"; table = pace(2) }
  design same { table = 1 }
  measure total = x at end
  `

fn write_paced(source: Str) {
  write_file("ball", source)
  write_file("plain.csv", "club,speed\n0,10\n2,30\n")
  write_file("tour.csv", "club,speed\n0,40\n4,80\n")
}

test "what's made from a table follows a design's file, but its own formulas don't" with scenarios {
  with_tool(() => {
    write_paced(paced)
    expect run_command("compare ball") == CommandResult {
      stdout: lines([
        "measure    baseline        tour                  same",
        "total     31.000000  120.000000  (+287.1%)  31.000000  (+0.0%)",
        "ended by       done        done                  done",
      ]),
    }

    expect run_command("events ball tour").stdout.contains(" 120.000000")
    expect run_command("compare ball --set pace=1")
      == refused("--set: there's no parameter called `pace`")
  })
}

test "a design's table stays clamped or not" with scenarios {
  (word, row) = each((" clamped", "far,30,80,30"), ("", "far,NaN,NaN,NaN"))
  with_tool(() => {
    write_paced(
      paced.replace(`"plain.csv"`, `"plain.csv"` + word) + "; measure far = pace(9) at end"
    )
    result = run_command("compare ball --csv")
    expect result.exit_code == 0 and result.stdout.lines()[2] == row
  })
}

const surveyed_putt = `
  table green = "down.csv"
  state x = 0; state vx = 3
  mode roll {
    x' = vx; vx' = -10 * green'(x) - sign(vx)
    event rest when vx falls { stop }
  }
  design uphill { green = "up.csv" }
  measure total = x at end
  `

test "a putt rests on each design's green" with scenarios {
  with_tool(() => {
    write_file("ball", surveyed_putt)
    write_file("down.csv", "x,height\n0,0\n2,0\n20,-0.9\n")
    write_file("up.csv", "x,height\n0,0\n1,0\n2,0\n4.004,0.0501\n")
    expect run_command("compare ball --tolerance 1e-12") == CommandResult {
      stdout: lines([
        "measure   baseline    uphill",
        "total     7.000000  4.000000  (-42.9%)",
        "ended by      rest      rest",
      ]),
    }
  })
}

test "a peak counts both sides of each event, each in its own mode" with scenarios {
  source = `
    state x = 1
    mode a {
      x' = 1
      event out when t - 1 rises { x := 5; goto b }
      event done when t - 3 rises { x := -4; stop }
    }
    mode b {
      x' = -2
      event back when t - 2 rises { x := 2.5; goto a }
    }
    mode c { x' = 100 }
    measure top = x at highest
    measure top_a = x at highest in a
    measure low_a = x at lowest in a
    measure top_b = x at highest in b
    measure low_b = x at lowest in b
    measure top_c = x at highest in c
    `
  with_model(source, "compare m", result => {
    expect result.exit_code == 0
    expect result.stdout == lines([
      "measure    baseline",
      "top        5.000000",
      "top_a      3.500000",
      "low_a     -4.000000",
      "top_b      5.000000",
      "low_b      3.000000",
      "top_c             -",
      "ended by       done",
    ])
  })
}

test "a run that's diagnosed has no peak" with scenarios {
  source = `
    param least_speed = 6
    state y = 5; state vy = 0
    mode flight {
      y' = vy; vy' = -10
      event hop when y falls if vy < -least_speed { vy := -0.5 * vy }
      event rest when y falls if vy >= -least_speed { stop }
    }
    design endless { least_speed = -1 }
    measure rebound = vy at highest
    measure limit = least_speed at first hop
    `
  with_model(source, "compare m", result => {
    expect result.exit_code == 1 and result.stderr.contains("endlessly")
    expect result.stdout == lines([
      "measure   baseline      endless",
      "rebound   5.000000            -",
      "limit     6.000000    -1.000000  (-116.7%)",
      "ended by      rest  (diagnosis)",
    ])
  })
}

test "`highest`, `lowest` and `in` are still names" with scenarios {
  source = `
    param highest = 2.5
    param lowest = -1.5
    state in = highest
    mode in { event lowest when t - 1 rises { in := lowest; stop } }
    mode highest { in' = 1 }
    measure highest = in at highest in in
    measure lowest = in at lowest
    measure in = lowest at lowest in highest
    `
  with_model(source, "compare m --csv", result => {
    expect result.exit_code == 0
    expect result.stdout == lines([
      "measure,baseline",
      "highest,2.5",
      "lowest,-1.5",
      "in,",
      "ended by,lowest",
    ])
  })
}

test "a peak's mode has to be declared" with scenarios {
  source = lines([
    `state y = 5`,
    `mode flight { y' = -1; event land when y falls { stop } }`,
    `measure dent = -y at highest in bounce`,
  ])
  with_model(source, "compare m", result => {
    expect result == refused("m:3:33: `bounce` isn't a mode that's declared above this point")
  })
}

test "peaks are found between events, and compared with the baseline's" with scenarios {
  source = `
    param up = 10
    param along = 20
    state x = 0; state y = 1; state vy = up
    let speed = hypot(along, vy)
    mode flight {
      x' = along; y' = vy; vy' = -9.81
      event land when y falls { stop }
    }
    design lofted { up = 16; along = 15 }
    measure height = y at highest
    measure slowest = speed at lowest
    measure fastest = speed at highest
    `
  with_model(source, "compare m", result => {
    expect result.exit_code == 0
    expect result.stdout == lines([
      "measure    baseline     lofted",
      "height     6.096840  14.047910  (+130.4%)",
      "slowest   20.000000  15.000000   (-25.0%)",
      "fastest   22.795175  22.374539    (-1.8%)",
      "ended by       land       land",
    ])
  })
}

test "a dent is measured in the turf" with scenarios {
  source = `
    state y = 5; state vy = 0
    mode flight {
      y' = vy; vy' = -10
      event land when y falls { y := 0; goto bounce }
    }
    mode bounce {
      y' = vy; vy' = -250 * y - 10
      event lift_off when y rises { stop }
    }
    measure dent = -y at highest
    measure in_air = vy at lowest in flight
    measure in_turf = vy at lowest in bounce
    measure rebound = vy at highest in bounce
    `
  with_model(source, "compare m", result => {
    expect result.exit_code == 0
    expect result.stdout == lines([
      "measure     baseline",
      "dent        0.673719",
      "in_air    -10.000000",
      "in_turf   -10.019980",
      "rebound    10.019980",
      "ended by    lift_off",
    ])
  })
}

test "a run whose time is up is measured as far as it went" with scenarios {
  source = `
    state x = 2
    mode roll { x' = 3 }
    measure furthest = x at highest
    measure nearest = x at lowest
    measure gust = t * exp(-0.7 * t) at highest
    `
  with_model(source, "compare m --until 2.55", result => {
    expect result.exit_code == 0
    expect result.stdout == lines([
      "measure    baseline",
      "furthest   9.650000",
      "nearest    2.000000",
      "gust       0.525542",
      "ended by  (time up)",
    ])
  })
}

// Measures a formula in a drawn model, over the whole run and in each mode. `check` gets the lowest
// and highest values, the trajectory's rows, and the positions of those that they cover. A row has
// t, the mode, y, v, n and the formula.
fn check_peaks(
  edit rng: Rng,
  sketch: drawn.Sketch,
  formula: Str,
  check: fn(F64, F64, [Str], [Size]),
) {
  var source = "{sketch.source()}let q = {formula}\n"
  scopes: List<Text> = [""] + List.filled_by(sketch.stages.size, at => "in m{at}")
  for at, scope in scopes {
    source.add("measure low{at} = q at lowest {scope}; measure top{at} = q at highest {scope}\n")
  }

  write_file("all", source)
  options = "--csv --until 4 --resolution 1e-3 --tolerance 1e-{rng.between(3, 12)} "
    + "--max-step {rng.between(1, 9)}"
  compared = run_command("compare all {options}")
  alone = run_command("trajectory all --show q --every 0.05 {options}")
  expect compared.exit_code == alone.exit_code and compared.exit_code <= 1

  (results, rows) = (compared.stdout.lines(), alone.stdout.lines())
  for at, scope in scopes {
    var covered = List<Size>()
    for row in 1..rows.size {
      if scope == "" or scope == "in {field(rows[row], 1)}" { covered.push(row) }
    }

    (low, top) = (results[2 * at + 1], results[2 * at + 2])
    if covered.is_empty() or compared.exit_code == 1 {
      expect field(low, 1) == "" and field(top, 1) == ""
    } else {
      check(number(low, 1), number(top, 1), rows, covered)
    }
  }
}

test "no row that a measure covers is beyond its highest or lowest value" (seed: u64)
    with scenarios {
  var rng = random.new(seed)
  sketch = drawn.sketch(edit rng)
  terms: List<Text> = [
    "y * v",
    "hypot(v, n)",
    "abs(y - n)",
    "sin(9 * y)",
    "atan2(v, n)",
    "min(y, cos(20 * t))",
    "(if y < 0.33 then n else v)",
    "exp(-100 * n^2)",
  ]
  formula = rng.sample(terms, rng.between(1, 3)).join(" - ")
  with_tool(() => check_peaks(edit rng, sketch, formula, (low, top, rows, covered) => {
    for at in covered { expect low - 1e-12 <= number(rows[at], 5) <= top + 1e-12 }
  }))
}

test "a drawn model's peaks are where its parabolas turn, or at its events" (seed: u64)
    with scenarios {
  var rng = random.new(seed)
  sketch = drawn.sketch(edit rng)
  with_tool(() => check_peaks(edit rng, sketch, "y", (low, top, rows, covered) => {
    var heights = covered.map(at => number(rows[at], 2))
    for at in covered {
      next = rows.get(at + 1) else continue
      (time, y, v) = (number(rows[at], 0), number(rows[at], 2), number(rows[at], 3))
      stage = sketch.stages[field(rows[at], 1)[1..].to_int() else panic("expected a mode")]
      if stage.moves and number(next, 0) > time and v * number(next, 3) < 0.0 {
        heights.push(y - v * v / (2.0 * stage.pull))
      }
    }

    expect heights.min() is some(least) and low.is_near(least, 1e-10)
    expect heights.max() is some(most) and top.is_near(most, 1e-10)
  }))
}

test "peaks agree with events on their slopes, and don't change the other measures" with scenarios {
  with_tool(() => {
    write_file("golf", golf_model)
    write_file("peaked", concat([golf_model, "measure height_too = y at highest"]))
    (plain, peaked) = (run_command("compare golf --csv"), run_command("compare peaked --csv"))
    rows = peaked.stdout.lines()
    expect rows.filter(row => not row.starts_with("height_too")) == plain.stdout.lines()
    for column in 1..=4 {
      expect number(rows[7], column).is_near(number(rows[3], column), 1e-12)
    }
  })
}

test "a trajectory shows a let on both sides of a change of mode" with scenarios {
  source = `
    state y = 5; state vy = 0
    let energy = vy^2 / 2 + 10 * y
    mode drop { y' = vy; vy' = -10; event land when y falls { vy := -0.5 * vy; goto rebound } }
    mode rebound {
      y' = vy; vy' = -10
      event knee when y - 0.45 rises
      event apex when vy falls { stop }
    }
    `
  with_model(source, "trajectory m --every 0.4 --show energy", result => {
    expect result.exit_code == 0
    expect result.stdout == lines([
      "          t  mode               y           vy       energy  event",
      "   0.000000  drop        5.000000     0.000000    50.000000",
      "   0.400000  drop        4.200000    -4.000000    50.000000",
      "   0.800000  drop        1.800000    -8.000000    50.000000",
      "   1.000000  drop        0.000000   -10.000000    50.000000  land",
      "   1.000000  rebound     0.000000     5.000000    12.500000",
      "   1.100000  rebound     0.450000     4.000000    12.500000  knee",
      "   1.200000  rebound     0.800000     3.000000    12.500000",
      "   1.500000  rebound     1.250000     0.000000    12.500000  apex",
    ])
  })
}
