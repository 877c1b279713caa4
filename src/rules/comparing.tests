// A design changes parameters and tables, and gets the same numbers in a comparison as it does
// alone.
import random { Rng }
import server/scenarios { CommandResult, run_command, write_file }
import ../drawn
import ../main { drop_model, field, golf_model, lines, refused, with_model, with_tool }

test "a design and --set choose the parameters" with scenarios {
  source = concat([drop_model, `design moon { g = 1.6 }`])
  with_model(source, "events m moon --until 3 --set restitution=0.5", result => {
    expect result.stdout.lines()[1]
      == "   2.500000  bounce  flight  flight     0.000000    -4.000000  vy := 2.000000"
    expect run_command("events m mars")
      == refused("there's no design called `mars`. The model has: baseline, moon")
    expect run_command("events m --set y=1") == refused("--set: there's no parameter called `y`")
  })
}

const drop_designs = `
  design dead { restitution = 0.2 }
  design moon { g = 1.6 }
  measure landing = t at first bounce
  measure height = y at end
  measure bounces = count bounce
  `

test "a comparison goes on past a design that's diagnosed" with scenarios {
  with_model(concat([drop_model, drop_designs]), "compare m --until 2", result => {
    expect result.stdout == lines([
      "measure    baseline         dead                moon",
      "landing    1.000000     1.000000  (+0.0%)          -",
      "height     3.000000            -            1.800000   (-40.0%)",
      "bounces           1            -                   0  (-100.0%)",
      "ended by  (time up)  (diagnosis)           (time up)",
    ])
    expect result.exit_code == 1 and result.stderr.contains("design `dead` stopped at t = 1.500000")
    expect run_command("compare m --until 2 --csv").stdout.lines()[3] == "bounces,1,,0"
    expect run_command("compare drop").exit_code == 2
  })
}

test "a design goes exactly as far in a comparison as it does alone" with scenarios {
  with_model(golf_model, "compare m --csv", result => {
    compared = result.stdout
    for column in 1..=4 {
      design = field(compared.lines()[0], column)
      alone = run_command("trajectory m {design} --csv --every {column}").stdout
      rows = alone.lines()
      expect field(rows[rows.size - 1], 2) == field(compared.lines()[2], column)
    }
  })
}

// Changes some of the parameters a, b and c, perhaps by reading another.
fn drawn_design(edit rng: Rng, name: Str) -> Text {
  parameters: List<Text> = ["a", "b", "c"]
  changes = rng.sample(parameters, rng.below(4)).map(changed => {
    "{changed} = {rng.between(-5, 15)} / 10 * {parameters[rng.below(3)]}"
  })

  "design {name} \{ {changes.join("; ")} }\n"
}

// The column that a comparison should have, read off a design's own trajectory of y, v and n.
fn column_from(alone: CommandResult, design: Str, events: [Text]) -> List<Text> {
  rows = alone.stdout.lines()
  is_diagnosed = alone.exit_code == 1
  var cells: List<Text> = [design]
  for event in events {
    fired = rows.filter(row => field(row, 5) == event)
    cells.push(fired.first().map(row => field(row, 0)) else "")
    cells.push(if not is_diagnosed and fired.last() is some(row) { field(row, 2) } else { "" })
    cells.push(if is_diagnosed { "" } else { "{fired.size}" })
  }

  if is_diagnosed { return cells + ["", "(diagnosis)"] }
  last_event = rows.map(row => field(row, 5)).last_where(name => name != "").map(name => copy name)
  ending: Text = if alone.stderr == "" { last_event else "" } else { "(time up)" }
  cells + [field(rows[rows.size - 1], 3), ending]
}

test "every design gets the same digits in a comparison as in a file of its own" (seed: u64)
    with scenarios {
  var rng = random.new(seed)
  sketch = drawn.sketch(edit rng)
  events = sketch.stages.flat_map(stage => stage.rules.map(rule => rule.name))
  source = "param a = 1; param b = 1.5; param c = a * b\n"
    + sketch.source()
      .replace("state y = ", "state y = a * ")
      .replace("n' = ", "n' = b * ")
      .replace("v' = ", "v' = c * ")
  measures = events.map(name => """
    measure first_{name} = t at first {name}; measure last_{name} = y at last {name}
    measure count_{name} = count {name}
    """)
  names: List<Text> = ["baseline", "firm", "soft", "worn"]
  written = names.map(name => if name == "baseline" { "" } else { drawn_design(edit rng, name) })
  options = "--csv --until 8 --tolerance 1e-{rng.between(4, 12)} --max-step {rng.between(1, 9)}"
    + ["", " --set a=0.8", " --set c=2"][rng.below(3)]

  with_tool(() => {
    write_file("all", source + written.join("") + lines(measures) + "measure speed = v at end")
    compared = run_command("compare all {options}")
    var worst = 0
    for at, name in names {
      write_file("one", source + written[at])
      alone = run_command("trajectory one {name} --every {at + 1} {options}")
      expect compared.stdout.lines().map(row => field(row, at + 1))
        == column_from(alone, name, events)
      worst = max(worst, Int(alone.exit_code))
    }

    expect Int(compared.exit_code) == worst
  })
}

const paced = `
  table pace = "plain.csv"
  param speed = pace(1)
  param table = 1
  state x = pace(0)
  mode flight { x' = speed + table; event done when t - 1 rises { stop } }
  design tour { pace = "tour.csv"; table = pace(2) }
  design same { table = 1 }
  measure total = x at end
  `

fn write_paced(source: Str) {
  write_file("ball", source)
  write_file("plain.csv", "club,speed\n0,10\n2,30\n")
  write_file("tour.csv", "club,speed\n0,40\n4,80\n")
}

test "what's made from a table follows a design's file, but its own formulas don't" with scenarios {
  with_tool(() => {
    write_paced(paced)
    expect run_command("compare ball") == CommandResult {
      stdout: lines([
        "measure    baseline        tour                  same",
        "total     31.000000  120.000000  (+287.1%)  31.000000  (+0.0%)",
        "ended by       done        done                  done",
      ]),
    }

    expect run_command("events ball tour").stdout.contains(" 120.000000")
    expect run_command("compare ball --set pace=1")
      == refused("--set: there's no parameter called `pace`")
  })
}

test "a design's table stays clamped or not" with scenarios {
  (word, row) = each((" clamped", "far,30,80,30"), ("", "far,NaN,NaN,NaN"))
  with_tool(() => {
    write_paced(
      paced.replace(`"plain.csv"`, `"plain.csv"` + word) + "; measure far = pace(9) at end"
    )
    result = run_command("compare ball --csv")
    expect result.exit_code == 0 and result.stdout.lines()[2] == row
  })
}

const surveyed_putt = `
  table green = "down.csv"
  state x = 0; state vx = 3
  mode roll {
    x' = vx; vx' = -10 * green'(x) - sign(vx)
    event rest when vx falls { stop }
  }
  design uphill { green = "up.csv" }
  measure total = x at end
  `

test "a putt rests on each design's green" with scenarios {
  with_tool(() => {
    write_file("ball", surveyed_putt)
    write_file("down.csv", "x,height\n0,0\n2,0\n20,-0.9\n")
    write_file("up.csv", "x,height\n0,0\n1,0\n2,0\n4.004,0.0501\n")
    expect run_command("compare ball --tolerance 1e-12") == CommandResult {
      stdout: lines([
        "measure   baseline    uphill",
        "total     7.000000  4.000000  (-42.9%)",
        "ended by      rest      rest",
      ]),
    }
  })
}
