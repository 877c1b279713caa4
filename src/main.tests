// These tests run the real main on a simulated machine, and check its options and its output. The
// tests of each rule are in rules/, and share the helpers here.
import server/scenarios { CommandResult, run_command, write_file }

pub const drop_model: [u8] = embed "../examples/drop.model"
pub const golf_model: [u8] = embed "../examples/golf.model"

// Runs a scene on a machine that has the model `drop`. It may write any other files that it needs.
pub fn with_tool(scene: fn()) {
  scenarios.run(main, autostart: false, () => {
    write_file("drop", drop_model)
    scene()
  })
}

// Runs a command on a model called `m`. `check` gets its result, and may run more.
pub fn with_model(source: [u8], command: Str, check: fn(CommandResult)) {
  with_tool(() => {
    write_file("m", source)
    check(run_command(command))
  })
}

pub fn lines(rows: [Text]) -> Text { rows.join("\n") + "\n" }

pub fn refused(message: Str) -> CommandResult {
  CommandResult { exit_code: 2, stderr: "fairway: {message}\n" }
}

pub fn field(row: Str, column: Int) -> Text { row.split(',').list()[column] }

pub fn number(row: Str, column: Int) -> F64 {
  field(row, column).to_float() else panic("expected a number")
}

test "the event log" with scenarios {
  with_tool(() => {
    expect run_command("events drop --until 3") == CommandResult {
      stdout: lines([
        "          t  event   from    to                y           vy  changes",
        "   1.000000  bounce  flight  flight     0.000000   -10.000000  vy := 8.000000",
        "   2.600000  bounce  flight  flight     0.000000    -8.000000  vy := 6.400000",
      ]),
      stderr: "fairway: reached --until at t = 3.000000, in mode `flight`\n",
    }
  })
}

test "a trajectory has regular rows, both sides of each event, and the end" with scenarios {
  with_tool(() => {
    expect run_command("trajectory drop --until 1.5 --every 0.6").stdout == lines([
      "          t  mode              y           vy  event",
      "   0.000000  flight     5.000000     0.000000",
      "   0.600000  flight     3.200000    -6.000000",
      "   1.000000  flight     0.000000   -10.000000  bounce",
      "   1.000000  flight     0.000000     8.000000",
      "   1.200000  flight     1.400000     6.000000",
      "   1.500000  flight     2.750000     3.000000",
    ])
  })
}

test "a trajectory can show a let" with scenarios {
  source = `let twice = 2 * t; mode on {}`
  with_model(source, "trajectory m --until 0.9 --every 0.3 --show twice --csv", result => {
    expect result.stdout
      == lines(["t,mode,twice,event", "0,on,0,", "0.3,on,0.6,", "0.6,on,1.2,", "0.9,on,1.8,"])
    expect run_command("trajectory m --show x")
      == refused("--show: no `let` outside a mode defines the number `x`")
  })
}

test "a trajectory shows a let on both sides of a change of mode" with scenarios {
  source = `
    state y = 5; state vy = 0
    let energy = vy^2 / 2 + 10 * y
    mode drop { y' = vy; vy' = -10; event land when y falls { vy := -0.5 * vy; goto rebound } }
    mode rebound {
      y' = vy; vy' = -10
      event knee when y - 0.45 rises
      event apex when vy falls { stop }
    }
    `
  with_model(source, "trajectory m --every 0.4 --show energy", result => {
    expect result.exit_code == 0
    expect result.stdout == lines([
      "          t  mode               y           vy       energy  event",
      "   0.000000  drop        5.000000     0.000000    50.000000",
      "   0.400000  drop        4.200000    -4.000000    50.000000",
      "   0.800000  drop        1.800000    -8.000000    50.000000",
      "   1.000000  drop        0.000000   -10.000000    50.000000  land",
      "   1.000000  rebound     0.000000     5.000000    12.500000",
      "   1.100000  rebound     0.450000     4.000000    12.500000  knee",
      "   1.200000  rebound     0.800000     3.000000    12.500000",
      "   1.500000  rebound     1.250000     0.000000    12.500000  apex",
    ])
  })
}

test "each option for accuracy has its effect" with scenarios {
  with_tool(() => {
    write_file(
      "pulse",
      `
        state x = 0
        mode m { x' = if abs(t - 1) < 1e-3 then 1e3 else 0; event felt when x - 1 rises }
        `,
    )
    write_file("dip", `mode m { event felt when abs(t - 1.0000035) - 1e-7 falls }`)
    for (name, option) in [("pulse", "--max-step 1e-3"), ("dip", "--resolution 1e-7")] {
      expect not run_command("events {name} --until 2").stdout.contains("felt")
      expect run_command("events {name} --until 2 {option}").stdout.contains("felt")
    }

    write_file("growth", `state x = 1; mode m { x' = 10 * x }; measure x = x at end`)
    exact = "22026.465795"
    expect not run_command("compare growth --until 1").stdout.contains(exact)
    expect run_command("compare growth --until 1 --tolerance 1e-13").stdout.contains(exact)
  })
}

test "bad input is refused" with scenarios {
  with_model("state x = 0\nstate y = z\n", "events m", result => {
    expect result == refused("m:2:11: `z` isn't defined above this point")
    expect run_command("events missing") == refused("missing: no such file or folder")
    for option in ["until=0", "tolerance=1e-20", "max-step=-1", "resolution=nan", "step-limit=0"] {
      expect run_command("events drop --{option}").exit_code == 2
    }
  })
}

const readme: [u8] = embed "../README.md"
const chip_model: [u8] = embed "../examples/chip.model"

// How README.md sets out a whole file or a whole output.
fn block(text: Str) -> Text {
  "\n\n" + lines(text.lines().map(line => if line == "" { "" } else { "    {line}" })) + "\n"
}

test "the first run in README.md is just as it's shown" with scenarios {
  command = each(
    "compare examples/chip.model",
    "events examples/chip.model",
    "trajectory examples/chip.model lively --every 1 --until 3 --show speed",
  )
  with_tool(() => {
    write_file("examples/chip.model", chip_model)
    result = run_command(command)
    expect result.exit_code == 0 and readme.contains(block(chip_model.utf8_lossy()))
    expect readme.contains(block("$ out/fairway {command}\n{result.stdout}{result.stderr}"))
  })
}
