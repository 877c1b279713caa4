// These tests run the real main on a simulated machine.
import server/scenarios { CommandResult, run_command, write_file }

const drop_model: [u8] = embed "../examples/drop.model"

fn with_tool(scene: fn()) {
  scenarios.run(main, autostart: false, () => {
    write_file("drop", drop_model)
    scene()
  })
}

fn lines(rows: [Text]) -> Text { rows.join("\n") + "\n" }

fn refused(message: Str) -> CommandResult {
  CommandResult { exit_code: 2, stderr: "fairway: {message}\n" }
}

test "the event log" with scenarios {
  with_tool(() => {
    expect run_command("events drop --until 3") == CommandResult {
      stdout: lines([
        "          t  event   from    to                y           vy  changes",
        "   1.000000  bounce  flight  flight     0.000000   -10.000000  vy := 8.000000",
        "   2.600000  bounce  flight  flight     0.000000    -8.000000  vy := 6.400000",
      ]),
      stderr: "fairway: reached --until at t = 3.000000, in mode `flight`\n",
    }
  })
}

test "endless bounces end with a diagnosis, after the log so far" with scenarios {
  with_tool(() => {
    result = run_command("events drop --csv")
    expect result.exit_code == 1 and result.stdout.starts_with("t,event,from,to,y,vy,changes\n")
    expect result.stderr.contains("in mode `flight`: event `bounce` fires endlessly")
    expect result.stderr.contains("about 0.8 times the one before, so they pile up at t = 9.000000")
  })
}

test "bad input is refused" with scenarios {
  with_tool(() => {
    write_file("typo", "state x = 0\nstate y = z\n")
    expect run_command("events typo") == refused("typo:2:11: `z` isn't defined above this point")
    expect run_command("events missing") == refused("missing: no such file or folder")
    for option in ["until=0", "tolerance=1e-20", "max-step=-1", "resolution=nan", "step-limit=0"] {
      expect run_command("events drop --{option}").exit_code == 2
    }
  })
}
