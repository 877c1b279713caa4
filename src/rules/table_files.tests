// A model reads its tables from its own folder, and every command checks every design's files.
import server/scenarios { CommandResult, run_command, write_file }
import ../main { lines, refused, with_tool }

const readings = `
  table ground = "hole.csv"
  table lift = "data/lift.csv" clamped
  table flat = "hole.csv" clamped
  mode wait { event done when t - 1 rises { stop } }
  measure between = ground(40) at end
  measure corner = ground'(100) at end
  measure far_edge = ground'(110) at end
  measure outside = ground(111) at end
  measure held = flat(111) at end
  measure level = flat'(111) at end
  measure both = lift(50, 3500) at end
  measure fast = lift(90, 2500) at end
  `

test "a model reads the tables in its own folder" with scenarios {
  with_tool(() => {
    write_file("lab/ball.model", readings)
    write_file(
      "lab/hole.csv",
      "\u{feff}# surveyed in May\r\nx,height\r\n0,0\r\n\r\n100, 2.5\r\n1.1e2,-0.5\r\n",
    )
    write_file(
      "lab/data/lift.csv",
      "speed, 2000, 3000, 5000\n40, 0.20, 0.26, 0.34\n70, 0.14, 0.18, 0.22",
    )
    expect run_command("compare lab/ball.model") == CommandResult {
      stdout: lines([
        "measure    baseline",
        "between    1.000000",
        "corner    -0.300000",
        "far_edge  -0.300000",
        "outside         NaN",
        "held      -0.500000",
        "level      0.000000",
        "both       0.250000",
        "fast       0.160000",
        "ended by       done",
      ]),
    }
  })
}

const hill = "x,height\n0,0\n10,1\n20,0\n"

test "a table's file may have any name inside the folder, and any heading" with scenarios {
  name = each("a/#7 (é)..csv", "./a//./#7 (é)..csv")
  with_tool(() => {
    write_file("a/#7 (é)..csv", concat([[0xb0], hill]))
    write_file("m", "table g = \"{name}\" # here\nmode m \{}; measure top = g(10) at end")
    expect run_command("compare m --csv").stdout.lines()[1] == "top,1"
  })
}

test "every command refuses a file that it can't use" with scenarios {
  (name, message) = each(
    ("none.csv", "lab/m:2:11: can't read `none.csv`: no such file or folder"),
    ("", "lab/m:2:11: can't read ``: that isn't a file's name"),
    (
      "../hill",
      "lab/m:2:11: `../hill` has to be relative to the model's folder, with no `..` part",
    ),
    ("/hill", "lab/m:2:11: `/hill` has to be relative to the model's folder, with no `..` part"),
    ("short", "lab/m:2:11: `short` has too few points. Each input needs two or more"),
    ("bad", "bad:5: expected a finite number, but found `?`"),
  )
  with_tool(() => {
    write_file("hill", hill)
    write_file("lab/hill", hill)
    write_file("lab/short", "x,y\n0,0")
    write_file("lab/bad", "{hill}30,?")
    write_file("lab/m", "mode m \{}; measure time = t at end\ntable g = \"{name}\"")
    for command in ["events", "trajectory", "compare"] {
      expect run_command("{command} lab/m") == refused(message)
    }
  })
}

test "a table with no heading is refused" with scenarios {
  with_tool(() => {
    write_file("m", `table ground = "hole.csv" clamped; mode m {}; measure tee = ground(0) at end`)
    write_file("hole.csv", "# x,h\n0,5\n10,1\n20,1\n")
    expect run_command("compare m")
      == refused("hole.csv:2: a heading is needed, but the first row is all numbers")
  })
}

const wearing = `
  table drag = "new.csv"
  state vx = 50
  mode flight { vx' = -drag(vx); event slow when vx - 45 falls { stop } }
  design worn { drag = "worn.csv" }
  `

test "every command checks the files of a design that it doesn't run" with scenarios {
  with_tool(() => {
    write_file("ball", wearing)
    write_file("new.csv", "speed,drag\n40,2\n70,3\n")
    write_file("worn.csv", "# after 18 holes\nspeed,drag\n40,2.2\n40,2.3\n70,3.1\n")
    expect run_command("{each("events", "trajectory", "compare")} ball")
      == refused("worn.csv:4: the points have to increase, but 40 comes after 40")
  })
}
