// An event with a reset is refused if its quantity only jumps.
import server/scenarios { CommandResult, run_command, write_file }
import ../main { lines, refused, with_model, with_tool }
import ../tokens { Mistake }
import ./helpers/drops { Restitution, drop_ball, expect_pile_up }

// Ways to rewrite a quantity Q that keep its sign. Some of them keep nothing else.
table Disguise | form: Str                               | is_jump: Bool {
  scaled       | `2 * Q`                                 | false
  curved       | `atan(Q)`                               | false
  early        | `if t < 99 then Q else 1`               | false
  low          | `if y > 99 then 1 else Q`               | false
  weighted     | `(2 + sign(x)) * Q`                     | false
  signed       | `sign(Q)`                               | true
  timed        | `sign(Q * (1 + t))`                     | true
  tested       | `if Q < 0 then -1 else 1`               | true
  joined       | `if t > 99 or not Q < 0 then 1 else -1` | true
}

type Disguises = List<Disguise> where it.size <= 3

test "a bounce is refused if its quantity only jumps, and else keeps the ball" (
  disguises: Disguises,
  percent: Restitution,
) {
  var events = "let q0 = y"
  for at, disguise in disguises {
    events.add("; let q{at + 1} = {disguise.form.replace("Q", "q{at}")}")
  }

  events.add("; event bounce when q{disguises.size} falls \{ REBOUND }")
  restitution = F64(percent) / 100.0
  if disguises.any(disguise => disguise.is_jump) {
    expect drop_ball(restitution, 0.0, 0.0, events) fails Mistake { .. }
  } else {
    expect_pile_up(restitution, 0.0, 0.0, events)
  }

  expect drop_ball(0.0, 0.0, 0.0, events.replace("REBOUND", "stop")).log() == "bounce@1"
}

fn bouncing_on(quantity: Str) -> Text {
  """
    state y = 5; state vy = 0
    let side = if y < 0 then -1 else 1
    mode flight \{
      y' = vy; vy' = -10
      event land when {quantity} falls \{ vy := -0.5 * vy }
    }
    measure height = y at end
    """
}

test "every command refuses a bounce on a quantity that only jumps" with scenarios {
  source = bouncing_on(each("sign(y)", "2 * side"))
  with_model(source, "{each("events", "trajectory", "compare")} m", result => {
    expect result == refused(
      "m:5:9: event `land` has a reset, but its quantity only jumps, so small bounces would "
        + "go unseen. Watch the quantity itself, such as `y`, and not its `sign` or an `if` on it"
    )
  })
}

const stepped_ground = `
  state x = 0; state y = 5; state vy = 0
  let ground = if x < 15 then 0 else -3.75
  mode flight {
    x' = 10; y' = vy; vy' = -10
    event land when y - ground falls { vy := -0.5 * vy }
    event net when sign(x - 30) rises { stop }
  }
  measure landings = count land; measure landing = t at last land; measure height = y at end
  `

test "a ball may bounce on stepped ground, and stop on a jump" with scenarios {
  with_model(stepped_ground, "compare m", result => {
    expect result == CommandResult {
      stdout: lines([
        "measure    baseline",
        "landings          2",
        "landing    2.500000",
        "height    -2.500000",
        "ended by        net",
      ]),
    }
  })
}

const crest = `
  table ground = "hole.csv"
  state x = 0; state vx = 3
  mode roll { x' = vx; event crest when ground'(x) falls { vx := -0.5 * vx } }
  `

test "an event on a slope is refused only if it has a reset" with scenarios {
  with_tool(() => {
    write_file("hole.csv", "x,height\n0,0\n10,1\n20,0\n")
    write_file("ball", crest)
    result = run_command("trajectory ball")
    expect result.exit_code == 2 and result.stdout == ""
    expect result.stderr.contains("event `crest` has a reset, but its quantity only jumps")

    write_file("ball", crest.replace("vx := -0.5 * vx", "stop"))
    expect run_command("events ball").stdout.contains("3.333333  crest")
  })
}
