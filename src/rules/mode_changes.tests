// A crossing that passes through a change of mode fires once. A quantity that has stood at zero in
// between fires again as it carries on.
import server/scenarios
import ../main { lines, with_model }
import ./helpers/drops { drop_ball, lifting_off }
import ./helpers/story { play }

test "a crossing that ends one mode doesn't fire again in the next" {
  expect play(`
    state x = 0
    mode a { x' = 1; event a when sin(x) rises { goto b } }
    mode b { x' = 1; event b when sin(x) rises { goto a } }
    `)
      .log()
    == "a@0 b@6.283185"

  events = `event again when height rises; event land when height falls { REBOUND; goto bounce }`
  expect drop_ball(0.5, 0.0, 0.0, events + lifting_off)
    .log()
    .starts_with("land@1 lift_off@1 land@2 lift_off@2 ")
}

test "a crossing whose event doesn't fire still passes through a change of mode" {
  story = play(`
    state y = 0; state clock = 1000
    mode a {
      y' = -15; clock' = 1
      event skipped when y falls if t > 1; event go when clock - 1000 rises { goto b }
    }
    mode b { y' = -15; event again when y falls }
    `)
  expect story.log() == "go@0"
}

type Swiftness = Int where -2 <= it <= 4
type Briefness = Int where 0 <= it <= 8

// A quantity crosses zero at t = 1, and spends 10^-briefness seconds in another mode.
type Detour { floor: i16, swiftness: Swiftness, briefness: Briefness, is_rising: Bool }

fn Detour.length(self) -> F64 { F64(0.1).powi(@briefness) }

// `away` is the other mode. In it, MOVE is the quantity's usual rate, WAY is its direction, and
// LATER is the end of the stay. Returns the times at which the first mode notes a crossing.
fn Detour.notes(self, away: Str) -> List<F64> {
  source = """
    let floor = {@floor} / 7; let speed = {if @is_rising { 1 } else { -1 }} * 10^{@swiftness}
    state y = floor - speed; state v = speed; state n = 0; state hits = 0
    mode a \{
      MOVE; event note when y - floor WAY {each("", `{ n := n + 1 }`)}
      event hit when y - floor WAY if hits == 0 \{ hits := 1; goto b }
      event either when y - floor crosses \{ stop }
    }
    mode b \{ {away} }
    """
  story = play(
    source
      .replace("MOVE", "y' = v")
      .replace("WAY", if @is_rising { "rises" } else { "falls" })
      .replace("LATER", "t - 1 - {@length()} rises")
  )
  expect story.outcome.ending == :time_up
  story.firings.filter(firing => firing.name == "note").map(firing => firing.before.time)
}

test "a quantity that passes straight through a change of mode doesn't fire again" (
  detour: Detour,
) {
  away = each(
    `MOVE; event go when LATER { goto a }`,
    `y' = v / 1e6; event go when LATER { goto a }`,
    `hits' = 1; event go when hits - 1 rises { goto a }`,
    `event go when LATER { goto c } }; mode c { MOVE; event on when 2 * (y - floor) WAY { goto a }`,
  )
  expect detour.notes(away).size == 1
}

test "a quantity that has stood at zero fires once more as it carries on" (detour: Detour) {
  away = each(
    `event go when LATER { goto a }`,
    `y' = floor - y; event go when LATER { goto a }`,
    `event tick when LATER { n := 0 }; event go when LATER { v := 2 * v; goto a }`,
    `y' = (hits - 1) * v; event kick when LATER { hits := 2 }; event go when LATER { goto a }`,
    `event go when LATER { n := t; goto c } }; mode c { event on when t - n rises { goto a }`,
    `event go when LATER { n := t; goto c } }; mode c { MOVE; event on when t - n rises { goto a }`,
  )
  expect detour.notes(away) is [first, second]
    and first.is_near(1.0, 1e-9)
    and second.is_near(1.0 + detour.length(), 1e-9)
}

test "a quantity has yet to leave zero only if it was there throughout the first mode" {
  (start, rate, wait, expected) = each(
    ("-1e-12", "0", 1, "go@1 note@1"),
    ("-1e-12", "0", 0, "go@0 note@0"),
    ("-1 - 1e-12", "2 * (1 - t)", 1, "go@1"),
  )
  story = play("""
    state y = {start}
    mode b \{ y' = {rate}; event go when t - {wait} rises \{ goto a } }
    mode a \{ y' = -1; event note when y falls }
    """)
  expect story.log() == expected
}

const pause = `
  state y = 1
  mode a { y' = -1; event note when y falls; event hit when y falls if t < 1.5 { goto b } }
  mode b { event go when t - 2 rises { goto a } }
  measure notes = count note; measure time = t at last note; measure height = y at end
  `

test "a quantity that has stood at zero is logged again as it carries on" with scenarios {
  with_model(pause, "compare m --until 3", result => {
    expect result.exit_code == 0
    expect result.stdout == lines([
      "measure    baseline",
      "notes             2",
      "time       2.000000",
      "height    -1.000000",
      "ended by  (time up)",
    ])
  })
}

test "a quantity that's turned and then reset to zero begins its next mode at zero" {
  events = `
    event land when y falls { REBOUND }
    event stick when vy rises { vy := 0; goto sink } }
    mode sink { vy' = PULL; event either when vy crosses; event away when vy WAY
    `
  (pull, way) = each(("-1", "falls"), ("1", "rises"))
  expect drop_ball(0.5, 0.0, 0.0, events.replace("PULL", pull).replace("WAY", way)).log()
    == "land@1 stick@1 away@1"
}

test "a ball that's stopped on the ground and then lifted hasn't crossed in its new mode" {
  events = `
    event land when height falls { vy := 0; goto lift } }
    mode lift { y' = vy; vy' = 1; event through when height crosses
    `
  expect drop_ball(0.0, each(0.0, 12.5), 0.0, events).log() == "land@1"
}

test "a quantity on neither side is still on neither after a reset to exactly zero" {
  events = `
    event land when y falls { goto still } }
    mode still {
      event tidy when t - 2 rises { y := 0 }; event move when t - 3 rises { y := PLACE }
      event through when y crosses
    `
  expect drop_ball(0.0, 0.0, 0.0, events.replace("PLACE", each("1", "-1"))).log()
    == "land@1 tidy@2 move@3"
}
