// A run that needs a table outside its range is diagnosed at that moment, and no other is.
import server/scenarios { run_command, write_file }
import ../main { lines, with_tool }
import ../settings { Settings }
import ./helpers/story { Story, few_steps, long_steps, play }

fn Story.expect_miss(self, subject: Str, time: F64) {
  expect @outcome.ending is :diagnosed(:off_table(blamed, miss))
    and blamed == subject
    and miss.table == "g"
  expect @outcome.point.time.is_near(time, 1e-6)
}

// Runs statements in a mode where x climbs at a rate of 1, from one edge of g to the other, at 4.
fn climb_over_table(statements: Str) -> Story {
  source = """
    table g = "x,g 0,1 4,3"; state x = 0; state n = 0
    mode up \{ x' = 1; {statements} }; mode other \{}
    """
  play(source, few_steps)
}

test "whatever needs a table outside its range is diagnosed at that moment" {
  (statements, subject, time) = each(
    (`n' = g(x)`, "the rate of `n`", 4.0),
    (`n' = g'(t)`, "the rate of `n`", 4.0),
    (`n' = g(-x)`, "the rate of `n`", 0.0),
    (`n' = if x > 6 then g(x) else 0`, "the rate of `n`", 6.0),
    (`event a when max(g(x), 1) falls`, "the quantity of event `a`", 4.0),
    (`event a when x - 5 rises if g(x) > 0`, "a value in the condition of event `a`", 5.0),
    (`event a when x - 5 rises { x := 0; n := g(x) }`, "`n` after event `a`", 5.0),
  )
  climb_over_table(statements).expect_miss(subject, time)
}

test "a table that isn't needed outside its range isn't blamed" {
  expect climb_over_table(`n' = if x < 4 then g(x) else 0`).outcome.ending == :time_up
  expect climb_over_table(`event a when x - 5 rises if x > 4 or g(x) > 0`).log() == "a@5"
  expect climb_over_table(`n' = g(sqrt(1 - x)) + (if t < 0 then g(9) else 0)`).outcome.ending
    == :diagnosed(:undefined_rate("n"))
}

test "an event at an edge, or just short of it, comes first" {
  need = each(`n' = g(x)`, `event b when g(x) falls`)
  story =
    climb_over_table("{need}; event a when x - {each(4.0, 4.0 - 1e-12)} rises \{ goto other }")
  expect story.outcome.ending == :time_up and story.log() == "a@4"
}

test "a value that's set before the run names the table that it came from" {
  (definitions, subject, high) = each(
    (`state x = g(5)`, "`x` at the start", 4.0),
    (`param p = g(5)`, "the parameter `p`", 4.0),
    (`param p = g(3); design d { g = "x,g 0,0 2,0" }`, "the parameter `p`", 2.0),
    (
      `param p = g(5); param q = p; design d { g = "x,g 0,0 9,0"; q = q }`,
      "the parameter `q`",
      4.0,
    ),
  )
  story = play(`table g = "x,g 0,1 4,3"; mode m {}; ` + definitions, few_steps)
  story.expect_miss(subject, 0.0)
  expect story.outcome.ending is :diagnosed(:off_table(_, miss)) and miss.ranges == [(0.0, high)]
}

test "a long step doesn't hide a brief trip outside a table" {
  (need, subject) =
    each((`n' = g(y)`, "the rate of `n`"), (`event a when g(y) falls`, "the quantity of event `a`"))
  source = `table g = "y,g -99,1 0,1"; let y = 1e-6 - (t - 5)^2; state n = 0; mode m { `
  play(source + need + "}", long_steps).expect_miss(subject, 4.999)
}

test "a run that creeps over a distant edge is diagnosed for that" (edge: u32, slowness: u8) {
  speed = F64(0.1).pow(F64(slowness) / 100.0)
  (start, input) = (F64(edge % 1_000_000), each("x", "(x + z) / 2"))
  source = """
    table g = "x,g -1,1 {start + speed},1"; state x = {start}; state z = {start}
    mode m \{ x' = {speed} * g({input}); z' = {speed} }
    """
  play(source, few_steps).expect_miss("the rate of `x`", 1.0)
}

test "a ball that's still on an edge is diagnosed only if it's pushed off" {
  (edge, inward) = (each(0.0, 100.0), each(1.0, -1.0))
  (push, time) = each(
    ("2", 0.0),
    ("2 - sign(v)", 0.0),
    ("if t > 1 then 2 else 0", 1.0),
    ("max(t - 1, 0)", 1.0),
    ("t^3", 0.0),
  )
  source = """
    table g = "x,g {min(edge, edge + inward * 99.0)},1 {max(edge, edge + inward * 99.0)},1"
    state x = {edge}; state v = 0; state n = 0
    mode m \{ x' = WAY * v; v' = {push}; {each("n' = g(x)", "event a when g(x) falls")} }
    """
  settings = Settings { until: 3.0, step_limit: 20_000 }
  expect play(source.replace("WAY", "{inward}"), settings).outcome.ending == :time_up
  outcome = play(source.replace("WAY", "{-inward}"), settings).outcome
  expect outcome.ending is :diagnosed(:off_table(_, _))
    and outcome.point.state[0].is_near(edge, 1e-12)
  expect time <= outcome.point.time < time + 0.01  // The gentlest push takes this long to show.
}

test "a speed that dies away toward an edge stays in range" {
  (edge, drag) = (each(0.0, 40.0), each(1.0, 30.0))
  source = """
    table g = "v,g {edge},0 {edge + 10.0},{10.0 * drag}"; state v = {edge + 10.0}
    mode m \{ v' = -g(v) }
    """
  expect play(source, Settings { max_step: each(0.1, 100.0), step_limit: 20_000 }).outcome.ending
    == :time_up
}

test "a putt rests just short of an edge, and not just past it" {
  (margin, tolerance) = (each(1e-2, 1e-6, 1e-10), each(1e-3, 1e-9, 1e-12))
  source = `
    table g = "x,g 0,0 EDGE,0"; state x = 0; state vx = 3
    mode roll { x' = vx; vx' = 0.2 - g'(x) - 1.2 * sign(vx); event rest when vx falls { stop } }
    `
  settings = Settings { ..long_steps, tolerance }
  expect play(source.replace("EDGE", "{4.5 + margin}"), settings).log() == "rest@3"
  play(source.replace("EDGE", "{4.5 - margin}"), settings)
    .expect_miss("the rate of `vx`", 3.0 - (2.0 * margin).sqrt())
}

const breezy = `
  table breeze = "wind.csv"
  state x = 0; state z = 0
  mode flight {
    x' = 2; z' = breeze(x)
    event flag when x - 5 rises
    event net when x - 12 rises { stop }
  }
  measure drift = z at first flag
  measure total = z at end
  `

test "a run that leaves a table is told its name and range" with scenarios {
  with_tool(() => {
    write_file("ball", breezy)
    write_file("wind.csv", "x,wind\n0,1\n10,3\n")
    result = run_command("compare ball")
    expect result.exit_code == 1
      and result.stdout == lines([
        "measure      baseline",
        "drift        3.750000",
        "total               -",
        "ended by  (diagnosis)",
      ])
    expect result.stderr.contains(
      "t = 5.000000, in mode `flight`: the rate of `z` needs table `breeze` at 10.0"
    )
    expect result.stderr.contains("outside its range of 0 to 10.")

    write_file("ball", breezy.replace("breeze(x)", "breeze(x, 7)"))
    write_file("wind.csv", "x,1,2\n0,1,1\n10,3,3\n")
    expect run_command("events ball").stderr
      .contains("`breeze` at 0 and 7, outside its range of 0 to 10 by 1 to 2.")
  })
}
