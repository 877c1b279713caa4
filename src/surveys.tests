// These tests run models that read tables. Each file's name is its rows, with spaces between them.
import ./designs
import ./parser
import ./run { Firing, Outcome, Settings }

type Story { firings: List<Firing>, outcome: Outcome }

// Runs the model's last design.
fn play(source: Str, settings: Settings = Settings { until: 10.0, step_limit: 20_000 }) -> Story {
  model = parser.parse(source, name => name.replace(" ", "\n"))
  givens = designs.givens(model, designs.all(model)[model.designs.size], Map())
  var firings = List<Firing>()
  outcome = run.simulate(model, givens, settings, happening => {
    if happening is :fired(firing) { firings.push(firing) }
  })

  Story { firings, outcome }
}

fn Story.log(self) -> Text {
  @firings.map(firing => "{firing.name}@{firing.before.time.round_to(6)}").join(" ")
}

fn Story.expect_miss(self, subject: Str, time: F64) {
  expect @outcome.ending is :diagnosed(:off_table(blamed, miss))
    and blamed == subject
    and miss.table == "g"
  expect @outcome.point.time.is_near(time, 1e-6)
}

// Runs statements in a mode where x climbs at a rate of 1, from one edge of g to the other, at 4.
fn climb(statements: Str) -> Story {
  play("""
    table g = "x,g 0,1 4,3"; state x = 0; state n = 0
    mode up \{ x' = 1; {statements} }; mode other \{}
    """)
}

test "whatever needs a table outside its range is diagnosed at that moment" {
  (statements, subject, time) = each(
    (`n' = g(x)`, "the rate of `n`", 4.0),
    (`n' = g'(t)`, "the rate of `n`", 4.0),
    (`n' = g(-x)`, "the rate of `n`", 0.0),
    (`n' = if x > 6 then g(x) else 0`, "the rate of `n`", 6.0),
    (`event a when max(g(x), 1) falls`, "the quantity of event `a`", 4.0),
    (`event a when x - 5 rises if g(x) > 0`, "a value in the condition of event `a`", 5.0),
    (`event a when x - 5 rises { x := 0; n := g(x) }`, "`n` after event `a`", 5.0),
  )
  climb(statements).expect_miss(subject, time)
}

test "a table that isn't needed outside its range isn't blamed" {
  expect climb(`n' = if x < 4 then g(x) else 0`).outcome.ending == :time_up
  expect climb(`event a when x - 5 rises if x > 4 or g(x) > 0`).log() == "a@5"
  expect climb(`n' = g(sqrt(1 - x)) + (if t < 0 then g(9) else 0)`).outcome.ending
    == :diagnosed(:undefined_rate("n"))
}

test "an event at an edge, or just short of it, comes first" {
  need = each(`n' = g(x)`, `event b when g(x) falls`)
  story = climb("{need}; event a when x - {each(4.0, 4.0 - 1e-12)} rises \{ goto other }")
  expect story.outcome.ending == :time_up and story.log() == "a@4"
}

test "a value that's set before the run names the table that it came from" {
  (definitions, subject, high) = each(
    (`state x = g(5)`, "`x` at the start", 4.0),
    (`param p = g(5)`, "the parameter `p`", 4.0),
    (`param p = g(3); design d { g = "x,g 0,0 2,0" }`, "the parameter `p`", 2.0),
    (
      `param p = g(5); param q = p; design d { g = "x,g 0,0 9,0"; q = q }`,
      "the parameter `q`",
      4.0,
    ),
  )
  story = play(`table g = "x,g 0,1 4,3"; mode m {}; ` + definitions)
  story.expect_miss(subject, 0.0)
  expect story.outcome.ending is :diagnosed(:off_table(_, miss)) and miss.ranges == [(0.0, high)]
}
