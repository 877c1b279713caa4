import ./parser

type Story { firings: List<Firing>, outcome: Outcome }

// Also expects of every run that time never goes back, and only an event changes the mode.
fn play(source: Str, settings: Settings = Settings { until: 10.0 }) -> Story {
  var firings = List<Firing>(), time = 0.0, mode = 0
  outcome = simulate(parser.parse(source), [], settings, happening => match happening {
    :moved(motion) => {
      expect motion.mode == mode and motion.step.start_time == time and motion.end_time >= time
      time = motion.end_time
    }
    :fired(firing) => {
      expect firing.mode == mode and firing.before.time == time
      mode = firing.next_mode
      firings.push(firing)
    }
  })

  Story { firings, outcome }
}

fn Story.log(self) -> Text {
  @firings.map(firing => "{firing.name}@{firing.before.time.round_to(6)}").join(" ")
}

// Runs statements in a mode where x climbs from 0 at a rate of 1.
fn climb(statements: Str) -> Story {
  play("state x = 0; state n = 0; mode up \{ x' = 1\n{statements} }; mode other \{}")
}

test "events fire in order of time, and only in their direction" {
  expect climb(`event b when x - 1.00002 rises; event a when 1.00001 - x falls`).log()
    == "a@1.00001 b@1.00002"
  expect climb(`event a when sin(x) falls`).log() == "a@3.141593 a@9.424778"
  expect climb(`event a when sin(x) rises`).log() == "a@0 a@6.283185"
  expect climb(`event a when sin(x) crosses`).log() == "a@3.141593 a@6.283185 a@9.424778"
  expect climb(`event a when sin(x) falls if t > 4`).log() == "a@9.424778"
}

test "an earlier event can prevent a later one in the same step" {
  action = each("x := -20", "goto other", "stop")
  expect climb("event b when x - 1.000000001 rises; event a when x - 1 rises \{ {action} }").log()
    == "a@1"
}

test "tied events fire in the order written, until one leaves the mode" {
  story = climb(`
    event a when x - 1 rises { n := 1 }
    event skipped when x - 1 rises if n == 1
    event b when x - 1 rises { n := 10 * n; goto other }
    event c when x - 1 rises { stop }
    `)
  expect story.log() == "a@1 b@1" and story.outcome.point.state[1] == 10.0
  expect story.outcome.ending == :time_up and story.outcome.point.time == 10.0
}

test "a reset can carry another event's quantity across zero, but not its own" {
  expect climb(`event a when x - 4 crosses { x := 0 }; event b when x - 2 falls`).log()
    == "a@4 b@4 a@8 b@8"
}

test "a crossing with no speed fires once" {
  expect climb(`event a when (x - 1)^3 rises { n := n + 1 }`).log() == "a@1"
}

test "a value that isn't a number stops the run" {
  for (statements, subject) in [
    (`event a when x - 1 rises { n := 1 / n }`, "`n` after event `a`"),
    (`event a when sqrt(1 - x) + 1 falls`, "the quantity of event `a`"),
    (`event a when x - 1 rises if ln(-x) > 0`, "a value in the condition of event `a`"),
  ] {
    story = climb(statements)
    expect story.outcome.ending == :diagnosed(:undefined(subject))
    expect story.outcome.point.time.is_near(1.0, 1e-9)
  }

  expect climb("n' = sqrt(1 - x)").outcome.ending == :diagnosed(:undefined_rate("n"))
  expect play(`state x = 1 / 0; mode m {}`).outcome.ending
    == :diagnosed(:undefined("`x` at the start"))
}

test "a run that can't get on is diagnosed" {
  expect climb("n' = 1 + n^2").outcome.ending == :diagnosed(:too_abrupt("n"))
  expect play(`state v = 1; mode m { v' = -sign(v) }`, Settings { step_limit: 500 }).outcome.ending
    == :diagnosed(:out_of_steps(500))
}
