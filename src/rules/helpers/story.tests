// Runs a model, and tells what happened.
import ../../designs
import ../../parser
import ../../run { Firing, Outcome }
import ../../settings { Settings }

pub data Story { firings: List<Firing>, outcome: Outcome }

// Runs the model's last design. Each table's file name is its rows, with spaces between them.
// Also expects of every run that time never goes back, and only an event changes the mode.
pub fn play(source: Str, settings: Settings = Settings { until: 10.0 }) -> Story {
  model = parser.parse(source, name => name.replace(" ", "\n"))
  givens = designs.givens(model, designs.all(model)[model.designs.size], Map())
  var firings = List<Firing>(), time = 0.0, mode = 0
  outcome = run.simulate(model, givens, settings, happening => match happening {
    :moved(motion) => {
      expect motion.mode == mode and motion.step.start_time == time and motion.end_time >= time
      time = motion.end_time
    }
    :fired(firing) => {
      expect firing.mode == mode and firing.before.time == time
      mode = firing.next_mode
      firings.push(firing)
    }
  })

  Story { firings, outcome }
}

pub fn Story.log(self) -> Text {
  @firings.map(firing => "{firing.name}@{firing.before.time.round_to(6)}").join(" ")
}

pub fn Story.names(self) -> List<Text> { @firings.map(firing => firing.name) }

// A run that stalls at a table's edge or corner soon fails with these.
pub const few_steps = Settings { until: 10.0, step_limit: 20_000 }
pub const long_steps = Settings { ..few_steps, max_step: 100.0 }

// Runs statements in a mode where x climbs from 0 at a rate of 1.
pub fn climb(statements: Str) -> Story {
  play("state x = 0; state n = 0; mode up \{ x' = 1\n{statements} }; mode other \{}")
}
