// The trajectory: the state at regular times, on both sides of each event, and at the end. The
// samples are read off the steps, so asking for more of them doesn't change the run.
import printf
import ./formula { Givens, Point }
import ./model { Definition, Model }
import ./run { Outcome }
import ./settings { Settings }
import ./sheet { Format, Sheet }

// `extras` are shown beside the state variables.
pub data Sampling { interval: F64, extras: List<Definition> }

// Rounds to 15 digits, so that three samples of 0.1 come to 0.3.
fn Sampling.time(self, count: Int) -> F64 {
  time = F64(count) * @interval
  printf.parse_double(printf.format_double(time, 'e', 14)).value
}

pub fn write(
  model: Model,
  givens: Givens,
  settings: Settings,
  sampling: Sampling,
  format: Format,
  print: fn(Str),
) -> Outcome {
  var table = Sheet {
    format,
    columns: [sheet.numbers("t"), sheet.words("mode", model.mode_names())],
  }

  for shown in model.states + sampling.extras { table.columns.push(sheet.numbers(shown.name)) }
  table.columns.push(sheet.words("event", []))
  print(table.header())

  sample(model, givens, settings, sampling, (mode, point, event) => {
    var cells: List<Text> = [format.number(point.time), model.modes[mode].name]
    extras = sampling.extras.map(extra => extra.formula.value(givens, point))
    for value in point.state + extras { cells.push(format.number(value)) }
    cells.push(event)
    print(table.row(cells))
  })
}

// Passes on each row's mode and point, and the name of the event that's about to fire, if any.
fn sample(
  model: Model,
  givens: Givens,
  settings: Settings,
  sampling: Sampling,
  add_row: fn(Size, Point, Str),
) -> Outcome {
  var count = 0, time = 0.0, is_end_shown = false
  outcome = run.simulate(model, givens, settings, happening => match happening {
    :moved(motion) => {
      is_end_shown = false
      while time < motion.end_time {
        point = motion.step.at((time - motion.step.start_time) / motion.step.length)
        add_row(motion.mode, Point { ..point, time }, "")
        count += 1
        time = sampling.time(count)
      }
    }
    :fired(firing) => {
      is_end_shown = true
      add_row(firing.mode, firing.before, firing.name)
      if firing.next_mode != firing.mode or firing.after != firing.before {
        add_row(firing.next_mode, firing.after, "")
      }
    }
  })

  if not is_end_shown { add_row(outcome.mode, outcome.point, "") }
  outcome
}
