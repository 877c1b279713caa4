// The event log: when each event fired, the state just before it, and what it changed.
import ./formula { Givens }
import ./model { Model }
import ./run { Firing, Outcome }
import ./settings { Settings }
import ./sheet { Format, Sheet }

pub fn write(
  model: Model,
  givens: Givens,
  settings: Settings,
  format: Format,
  print: fn(Str),
) -> Outcome {
  modes = model.mode_names()
  columns = [
    sheet.numbers("t"),
    sheet.words("event", model.event_names()),
    sheet.words("from", modes),
    sheet.words("to", modes),
  ]
    + model.states.map(state => sheet.numbers(state.name))
    + [sheet.words("changes", [])]
  log = Sheet { format, columns }
  print(log.header())
  run.simulate(model, givens, settings, happening => {
    if happening is :fired(firing) { print(log.row(cells(model, firing, format))) }
  })
}

fn cells(model: Model, firing: Firing, format: Format) -> List<Text> {
  var changes = List<Text>()
  for at, value in firing.after.state {
    if value != firing.before.state[at] {
      changes.push("{model.states[at].name} := {format.number(value)}")
    }
  }

  var row: List<Text> = [
    format.number(firing.before.time),
    firing.name,
    model.modes[firing.mode].name,
    model.modes[firing.next_mode].name,
  ]
  for value in firing.before.state { row.push(format.number(value)) }
  row.push(changes.join("; "))
  row
}
