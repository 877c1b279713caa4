// Takes a model's measures for each ball design, and sets them side by side.
import ./formula { Givens }
import ./model { Measure, Model, Peak }
import ./peaks
import ./run { Ending, Firing, Outcome }
import ./settings { Settings }
import ./sheet { Column, Format, Sheet }

// One design's run. It has a value for each measure, or none if the moment never came.
pub data Trial { design: Text, values: List<F64?>, outcome: Outcome }

fn after_firing(measure: Measure, firing: Firing, givens: Givens, so_far: F64?) -> F64? {
  match measure.method {
    :count(event) if event == firing.name => so_far.map(count => count + 1.0)
    :at_first(event, formula) if event == firing.name and so_far is none => {
      formula.value(givens, firing.before)
    }
    :at_last(event, formula) if event == firing.name => formula.value(givens, firing.before)
    :count(_) | :at_first(_, _) | :at_last(_, _) | :at_end(_) | :at_peak(_) => so_far
  }
}

// A run that was diagnosed has no true end, so only its firsts can be trusted.
fn after_run(measure: Measure, outcome: Outcome, givens: Givens, so_far: F64?) -> F64? {
  match measure.method {
    :at_first(_, _) => so_far
    _ if outcome.ending is :diagnosed(_) => none
    :count(_) | :at_last(_, _) | :at_peak(_) => so_far
    :at_end(formula) => formula.value(givens, outcome.point)
  }
}

pub fn trial(model: Model, design: Str, givens: Givens, settings: Settings) -> Trial {
  var values = List<F64?>(), sought = List<(Size, Peak)>()
  for at, measure in model.measures {
    values.push(if measure.method is :count(_) { 0.0 } else { none })
    if measure.method is :at_peak(peak) { sought.push((at, peak)) }
  }

  outcome = run.simulate(model, givens, settings, happening => {
    for (at, peak) in sought {
      values[at] = peaks.after(peak, happening, givens, settings.resolution, values[at])
    }

    :fired(firing) = happening else return
    for at, measure in model.measures {
      values[at] = after_firing(measure, firing, givens, values[at])
    }
  })

  for at, measure in model.measures { values[at] = after_run(measure, outcome, givens, values[at]) }

  Trial { design, values, outcome }
}

fn value_cell(measure: Measure, value: F64?, format: Format) -> Text {
  number = value else return if format == :csv { "" } else { "-" }
  if measure.method is :count(_) { number.to_fixed(0) } else { format.number(number) }
}

// Is empty if the baseline prints as zero, since a share of a rounding error means nothing.
fn change_cell(value: F64?, baseline: F64?) -> Text {
  (some(new), some(base)) = (value, baseline) else return ""
  percent = 100.0 * (new - base) / base.abs()
  if base.abs() < 5e-7 or not percent.is_finite() { return "" }
  "({if percent < 0.0 { "-" } else { "+" }}{percent.abs().to_fixed(1)}%)"
}

fn ending_cell(ending: Ending) -> Text {
  match ending {
    :stopped(event) => event
    :time_up => "(time up)"
    :diagnosed(_) => "(diagnosis)"
  }
}

// A row for each measure, and a column for each trial. The first trial is the baseline.
pub fn lines(measures: [Measure], trials: [Trial], format: Format) -> List<Text> {
  var columns: List<List<Text>> = [
    ["measure"] + measures.map(measure => measure.name) + ["ended by"],
  ]
  for position, tried in trials {
    var values: List<Text> = [tried.design], changes: List<Text> = [""]
    for at, measure in measures {
      values.push(value_cell(measure, tried.values[at], format))
      changes.push(change_cell(tried.values[at], trials[0].values[at]))
    }

    columns.push(values + [ending_cell(tried.outcome.ending)])
    if position > 0 and format == :aligned { columns.push(changes + [""]) }
  }

  layout = Sheet {
    format,
    columns: List.filled_by(columns.size, at => Column {
      ..sheet.words("", columns[at]),
      is_numeric: at > 0,
    }),
  }

  List.filled_by(columns[0].size, row => layout.row(columns.map(column => column[row])))
}
