// Works out the parameters and tables for one ball design.
import ./formula { Givens, no_point }
import ./model { Design, Model }
import ./tables { Miss, Table }

// The design that changes nothing.
pub const baseline_name = "baseline"

// The baseline comes first.
pub fn all(model: Model) -> List<Design> { [Design { name: baseline_name }] + model.designs }

fn tables_of(model: Model, design: Design) -> List<Frozen<Table>> {
  claim result.size == model.tables.size
  claim every at, table in result {
    identical(table, design.tables.get(at) else model.tables[at])
  }

  List.filled_by(model.tables.size, at => design.tables.get(at) else model.tables[at])
}

// A parameter that isn't pinned follows its formula, and so the parameters that it's made from.
fn with_pinned(model: Model, tables: [Frozen<Table>], pinned: Map<Size, F64>) -> List<F64> {
  claim result.size == model.parameters.size
  claim every at, value in result {
    identical(
      value,
      pinned.get(at) else model.parameters[at].formula.fixed_value(result[..at], tables),
    )
  }

  var values = List<F64>()
  for at, parameter in model.parameters {
    values.push(pinned.get(at) else parameter.formula.fixed_value(values, tables))
  }

  values
}

// A design's formulas read the baseline's values and tables. `overrides` hold for every design,
// whatever it says.
fn parameters(model: Model, design: Design, overrides: Map<Size, F64>) -> List<F64> {
  // No other design has a say.
  spec tables = tables_of(model, design)
  claim result.size == model.parameters.size
  claim every at, value in result {
    identical(value, overrides.get(at) else match design.changes.get(at) {
      some(change) => change.fixed_value(with_pinned(model, model.tables, overrides), model.tables)
      none => model.parameters[at].formula.fixed_value(result[..at], tables)
    })
  }

  baseline = with_pinned(model, model.tables, overrides)
  var pinned = Map<Size, F64>()
  for at, formula in design.changes {
    invariant every done, _ in pinned { design.changes.has(done) }
    invariant every done, change in design.changes {
      _rest.has(done)
        or (pinned.get(done) is some(value)
          and identical(value, change.fixed_value(baseline, model.tables)))
    }

    pinned[at] = formula.fixed_value(baseline, model.tables)
  }

  spec changed = pinned
  for at, value in overrides {
    invariant every other: Size {
      identical(
        pinned.get(other),
        if overrides.has(other) and not _rest.has(other) {
          overrides.get(other)
        } else {
          changed.get(other)
        },
      )
    }

    pinned[at] = value
  }

  with_pinned(model, tables_of(model, design), pinned)
}

pub fn givens(model: Model, design: Design, overrides: Map<Size, F64>) -> Givens {
  claim identical(result.parameters, parameters(model, design, overrides))
  claim identical(result.tables, tables_of(model, design))

  var baseline = Givens {
    parameters: with_pinned(model, model.tables, overrides),
    tables: model.tables,
  }

  note_misses(edit baseline, (so_far, at) => model.parameters[at].formula.miss(so_far, no_point))

  var own = Givens {
    parameters: parameters(model, design, overrides),
    tables: tables_of(model, design),
  }

  note_misses(edit own, (so_far, at) => match design.changes.get(at) {
    some(change) => change.miss(baseline, no_point)
    none => model.parameters[at].formula.miss(so_far, no_point)
  })

  own
}

fn note_misses(edit known: Givens, miss_of: fn(Givens, Size) -> Miss?) {
  for at in 0..known.parameters.size {
    if known.parameters[at].is_nan() and miss_of(known, at) is some(miss) {
      known.misses[at] = miss
    }
  }
}
