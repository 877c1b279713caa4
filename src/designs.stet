// Works out the parameters for one ball design.
import ./formula { Givens }
import ./model { Design, Model }

// The design that changes nothing.
pub const baseline_name = "baseline"

// The baseline comes first.
pub fn all(model: Model) -> List<Design> {
  [Design { name: baseline_name, changes: Map() }] + model.designs
}

// A parameter that isn't pinned follows its formula, and so the parameters that it's made from.
fn with_pinned(model: Model, pinned: Map<Size, F64>) -> List<F64> {
  claim result.size == model.parameters.size
  claim every at, value in result {
    identical(
      value,
      pinned.get(at) else model.parameters[at].formula.fixed_value(result[..at], model.tables),
    )
  }

  var values = List<F64>()
  for at, parameter in model.parameters {
    values.push(pinned.get(at) else parameter.formula.fixed_value(values, model.tables))
  }

  values
}

// A design's formulas read the baseline's values. `overrides` hold for every design, whatever it
// says.
pub fn parameters(model: Model, design: Design, overrides: Map<Size, F64>) -> List<F64> {
  // No other design has a say.
  claim result.size == model.parameters.size
  claim every at, value in result {
    identical(value, overrides.get(at) else match design.changes.get(at) {
      some(change) => change.fixed_value(with_pinned(model, overrides), model.tables)
      none => model.parameters[at].formula.fixed_value(result[..at], model.tables)
    })
  }

  baseline = with_pinned(model, overrides)
  var pinned = Map<Size, F64>()
  for at, formula in design.changes {
    invariant every done, _ in pinned { design.changes.has(done) }
    invariant every done, change in design.changes {
      _rest.has(done)
        or (pinned.get(done) is some(value)
          and identical(value, change.fixed_value(baseline, model.tables)))
    }

    pinned[at] = formula.fixed_value(baseline, model.tables)
  }

  spec changed = pinned
  for at, value in overrides {
    invariant every other: Size {
      identical(
        pinned.get(other),
        if overrides.has(other) and not _rest.has(other) {
          overrides.get(other)
        } else {
          changed.get(other)
        },
      )
    }

    pinned[at] = value
  }

  with_pinned(model, pinned)
}

pub fn givens(model: Model, design: Design, overrides: Map<Size, F64>) -> Givens {
  claim identical(result.parameters, parameters(model, design, overrides))

  Givens { parameters: parameters(model, design, overrides), tables: model.tables }
}
