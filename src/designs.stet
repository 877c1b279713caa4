// Works out the parameters for one ball design.
import ./model { Design, Model }

// The design that changes nothing.
pub const baseline_name = "baseline"

// The baseline comes first.
pub fn all(model: Model) -> List<Design> {
  [Design { name: baseline_name, changes: Map() }] + model.designs
}

// A parameter that isn't pinned follows its formula, and so the parameters that it's made from.
fn with_pinned(model: Model, pinned: Map<Size, F64>) -> List<F64> {
  var values = List<F64>()
  for at, parameter in model.parameters {
    values.push(pinned.get(at) else parameter.formula.fixed_value(values))
  }

  values
}

// A design's formulas read the baseline's values. `overrides` hold for every design, whatever it
// says.
pub fn parameters(model: Model, design: Design, overrides: Map<Size, F64>) -> List<F64> {
  baseline = with_pinned(model, overrides)
  var pinned = Map<Size, F64>()
  for at, formula in design.changes { pinned[at] = formula.fixed_value(baseline) }
  for at, value in overrides { pinned[at] = value }
  with_pinned(model, pinned)
}
