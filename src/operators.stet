// The operators and built-in functions of the modeling language.

pub type Unary = negate | abs | sign | sqrt | exp | ln | sin | cos | tan | asin | acos | atan | tanh

pub type Binary =
  | add
  | subtract
  | multiply
  | divide
  | power
  | min
  | max
  | hypot
  | atan2
  | less
  | at_most

pub fn Unary.apply(self, x: F64) -> F64 {
  match self {
    :negate => -x
    :abs => x.abs()
    :sign => x.sign()
    :sqrt => x.sqrt()
    :exp => x.exp()
    :ln => x.ln()
    :sin => x.sin_full_range()
    :cos => x.cos_full_range()
    :tan => x.tan()
    :asin => x.asin()
    :acos => x.acos()
    :atan => x.atan()
    :tanh => x.tanh()
  }
}

// A comparison gives 1 or 0. A NaN always gives a NaN, so that no operator can hide one.
pub fn Binary.apply(self, x: F64, y: F64) -> F64 {
  if x.is_nan() or y.is_nan() { return F64.nan() }
  match self {
    :add => x + y
    :subtract => x - y
    :multiply => x * y
    :divide => x / y
    :power => x.pow(y)
    :min => min(x, y)
    :max => max(x, y)
    :hypot => x.hypot(y)
    :atan2 => x.atan2(y)
    :less => if x < y { 1.0 } else { 0.0 }
    :at_most => if x <= y { 1.0 } else { 0.0 }
  }
}
