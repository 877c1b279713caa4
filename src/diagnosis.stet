// The reasons that a run can't go on.

pub type Diagnosis =
  | undefined(subject: Text)
  | undefined_rate(state: Text)
  | too_abrupt(state: Text)
  | out_of_steps(limit: Int)

pub fn Diagnosis.explanation(self) -> Text {
  match self {
    :undefined(subject) => "{subject} isn't a finite number."
    :undefined_rate(state) => "the rate of `{state}` stops being a finite number here. "
      + "Look for a division by zero, or a root or a power of a negative number."
    :too_abrupt(state) => "`{state}` changes too abruptly for even the shortest step to meet "
      + "--tolerance. It may be running off to infinity."
    :out_of_steps(limit) => "the run has taken {limit.with_commas()} steps, which is its "
      + "--step-limit. If the steps are tiny, look for a rate that flips back and forth, as "
      + "friction does at rest, and give that moment an event."
  }
}
