// The reasons that a run can't go on.
import ./pace { Trend }

pub type Diagnosis =
  | endless(event: Text, trend: Trend?)
  | undefined(subject: Text)
  | undefined_rate(state: Text)
  | too_abrupt(state: Text)
  | out_of_steps(limit: Int)

pub fn Diagnosis.explanation(self) -> Text {
  match self {
    :endless(event, trend) => explain_endless(event, trend)
    :undefined(subject) => "{subject} isn't a finite number."
    :undefined_rate(state) => "the rate of `{state}` stops being a finite number here. "
      + "Look for a division by zero, or a root or a power of a negative number."
    :too_abrupt(state) => "`{state}` changes too abruptly for even the shortest step to meet "
      + "--tolerance. It may be running off to infinity."
    :out_of_steps(limit) => "the run has taken {limit.with_commas()} steps, which is its "
      + "--step-limit. If the steps are tiny, look for a rate that flips back and forth, as "
      + "friction does at rest, and give that moment an event."
  }
}

fn explain_endless(event: Str, trend: Trend?) -> Text {
  evidence: Text = if trend is some(shrinking) and shrinking.ratio >= 1e-4 {
    "Each gap between firings is about {shrinking.ratio.round_to(4)} times the one before, so "
      + "they pile up at t = {shrinking.limit.to_fixed(6)}."
  } else {
    "It fired {pace.endless_streak} times in a row within --resolution of the time before."
  }

  "event `{event}` fires endlessly (Zeno behavior).\n{evidence}\n"
    + "Give it a condition, such as a least speed, and go to another mode when that isn't met."
}
