// The reasons that a run can't go on.
import ./pace { Trend }
import ./tables { Miss }

pub type Diagnosis =
  | endless(event: Text, trend: Trend?)
  | dwindling(event: Text, ratio: F64)
  | undefined(subject: Text)
  | undefined_rate(state: Text)
  | off_table(subject: Text, miss: Miss)
  | too_abrupt(state: Text)
  | out_of_steps(limit: Int)

// Blames a table for a value that's missing, if one is at fault.
pub fn Diagnosis.missing(subject: Str, miss: Miss?) -> Diagnosis {
  if miss is some(found) { :off_table(subject, found) } else { :undefined(subject) }
}

const endless_advice =
  "Give it a condition, such as a least speed, and go to another mode when that isn't met."

pub fn Diagnosis.explanation(self) -> Text {
  match self {
    :endless(event, some(trend)) => "event `{event}` fires endlessly (Zeno behavior).\n"
      + "Each gap between firings is about {trend.ratio.round_to(4)} times the one before, so "
      + "they pile up at t = {trend.limit.to_fixed(6)}. That time assumes the ratio holds.\n"
      + endless_advice
    :endless(event, none) => "event `{event}` fires endlessly (Zeno behavior).\n"
      + "It fired {pace.endless_streak} times in a row within --resolution of the time before.\n"
      + endless_advice
    :dwindling(event, ratio) => "event `{event}` fires endlessly.\n"
      + "Each stay in its mode lasts about {ratio.round_to(4)} times the one before, and they're "
      + "now shorter than --resolution.\n{endless_advice}"
    :undefined(subject) => "{subject} isn't a finite number."
    :undefined_rate(state) => "the rate of `{state}` stops being a finite number here. "
      + "Look for a division by zero, or a root or a power of a negative number."
    :off_table(subject, miss) => {
      inputs = miss.inputs.map(input => "{input}").join(" and ")
      ranges = miss.ranges.map(((low, high)) => "{low} to {high}").join(" by ")
      "{subject} needs table `{miss.table}` at {inputs}, outside its range of {ranges}.\n"
        + "Give the table more points, or mark it `clamped`."
    }
    :too_abrupt(state) => "`{state}` changes too abruptly for even the shortest step to meet "
      + "--tolerance. It may be running off to infinity."
    :out_of_steps(limit) => "the run has taken {limit.with_commas()} steps, which is its "
      + "--step-limit. If the steps are tiny, look for a rate that flips back and forth, as "
      + "friction does at rest, and give that moment an event."
  }
}
