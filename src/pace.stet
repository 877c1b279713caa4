// Notices when an event fires endlessly, with less and less between its firings.

// This many gaps in a row below the time resolution count as endless. A few may be chance, as in a
// corner.
pub const endless_streak = 10

// A gap that falls to less than this share of the one before has collapsed, and not dwindled.
const least_ratio = 1e-4

// A gap that's shorter than this may be mostly rounding error, and can't be seen to shrink.
const least_gap = 1e-9

// Each gap between firings is `ratio` times the one before, so they never get past the time
// `limit`.
pub data Trend { ratio: F64, limit: F64 }

// The recent firings of one event, by one clock.
pub type Pace {
  pub readonly last_time: F64,
  pub readonly streak: Size = 0,
  pub readonly trend: Trend? = none,
  last_gap: F64? = none,
  last_ratio: F64? = none,
}

pub fn Pace.new(first_time: F64) -> Pace { Pace { last_time: first_time } }

pub fn Pace.record(edit self, time: F64, resolution: F64) {
  claim @streak == if time - old @last_time < resolution { old @streak + 1 } else { 0 }
  claim identical(@last_time, time)

  gap = time - @last_time
  @streak = if gap < resolution { @streak + 1 } else { 0 }

  // The trend is taken as the streak begins, since later gaps may be mostly rounding error.
  if @streak == 1 { @trend = trend_of(@last_gap, gap, time) }
  @last_ratio = @last_gap.map(previous => gap / previous)
  @last_time = time
  @last_gap = gap
}

fn trend_of(previous_gap: F64?, gap: F64, time: F64) -> Trend? {
  ratio = gap / (try previous_gap)
  if ratio < least_ratio { return none }
  Trend { ratio, limit: time + gap * ratio / (1.0 - ratio) }
}

pub fn Pace.is_endless(self) -> Bool { @streak >= endless_streak }

// Half that rate is enough, and less may be just the error in steady gaps.
pub fn Pace.is_shrinking_like(self, ratio: F64) -> Bool {
  @last_ratio is some(own) and own < ratio.sqrt()
}

// Whether the latest gap has shrunk while the other's hasn't kept up, or is as good as nothing.
pub fn Pace.is_dwindling_beside(self, other: Pace) -> Bool {
  (@last_gap is some(gap) and gap < least_gap)
    or (@last_ratio is some(ratio) and ratio < 1.0 and not other.is_shrinking_like(ratio))
}
