// Notices when an event fires endlessly, with less and less between its firings.
import ./diagnosis { Diagnosis }

// This many gaps in a row below the time resolution count as endless. A few may be chance, as in a
// corner.
pub const endless_streak = 10

// A gap that falls to less than this share of the one before has collapsed, and not dwindled.
const least_ratio = 1e-4

// A gap that's shorter than this may be mostly rounding error, and can't be seen to shrink.
const least_gap = 1e-9

// Each gap between firings is `ratio` times the one before, so they never get past the time
// `limit`.
pub data Trend { ratio: F64, limit: F64 }

// The recent firings of one event, by one clock.
type Pace {
  last_time: F64,
  streak: Size = 0,
  trend: Trend? = none,
  last_gap: F64? = none,
  last_ratio: F64? = none,
}

fn Pace.new(first_time: F64) -> Pace { Pace { last_time: first_time } }

fn Pace.record(edit self, time: F64, resolution: F64) {
  claim @streak == if time - old @last_time < resolution { old @streak + 1 } else { 0 }
  claim identical(@last_time, time)

  gap = time - @last_time
  @streak = if gap < resolution { @streak + 1 } else { 0 }

  // The trend is taken as the streak begins, since later gaps may be mostly rounding error.
  if @streak == 1 { @trend = trend_of(@last_gap, gap, time) }
  @last_ratio = @last_gap.map(previous => gap / previous)
  @last_time = time
  @last_gap = gap
}

fn trend_of(previous_gap: F64?, gap: F64, time: F64) -> Trend? {
  ratio = gap / (try previous_gap)
  if ratio < least_ratio { return none }
  Trend { ratio, limit: time + gap * ratio / (1.0 - ratio) }
}

fn Pace.is_endless(self) -> Bool { @streak >= endless_streak }

// Half that rate is enough, and less may be just the error in steady gaps.
fn Pace.is_shrinking_like(self, ratio: F64) -> Bool {
  @last_ratio is some(own) and own < ratio.sqrt()
}

// Whether the latest gap has shrunk while the other's hasn't kept up, or is as good as nothing.
fn Pace.is_dwindling_beside(self, other: Pace) -> Bool {
  (@last_gap is some(gap) and gap < least_gap)
    or (@last_ratio is some(ratio) and ratio < 1.0 and not other.is_shrinking_like(ratio))
}

// An event's pace by the run's time, and by the time spent in its own mode and elsewhere. Those two
// notice hops that shrink to nothing while each bounce between them takes a fixed time.
// `dwindled` is how many stays in a row have shrunk in that way.
type Clocks { overall: Pace, in_mode: Pace, elsewhere: Pace, dwindled: Size = 0 }

fn Clocks.new(time: F64, mode_time: F64) -> Clocks {
  Clocks { overall: Pace(time), in_mode: Pace(mode_time), elsewhere: Pace(time - mode_time) }
}

// Counts the stay in its mode that a firing has ended. If the stays are now endless, returns the
// ratio by which they dwindle.
//
// A mode may be brief by design, so its stays count only if they keep dwindling. And if the rest of
// the bounce is shrinking too, the overall pace will tell.
fn Clocks.record_stay(edit self, time: F64, mode_time: F64, resolution: F64) -> F64? {
  @in_mode.record(mode_time, resolution)
  @elsewhere.record(time - mode_time, resolution)
  @dwindled = if @in_mode.is_dwindling_beside(@elsewhere) { @dwindled + 1 } else { 0 }

  ratio = (try @in_mode.trend).ratio
  is_endless = @overall.streak == 0
    and @dwindled >= endless_streak
    and @in_mode.is_endless()
    and not @elsewhere.is_shrinking_like(ratio)
  if is_endless { ratio } else { none }
}

// The pace of every event in a run.
pub type Paces {
  mode_times: List<F64>,                        // This is the time spent so far in each mode.
  by_event: Map<(Size, Text), Clocks> = Map(),  // The key is an event's mode and name.
}

pub fn Paces.new(mode_count: Size) -> Paces { Paces { mode_times: List.filled(mode_count, 0.0) } }

pub fn Paces.spend(edit self, mode: Size, time: F64) { @mode_times[mode] += time }

// A firing at this time would make ten gaps in a row below the resolution.
spec fn ends_streak(so_far: Pace, time: F64, resolution: F64) -> Bool {
  so_far.streak >= 9 and time - so_far.last_time < resolution
}

// Counts a firing at this time, and fails if its event is now endless.
pub fn Paces.check(edit self, mode: Size, event: Text, time: F64, resolution: F64) {
  spec so_far = (old @by_event).get((mode, event))
  spec is_tenth_gap = so_far is some(known) and ends_streak(known.overall, time, resolution)
  spec is_tenth_stay = so_far is some(known)
    and (old @mode_times).get(mode) is some(spent)
    and ends_streak(known.in_mode, spent, resolution)

  claim if is_tenth_gap { fails :endless(_, _) }
  claim if fails { is_tenth_gap or is_tenth_stay }

  // Each firing is counted, and for its own event only.
  spec streak = if so_far is some(known) and time - known.overall.last_time < resolution {
    known.overall.streak + 1
  } else {
    0
  }

  claim if succeeds {
    @by_event.get((mode, event)) is some(now)
      and identical(now.overall.last_time, time)
      and now.overall.streak == streak
  }

  claim every key, other in old @by_event {
    key == (mode, event) or (@by_event.get(key) is some(now) and identical(now, other))
  }

  mode_time = @mode_times[mode]
  edit clocks = @by_event.get((mode, event)) else {
    @by_event[(mode, event)] = Clocks(time, mode_time)
    return
  }

  clocks.overall.record(time, resolution)
  if clocks.overall.is_endless() { fail Diagnosis.endless(event, clocks.overall.trend) }
  if clocks.record_stay(time, mode_time, resolution) is some(ratio) {
    fail Diagnosis.dwindling(event, ratio)
  }
}
