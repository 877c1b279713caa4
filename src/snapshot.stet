// An event's quantity at one moment, and how it came to be there.

// A quantity that has been zero since its mode began may be on neither side.
pub type Side = above | below | neither

pub fn side_of(value: F64, level: F64 = 0.0) -> Side {
  claim (result == :above) == (value > level) and (result == :below) == (value < level)

  if value > level { :above } else if value < level { :below } else { :neither }
}

// `Machine.snapshot` measures all of this but the origin, which origins.stet fills in.
pub data Snapshot {
  time: F64,
  value: F64,
  slope: F64,
  slack: F64,       // A value as small as this counts as zero.
  blur: F64,        // This is the rounding error in the value, and is far less than that.
  slope_blur: F64,  // This is the rounding error in the slope.
  origin: Origin = Origin {},
}

// How a quantity came to be at zero. Its value can't say, since rounding may leave it on either
// side. Several of these can hold at once.
pub data Origin {
  // If it has just come from afar and crossed, this is the slope that it had.
  entry: F64 = 0.0,

  // If the start of the run or an event has sent it off from zero, this is the slope that it got.
  launch: F64 = 0.0,

  // A bounce has left it heading across zero, and it has yet to cross, whatever its value says.
  is_sent_in: Bool = false,

  // It has just been put at zero, or has stood there, and so has yet to leave.
  is_placed: Bool = false,
}

// A quantity that takes longer than this to cover its slack has as good as stopped, unless
// it still has this share of the speed that it crossed with.
pub const creep_time = 1e-3
const kept_share = 1e-3

// The steps' errors in an earlier mode may have left a quantity this many times its slack from
// zero.
const near_zero = 1e3

pub spec fn Snapshot.is_at_zero(self) -> Bool { @value.abs() <= @slack }

pub fn Snapshot.is_clear_of_zero(self) -> Bool {
  claim if @slack >= 0.0 { result == (@value > @slack or @value < -@slack) }

  @value.abs() > @slack
}

// Whether it has as good as stopped, at zero or near it.
pub fn Snapshot.is_lying(self) -> Bool {
  @value.abs() <= near_zero * @slack and @slope.abs() * creep_time <= @slack
}

pub fn Snapshot.is_rebounding(self) -> Bool {
  @heading(@origin.launch) != :neither and @heading(@origin.launch) == @heading(@slope)
}

// The longest that a hop which starts at this slope can last, if it never gets clear of zero.
pub fn Snapshot.longest_hop(self, slope: F64) -> F64 { 4.0 * @slack / slope.abs() }

// The slope with which it left zero, or is leaving.
pub fn Snapshot.first_slope(self) -> F64 {
  if @heading(@origin.launch) == :neither { @slope } else { @origin.launch }
}

// Which way a slope takes the quantity. One that rounding can account for takes it neither way.
pub fn Snapshot.heading(self, slope: F64) -> Side {
  claim if @slope_blur >= 0.0 {
    (result == :above) == (slope > @slope_blur) and (result == :below) == (slope < -@slope_blur)
  }

  if slope.abs() > @slope_blur { side_of(slope) } else { :neither }
}

pub fn Snapshot.is_leaving(self, side: Side) -> Bool {
  claim if result and @slack >= 0.0 { side != :neither and side_of(-@slope) == side }
  claim if 0.0 <= @slack <= 1e-9 and 2e-6 <= @slope.abs() <= 1e50 {
    result == (side_of(-@slope) == side)
  }

  // However slowly it crossed, it hasn't stopped if it has lost no speed.
  claim if side == :above and @slope <= @origin.entry < 0.0 { result }
  claim if side == :below and @slope >= @origin.entry > 0.0 { result }

  has_kept_on =
    side_of(@slope) == side_of(@origin.entry) and @slope.abs() >= kept_share * @origin.entry.abs()
  match side {
    :above => @slope * creep_time < -@slack or (has_kept_on and @slope < 0.0)
    :below => @slope * creep_time > @slack or (has_kept_on and @slope > 0.0)
    :neither => false
  }
}

// Whether this change of slope stopped it or turned it back, from the way that it's heading now.
pub fn Snapshot.is_turn(self, before: F64, after: F64) -> Bool {
  way = @heading(@slope)
  changed = Snapshot { ..self, slope: after, origin: Origin { entry: before } }
  way != :neither and @heading(before) == way and not changed.is_leaving(side_of(-before))
}
