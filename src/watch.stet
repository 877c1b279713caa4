// Remembers which side of zero an event's quantity is on.
//
// Its sign can't say. An event is located a rounding error past zero, so a ball that has just
// bounced is slightly under the ground. If its next hop is too small to clear the ground, the sign
// never changes again, and the ball falls for ever. So a quantity that has been turned back stays
// on its old side, and the place where it turned stands in for zero until it's clear.
import ./bounds { Bounds }
import ./model { Direction }

// A quantity that has been zero since its mode began may be on neither side.
pub type Side = above | below | neither

pub type Watch { side: Side, level: F64 = 0.0 }

// A quantity at one moment. Rounding can account for a value as small as `slack`.
pub data Quantity { value: F64, slope: F64, slack: F64 }

// A quantity that takes longer than this to cover its slack has as good as stopped.
const creep_time = 1e-3

// Starts watching a quantity as its mode begins.
pub fn Watch.new(direction: Direction, now: Quantity) -> Watch {
  if now.is_clear_of_zero() { return Watch { side: side_of(now.value) } }
  side: Side = match direction {
    :falls => :above
    :rises => :below
    :crosses => side_of(now.slope)
  }

  has_passed = Watch { side }.has_crossed(now.value) and now.is_leaving(side)
  if has_passed { Watch { side: side_of(now.value) } } else { held(side, now.value) }
}

fn side_of(value: F64) -> Side {
  if value > 0.0 { :above } else if value < 0.0 { :below } else { :neither }
}

fn Quantity.is_clear_of_zero(self) -> Bool { @value.abs() > @slack }

fn Quantity.is_leaving(self, side: Side) -> Bool {
  match side {
    :above => @slope * creep_time < -@slack
    :below => @slope * creep_time > @slack
    :neither => false
  }
}

// Counts a value as on this side, even if it's a little past zero.
fn held(side: Side, value: F64) -> Watch {
  Watch { side, level: if side_of(value) == side { 0.0 } else { value } }
}

// A NaN counts, so that the search stops where the quantity first has no value.
pub fn Watch.has_crossed(self, value: F64) -> Bool {
  match @side {
    :above => not value >= @level
    :below => not value <= @level
    :neither => value != @level
  }
}

pub fn Watch.may_cross(self, range: Bounds) -> Bool {
  @has_crossed(range.low) or @has_crossed(range.high)
}

// Whether the next crossing is one that an event with this direction waits for.
pub fn Watch.is_armed(self, direction: Direction) -> Bool {
  match direction {
    :falls => @side == :above
    :rises => @side == :below
    :crosses => @side != :neither
  }
}

// Goes back to the true zero once the quantity is clear of it.
pub fn Watch.relax(edit self, value: F64) {
  if side_of(value) == @side { @level = 0.0 }
}

// The watch after a crossing that no reset had a bearing on.
pub fn Watch.passed(self, value: F64) -> Watch {
  held(if value > @level { :above } else { :below }, value)
}

// The watch after a crossing at the value `crossed_at`, where resets acted on the quantity.
pub fn Watch.after_resets(self, crossed_at: F64, now: Quantity) -> Watch {
  if now.is_clear_of_zero() { return Watch { side: side_of(now.value) } }
  onward = @passed(crossed_at).side
  is_turned_back = side_of(now.value) == @side or not now.is_leaving(@side)
  held(if is_turned_back { @side } else { onward }, now.value)
}
