// Remembers which side of zero an event's quantity is on.
//
// Its sign can't say. An event is located a rounding error past zero, so a ball that has just
// bounced is slightly under the ground. If its next hop is too small to clear the ground, the sign
// never changes again, and the ball falls for ever. So a quantity that has been turned back stays
// on its old side, and the place where it turned stands in for zero until it's clear.
//
// Nor can its value always show that it crossed. A rebound's hop may be too brief for the search's
// grid, or too low to make up for the rounding. So a rebound is marked, and the search follows it.
// And where rounding hides which side of zero a hop is on, its slope says when it has come back.
//
// These words for a quantity at zero sound alike, but each has one meaning in the code:
// - *Lying* is about the present: it's at or near zero, and as good as stopped. See `is_lying`.
// - A *lull* begins when it's found lying there, and lasts until it has outrun the run's errors.
//   In a lull it can't cross. See lull.stet.
// - *Standing* is about the past: it was still, and at zero, until this moment's events. So it
//   counts as placed there, though it may now be moving. See origins.stet.
// - *Held* is about the rates: one that flips, as friction does, pushes it back from both sides.
//   See arrival.stet. A watch remembers that by its `Footing`, as *caught* and then *stuck*.
import ./bounds { Bounds }
import ./model { Direction }
import ./snapshot { Side, Snapshot, creep_time, side_of }

pub type Watch {
  pub readonly side: Side,
  level: F64 = 0.0,
  slack: F64 = 0.0,
  pub readonly rebound: Rebound? = none,
  hop: Hop? = none,
  pub footing: Footing = :free,
  pub lull_until: F64? = none,  // It lies at zero until this time, so any crossing is an error.
}
  // What stands in for zero is never short of it, so a quantity that only touches zero can't cross.
  claim @side == :neither or side_of(@level) != @side

  // A hop's rule can't hide a rebound's crossing.
  claim @rebound is none or @hop is none

// A quantity that a flipping rate holds at zero jitters there by the steps' errors, so it's marked
// until it really moves away.
pub type Footing =
  | free
  | starting  // It began its mode at zero, so it can cross but can't arrive.
  | stuck     // It has arrived, and can do neither.
  | caught    // It began its mode held at zero, so it arrives at once, from no particular side.

// An event has sent the quantity from zero toward the other side, so it's sure to cross. Its value
// can say when only if it gets as far as `least_height`.
pub data Rebound { least_height: F64 }

// The quantity has set out from zero, and may not get clear of it before `end_time`. Until then,
// while its distance past zero is within `blurred`, it crosses by coming back faster than `speed`.
type Hop { end_time: F64, speed: F64, blurred: Bounds }

// A value has to be this many times its rounding error for the time of a hop to be read from it.
pub const legible_height = 1e3

// A hop comes back at least this many times as fast as the rounding error in its slope, so that
// the rebound from it can still be told from none.
const legible_speed = 1e5

// The watch is on this value's side of the true zero, and goes by the sign alone.
spec fn Watch.is_plain(self, value: F64) -> Bool {
  @side == side_of(value) and @level == 0.0 and @rebound is none and @hop is none
}

// A quantity that's at this value has crossed as soon as it's past both that and zero.
spec fn Watch.catches_beyond(self, value: F64) -> Bool { @level == 0.0 or identical(@level, value) }

// The quantity is in a hop, and rounding hides which side it's on.
spec fn Watch.is_blurred(self, time: F64, value: F64) -> Bool {
  @hop is some(hop) and time < hop.end_time and hop.blurred.has(@distance_past(value))
}

// Watches a quantity whose sign says which side it's on.
pub fn Watch.by_sign(value: F64) -> Watch { Watch { side: side_of(value) } }

// Watches a quantity that a flipping rate holds at zero as its mode begins.
pub fn Watch.caught(direction: Direction, value: F64) -> Watch {
  claim result.footing == :caught

  side: Side = match direction {
    :falls => :above
    :rises => :below
    :crosses => :neither
  }

  Watch.on_side(side, value, :caught)
}

// Starts watching any other quantity as its mode begins. If its event has a `goto`, a rebound
// that's passing through the mode may depend on it to get any further.
pub fn Watch.new(direction: Direction, now: Snapshot, has_goto: Bool = false) -> Watch {
  claim now.value.is_nan() or not result.has_crossed(now.value)
  claim result.footing is :free | :starting
  claim if now.is_clear_of_zero() { result.is_plain(now.value) and result.footing == :free }

  // A quantity at zero is waited for, unless it's already past and on its way.
  spec is_waiting = match direction {
    :falls => now.value >= 0.0 or now.slope >= 0.0
    :rises => now.value <= 0.0 or now.slope <= 0.0
    :crosses => false
  }

  claim if now.is_at_zero() and is_waiting {
    result.is_armed(direction) and result.catches_beyond(now.value)
  }

  // One that was put there or has stood there is waited for, whichever side rounding left it on.
  claim if now.is_at_zero() and direction != :crosses and now.origin.is_placed {
    result.is_armed(direction) and result.catches_beyond(now.value)
  }

  // So is a ball that a bounce off something else has sent into the ground.
  claim if now.is_at_zero() and now.origin.is_sent_in and now.slope < 0.0 and direction != :rises {
    result.side == :above and result.catches_beyond(now.value)
  }

  // A mode that waits for a rebound to leave zero always follows it, even if it's already past.
  spec way = if direction == :rises { Side.above } else { Side.below }
  spec is_rebound = now.heading(now.origin.launch) == way and now.heading(now.slope) == way
  claim if now.is_at_zero() and direction != :crosses and has_goto and is_rebound {
    result.is_armed(direction) and result.rebound is not none
  }

  if now.is_clear_of_zero() { return Watch.by_sign(now.value) }
  side: Side = match direction {
    :falls => :above
    :rises => :below
    :crosses if now.origin.is_sent_in => side_of(-now.slope)
    :crosses => now.heading(now.first_slope())
  }

  has_passed = not (now.origin.is_placed or now.origin.is_sent_in)
    and Watch { side }.has_crossed(now.value)
    and now.is_leaving(side)
  if has_passed and not (now.is_rebounding() and has_goto) { return Watch.by_sign(now.value) }

  footing: Footing = if now.is_leaving(side) { :free } else { :starting }
  Watch.on_side(side, now.value, footing).resumed(now)
}

// The watch after an event that may have changed how the quantity is moving.
pub fn Watch.resumed(self, now: Snapshot) -> Watch {
  claim result.side == @side and identical(result.level, @level) and result.footing == @footing
  claim if now.is_clear_of_zero() { result.rebound is none and result.hop is none }

  // A rebound is marked just when a launch that's more than rounding is still heading across.
  spec way = @onward(now.value)
  claim if now.is_at_zero() and @side != :neither {
    (result.rebound is not none)
      == (now.heading(now.origin.launch) == way and now.heading(now.slope) == way)
  }

  var watch = Watch { side: @side, level: @level, slack: now.slack, footing: @footing }
  if now.is_clear_of_zero() or @side == :neither { return watch }
  if now.is_rebounding() and @across(now.slope) > 0.0 {
    watch.rebound = Rebound { least_height: legible_height * now.blur }
  } else if not now.is_leaving(@side) {
    watch.hop = @hop_from(now)
  }

  watch
}

fn Watch.hop_from(self, now: Snapshot) -> Hop {
  // It isn't over until the quantity is coming back at least as fast as it left.
  claim not result.speed < -@across(now.first_slope())

  // At ordinary sizes and speeds, it hides a crossing for no more than 1e-9 past its start.
  claim if 0.0 <= now.blur <= 1e-10 and 0.0 <= now.slope_blur <= 1e-12 {
    result.blurred.high <= 1e-9
  }

  away = -@across(now.first_slope())
  is_thrown = away > now.slope_blur
  least_speed = legible_speed * now.slope_blur
  blur = now.blur + least_speed * creep_time  // This leaves it room to reach that speed.

  // Rounding can lift a ball a little at each bounce, and the fall from there would keep it going.
  height = -@distance_past(now.value)
  lift = if is_thrown and height <= legible_height * now.blur { height } else { 0.0 }
  Hop {
    end_time: now.time + if is_thrown { now.longest_hop(away) } else { creep_time },
    speed: max(away, least_speed),
    blurred: Bounds { low: -lift - blur, high: blur },
  }
}

// Signs a change or a slope so that it's positive toward the other side.
pub fn Watch.across(self, amount: F64) -> F64 {
  match @side {
    :above => -amount
    :below => amount
    :neither => 0.0
  }
}

pub fn Watch.distance_past(self, value: F64) -> F64 { @across(value - @level) }

// Like `distance_past`, but either way counts for a quantity that's on neither side.
pub fn Watch.distance_out(self, value: F64) -> F64 {
  if @side == :neither { (value - @level).abs() } else { @distance_past(value) }
}

// Counts a value as on this side, even if it's a little past zero.
fn Watch.on_side(side: Side, value: F64, footing: Footing = :free) -> Watch {
  Watch { side, level: if side_of(value) == side { 0.0 } else { value }, footing }
}

// A NaN counts, so that the search stops where the quantity first has no value.
pub fn Watch.has_crossed(self, value: F64) -> Bool {
  claim result == (value != @level and (@side == :neither or side_of(value, @level) != @side))

  // A quantity that's on its own side, or only touches zero, hasn't crossed.
  claim if @side != :neither and not @level.is_nan() and (value == 0.0 or side_of(value) == @side) {
    not result
  }

  match @side {
    :above => not value >= @level
    :below => not value <= @level
    :neither => value != @level
  }
}

pub fn Watch.is_in_lull_at(self, time: F64) -> Bool { @lull_until is some(limit) and time < limit }

// Like `has_crossed`, but asks for the slope if the value is lost in rounding during a hop.
pub fn Watch.has_crossed_at(
  self,
  time: F64,
  value: F64,
  slope: pure fn() -> F64 uses nothing,
) -> Bool {
  // A quantity that friction holds never crosses again, but it can still lose its value.
  claim if @footing == :stuck { result == value.is_nan() }
  claim if @footing == :caught { result }

  // Nor does one that lies at zero, until it has set off.
  spec is_in_lull = @lull_until is some(limit) and time < limit
  claim if @footing != :caught and is_in_lull { result == value.is_nan() }

  spec is_loose = @footing is :free | :starting and not is_in_lull
  claim if is_loose and not @is_blurred(time, value) { result == @has_crossed(value) }
  claim if is_loose and @is_blurred(time, value) and @hop is some(hop) {
    result == (@across(slope()) > hop.speed)
  }

  if @footing == :caught { return true }
  if @footing == :stuck or @is_in_lull_at(time) { return value.is_nan() }
  if @hop is some(hop) and time < hop.end_time and hop.blurred.has(@distance_past(value)) {
    return @across(slope()) > hop.speed
  }

  @has_crossed(value)
}

pub fn Watch.may_cross(self, range: Bounds) -> Bool {
  claim every value: F64 {
    if @footing != :stuck and range.has(value) and @has_crossed(value) { result }
  }

  @footing != :stuck and (@has_crossed(range.low) or @has_crossed(range.high))
}

// Whether the quantity has been clear of zero since an event or a mode's start last found it there.
pub fn Watch.is_from_afar(self) -> Bool { @rebound is none and @hop is none and @footing == :free }

// Whether the next crossing is one that an event with this direction waits for.
pub fn Watch.is_armed(self, direction: Direction) -> Bool {
  claim result
    == ((@side == :above and direction != :rises)
      or (@side == :below and direction != :falls)
      or (@footing == :caught and direction == :crosses))

  match direction {
    :falls => @side == :above
    :rises => @side == :below
    :crosses => @side != :neither or @footing == :caught
  }
}

// How far past zero its stand-in is, if that has used up much of the slack.
pub fn Watch.sunk_by(self) -> F64? {
  if @level.abs() > @slack / 4.0 { @level.abs() } else { none }
}

// Goes back to the true zero once the quantity has been on its own side of it.
pub fn Watch.restore_zero(edit self, value: F64) {
  if side_of(value) == @side { @level = 0.0 }
}

// Also forgets a rebound or a hop once the quantity is clear.
pub fn Watch.relax(edit self, value: F64) {
  claim @side == old @side and @footing == old @footing
  claim if @side != :neither and side_of(value) == @side and value.abs() > @slack {
    @is_plain(value)
  }

  // A rebound or a hop isn't forgotten while the quantity is still at zero.
  claim if value.abs() <= @slack {
    identical(@rebound, old @rebound) and identical(@hop, old @hop)
  }

  // The ground never sinks: whatever counted as past it still does.
  claim every other: F64 {
    if @side != :neither and not (old @level).is_nan() and (old self).has_crossed(other) {
      @has_crossed(other)
    }
  }

  @restore_zero(value)
  if value.abs() > @slack {
    @rebound = none
    @hop = none
  }
}

// The side that a crossing at this value leads to.
fn Watch.onward(self, crossed_at: F64) -> Side {
  match @side {
    :above => :below
    :below => :above
    :neither => if crossed_at == 0.0 { :neither } else { side_of(crossed_at, @level) }
  }
}

// The watch after a crossing that no reset had a bearing on.
pub fn Watch.passed(self, now: Snapshot) -> Watch {
  // It has changed sides, so the same crossing can't count twice.
  claim if @side != :neither { result.side != @side and result.side != :neither }
  claim now.value.is_nan() or not result.has_crossed(now.value)
  claim result.catches_beyond(now.value) and result.footing == @footing

  // One that was on neither side is on the side that it's moving to.
  claim if @side == :neither and now.value != 0.0 { result.side == side_of(now.value, @level) }

  Watch.on_side(@onward(now.value), now.value, @footing).resumed(now)
}

// The watch after resets that have left the quantity lying at zero, on whichever side.
pub fn Watch.settled(self, now: Snapshot) -> Watch {
  claim result.side == @side and (now.value.is_nan() or not result.has_crossed(now.value))
  claim result.catches_beyond(now.value)

  Watch.on_side(@side, now.value, @footing).resumed(now)
}

// The watch after a crossing at the value `crossed_at`, where resets acted on the quantity.
pub fn Watch.after_resets(self, crossed_at: F64, now: Snapshot) -> Watch {
  claim now.value.is_nan() or not result.has_crossed(now.value)
  claim result.catches_beyond(now.value) and result.footing == @footing
  claim if now.is_clear_of_zero() { result.is_plain(now.value) }

  // A ball that's stopped or turned back is still above the ground, however far rounding sank it.
  claim if now.is_at_zero() and @across(now.slope) <= 0.0 { result.side == @side }

  // So is one that a tied event has sent into the ground again.
  claim if now.is_at_zero() and now.origin.is_sent_in { result.side == @side }

  // One that carries on has crossed for good.
  spec carries_on = now.is_leaving(@side) and not now.origin.is_sent_in
  claim if now.is_at_zero() and now.value == crossed_at and carries_on { result.side != @side }

  if now.is_clear_of_zero() { return Watch { side: side_of(now.value), footing: @footing } }
  is_put_back = now.value != crossed_at and side_of(now.value) == @side
  is_turned_back = is_put_back or now.origin.is_sent_in or not now.is_leaving(@side)
  Watch.on_side(if is_turned_back { @side } else { @onward(crossed_at) }, now.value, @footing)
    .resumed(now)
}

// After resets that leave a ball on the ground, and either not falling or sent back into it, any
// depth is another landing.
pub proof fn a_bounced_ball_cannot_sink(watch: Watch, crossed_at: F64, now: Snapshot, height: F64) {
  require watch.is_armed(:falls),
    now.value.abs() <= now.slack,
    now.slope >= 0.0 or now.origin.is_sent_in
  require height < 0.0, height < now.value

  spec after = watch.after_resets(crossed_at, now)
  claim after.is_armed(:falls) and after.has_crossed(height)
}

// A quantity that has fallen through zero crosses no more as it falls on, and has to rise first.
pub proof fn a_fall_counts_once(watch: Watch, now: Snapshot, later: F64) {
  require watch.is_armed(:falls), later <= now.value

  spec after = watch.passed(now)
  claim not after.has_crossed(later) and not after.is_armed(:falls) and after.is_armed(:rises)
}

// A ball that's put on the ground lands as soon as it sinks, and not while it stays or rises.
pub proof fn a_placed_ball_cannot_sink(now: Snapshot, has_goto: Bool, height: F64) {
  require now.value.abs() <= now.slack, now.origin.is_placed

  spec watch = Watch(:falls, now, has_goto)
  claim watch.is_armed(:falls)
  claim if height < 0.0 and height < now.value { watch.has_crossed(height) }
  claim if height >= now.value { not watch.has_crossed(height) }
}

// A quantity that's caught has crossed without moving, whichever way its event waits for.
pub proof fn a_caught_ball_fires_at_once(direction: Direction, now: Snapshot) {
  spec watch = Watch.caught(direction, now.value)
  claim watch.is_armed(direction) and watch.has_crossed_at(now.time, now.value, () => now.slope)
}
