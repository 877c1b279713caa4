// Follows the highest or lowest value of a formula through a run.
//
// It only reads the steps that the run took. Each is divided into cells no longer than the time
// resolution, and every cell is sampled, unless the bounds show that it has nothing higher. A
// peak between two samples is then narrowed down.
import ./bounds
import ./cells { Cells, finest_division }
import ./formula { Givens, Point }
import ./model { Extreme, Peak }
import ./run { Happening, Motion }
import ./slope

// Turns a value into a height, or back. A lowest value is sought as the highest of its negative.
fn oriented(extreme: Extreme, value: F64) -> F64 {
  if extreme == :highest { value } else { -value }
}

fn height_at(peak: Peak, givens: Givens, point: Point) -> F64 {
  oriented(peak.extreme, peak.formula.value(givens, point))
}

// Having no value outranks every height, since the peak may have been there.
fn outranks(height: F64, top: F64) -> Bool { not (top.is_nan() or height <= top) }

fn higher(top: F64, height: F64) -> F64 {
  if outranks(height, top) { height } else { top }
}

fn with_point(peak: Peak, givens: Givens, mode: Size, point: Point, so_far: F64?) -> F64? {
  if not peak.counts_in(mode) { return so_far }
  known = so_far else return peak.formula.value(givens, point)
  oriented(peak.extreme, higher(oriented(peak.extreme, known), height_at(peak, givens, point)))
}

fn with_motion(peak: Peak, givens: Givens, motion: Motion, resolution: F64, so_far: F64?) -> F64? {
  spec grid = Sweep(peak, givens, motion, resolution)
  claim if counts(peak, motion.mode) {
    result is some(value) and grid.is_under(0, grid.cells.count, oriented(peak.extreme, value))
  }

  if not peak.counts_in(motion.mode) { return so_far }
  sweep = Sweep(peak, givens, motion, resolution)
  var top = higher(sweep.height(0.0), sweep.height(motion.fraction))
  if so_far is some(known) { top = higher(oriented(peak.extreme, known), top) }
  oriented(peak.extreme, sweep.search(0, sweep.cells.count, top))
}

// The peak once this has happened too. There's none until its mode has been active.
pub fn after(
  peak: Peak,
  happening: Happening,
  givens: Givens,
  resolution: F64,
  so_far: F64?,
) -> F64? {
  // A peak is never lost, and other modes have no say in it.
  claim if so_far is some(known) { covers(peak, result, known) }
  claim if not is_in_scope(peak, happening) { identical(result, so_far) }

  // The value before an event counts in the old mode, and the value after it in the new one.
  claim if happening is :fired(firing) and counts(peak, firing.mode) {
    covers(peak, result, peak.formula.value(givens, firing.before))
  }

  claim if happening is :fired(firing) and counts(peak, firing.next_mode) {
    covers(peak, result, peak.formula.value(givens, firing.after))
  }

  // So do both ends of a motion, whatever the bounds say.
  claim if happening is :moved(motion) and counts(peak, motion.mode) {
    covers(peak, result, peak.formula.value(givens, motion.step.at(0.0)))
      and covers(peak, result, peak.formula.value(givens, motion.step.at(motion.fraction)))
  }

  // An event gives it no other value.
  claim if happening is :fired(firing) and result is some(top) and not top.is_nan() {
    so_far == top
      or (counts(peak, firing.mode) and top == peak.formula.value(givens, firing.before))
      or (counts(peak, firing.next_mode) and top == peak.formula.value(givens, firing.after))
  }

  match happening {
    :fired(firing) => {
      before = with_point(peak, givens, firing.mode, firing.before, so_far)
      with_point(peak, givens, firing.next_mode, firing.after, before)
    }
    :moved(motion) => with_motion(peak, givens, motion, resolution, so_far)
  }
}

// The cells cover as much of the step as the run followed.
type Sweep { peak: read Peak, givens: read Givens, motion: read Motion, cells: Cells }

fn Sweep.new(peak: Peak, givens: Givens, motion: Motion, resolution: F64) -> Sweep {
  claim identical(result.cells.reach, motion.fraction)
  claim result.cells.count == finest_division
    or not F64(result.cells.count) < motion.fraction * motion.step.length / resolution

  Sweep { peak, givens, motion, cells: Cells(motion.step.length, resolution, motion.fraction) }
}

fn Sweep.height(self, fraction: F64) -> F64 { height_at(@peak, @givens, @motion.step.at(fraction)) }

// The most that the bounds allow between the ends of two cells. It's NaN if there may be no value.
fn Sweep.ceiling(self, from: Int, to: Int) -> F64 {
  range = bounds.along(@peak.formula, @givens, @motion.step, @cells.end(from), @cells.end(to))
  if range == bounds.unbounded { return F64.nan() }
  if @peak.extreme == :highest { range.high } else { -range.low }
}

// It's quicker to sample this many cells than to go on bounding parts of them.
const few_cells = 16

// The highest of `so_far` and what's found between the ends of two cells.
fn Sweep.search(self, from: Size, to: Size, so_far: F64) -> F64 {
  claim not outranks(so_far, result)
  claim if from <= to <= @cells.count { @is_under(from, to, result) }

  if not outranks(@ceiling(from, to), so_far) {
    prove not outranks(@ceiling_of(from, to), so_far)
    return so_far
  }

  if to - from <= few_cells { return @sample_cells(from, to, so_far) }

  // The middle is taken first, so that the slope up to it can be skipped.
  middle = (from + to) / 2
  top = higher(so_far, @height(@cells.end(middle)))
  @search(middle, to, @search(from, middle, top))
}

// A cell's middle is sampled as well as its ends, which might only touch the foot of a spike.
fn Sweep.sample_cells(self, from: Size, to: Size, so_far: F64) -> F64 {
  claim not outranks(so_far, result)
  claim @is_under(from, to, result)

  var top = so_far, start = @sample(@cells.end(from))
  for cell in from..to {
    invariant every done in from + 1..=cell { not outranks(@height_of(done), top) }

    end = @sample(@cells.end(cell + 1))
    middle = @sample((start.fraction + end.fraction) / 2.0)
    top = @climb(Window { start, middle, end }, top)
    start = end
  }

  top
}

// Halves a window about its highest sample, for as long as it may hide a new top.
fn Sweep.climb(self, first: Window, so_far: F64) -> F64 {
  claim not outranks(so_far, result) and not outranks(first.end.height, result)

  var window = first, top = so_far, radius = (first.end.fraction - first.start.fraction) / 2.0
  loop {
    best = window.highest()
    top = higher(top, best.height)
    radius /= 2.0
    if not (radius > F64.epsilon() and @may_hide_peak(window, top)) { return top }

    middle = min(max(best.fraction, radius), @motion.fraction - radius)
    window = Window {
      start: @sample(middle - radius),
      middle: @sample(middle),
      end: @sample(min(middle + radius, @motion.fraction)),
    }
  }
}

type Sample { fraction: F64, height: F64 }
type Window { start: Sample, middle: Sample, end: Sample }

fn Sweep.sample(self, fraction: F64) -> Sample { Sample { fraction, height: @height(fraction) } }

fn Window.highest(self) -> Sample {
  side = if outranks(@end.height, @start.height) { @end } else { @start }
  if outranks(side.height, @middle.height) { side } else { @middle }
}

// A smooth peak, a corner or the edge of a jump is above the samples by less than they differ.
// Twice that leaves room for a cusp. Rounding errors don't count, or a formula that's level would
// be climbed in every cell.
fn Sweep.may_hide_peak(self, window: Window, top: F64) -> Bool {
  best = window.highest()
  spread = best.height - min(window.start.height, min(window.middle.height, window.end.height))
  gain = best.height + 2.0 * spread - top
  gain > 0.0 and gain > 4.0 * @rounding(best.fraction)
}

fn Sweep.rounding(self, fraction: F64) -> F64 {
  slope.rounding(@peak.formula, @givens, @motion.step.at(fraction), with_state: true)
}

// The rest of this file defines the terms of the claims above.

spec fn counts(peak: Peak, mode: Size) -> Bool { not (peak.mode is some(only) and only != mode) }

spec fn is_in_scope(peak: Peak, happening: Happening) -> Bool {
  match happening {
    :fired(firing) => counts(peak, firing.mode) or counts(peak, firing.next_mode)
    :moved(motion) => counts(peak, motion.mode)
  }
}

// The value is no higher than a highest, or no lower than a lowest. Only NaN covers a NaN.
spec fn covers(peak: Peak, found: F64?, value: F64) -> Bool {
  found is some(top)
    and (top.is_nan() or if peak.extreme == :highest { value <= top } else { value >= top })
}

// At the end of each cell after `from`, as far as `to`, the height or a ceiling is at most `top`.
spec fn Sweep.is_under(self, from: Int, to: Int, top: F64) -> Bool {
  every cell in from + 1..=to {
    not outranks(@height_of(cell), top) or @is_ruled_out(cell, top)
  }
}

spec fn Sweep.is_ruled_out(self, cell: Int, top: F64) -> Bool {
  any from: Int {
    any to: Int {
      0 <= from < cell <= to <= @cells.count and not outranks(@ceiling_of(from, to), top)
    }
  }
}

// These two are NaN if a malformed formula panics.
spec fn Sweep.height_of(self, cell: Int) -> F64 {
  opaque
  if @height(@cells.end(cell)) returns _ { @height(@cells.end(cell)) } else { F64.nan() }
}

spec fn Sweep.ceiling_of(self, from: Int, to: Int) -> F64 {
  opaque
  if @ceiling(from, to) returns _ { @ceiling(from, to) } else { F64.nan() }
}
