// Follows the highest or lowest value of a formula through a run.
//
// It only reads the steps that the run took. Each is divided into cells no longer than the time
// resolution, and every cell is sampled, unless the bounds show that it has nothing higher. A
// peak between two samples is then narrowed down.
import ./bounds
import ./crossing
import ./formula { Givens, Point }
import ./model { Extreme, Peak }
import ./run { Happening, Motion }
import ./slope

// Turns a value into a height, or back. A lowest value is sought as the highest of its negative.
fn oriented(extreme: Extreme, value: F64) -> F64 {
  if extreme == :highest { value } else { -value }
}

fn height_at(peak: Peak, givens: Givens, point: Point) -> F64 {
  oriented(peak.extreme, peak.formula.value(givens, point))
}

// Having no value outranks every height, since the peak may have been there.
fn outranks(height: F64, top: F64) -> Bool { not (top.is_nan() or height <= top) }

fn higher(top: F64, height: F64) -> F64 {
  if outranks(height, top) { height } else { top }
}

fn with_point(peak: Peak, givens: Givens, mode: Size, point: Point, so_far: F64?) -> F64? {
  if not peak.counts_in(mode) { return so_far }
  known = so_far else return peak.formula.value(givens, point)
  oriented(peak.extreme, higher(oriented(peak.extreme, known), height_at(peak, givens, point)))
}

fn with_motion(peak: Peak, givens: Givens, motion: Motion, resolution: F64, so_far: F64?) -> F64? {
  if not peak.counts_in(motion.mode) { return so_far }
  sweep = Sweep(peak, givens, motion, resolution)
  var top = higher(sweep.height(0.0), sweep.height(motion.fraction))
  if so_far is some(known) { top = higher(oriented(peak.extreme, known), top) }
  oriented(peak.extreme, sweep.search(0, sweep.cells, top))
}

// The peak once this has happened too. There's none until its mode has been active.
pub fn after(
  peak: Peak,
  happening: Happening,
  givens: Givens,
  resolution: F64,
  so_far: F64?,
) -> F64? {
  match happening {
    :fired(firing) => {
      before = with_point(peak, givens, firing.mode, firing.before, so_far)
      with_point(peak, givens, firing.next_mode, firing.after, before)
    }
    :moved(motion) => with_motion(peak, givens, motion, resolution, so_far)
  }
}

// The cells cover as much of the step as the run followed.
type Sweep { peak: read Peak, givens: read Givens, motion: read Motion, cells: Size }

fn Sweep.new(peak: Peak, givens: Givens, motion: Motion, resolution: F64) -> Sweep {
  length = motion.fraction * motion.step.length
  cells = (length / resolution).ceil().to_int_clamped(1, crossing.finest_division)
  Sweep { peak, givens, motion, cells }
}

fn Sweep.cell_end(self, cell: Int) -> F64 { F64(cell) / F64(@cells) * @motion.fraction }

fn Sweep.height(self, fraction: F64) -> F64 { height_at(@peak, @givens, @motion.step.at(fraction)) }

// Whether the bounds leave room for anything to outrank `top` between the ends of two cells.
fn Sweep.may_outrank(self, from: Int, to: Int, top: F64) -> Bool {
  if top.is_nan() { return false }
  range = bounds.along(@peak.formula, @givens, @motion.step, @cell_end(from), @cell_end(to))
  range == bounds.unbounded
    or [range.low, range.high].any(end => oriented(@peak.extreme, end) > top)
}

// It's quicker to sample this many cells than to go on bounding parts of them.
const few_cells = 16

// The highest of `so_far` and what's found between the ends of two cells.
fn Sweep.search(self, from: Size, to: Size, so_far: F64) -> F64 {
  if not @may_outrank(from, to, so_far) { return so_far }
  if to - from <= few_cells { return @sample_cells(from, to, so_far) }

  // The middle is taken first, so that the slope up to it can be skipped.
  middle = (from + to) / 2
  top = higher(so_far, @height(@cell_end(middle)))
  @search(middle, to, @search(from, middle, top))
}

// A cell's middle is sampled as well as its ends, which might only touch the foot of a spike.
fn Sweep.sample_cells(self, from: Size, to: Size, so_far: F64) -> F64 {
  var top = so_far, start = @sample(@cell_end(from))
  for cell in from..to {
    end = @sample(@cell_end(cell + 1))
    middle = @sample((start.fraction + end.fraction) / 2.0)
    top = @climb(Window { start, middle, end }, top)
    start = end
  }

  top
}

// Halves a window about its highest sample, for as long as it may hide a new top.
fn Sweep.climb(self, first: Window, so_far: F64) -> F64 {
  var window = first, top = so_far, radius = (first.end.fraction - first.start.fraction) / 2.0
  loop {
    best = window.highest()
    top = higher(top, best.height)
    radius /= 2.0
    if not (radius > F64.epsilon() and @may_hide_peak(window, top)) { return top }

    middle = min(max(best.fraction, radius), @motion.fraction - radius)
    window = Window {
      start: @sample(middle - radius),
      middle: @sample(middle),
      end: @sample(min(middle + radius, @motion.fraction)),
    }
  }
}

type Sample { fraction: F64, height: F64 }
type Window { start: Sample, middle: Sample, end: Sample }

fn Sweep.sample(self, fraction: F64) -> Sample { Sample { fraction, height: @height(fraction) } }

fn Window.highest(self) -> Sample {
  side = if outranks(@end.height, @start.height) { @end } else { @start }
  if outranks(side.height, @middle.height) { side } else { @middle }
}

// A smooth peak, a corner or the edge of a jump is above the samples by less than they differ.
// Twice that leaves room for a cusp. Rounding errors don't count, or a formula that's level would
// be climbed in every cell.
fn Sweep.may_hide_peak(self, window: Window, top: F64) -> Bool {
  best = window.highest()
  spread = best.height - min(window.start.height, min(window.middle.height, window.end.height))
  gain = best.height + 2.0 * spread - top
  gain > 0.0 and gain > 4.0 * @rounding(best.fraction)
}

fn Sweep.rounding(self, fraction: F64) -> F64 {
  slope.rounding(@peak.formula, @givens, @motion.step.at(fraction), with_state: true)
}
