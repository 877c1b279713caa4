// Follows the highest or lowest value of a formula through a run.
import ./formula { Givens, Point }
import ./model { Extreme, Peak }
import ./run { Happening }

// Turns a value into a height, or back. A lowest value is sought as the highest of its negative.
fn oriented(extreme: Extreme, value: F64) -> F64 {
  if extreme == :highest { value } else { -value }
}

fn height_at(peak: Peak, givens: Givens, point: Point) -> F64 {
  oriented(peak.extreme, peak.formula.value(givens, point))
}

// Having no value outranks every height, since the peak may have been there.
fn higher(a: F64, b: F64) -> F64 {
  if a.is_nan() or a >= b { a } else { b }
}

fn with_point(peak: Peak, givens: Givens, mode: Size, point: Point, so_far: F64?) -> F64? {
  if not peak.counts_in(mode) { return so_far }
  known = so_far else return peak.formula.value(givens, point)
  oriented(peak.extreme, higher(oriented(peak.extreme, known), height_at(peak, givens, point)))
}

// The peak once this has happened too. There's none until its mode has been active.
pub fn after(peak: Peak, happening: Happening, givens: Givens, so_far: F64?) -> F64? {
  match happening {
    :fired(firing) => {
      before = with_point(peak, givens, firing.mode, firing.before, so_far)
      with_point(peak, givens, firing.next_mode, firing.after, before)
    }
    :moved(motion) => {
      start = with_point(peak, givens, motion.mode, motion.step.at(0.0), so_far)
      with_point(peak, givens, motion.mode, motion.step.at(motion.fraction), start)
    }
  }
}
