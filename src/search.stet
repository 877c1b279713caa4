// The searches that locate a crossing, over whole-numbered positions in time.

// Returns the first position in 1..=last that has crossed. `may_cross(a, b)` is a quick test that
// lets the search skip a + 1..=b.
pub fn first_crossed(
  last: Size,
  has_crossed: pure fn(Int) -> Bool uses nothing,
  may_cross: pure fn(Int, Int) -> Bool uses nothing,
) -> Int? {
  spec is_sound = every a in 0..last {
    every b in 0..=last {
      every k in a + 1..=b { may_cross(a, b) or not has_crossed(k) }
    }
  }

  claim if result is some(found) { 1 <= found <= last and has_crossed(found) }
  claim if is_sound {
    every k in 1..(result else (last + 1)) { not has_crossed(k) }
  }

  // Even if the quick test is wrong elsewhere, it only has to be right about the last position.
  spec is_sound_at_last = every a in 0..last { may_cross(a, last) }
  claim if last > 0 and has_crossed(last) and is_sound_at_last { result is not none }

  var done = 0, stride: Int = last
  while done < last {
    stride = min(stride, last - done)
    if stride <= 1 {
      done += 1
      if has_crossed(done) { return done }
      stride = 2
    } else if may_cross(done, done + stride) {
      stride /= 2
    } else {
      done += stride
      stride *= 2
    }
  }

  none
}

// Narrows a crossing between 0 and `last` down to one position, by bisection.
pub fn narrow(last: Size, has_crossed: pure fn(Int) -> Bool uses nothing) -> Int {
  require last > 0
  claim 1 <= result <= last
  claim if has_crossed(last) { has_crossed(result) }
  claim result == 1 or not has_crossed(result - 1)

  var before = 0, after: Int = last
  while after - before > 1 {
    invariant 0 <= before < after <= last
    invariant before == 0 or not has_crossed(before)
    invariant after == last or has_crossed(after)

    middle = (before + after) / 2
    if has_crossed(middle) { after = middle } else { before = middle }
  }

  after
}

// An event, by its position in its mode, and where its quantity crosses.
pub data Candidate { event: Size, position: Int }

pub spec fn is_by_event(candidates: [Candidate]) -> Bool {
  every j in 0..candidates.size {
    every i in 0..j { candidates[i].event < candidates[j].event }
  }
}

// Keeps the candidates that tie for earliest, in their order.
pub fn earliest(candidates: [Candidate]) -> List<Candidate> {
  claim result.is_empty() == candidates.is_empty()
  claim every kept in result { candidates.has(kept) }
  claim every candidate in candidates {
    result.has(candidate) == every other in candidates { candidate.position <= other.position }
  }

  claim if is_by_event(candidates) { is_by_event(result) }

  first = candidates.min_by(candidate => candidate.position) else return []
  candidates.filter(candidate => candidate.position == first.position)
}
