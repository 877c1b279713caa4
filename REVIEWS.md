# Reviews

## 2027-01-08, at 3ff9dc7

Tried on the built program, with nothing found but what's below:
- 1,600 drawn shots with the golf and measured models, with highest and lowest values added.
- About 4,400 drawn endless bounces: in a V, a bowl and a box, on waves and on a shaking plate, and
  with stacked balls. Each trajectory was checked for a ball under its ground.
- 600 drawn models of turf, stick and slip, and leaving a surface. Their logs stayed the same with
  each quantity mirrored or scaled, with more events that only log, and with finer steps.
- Peaks at spikes, corners, jumps and poles; extreme options; odd and cut-off files; links; a piped
  model; tables of 100,000 points and of 1,000 by 1,000; 10,000 parameters; 2,000 designs.

### Bug 1: a ball that hits two surfaces at once passes through one of them

A ball is dropped into the middle of a V, with a restitution of 0.9 on each side:

    param x0 = 0
    state x = x0; state y = 5; state vx = 0; state vy = 0
    let a = vy - 2 * vx; let b = vy + 2 * vx
    mode flight {
      x' = vx; y' = vy; vy' = -10
      event right when y - 2 * x falls { vx := vx + 0.76 * a; vy := vy - 0.38 * a }
      event left when y + 2 * x falls { vx := vx - 0.76 * b; vy := vy - 0.38 * b }
    }

**Right answer:** at t = 1, `right` turns the ball, `left` sends it back into the right side, and
`right` fires again. The ball stays in the V, and is diagnosed at the bottom near t = 12.046. That's
what `--set x0=1e-17` gives. NOTES.md's rule 5 says that the ball never drops through the ground, and
another that an event whose quantity was turned back fires again as soon as it goes any further.
README.md's list of what can leak doesn't have this.

**What it did:** `events` logs `right` and `left` at t = 1, and never `right` again. With
`trajectory --until 5` it exits with 0 and the ball at x = 36.8, y = -71.2, which is 145 m under the
right side. Left to run, it's diagnosed at t = 39.52, at y = -6009. In 300 drawn Vs, 44 leaked, all
with the ball dropped straight at the corner.

The same happens when two balls strike a third:

    state a = -1; state b = 0; state c = 1; state va = 1; state vb = 0; state vc = -1
    mode roll {
      a' = va; b' = vb; c' = vc
      event ab when b - a falls { va := vb; vb := va }
      event bc when c - b falls { vb := vc; vc := vb }
    }
    measure gap = b - a at lowest

The log should be `ab`, `bc`, `ab` at t = 1, as it is with `c = 1.000000001`, and `gap` should be 0.
The second `ab` is missing, `b` goes through `a`, and `compare --until 3` prints -2 and exits with 0.

### Bug 2: the peak of a ball's direction takes minutes once the ball is still

    state x = 0; state y = 0; state vx = 20; state vy = 10
    mode flight {
      x' = vx; y' = vy; vy' = -10
      event land when y falls { vx := 0; vy := 0; goto still }
    }
    mode still {}
    measure steepest = atan2(vy, vx) at lowest

**Right answer:** -0.463648, within a second, for `compare --resolution 1e-7`. README.md says that a
peak is slow only while the expression stays at its peak by cancellation, and gives 0.1 s for a drive
at 1e-9. Nothing cancels here, and nothing moves after t = 2, when the angle is 0 and far from its peak.

**What it did:** it gave that number after 109 s, against 6 ms with `at end`. At the default resolution
it takes 0.8 s. This is much the lesser bug.

### Named gaps that could hurt, for the owner to decide

README.md or NOTES.md allows each of these. All were seen, and all exit with 0.
- **A condition on the height itself loses the bounce.** With `event hop when y falls if y >= 0`, the
  event is located past zero, so it doesn't fire. A ball dropped from 5 m ends at y = -17995.
- **A `goto` that ties with a later bounce loses it.** With `event green when -y rises { goto g }`
  above the bounce, the ball falls through, though mode `g` has a bounce too.
- **A bounce on `y / abs(y)` or `sign(y) * (1 + t)`** fell through at each of nine restitutions.
- **A short patch in a rate is stepped over.** At 10 m/s, `v' = if x > 30.2 and x < 30.5 then -100
  else 0` leaves the speed at 10, where it should be 6.32.
- **A table whose heading is a comment loses its first point.** With the lines `# x,h`, `0,5`, `10,1`
  and `20,1`, the row `0,5` is taken as the heading. Clamped, the table gives 1 at x = 0, and not 5.
- **A rounding or step error makes a whole peak `NaN`.**
  - In the golf model, so are `sqrt(y) at highest in flight` and `(-y)^1.5 at highest in bounce`.
  - So is `ground(x) at highest`, if the run stops by `x - 100 rises` at the table's last point.
  - So it is if a ball waits on the first point, x = 0, with `vx' = max(t - 1, 0)`. It only ever moves
    forward, but one step dips to -8e-12. With an event that reads `ground(x)`, the peak is right.
