# Reviews

Bugs 1, 3, 4 and 5 have since been fixed, and a table with no heading is now refused. Bug 2 still stands.

## 2027-01-08, at 3ff9dc7

Tried on the built program, with nothing found but what's below:
- 1,600 drawn shots with the golf and measured models, with highest and lowest values added.
- About 4,400 drawn endless bounces: in a V, a bowl and a box, on waves and on a shaking plate, and
  with stacked balls. Each trajectory was checked for a ball under its ground.
- 600 drawn models of turf, stick and slip, and leaving a surface. Their logs stayed the same with
  each quantity mirrored or scaled, with more events that only log, and with finer steps.
- Peaks at spikes, corners, jumps and poles; extreme options; odd and cut-off files; links; a piped
  model; tables of 100,000 points and of 1,000 by 1,000; 10,000 parameters; 2,000 designs.

### Bug 1: a ball that hits two surfaces at once passes through one of them

A ball is dropped into the middle of a V, with a restitution of 0.9 on each side:

    param x0 = 0
    state x = x0; state y = 5; state vx = 0; state vy = 0
    let a = vy - 2 * vx; let b = vy + 2 * vx
    mode flight {
      x' = vx; y' = vy; vy' = -10
      event right when y - 2 * x falls { vx := vx + 0.76 * a; vy := vy - 0.38 * a }
      event left when y + 2 * x falls { vx := vx - 0.76 * b; vy := vy - 0.38 * b }
    }

**Right answer:** at t = 1, `right` turns the ball, `left` sends it back into the right side, and
`right` fires again. The ball stays in the V, and is diagnosed at the bottom near t = 12.046. That's
what `--set x0=1e-17` gives. NOTES.md's rule 5 says that the ball never drops through the ground, and
another that an event whose quantity was turned back fires again as soon as it goes any further.
README.md's list of what can leak doesn't have this.

**What it did:** `events` logs `right` and `left` at t = 1, and never `right` again. With
`trajectory --until 5` it exits with 0 and the ball at x = 36.8, y = -71.2, which is 145 m under the
right side. Left to run, it's diagnosed at t = 39.52, at y = -6009. In 300 drawn Vs, 44 leaked, all
with the ball dropped straight at the corner.

The same happens when two balls strike a third:

    state a = -1; state b = 0; state c = 1; state va = 1; state vb = 0; state vc = -1
    mode roll {
      a' = va; b' = vb; c' = vc
      event ab when b - a falls { va := vb; vb := va }
      event bc when c - b falls { vb := vc; vc := vb }
    }
    measure gap = b - a at lowest

The log should be `ab`, `bc`, `ab` at t = 1, as it is with `c = 1.000000001`, and `gap` should be 0.
The second `ab` is missing, `b` goes through `a`, and `compare --until 3` prints -2 and exits with 0.

### Bug 2: the peak of a ball's direction takes minutes once the ball is still

    state x = 0; state y = 0; state vx = 20; state vy = 10
    mode flight {
      x' = vx; y' = vy; vy' = -10
      event land when y falls { vx := 0; vy := 0; goto still }
    }
    mode still {}
    measure steepest = atan2(vy, vx) at lowest

**Right answer:** -0.463648, within a second, for `compare --resolution 1e-7`. README.md says that a
peak is slow only while the expression stays at its peak by cancellation, and gives 0.1 s for a drive
at 1e-9. Nothing cancels here, and nothing moves after t = 2, when the angle is 0 and far from its peak.

**What it did:** it gave that number after 109 s, against 6 ms with `at end`. At the default resolution
it takes 0.8 s. This is much the lesser bug.

### Named gaps that could hurt, for the owner to decide

README.md or NOTES.md allows each of these. All were seen, and all exit with 0.
- **A condition on the height itself loses the bounce.** With `event hop when y falls if y >= 0`, the
  event is located past zero, so it doesn't fire. A ball dropped from 5 m ends at y = -17995.
- **A `goto` that ties with a later bounce loses it.** With `event green when -y rises { goto g }`
  above the bounce, the ball falls through, though mode `g` has a bounce too.
- **A bounce on `y / abs(y)` or `sign(y) * (1 + t)`** fell through at each of nine restitutions.
- **A short patch in a rate is stepped over.** At 10 m/s, `v' = if x > 30.2 and x < 30.5 then -100
  else 0` leaves the speed at 10, where it should be 6.32.
- **A table whose heading is a comment loses its first point.** With the lines `# x,h`, `0,5`, `10,1`
  and `20,1`, the row `0,5` is taken as the heading. Clamped, the table gives 1 at x = 0, and not 5.
- **A rounding or step error makes a whole peak `NaN`.**
  - In the golf model, so are `sqrt(y) at highest in flight` and `(-y)^1.5 at highest in bounce`.
  - So is `ground(x) at highest`, if the run stops by `x - 100 rises` at the table's last point.
  - So it is if a ball waits on the first point, x = 0, with `vx' = max(t - 1, 0)`. It only ever moves
    forward, but one step dips to -8e-12. With an event that reads `ground(x)`, the peak is right.

## 2027-01-08, a second review, at 68e85e9

The code is the same as above, so bugs 1 and 2 still stand. Tried on the built program, with nothing
found but what's below:
- Balls that set off from rest, struck by a club or pushed by a force that builds up. Quantities that
  stay at zero while their variables move.
- 1,600 drawn models of turf, skids, walls, two-input greens and force tables, each run again in other
  units, at another origin and altitude, and after a wait. Fourteen with a rate that jumps drifted
  apart over many bounces. At `--tolerance 1e-13` none did, but 12 at an altitude of 1,600 m ran out of
  the 100,000 steps that they were given, which may be bug 5 again.
- Timers, counters, wrapping angles, a Newton's cradle, 60 colliding balls, rates with poles, a table
  of time that ends at `--until`, byte-order marks, and odd values for `--set`.

### Bug 3: a still ball that's only pushed forward fires a `falls` event

A putter swings at a still ball from 2 cm away. The force on the ball is never negative:

    param v = 1; param gap = 0.02
    state club = -gap; state vc = v; state x = 0; state vx = 0
    let force = 1e6 * max(club - x, 0)
    mode putt {
      club' = vc; vc' = -force / 0.35; x' = vx; vx' = force / 0.046
      event rest when vx falls { stop }
    }
    measure speed = vx at highest

**Right answer:** `vx` never falls, so `rest` doesn't fire, and `speed` is 2 * 0.35 / 0.396 = 1.767677.
That's what `--set gap=0.021` gives. See NOTES.md's rules 2 and 10. README.md lets errors carry a speed
across zero only as it dies away, or once friction holds it.

**What it did:** `compare` prints a speed of 0.000000, ended by `rest`, and exits with 0. The event is at
t = 0.019, when the club is still 1 mm short of the ball. It's the same at `--tolerance 1e-14`. This
happened for 18 of 64 round values of `v` and `gap`, though for none of 400 random ones.

Gentler pushes do it too, at the default tolerance:
- With just `vx' = max(t - 1, 0)`, `rest` fires at t = 0.999455. So did 90 of 120 such ramps.
- A ball that's lifted from y = 0 by `vy' = max(0.1 * vx^2 - 9.81, 0)` fires `y falls` as it takes off.
  That ended 39 of 50 runs, with `vx'` from 5 to 54.
- From rest, `vx' = 10 * sin(pi * t / 0.1)^2` fires `x falls` at t = 0.

### Bug 4: a ball that rolls without slipping fires its slip event

    param r = 0.02134
    state x = 0; state vx = 3; state spin = 3 / r
    mode roll {
      x' = vx; vx' = -0.7; spin' = -0.7 / r
      event slips when vx - r * spin rises { stop }
      event rest when vx falls { stop }
    }
    measure total = x at end

**Right answer:** the slip is zero throughout, so the run ends by `rest`, with a total of 9 / 1.4 =
6.428571. NOTES.md says that staying at zero isn't a crossing. README.md names this very case, a
quantity that stays at zero by cancellation, and says only that it's slow.

**What it did:** `compare` prints 0.003090, ended by `slips`, and exits with 0, even at
`--tolerance 1e-14`. With drawn speeds and decelerations, 82 of 100 runs ended that way, and 58 of 100
with `crosses`. Likewise, a ball that rolls up a plane with `y' = 0.03 * vx` fires `y - 0.03 * x rises`
at t = 0.001. And two balls that collide with no restitution, and go on together, log 260 collisions
by t = 2, with no diagnosis.

### Bug 5: a contact force of `depth^1.5` never lets go, unless the contact is near the origin

    param x0 = 1
    state club = x0; state vc = 2; state x = x0; state vx = 0
    let force = 2e7 * (club - x)^1.5
    mode hit {
      club' = vc; vc' = -force / 0.35; x' = vx; vx' = force / 0.046
      event off when club - x falls { stop }
    }
    measure speed = vx at end

**Right answer:** `off` fires at t = 0.000935, and `speed` is 3.535354, as with `--set x0=0`. Moving the
origin by a metre changes nothing in the physics, and examples/golf.model writes its turf's force this
way. README.md's advice for a rate with no value past an event, to add a reset, doesn't help.

**What it did:** it stalls at t = 0.000935 for a million steps, and exits with 1, blaming a rate that
flips back and forth, though there's none. So it does at `x0=0.2`. The golf model, with its ground raised
to 600 m, loses the design `smooth` this way, and at 1,600 m it loses all four, after 30 s. Writing
`max(club - x, 0)^1.5` gets round it. This is the least of the three, since it prints no wrong number.

### More named gaps that could hurt, for the owner to decide

README.md or NOTES.md allows each of these. All were seen, and all exit with 0.
- **A ball that hits the face of a step falls for ever.** README.md allows `y - ground` on stepped
  ground. With `ground = if x > 3 then 1.5 else 0`, a ball that reaches x = 3 at y = 0.2 bounces once,
  inside the step, and ends at y = -17463.
- **A counter that's raised along with a `goto` never fires its event.** With `n := n + 1; goto bounce`
  at each landing, and `event third when n - 2.5 rises { stop }` in both modes, the ball lands 21 times.
- **`--set` silently undoes a design.** In the golf model, `--set drag_base=0.25` also replaces
  `distance`'s `0.95 * drag_base`, and its carry goes from +1.2% to -1.7%, with no message.
