# Notes

There are no open questions about the spec.

## Rules that must always hold
README.md gives the numerical limits within which they do.

1. When several quantities cross zero within a step, the earliest crossing is handled first.
2. An event fires once for each crossing of its quantity. A long step doesn't hide one, nor a narrow
   ridge in a table that a quantity or a rate reads. None fires for a quantity that only touches zero,
   stays there while its variables move, or leaves it the other way.
3. All the resets of one event read the values from before it, and nothing else changes.
4. Exactly one mode is active at a time, and only an event changes which.
5. A ball doesn't pass through a surface because its bounces have got small, or because it hit another
   at the same moment, unless a `goto` cuts off that surface's event. Endless ever-smaller bounces stop
   the run with a diagnosis and the ball on the ground, however many modes a bounce passes through, and
   never hang it. An event with a reset is refused if its quantity only jumps, as a table's slope does.
6. A ball that's put on the ground, heading into it, lands at once, wherever the ground is. A quantity
   that the first values, or the resets of an event that changes the mode, put at zero behaves as if it
   were exactly 0, whichever side rounding leaves it on. A `goto` that ties with the landing can still
   cut it off.
7. Bounces that the model brings to an end aren't diagnosed, and none of their events is lost.
   Whether they're endless is judged by `--resolution`.
8. When friction brings a speed or a slip to zero, the event that waits for it fires at that moment,
   whichever way the ground slopes. A ball that friction holds as its mode begins fires its event at
   once, and once only.
9. The numbers follow the equations. If they can't, the run stops and says why. A loose
   `--tolerance` doesn't let a ball that friction has stopped creep on.
10. In a comparison, a design gets the same numbers as it does alone. Taking a measure doesn't change
    the run.
11. No trajectory row that a measure covers is above its highest value or below its lowest, to the
    run's accuracy, unless it's in a spike briefer than `--resolution`.
12. A table never makes up a number, nor drops a measured point without a word. It gives exactly the
    measured value at a point, and stays within the surrounding values between points.
13. A table has no value outside its range unless it's clamped. A run that needs one is diagnosed at
    that moment, with the table's name and range. Starting on an edge, stopping short of one or an `if`
    branch that isn't taken is no need.
14. A model reads no file outside its own folder, even by a link. Every command checks every
    design's files before it prints anything.

## Other rules
These are the ones that neither SPEC.md nor README.md gives.

### At zero
- After an event and as a mode begins, a quantity counts as at zero if changing the state variables
  by about 1e-9 could make it so, or it's within about 4e-15 of the size of terms that cancel in it.
  It counts as stopped if that much would take over a millisecond, unless it has just crossed from
  further off and still has a thousandth of that speed. A new mode knows that speed only if the
  quantity is written the same way.
- A quantity lies at zero if, as a mode begins or after an event, it counts as stopped and is within
  about 1e-6 of zero.
- A quantity has stood at zero if it was there, with under 1e-9 of its present speed, at both ends of
  the last gap between events. If an event on one of its variables fires as it sets off, and changes
  the mode, it passes straight through that change.
- Resets put a quantity at zero if it was elsewhere, or if they'd have brought it back from about 1e-6
  past zero. So `y := y` and `v := v / 2` let a crossing pass straight through.
- A quantity is still where it was put after modes that last under 1e-10 in all, unless it crossed in
  one of them. That's so if any event's quantity crossed with it, however it's written, and whether or
  not that event fired. Being held by friction as a mode begins doesn't count.

### Ties and resets
- The conditions of tied events are all read before any of them fires. A later one's resets see an
  earlier one's.
- A `goto` to the active mode does nothing.
- A reset that carries another event's quantity across zero is a crossing, unless the mode changes
  too, and so is a later reset that carries it back. A reset of the event's own quantity isn't. Nor is
  one of a quantity that has only just reached zero, or one that leaves it stopped and at zero. Tied
  events' resets count as one.
- If resets stop a quantity at zero or turn it back, its event fires again as soon as it goes any
  further. So a bounce with no restitution is diagnosed as endless. A stop counts only if it's by that
  event or one that ties with it, and not by one that they set off. It still counts if a later one
  sends the quantity on again, even into another mode, until it crosses there, however that's written.

### Bounces
- If a bounce changes the mode just before the ball would have hit another surface, the new mode
  waits for that hit, even with `crosses`, if both modes write its quantity the same way.
- A rebound whose hop is too low or too slow to show in the numbers crosses at the moment that it
  starts.
- A hop that's lost in the rounding of its quantity is back at zero when it has the speed that it
  left with.
- An event is also endless if its stays in its own mode have dwindled below `--resolution`, ten times
  in a row, unless the time between them is shrinking at least half as fast. Each of those stays is
  shorter than the one before, or else under 1e-9. An event that only logs is never endless.

### Friction
- A quantity hasn't crossed if it's turned back at zero by a rate that flips with time.
- While a quantity that has arrived at a flip stays there, the tolerance is at most 1e-9. Its jitter
  can still be over 1e-9, so a reset such as `vx := -vx` can carry it across zero.
- A quantity that's held as its mode begins has crossed the way that its event says, even if the
  condition is false, so leaving that way fires nothing more. With `crosses`, nor does leaving either
  way. It arrives each time that such a mode begins, so modes that pass it round are endless.

### Models and output
- A parameter, state or rate that isn't a finite number ends the run with a diagnosis, as does a
  quantity or a condition that has no value. A measure or a `--show` column just prints it. Events
  that cross just as another's quantity loses its value fire first, and may mend it or leave the mode.
- A design's formulas read the baseline's parameters. Parameters and first values that are made from
  the ones it changes follow them. `--set` changes the baseline, and wins over every design.
- A table can't share its name with a parameter, a state or a `let`, but may with a mode, an event, a
  design or a measure.
- A table's first row is a heading if any of its cells isn't a number, as in `0,5m`.
- `at first` and `at last` read the state just before an event. Events of one name in several modes
  are measured as one.
- A highest or lowest value counts the state between two events that tie. A mode that's left at the
  moment it begins has still been active.
- A measure is `-`, or empty in CSV, if its event never fired. After a diagnosis, only `at first`
  measures are shown, and the other designs still run.
- A trajectory has a row just before each event, and one just after if it changed anything.
