# Notes

## Open questions
- SPEC.md doesn't say what happens when crossings tie. Here they fire in the order written, until
  one of them leaves the mode.
- No finite run can tell endless bounces from very many. Here they count as endless once they keep
  coming faster than a time resolution, which the user can change.

## Rules that must always hold
1. When several quantities cross zero within a step, the earliest crossing is handled first.
2. An event fires when its quantity crosses zero, and once for each crossing. A long step doesn't
   hide one.
3. All the resets of one event read the values from before it, and nothing else changes.
4. Exactly one mode is active at a time, and only an event changes which.
5. Endless ever-smaller bounces stop the run with a diagnosis. The ball never drops through the
   ground instead, and the run never hangs.
6. The numbers follow the equations. If they can't, the run stops and says why.
7. In a comparison, a design gets the same numbers as it does alone.
