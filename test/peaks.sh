#!/bin/sh
# Runs the built program for peaks over a large survey, a long run and a formula that stays level.
set -eu

# One point of the 100,000 is a ridge, and one is a pit. The ball passes each in about 1e-4 seconds.
awk 'BEGIN {
  print "x,height"
  for (n = 0; n < 100000; n++) {
    printf "%.3f,%.6f\n", n * 0.004, n == 31337 ? 0.51 : n == 77777 ? -0.52 : 0.5 * sin(n)
  }
}' > survey.csv
cat > survey.model <<'END'
table ground = "survey.csv"
state x = 0
mode flight { x' = 70; event done when x - 399 rises { stop } }
measure ridge = ground(x) at highest
measure pit = ground(x) at lowest
END
"$PROGRAM" compare survey.model > compared
grep -qx 'ridge  *0.510000' compared
grep -qx 'pit  *-0.520000' compared

# This ball bounces over 100,000 times, and every hop is the highest so far.
cat > lively.model <<'END'
state y = 5; state vy = 0; state hops = 0
mode flight {
  y' = vy; vy' = -10
  event done when y falls if hops > 100000 { stop }
  event hop when y falls { vy := 10 + hops / 1e4; hops := hops + 1 }
}
measure height = y at highest
measure fastest = vy at lowest in flight
END
"$PROGRAM" compare lively.model --until 1e6 --max-step 10 > compared
grep -qx 'height  *20.000000' compared
grep -qx 'fastest  *-20.000000' compared

# The bounds can't skip any of this minute.
cat > level.model <<'END'
state y = 0; state vy = 700
mode flight { y' = vy; vy' = -10 }
measure gain = vy^2 / 2 + 10 * y - 245000 at highest
END
"$PROGRAM" compare level.model > compared
grep -qx 'gain  *0.000000' compared
