#!/bin/sh
# Runs the built program on the example with tables, and on a survey of 100,000 points.
set -eu
cp -R "$(dirname "$0")/../examples" lab

# Each ball rests exactly where it does in the comparison.
check_designs() {
  "$PROGRAM" compare lab/measured.model --csv > compared
  grep -qx 'ended by,rest,rest' compared
  totals=total
  for design in baseline tour; do
    totals=$totals,$("$PROGRAM" events lab/measured.model $design --csv | tail -n 1 | cut -d, -f5)
  done
  grep -qx "$totals" compared
}
check_designs

awk 'BEGIN {
  print "x,height"
  for (n = 0; n < 100000; n++) printf "%.3f,%.6f\n", n * 0.004, 0.5 * sin(n * 0.004 / 15)
}' > lab/measured/hole7.csv
check_designs

# This ball rolls over nearly all of it, and rests where its energy is spent.
cat > lab/roll.model <<'END'
table ground = "measured/hole7.csv"
state x = 0; state vx = 28
mode roll { x' = vx; vx' = -10 * ground'(x) - sign(vx); event rest when vx falls { stop } }
measure balanced = if abs(28^2 / 2 - x - 10 * ground(x)) < 1e-3 then 1 else 0 at end
END
"$PROGRAM" compare lab/roll.model --csv > rolled
grep -qx 'balanced,1' rolled

# A link can't lead out of the model's folder.
mv lab/measured/hole7.csv outside.csv
ln -s ../../outside.csv lab/measured/hole7.csv
code=0
"$PROGRAM" compare lab/roll.model 2> errors || code=$?
test "$code" = 2
grep -q "roll.model:1:16: can't read" errors
