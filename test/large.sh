#!/bin/sh
# Runs the built program on a wide model, a long run and a long trajectory.
set -eu
examples=$(dirname "$0")/../examples

# 500 quantities cross within one step, in the opposite order to the one they're written in.
{
  for n in $(seq 500); do echo "state x$n = 1 - $n / 1e7"; done
  echo "mode wide {"
  for n in $(seq 500); do echo "x$n' = -1; event e$n when x$n falls"; done
  echo "}"
} > wide.model
"$PROGRAM" events wide.model --until 2 --csv > log
seq 500 -1 1 | sed 's/^/e/' > expected
tail -n +2 log | cut -d, -f2 | diff expected -

# So do 100 downhill putts, each of which rests once.
{
  for n in $(seq 100); do echo "state v$n = 3 - $n / 1e7; state on$n = 1"; done
  echo "mode wide {"
  for n in $(seq 100); do
    echo "v$n' = on$n * (0.7 - 1.2 * sign(v$n)); event e$n when v$n falls { on$n := 0 }"
  done
  echo "}"
} > putts.model
"$PROGRAM" events putts.model --until 7 --csv > log
seq 100 -1 1 | sed 's/^/e/' > expected
tail -n +2 log | cut -d, -f2 | diff expected -

# If they begin at rest, they all fire at once, in the order written.
sed 's| = 3 - [0-9]* / 1e7| = 0|' putts.model > still.model
"$PROGRAM" events still.model --csv > log
seq 100 | sed 's/^/0,e/' > expected
tail -n +2 log | cut -d, -f1,2 | diff expected -

# 500 still balls are pushed gently, one after another. Only those that are pushed down land.
{
  for n in $(seq 500); do echo "state y$n = 0; state v$n = 0"; done
  echo "mode wide {"
  for n in $(seq 500); do
    echo "y$n' = v$n; v$n' = (-1)^$n * max(t - $n / 100, 0); event e$n when y$n falls"
  done
  echo "}"
} > pushed.model
"$PROGRAM" events pushed.model --until 6 --csv > log
seq 1 2 500 | sed 's/^/e/' > expected
tail -n +2 log | cut -d, -f2 | diff expected -

# 500 balls start on turf of as many heights, heading down, and the first mode is left at once.
{
  for n in $(seq 500); do echo "state y$n = $n / 7 + 0.02134"; done
  echo "mode wait { event go when t rises { goto wide } }; mode wide {"
  for n in $(seq 500); do echo "y$n' = -15; event e$n when y$n - $n / 7 - 0.02134 falls"; done
  echo "}"
} > placed.model
"$PROGRAM" events placed.model --until 1e-12 --csv > log
seq 500 | sed 's/^/e/' | sort > expected
tail -n +3 log | cut -d, -f2 | sort | diff expected -

# This ball bounces over 100,000 times before its bounces are too small to tell apart.
code=0
"$PROGRAM" events "$examples/drop.model" --set restitution=0.9999 --until 1e5 > log 2> errors || code=$?
test "$code" = 1
test "$(wc -l < log)" -gt 100000
grep -q 'about 0.9999 times the one before' errors

# So does this one, which has a mode for its bounce. Each landing but the last has its lift-off.
cat > modes.model <<'END'
state y = 17.5; state vy = 0
mode flight { y' = vy; vy' = -10; event land when y - 12.5 falls { vy := -0.9999 * vy; goto bounce } }
mode bounce { y' = vy; vy' = -10; event lift_off when y - 12.5 rises { goto flight } }
END
code=0
"$PROGRAM" events modes.model --until 1e5 > log 2> errors || code=$?
test "$code" = 1
test "$(grep -c ' land ' log)" -gt 100000
test "$(grep -c ' land ' log)" = "$(($(grep -c ' lift_off ' log) + 1))"
grep -q 'about 0.9999 times the one before' errors

"$PROGRAM" trajectory "$examples/golf.model" --every 1e-4 > rows
test "$(wc -l < rows)" -gt 100000
tail -n 1 rows | grep -q 'rest$'
