#!/bin/sh
# Runs the built program on the examples, a very long session and a very deep one.
set -eu
. "$(dirname "$0")/rehearse.inc"

rehearse 0 120 "$examples/contrast.trials" --observer typical
grep -q '^The session went as designed' out

echo 'c c s w w c c' | rehearse 0 120 "$examples/quick.trials" --responses -
grep -q '^The session went as designed, in 7 trials' out

cat > long.trials <<'END'
factor size: small medium large
factor side: left right
staircase contrast {
  per size
  start 0
  range -99 99
  steps 1
  down 3
}
block many_passes {
  cross size side
  show contrast
  copies 2
  repeat 40000
}
block one_big_pass {
  cross size side
  show contrast
  copies 2000
  at most 50 in a row of side
}
observer sleepy {
  threshold 0
  spread 1
  guess 50%
  spoil 5%
}
END
rehearse 0 120 long.trials --observer sleepy
answered=$(grep -cE '^ *[0-9]+ .* (correct|wrong)' out)
[ "$answered" = 492000 ] || { echo "expected 492000 answered trials, but got $answered"; exit 1; }

# The deepest nesting that's allowed has to fit the stack.
{ seq 1000 | sed 's/.*/block b& {/'; echo 'show 1'; seq 1000 | sed 's/.*/}/'; } > deep.trials
echo c | rehearse 0 120 deep.trials --responses -
grep -q '^The session went as designed, in 1 trial' out
