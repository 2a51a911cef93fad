#!/bin/sh
# Summarizes a thousand sessions of the example, and the most that are allowed of a short design.
set -eu
. "$(dirname "$0")/rehearse.inc"

rehearse 1 120 "$examples/contrast.trials" --observer typical --sessions 1000
diff - out <<'END'
Rehearsal of 1,000 sessions with the observer typical, seeds 1 to 1000

Length
  session          trials  seed
  shortest            151  35
  median              196  4
  95th percentile     238  91
  longest             283  347

Thresholds
  staircase                       estimates  mean        SD        observer's true level  bias       worst seed
  contrast[eye=left size=small]        1000  -26.919483  2.322527  -26.62367              -0.295813  984
  contrast[eye=left size=large]        1000  -34.827608  2.437552  -34.62367              -0.203938  389
  contrast[eye=right size=small]       1000  -26.932886  2.345653  -26.62367              -0.309216  987
  contrast[eye=right size=large]       1000  -34.899119  2.327562  -34.62367              -0.275449  924
  Take care: contrast[eye=left size=large] ran into the end of its range in 1 session, first with seed 842.
  Take care: contrast[eye=right size=large] ran into the end of its range in 1 session, first with seed 462.

169 of 1,000 sessions didn't go as designed:
  `at most 4 in a row of side` (line 35) was broken in 88 sessions, first with seed 11
  `never stimulus=-6 then stimulus=-6` (line 36) was broken in 97 sessions, first with seed 15
END

# This observer is always right above 0 and wrong below it, so every session is the same. Their
# reversals are at -0.999999 and 999999999999, and each misses its goal.
cat > design <<'END'
staircase dim {
  start 999999999999
  range -1 999999999999
  steps 999999999999.999999
  down 1
}
block main {
  show dim
  repeat up to 3 until 3 reversals
}
observer sharp {
  threshold 0
  spread 0.000001
  guess 0%
}
END
rehearse 1 120 design --observer sharp --seed 18446744073708551616 --sessions 1000000
diff - out <<'END'
Rehearsal of 1,000,000 sessions with the observer sharp, seeds 18446744073708551616 to 18446744073709551615

Length
  session          trials  seed
  shortest              3  18446744073708551616
  median                3  18446744073708551616
  95th percentile       3  18446744073708551616
  longest               3  18446744073708551616

Thresholds
  staircase  estimates  mean                 SD  observer's true level  bias                 worst seed
  dim          1000000  499999999999.000001  0   0                      499999999999.000001  18446744073708551616

1,000,000 of 1,000,000 sessions didn't go as designed:
  main never reached 3 reversals of every staircase in 1,000,000 sessions, first with seed 18446744073708551616
END
