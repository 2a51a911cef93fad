#!/bin/sh
# Summarizes a thousand sessions of the example, with the built program.
set -eu

code=0
"$PROGRAM" "$(dirname "$0")/../examples/contrast.trials" --observer typical --sessions 1000 > out ||
  code=$?
[ "$code" = 1 ] || { echo "expected 1, but got $code"; exit 1; }
diff - out <<'END'
Rehearsal of 1,000 sessions with the observer typical, seeds 1 to 1000

Length
  session          trials  seed
  shortest            151  35
  median              196  4
  95th percentile     238  91
  longest             283  347

Thresholds
  staircase                       estimates  mean        SD        observer's true level  bias       worst seed
  contrast[eye=left size=small]        1000  -26.919483  2.322527  -26.62367              -0.295813  984
  contrast[eye=left size=large]        1000  -34.827608  2.437552  -34.62367              -0.203938  389
  contrast[eye=right size=small]       1000  -26.932886  2.345653  -26.62367              -0.309216  987
  contrast[eye=right size=large]       1000  -34.899119  2.327562  -34.62367              -0.275449  924
  Take care: contrast[eye=left size=large] ran into the end of its range in 1 session, first with seed 842.
  Take care: contrast[eye=right size=large] ran into the end of its range in 1 session, first with seed 462.

169 of 1,000 sessions didn't go as designed:
  `at most 4 in a row of side` (line 35) was broken in 88 sessions, first with seed 11
  `never stimulus=-6 then stimulus=-6` (line 36) was broken in 97 sessions, first with seed 15
END
