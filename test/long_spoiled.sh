#!/bin/sh
# A pass of 1,000,000 entries takes seconds, however many of its trials are spoiled.
set -eu
. "$(dirname "$0")/rehearse.inc"

# Takes the exit code that's expected, the share that's spoiled, and the block's lines.
spoil_pass() {
  expected=$1
  spoil=$2
  shift 2
  {
    printf '%s\n' 'block main {' "$@" '}'
    printf '%s\n' 'observer o {' 'threshold 0.3' 'spread 0.05' 'guess 50%' "spoil $spoil" '}'
  } > design
  rehearse "$expected" 60 design --observer o --sessions 1
}

spoil_pass 0 4% 'show 1' 'copies 1000000'
diff - out <<'END'
Rehearsal of 1 session with the observer o, seed 1

Length
  session           trials  seed
  shortest         1041420  1
  median           1041420  1
  95th percentile  1041420  1
  longest          1041420  1

Every session went as designed.
END

# These would take minutes too if each spoiled trial cost time in proportion to the pass.
spoil_pass 0 80% 'show 1*3 2' 'copies 250000' 'order fixed'
spoil_pass 0 80% 'show 1*3 2' 'copies 250000'
spoil_pass 0 50% "show $(seq -s ' ' 200000)" 'copies 5'

# These restrictions are loose, several, tight, and impossible.
spoil_pass 0 20% 'show 1 2 3 4' 'copies 250000' 'at most 30 in a row of stimulus'
spoil_pass 0 4% 'show 1 2 3 4' 'copies 250000' 'at most 30 in a row of stimulus' \
  'never stimulus=1 then stimulus=2'
spoil_pass 1 4% 'show 1 2' 'copies 500000' 'at most 1 in a row of stimulus'
spoil_pass 1 4% 'show 1*9 2' 'copies 100000' 'at most 3 in a row of stimulus'
