#!/bin/sh
# A pass of 1,000,000 entries takes seconds, however many of its trials are spoiled.
set -eu

# Takes the exit code that's expected, the share that's spoiled, and the block's lines.
rehearse() {
  expected=$1
  spoil=$2
  shift 2
  {
    printf '%s\n' 'block main {' "$@" '}'
    printf '%s\n' 'observer o {' 'threshold 0.3' 'spread 0.05' 'guess 50%' "spoil $spoil" '}'
  } > design
  code=0
  timeout 60 "$PROGRAM" design --observer o --sessions 1 > out || code=$?
  [ "$code" = "$expected" ] || { echo "\`$*\` ended with $code, where 124 is a timeout"; exit 1; }
}

rehearse 0 4% 'show 1' 'copies 1000000'
diff - out <<'END'
Rehearsal of 1 session with the observer o, seed 1

Length
  session           trials  seed
  shortest         1041420  1
  median           1041420  1
  95th percentile  1041420  1
  longest          1041420  1

Every session went as designed.
END
