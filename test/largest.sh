#!/bin/sh
# The largest pass and staircase that are allowed run, and one more is refused at once.
set -eu
. "$(dirname "$0")/rehearse.inc"

echo 'c*3000000' > script

# Takes the weight of the valid cues.
write_block() {
  cat > design <<END
factor cue: valid*$1 invalid*249999
block main {
  cross cue
  show 1
  repeat 2
  at most 3 in a row of cue
}
END
}

# Takes the number of values of the second factor.
write_staircase() {
  cat > design <<END
factor row: $(seq -s ' ' 1000)
factor column: $(seq -s ' ' "$1")
staircase contrast {
  per row column
  start 1
  range 0 2
  steps 1
  down 1
}
block main {
  show 1
}
END
}

# Two passes of this only just meet the restriction, and the first has to end with that in mind.
write_block 749998
rehearse 0 60 design --responses script

write_block 750001
rehearse 1 60 design --responses script
grep -q '^Balance of main, after 2 complete passes' out

write_block 750002
rehearse 2 5 design --responses script
grep -q 'design:2: .* 1,000,000 entries' err

write_staircase 1000
rehearse 0 120 design --responses script
[ "$(grep -c '^  contrast\[' out)" = 1000000 ]

write_staircase 1001
rehearse 2 5 design --responses script
grep -q 'design:3: .* 1,000,000 tracks' err
