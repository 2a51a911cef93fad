#!/bin/sh
# Thousands of tracks each start from their own origin, and the largest staircase may have `from`.
set -eu
. "$(dirname "$0")/rehearse.inc"

# Takes the numbers of rows and columns, and what the second block shows.
start_tracks() {
  cat > design <<END
factor row: $(seq -s ' ' "$1")
factor column: $(seq -s ' ' "$2")
staircase fine {
  per row column
  from coarse plus 0.25
  start 1
  range 0 2
  steps 0.1
  down 1
}
staircase coarse {
  per column
  start 1
  range 0 2
  steps 1
  down 1
}
block quick {
  cross column
  show coarse
  repeat 3
}
block main {
  $3
}
END
  echo "c*$2 w*$2 c*$2 c*1000000" | rehearse 0 120 design --responses -
}

start_tracks 5 1000 'cross row column
  show fine'
start='fine\[row=[0-9]* column=\([0-9]*\)\] starts at 0.75, from the threshold of coarse\[column=\1\], 0.5$'
[ "$(grep -c "$start" out)" = 5000 ]

start_tracks 1000 1000 'show 1'
[ "$(grep -c '^  fine\[' out)" = 1000000 ]
