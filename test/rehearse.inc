# The scripts in this folder read this file with `.`, and it isn't a test by itself.

examples=$(dirname "$0")/../examples

# Runs the built program, and leaves what it printed in the files `out` and `err`. Takes the exit
# code that's expected, the seconds that it may take, and the program's arguments.
rehearse() {
  expected=$1
  seconds=$2
  shift 2
  code=0
  timeout "$seconds" "$PROGRAM" "$@" > out 2> err || code=$?
  [ "$code" != "$expected" ] || return 0

  if [ "$code" = 124 ]; then
    echo "\`$*\` took more than $seconds s"
  else
    echo "\`$*\` ended with $code, and not $expected"
  fi
  cat err

  # A script may write many designs to one file, so show which this was.
  [ ! -f "$1" ] || head -n 30 "$1" | cut -c 1-100
  exit 1
}
