#!/bin/sh
# A script or a design of 20,000,000 bytes is read, and one of more is refused without reading on.
set -eu
. "$(dirname "$0")/rehearse.inc"
quick=$examples/quick.trials

# Takes the message, and the arguments.
refuse() {
  message=$1
  shift
  rehearse 2 60 "$@"
  [ ! -s out ] && echo "trials: $message" | diff - err
}

too_large='has more than the limit of 20,000,000 bytes'
advice='write a long run of responses as in `correct*1000`'

yes c | head -c 20000000 > script
rehearse 1 60 "$quick" --responses script
grep -q '^Scripted responses left unused: 9999980' out
printf ' ' >> script
refuse "script $too_large: $advice" "$quick" --responses script
cat script | refuse "- $too_large: $advice" "$quick" --responses -

{ cat "$quick"; yes '# a note'; } | head -c 20000000 > design
echo 'c c s w w c c' | rehearse 0 60 design --responses -
printf ' ' >> design
echo c | refuse "design $too_large" design --responses -

yes c | refuse "- $too_large: $advice" "$quick" --responses -
yes '# a note' | refuse "/dev/stdin $too_large" /dev/stdin --observer typical
