#!/bin/sh
# A factor with thousands of values, such as a set of photographs, is rehearsed in seconds.
set -eu

# Takes the factor's values and a restriction.
rehearse() {
  cat > design <<END
factor image: $1
block main {
  cross image
  show 1
  copies 2
  $2
}
observer sleepy {
  threshold 0
  spread 1
  guess 50%
  spoil 5%
}
END
  timeout 30 "$PROGRAM" design --observer sleepy > out ||
    { echo "\`$2\` ended with $?, where 124 is a timeout"; exit 1; }
}

images=$(seq -s ' ' 5000)
rehearse "$images" 'at most 1 in a row of image'
rehearse "$images" 'at most 2 in a row of image stimulus'
rehearse "$images" 'never image=1 then image=2'
rehearse "blank*2000 $images" 'at most 9 in a row of image'
rehearse "blank*2000 $images" 'at most 9 in a row of image=blank'
