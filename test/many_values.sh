#!/bin/sh
# A factor with thousands of values, such as a set of photographs, is rehearsed in seconds.
set -eu
. "$(dirname "$0")/rehearse.inc"

# Takes the factor's values and a restriction.
show_images() {
  cat > design <<END
factor image: $1
block main {
  cross image
  show 1
  copies 2
  $2
}
observer sleepy {
  threshold 0
  spread 1
  guess 50%
  spoil 5%
}
END
  rehearse 0 30 design --observer sleepy
}

images=$(seq -s ' ' 5000)
show_images "$images" 'at most 1 in a row of image'
show_images "$images" 'at most 2 in a row of image stimulus'
show_images "$images" 'never image=1 then image=2'
show_images "blank*2000 $images" 'at most 9 in a row of image'
show_images "blank*2000 $images" 'at most 9 in a row of image=blank'
