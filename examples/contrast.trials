# How faint can a patch be before people can't tell which side it's on?
# Levels are contrast in dB, where 0 is full contrast.

factor eye: left right
factor size: small large
factor side: left right

staircase contrast {
  per eye size   # four separate tracks
  start -16
  range -60 0
  steps 6 4 2
  down 2
  discard 2
}

block practice {
  cross size side
  show -6
  repeat up to 3 until 75% correct
}

block eyes {
  cross eye

  block adapt {
    cross side
    show -10
  }

  block measure {
    cross size side
    show contrast*4 -6   # one trial in five is an easy one
    repeat up to 10 until 8 reversals
    at most 4 in a row of side
    never stimulus=-6 then stimulus=-6
  }
}

observer typical {
  threshold -34
  threshold -26 when size=small
  spread 2
  guess 50%
  lapse 1%
  spoil 4%
}
