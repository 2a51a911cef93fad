factor size: small large

staircase contrast {
  per size
  start 0.4
  range 0 1
  steps 0.2 0.1
  down 1
}

block main {
  cross size
  show contrast
  repeat up to 10 until 2 reversals
}
