// The designs that the tests of several subjects share. A semicolon stands for a line break.

pub const sides: Str =
  "factor side: left right; block practice \{; cross side; show 0.8; order fixed; repeat 2; }"

pub const interleaved: Str = """
  factor size: small large
  staircase contrast \{; per size; start 0.5; range 0 0.6; steps 0.2 0.1; down 1; }
  block main \{; cross size; show contrast; order fixed; repeat 3; }
  """

pub const nested: Str = """
  factor eye: left right
  staircase contrast \{; per eye; start 5; range 0 9; steps 1; down 1; }
  block eyes \{; cross eye; order fixed; repeat 2
    block warm_up \{; show 9; }
    block test \{; show contrast; }
  }
  """

pub const detection: Str = """
  factor size: small large
  staircase contrast \{; per size; start 40; range 0 60; steps 4 2 1; down 2; discard 4; }
  block main \{; cross size; show contrast; copies 2; repeat 10; at most 2 in a row of size; }
  observer typical \{; threshold 15; threshold 30 when size=small; spread 2; guess 50%; spoil 10%; }
  """
