// A model observer's true levels.
import server/scenarios
import ./designs { detection }
import ./rehearsal { lines_with, rehearsal }

test "long staircases find the observer's true levels" with scenarios {
  design = detection.replace("repeat 10", "repeat 300")
  rows = lines_with(rehearsal(design, "--observer typical --seed {each(1..4)}"), "70.7%")
  expect rows.size == 2
  for at, row in rows {
    [_, _, _, _, estimate, truth] = row.words().list() else panic("a row has six cells")
    expect truth == ["29.306853", "14.306853"][at]
    expect (
      (estimate.to_float() else panic("a number")) - (truth.to_float() else panic("a number"))
    ).abs() < 1.0
  }
}

test "an exception that a staircase's trials never meet doesn't hide its true level"
    with scenarios {
  design = """
    factor size: small large
    staircase dim \{; start 5; range 0 10; steps 1; down 1; }
    block practice \{; cross size; show 9; }
    block main \{; show dim; }
    observer typical \{; threshold 3; threshold 6 when size=small; spread 1; guess 0%; }
    """
  expect lines_with(rehearsal(design, "--observer typical"), "50.0%")
    == ["dim          50.0%          0         0  too few reversals  3"]
}
