// The limits on the size of a pass and of a staircase. test/largest.sh runs the largest.
import server/scenarios
import ./rehearsal { column, lines_with, refusal, scripted }

const too_many_entries: Str = "one pass of this block has more than the limit of 1,000,000 entries"
const too_many_tracks: Str = "this staircase has more than the limit of 1,000,000 tracks"

test "a slip in a block's copies is refused at that block, before any trial" with scenarios {
  copies = each("1000001", "9999999999", "9".repeat(30))
  design = "block first \{; show 1; }; block slip \{; show 1; copies {copies}; }"
  expect scripted(design, "c") == refusal(4, too_many_entries)
}

test "a slip in a weight is refused at the block that crosses it, even a block of blocks"
    with scenarios {
  weight = each("1000000", "9999999999", "9".repeat(30))
  design =
    "factor cue: valid*{weight} invalid; block outer \{; cross cue; block inner \{; show 1; }; }"
  expect scripted(design, "c") == refusal(2, too_many_entries)
}

// Nine lines, each with a factor of ten values.
fn nine_factors() -> Text {
  "abcdefghi".chars.map(it => "factor {it}: 0 1 2 3 4 5 6 7 8 9;").join("")
}

test "a block that crosses too much is refused" with scenarios {
  design = "{nine_factors()} block wide \{; cross a b c d e f g h i; show 1; }"
  expect scripted(design, "c") == refusal(10, too_many_entries)
}

test "a staircase with too many tracks is refused, even if it's never shown" with scenarios {
  design = """
    {nine_factors()} staircase contrast \{; per a b c d e f g h i; start 1; range 0 2; steps 1; down 1; }
    block plain \{; show 1; }
    """
  expect scripted(design, "c") == refusal(10, too_many_tracks)
}

test "a pass of just 1,000,000 runs, whatever its repeats and spoiled trials" with scenarios {
  design = """
    factor cue: valid*3 invalid
    block most \{; cross cue; show 1; copies 250000; repeat 5; order fixed; }
    """
  outcome = scripted(design, "c w s")
  expect outcome.exit_code == 1 and column(outcome, "cue") == ["valid", "invalid", "valid"]
  expect lines_with(outcome, "stimulus=1") == [
    "cue=valid stimulus=1      750000     1     100%        1",
    "cue=invalid stimulus=1    250000     1       0%        0",
  ]
}

test "a huge number of passes is refused at its own line" with scenarios {
  huge = "9".repeat(20)
  expect scripted("block main \{; show 1; repeat {huge}; }", "c")
    == refusal(3, "expected a whole number of 1 or more, but found `{huge}`")
}
