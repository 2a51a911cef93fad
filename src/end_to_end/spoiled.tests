// Where a spoiled trial comes back.
import server/scenarios { CommandResult }
import ./designs { sides }
import ./rehearsal { column, lines_with, scripted }

test "every trial is printed, and a spoiled one comes round again" with scenarios {
  expect scripted(sides, "s c w c c") == CommandResult {
    stdout: """
      Rehearsal with scripted responses, seed 1

      practice
        trial  pass  side   stimulus  level   response
            1     1  left   0.8       0.8     spoiled   back in the queue
            2     1  right  0.8       0.8     correct
            3     1  left   0.8       0.8     wrong
            4     2  left   0.8       0.8     correct
            5     2  right  0.8       0.8     correct
      practice is complete after 2 passes

      Balance of practice, after 2 complete passes
        condition                per pass  done  correct  spoiled
        side=left stimulus=0.8          1     2      50%        1
        side=right stimulus=0.8         1     2     100%        0

      The session went as designed, in 5 trials.

      """,
  }
}

test "in a long pass, a spoiled trial is as likely to come back at one place as at another"
    with scenarios {
  set_time_limit(120s)
  restriction = each("", "at most 1 in a row of stimulus")
  design = "block b \{; show {List.filled_by(12_000, at => "{at}").join(" ")}; {restriction}; }"
  shown = column(scripted(design, "s c ".repeat(1000) + "c*11000"), "stimulus")
  spoiled = Set.of(List.filled_by(1000, at => shown[2 * at]))

  // About 915 are still waiting after those, and the margin is four standard errors.
  expect shown.size == 13_000 and Set.of(shown).size == 12_000
  for fifth in shown[2000..].chunks(2200) { expect 130 < fifth.count(it => spoiled.has(it)) < 235 }
}

test "a long pass with spoiled trials has just the breaches that it can't avoid" with scenarios {
  set_time_limit(120s)

  // This can only be 1112 1112 … 111. Spoiling a 2 makes room for three more 1s.
  design = "block b \{; show 1*9003 2*3000; at most 3 in a row of stimulus; }"
  (start, breaches) = each(("c c c s s s s", 0), ("c c c s s s s c s", 1), ("s s", 2))
  outcome = scripted(design, "{start} c*12003")
  expect lines_with(outcome, "! trial").size == breaches
  expect lines_with(outcome, "no order of the rest of the pass could meet").size == breaches
  expect lines_with(outcome, "is complete") == ["b is complete after 1 pass"]
}
