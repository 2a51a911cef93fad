// Comments and spaces, in designs and in scripts.
import server/scenarios { CommandResult }
import ./designs { sides }
import ./rehearsal { refusal, scripted }

test "a no-break space, as in text pasted from a document, separates values" with scenarios {
  expect scripted(sides.replace("left right", "left\u{A0}right"), "c*4") == scripted(sides, "c*4")
}

test "a comment doesn't swallow the lines of a script that ends them with CR" with scenarios {
  expect scripted(sides, "# volunteer 7\rc c\rc c\r") == CommandResult {
    exit_code: 2,
    stderr: "trials: -:1: there's a line break here that isn't LF or CR LF\n",
  }
}

test "a # in a list of values is refused, and doesn't drop the rest" with scenarios {
  (factor, word) = each(("note: A C# D", "C#"), ("note: red #00ff00 blue", "#00ff00"))
  outcome = scripted("factor {factor}; block main \{; cross note; show 1; order fixed; }", "c c c")
  expect outcome == refusal(1, "in `{word}`, # needs a space on each side to begin a comment")
}

test "a line of comment, the text in a comment and a script may have a # anywhere" with scenarios {
  design = """
    #Notes, with C# left out
      ## still a comment
    factor note: A B # not C# or #00ff00
    block main \{ #
      cross note\t# a tab is a space
      show 1
      order fixed
    }
    """
  plain = "factor note: A B; block main \{; cross note; show 1; order fixed; }"
  outcome = scripted(design, "c w#a slip\n")
  expect outcome == scripted(plain, "c w") and outcome.exit_code == 0
}
