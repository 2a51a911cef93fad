# Trials That Adapt

This command lets a vision lab rehearse an experiment before any volunteer sees it. You describe the experiment in a design file, with nested blocks, crossed conditions and staircases. A *staircase* makes a stimulus fainter after correct answers and stronger after mistakes, to find the *threshold* at which it can just be seen.

The command runs your design against responses that you've written out, or against a made-up observer. It prints every trial, how often each condition came up and the estimated thresholds, and says whether the session went as designed.

## A first rehearsal
This design is [examples/quick.trials](examples/quick.trials). It shows a small and a large stimulus, each with a staircase of its own, until both staircases have changed direction twice. Each change of direction is called a *reversal*.

```
factor size: small large

staircase contrast {
  per size
  start 0.4
  range 0 1
  steps 0.2 0.1
  down 1
}

block main {
  cross size
  show contrast
  repeat up to 10 until 2 reversals
}
```

From the top of the project, build the command and give it seven responses. Here `c` is a correct answer, `w` is a wrong one and `s` is a trial that was spoiled, as by a blink.

    stet release -o out/trials
    echo 'c c s w w c c' | out/trials examples/quick.trials --responses -

It prints this:

```
Rehearsal with scripted responses, seed 1

main
  trial  pass  size   stimulus  level   response
      1     1  large  contrast  0.4     correct   fainter, to 0.2
      2     1  small  contrast  0.4     correct   fainter, to 0.2
      3     2  small  contrast  0.2     spoiled   back in the queue
      4     2  small  contrast  0.2     wrong     stronger, to 0.3
               reversal 1 of contrast[size=small] at 0.2, turning stronger
      5     2  large  contrast  0.2     wrong     stronger, to 0.3
               reversal 1 of contrast[size=large] at 0.2, turning stronger
      6     3  large  contrast  0.3     correct   fainter, to 0.2
               reversal 2 of contrast[size=large] at 0.3, turning fainter
      7     3  small  contrast  0.3     correct   fainter, to 0.2
               reversal 2 of contrast[size=small] at 0.3, turning fainter
main is complete after 3 passes, having reached 2 reversals of every staircase

Balance of main, after 3 complete passes
  condition                     per pass  done  correct  spoiled
  size=small stimulus=contrast         1     3      67%        1
  size=large stimulus=contrast         1     3      67%        0

Thresholds
  staircase             aims at  reversals  averaged  threshold
  contrast[size=small]    50.0%          2         2  0.25
  contrast[size=large]    50.0%          2         2  0.25

The session went as designed, in 7 trials.
```

## Running a design
`--responses` takes a file with a *script*, or `-` to read one from standard input. A script is the words `correct`, `wrong` and `spoiled` (or `c`, `w` and `s`), one for each trial, and `correct*5` is five.

In place of a script, `--observer` takes the responses from an observer that the design describes. [examples/contrast.trials](examples/contrast.trials) is a whole experiment that has one.

    out/trials examples/contrast.trials --observer typical --seed 1

The seed decides the shuffles and the observer's answers, so the same seed gives the same session. It's 1 unless you give another.

The exit code is 0 if the session went as designed. It's 1 if a restriction was broken, a block missed its goal or the script ran out, and 2 if the command line or a file is wrong. It's 101 if the output couldn't be written.

## The language
Each statement has a line of its own, and `#` starts a comment. After a statement, that `#` needs a space before it, and a space or the line's end after it. Otherwise the line is refused, so `C#` or `#00ff00` can't silently cut a list short. A line that's only a comment, the text inside a comment and a script may have a `#` anywhere.

Top-level blocks run in the order written.

A level is a number in your own unit, with up to 6 decimals, and lower is fainter. Steps are added and subtracted, so for logarithmic steps, write levels in dB or log units.

### Factors
`factor cue: valid*3 invalid` names a factor and its values. Here `valid` comes up three times as often as `invalid`, and the 3 is its *weight*.

### `block NAME { … }`
A block's *conditions* are all the combinations of what it crosses and what it shows. One *pass* through the block has each of them, as often as its weights and copies say, and those are its *entries*. A block has either a `show` line or other blocks inside it, which all run for each of its conditions.

| Line | Meaning |
|-|-|
| `cross size side` | The factors to cross. Their values also hold in the blocks inside. |
| `show coarse fine*2 0.8` | Staircases and constant levels. They make one more factor, named `stimulus`, so listing several interleaves them. |
| `copies 2` | Each pass has everything twice. |
| `repeat 3` | Three passes, each balanced by itself. |
| `repeat up to 40 until 8 reversals` | Stops after the pass in which the last of its staircases gets there. |
| `repeat up to 3 until 80% correct` | Stops after a pass that's at least that good. |
| `order fixed` | Keeps the conditions in the order written, one whole copy after another. Each copy of `valid*3 invalid` is dealt in rounds, as valid, invalid, valid, valid. The order is `shuffled` otherwise. |
| `blocks shuffled` | Shuffles the blocks inside, afresh for each condition. They're `fixed` otherwise. |
| `at most 2 in a row of side` | Limits runs with the same side. `of side size` is about runs alike in both, and `of cue=invalid` about just that value. |
| `never cue=invalid then size=small` | Bans one kind of trial straight after another. Each half may list several values. |

A spoiled trial goes back into its pass: at the end if the order is fixed, and otherwise at a random place.

The `at most` and `never` lines are *restrictions*. A restriction holds across its block's passes, but starts afresh each time an outer block enters that block. If no order is found that meets the restrictions, the pass stays balanced and the session goes on. Each trial that breaks one is a *breach*, and is marked with `!` and the reason. [How a pass is shuffled](#how-a-pass-is-shuffled) has the fine points.

### `staircase NAME { … }`
| Line | Meaning |
|-|-|
| `start 0.5` | The first level. |
| `range 0 1` | The levels that it stays between. |
| `steps 0.2 0.1` | Step sizes. Each reversal moves on to the next, and the last one stays. |
| `down 2` | This many correct answers in a row make the stimulus fainter. |
| `up 1` | This many mistakes in a row make it stronger. Optional, and 1 by default. |
| `discard 2` | Optional. The estimate leaves out this many reversals at the start. |
| `per eye size` | Optional. Runs a separate track for each combination of these factors. |
| `from coarse plus 0.1` | Optional. Starts at another staircase's threshold plus this level, which may be negative. `from coarse` adds 0. |

The threshold is the mean level of the reversals that aren't discarded, less the earliest if their number is odd. A *track* is a staircase, or with `per`, its copy for one combination of values. A track carries on through all the blocks that show it.

With `from coarse`, a track takes its start just before its first trial, from the threshold that `coarse` has at that moment. If there's none yet, it uses its own `start`, which is still required, with nothing added. A start that would be outside the `range` is at its nearer end, with no warning, since "Take care" counts only moves. This happens once in a session, even if that trial is spoiled, and nothing that happens to `coarse` afterward affects the track. Starting isn't a move or a reversal, uses up no step size, and doesn't change the exit code. One of these is printed under the trial's row:

    fine starts at 0.35, from the threshold of coarse, 0.25
    fine starts at 0.8, since coarse has no threshold yet

Each track takes from the one whose `per` values it shares, so `fine[size=small eye=left]` takes from `coarse[eye=left]`. `coarse` may be written above or below. The `from` line is refused, even if its staircase is never shown, if there's no staircase of that name, if it names its own staircase, or if `coarse` has a `per` factor that this one lacks.

### `observer NAME { … }`
An observer is a made-up volunteer. Its chance of being correct is `guess + (1 - guess - lapse) / (1 + exp((threshold - level) / spread))`. The summary sets each estimate beside the level at which this curve really reaches the staircase's aim, such as 70.7% for `down 2`, or says that this level differs between the staircase's trials.

| Line | Meaning |
|-|-|
| `threshold 0.2`, `spread 0.04` | The middle and the width of the curve. |
| `threshold 0.3 when size=small` | An exception, also for `spread`, or `when stimulus=` a staircase. The last that matches wins. |
| `guess 50%` | How often it's right when it sees nothing. |
| `lapse 2%`, `spoil 5%` | Optional. How often it misses a plain stimulus, and how often it spoils a trial. |

## Many sessions at once
With `--observer`, `--sessions N` runs N sessions with consecutive seeds from `--seed`, and prints only a summary. Each session is the one that its seed gives alone, so leave out `--sessions` to replay any seed that's named.

    out/trials examples/contrast.trials --observer typical --sessions 1000

```
Rehearsal of 1,000 sessions with the observer typical, seeds 1 to 1000

Length
  session          trials  seed
  shortest            151  35
  median              196  4
  95th percentile     238  91
  longest             283  347

Thresholds
  staircase                       estimates  mean        SD        observer's true level  bias       worst seed
  contrast[eye=left size=small]        1000  -26.919483  2.322527  -26.62367              -0.295813  984
  contrast[eye=left size=large]        1000  -34.827608  2.437552  -34.62367              -0.203938  389
  contrast[eye=right size=small]       1000  -26.932886  2.345653  -26.62367              -0.309216  987
  contrast[eye=right size=large]       1000  -34.899119  2.327562  -34.62367              -0.275449  924
  Take care: contrast[eye=left size=large] ran into the end of its range in 1 session, first with seed 842.
  Take care: contrast[eye=right size=large] ran into the end of its range in 1 session, first with seed 462.

169 of 1,000 sessions didn't go as designed:
  `at most 4 in a row of side` (line 35) was broken in 88 sessions, first with seed 11
  `never stimulus=-6 then stimulus=-6` (line 36) was broken in 97 sessions, first with seed 15
```

Sessions that didn't go as designed count in every figure. Wherever several seeds fit, the lowest is given.

- **Length** counts spoiled trials. With the sessions sorted from the shortest, the median is at place N × 0.5 and the 95th percentile at N × 0.95, both rounded up.
- **Thresholds** has a row for each track. `estimates` counts the sessions that gave it a threshold, and the others are left out of its figures. The SD divides by one less than their number, and both it and the mean are rounded to 6 decimals, with halves away from zero. `bias` is the printed mean less the true level, and `worst seed` gave the threshold furthest from that level. A figure that doesn't exist is `-`.
- **The verdict** lists broken restrictions and then missed goals, each in the design's order. A session counts once in a line, however often that happened in it.

The exit code is 0 if every session went as designed, and otherwise 1. It's 2 if N isn't a whole number from 1 to 1,000,000, if it's given with `--responses`, or if the last seed would pass 18446744073709551615.

## How a pass is shuffled
You only need this section if a block has restrictions that are hard to meet.

**With one restriction,** a shuffled pass breaks it as few times as it can, and never to spare a later pass. Where the pass can meet it, the pass also ends so that as many of the following passes as possible can meet it, one after another. Those are the passes that `repeat` still has to come, which with a goal run to its `up to` number. So a breach that can't be avoided comes as late as it can.

**With several restrictions,** a pass of at most 16 entries, of at most 8 different conditions, gets a *full search*. It meets them all if any order does, and ends so that as many following passes as possible can meet them all. A larger pass, or one that no order saves, gets a *bounded search*, which makes a limited number of attempts and looks ahead for each restriction by itself. So a larger pass may miss an order that meets them together, or an ending that would let a later pass do so.

**After a spoiled trial,** the rest of the pass is shuffled again in the same way. In a restricted pass of over 10,000 entries, that shuffle may be put off for up to a twentieth of the trials that are left.

## Limits
- One pass may have at most 1,000,000 entries, counting the block's own crossing, weights and copies, whether it shows trials or has blocks inside. `repeat`, the blocks around or inside it, and spoiled trials don't count. A larger one is refused as a mistake in the design, at the line where the block begins.
- A staircase may have at most 1,000,000 tracks, even if it's never shown. One with more is refused at its first line.
- A script or a design may have at most 20,000,000 bytes, and a longer one is refused as soon as it passes that size.
- A level may have at most 12 digits before the point, and blocks may nest at most 1,000 deep.
- Several restrictions are only sure to be met together in a pass of at most 16 entries and 8 conditions, as the section above explains.

## What's proved, and what's tested
The proofs cover what happens between reading a design and printing the results. They're about the *transcript*, which is the program's own record of a session, and about the figures for `--sessions`. They hold for any order of trials and any responses, but don't say that a session finishes, or that the program never crashes.

For every rule below, three jobs are only tested:
- The program **reads** the command line, the design and the script, and refuses their mistakes.
- It **simulates** the observer, and works out aims, true levels and the bias.
- It **prints** the rows, tables and verdict, and chooses the exit code. It's proved that each start, reversal and breach gets a line, but not where that line goes, or that its names and numbers are written out correctly.

| This is proved | This is only tested |
|-|-|
| **Own staircase.** A trial takes its level from the constant that it shows, or from a track of its staircase whose `per` values it has. A track takes in the answers to its own trials, in order, and no others. Once it has started, nothing else changes it, so a spoiled trial moves none. | There's one track for each combination of `per` values. An outer block's values are handed to the blocks inside. |
| **Starts.** A track with `from` takes its start once, at its first trial, even a spoiled one. It starts at the other track's threshold at that moment plus the number, kept within the range, or at its own `start` if there's no threshold. Starting isn't a move or a reversal. A track without `from` uses its own `start`. | It starts from the right one of the other staircase's tracks. |
| **Moves.** A staircase moves exactly when a streak is complete, fainter for correct answers and stronger for mistakes. It goes one whole step of the right size, or stops at the end of its range. | "Take care" counts the steps that the range cut short. |
| **Reversals and thresholds.** Every change of direction, and nothing else, is recorded as a reversal. The threshold is the correctly rounded mean of those left after `discard`, less the earliest if their number is odd. | |
| **True record.** Each recorded trial has what the subject was shown and what they answered, and a completed block leaves none out. | |
| **Balance.** In a completed block, at any depth, every pass has each combination as often as its copies times its weights, and no other. Spoiled trials don't count. There are as many passes as declared, unless the block has a goal. | Every top-level block runs, and so does every inner block for each outer condition. A goal is judged correctly. The balance tables have the right counts. |
| **Copies.** A pass that's dealt in copies begins as that many equal stretches, each with its share of every condition. | A fixed block is dealt in its own number of copies, and keeps to that order. Each copy is dealt in rounds. |
| **Size.** A pass is too large exactly when its crossing, weights and copies come to more than 1,000,000 entries. | A staircase's tracks have the same limit. |
| **Restrictions.** In a block at any depth, every breach is recorded, and nothing else is. That counts spoiled trials, and earlier passes since the block was entered. A restriction covers just the conditions that its values pick out. | The shuffle is fair, and avoids breaches in its own pass and in later ones, for one restriction or for several together. A breach has the right reason and trial number. |
| **Faults.** The account behind a session's verdict has each restriction that its transcript shows was broken, and each goal that it shows was missed, and no others. | The verdict says how often each restriction was broken, and which runs of a block missed their goal. It says that the responses ran out only if they did. |
| **Many sessions.** Each seed is run once, in turn, with the same design and observer. Each session's length and thresholds go into the figures once, and a missing threshold never counts as a number. | A seed gives the same session as it does alone. A session's trials are counted correctly. |
| **Figures for many sessions.** The mean and SD are correctly rounded, at any level. The worst seed is the lowest of those furthest from the level that they're compared with. A percentile is the length at its place, with the lowest seed that's as long. | The level that they're compared with is the true one, and the right percentiles are asked for. |
| **Verdict on many sessions.** Each fault in a session's account is counted once for that session, with the first seed that had it, and no other is. A session counts as not going as designed exactly when it has a fault. | The faults are listed in the design's order. |

The compiler checks that the program never reads the clock, an environment variable or the machine's random numbers. That a seed repeats its session is only tested. It's also proved that a design or a script is only ever read with a limit of at most 20,000,000 bytes.

While it runs, the program checks that each trial of a staircase has a track, that a track with `from` has started before it takes an answer, that a pass divides evenly into its copies, and that indexes and arithmetic stay in range. If a check fails, it stops.

The tests make up designs with nested blocks, goals, restrictions and staircases that start from each other, and compare the program with simpler ways to get the same answers:
- Every printed line, and the exit code, is compared with a plain model, which takes only the shuffled order from the output. The scripts may run out.
- In a pass of at most 16 entries and 8 conditions, the model tries every order. That checks that no order could have avoided a breach, and that no other ending would let more passes meet all the restrictions.
- Shuffles of small passes are compared with all possible orders, for their breaches, their endings and where each condition falls. Passes of 32 trials are compared with a full search.
- True levels are compared with the observer's curve on each trial.
- A summary of many sessions is compared with one that's worked out from what each of its seeds prints alone.
