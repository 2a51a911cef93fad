# Notes

## Open questions about the spec
- **When does an interleaved staircase stop?** Dropping a finished one would unbalance its block. So blocks stop and staircases don't: a block ends only between passes, and until then every staircase in it keeps moving.
- **Does a spoiled trial count for ordering restrictions?** Here it does, since the volunteer saw it. It doesn't count for balance.
- **Which gives way when balance and a restriction conflict?** The restriction does. The session goes on, and each trial that breaks it is reported.

## Rules that must always hold
1. A response moves only the staircase that produced its trial.
2. A spoiled trial moves no staircase, and goes back into the queue.
3. Every completed pass through a block has each condition exactly as often as I declared.
4. Every trial that breaks one of my ordering restrictions is reported, and no other is.
5. A correct answer never makes the stimulus stronger, a mistake never makes it fainter, and it never leaves the range that I gave.
6. Every change of direction is printed, and a threshold is estimated from those alone.
7. The same design, seed and responses give me the same session.
