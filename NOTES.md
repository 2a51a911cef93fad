# Notes

## Rules that must always hold
1. A response moves only the staircase that produced its trial.
2. A spoiled trial moves no staircase, and goes back into the queue.
3. Every completed pass through a block has each condition exactly as often as I declared. With a fixed order and nothing spoiled, each copy in turn has every condition as often as its weights say.
4. Every trial that breaks one of my ordering restrictions is reported, and no other is.
5. A correct answer never makes the stimulus stronger, a mistake never makes it fainter, and it never leaves the range that I gave.
6. Every change of direction is printed, and a threshold is estimated from those alone.
7. The same design, seed and responses give me the same session. A seed that I've recorded keeps its session in later versions, unless I've allowed new orders for one of its blocks.
8. With nothing spoiled, a shuffled block never breaks a restriction if its passes so far could have been shuffled to meet them all. That holds for a lone restriction in a pass of any size, and for several in a pass of at most 16 entries and 8 conditions.
9. Each session in a summary of many is exactly the one that its seed gives alone. Nothing carries over between sessions.
10. In such a summary, every session counts exactly once, and a missing threshold never counts as a number.
11. Such a summary reports every restriction that was broken and every goal that was missed, and no other.
12. A track with `from` takes its start once in a session, just before its first trial, even if that's spoiled, and nothing that happens to the other staircase affects it afterward. Starting isn't a move or a reversal, and uses up no step size.
13. A `#` that touches a word never silently drops part of a statement.

## Other rules

### Reading a design
- Any kind of space separates words, even a no-break one. Lines end with LF or CR LF, and any other break between words is refused, even in a comment.
- Block names are unique in a design. A name is one word with none of `= * : , [ ] { } #`, and a staircase's can't begin like a number.
- A weight of any size is accepted in a factor that no block crosses. Weights don't count toward a staircase's tracks.
- A restriction can name only what its own block crosses or shows, and only a block that shows trials can have a goal.

### Order and restrictions
- All the blocks of a session draw on one stream of random numbers, so a new order for one block can give the later ones new orders too.
- A spoiled trial counts for ordering, since the volunteer saw it. So one that's spoiled late in a pass can force a breach, which is reported like any other.
- In a run that's too long, each trial past the limit is one breach.
- With `order fixed`, restrictions are reported but never reorder anything.
- In a shuffled block, a breach's reason says that there was no such order if one restriction alone rules them all out, and otherwise that none was found, even after a full search.
- The limits of 16 entries and 8 conditions are on a whole pass, however few of its trials are still waiting.
- The bounded search doesn't look ahead for a restriction that the rest of its pass can't meet. Where the best endings for several restrictions conflict, it takes the one that loses the fewest later passes, added up over the restrictions.
- A restricted pass is shuffled so that the orders that are left, after looking ahead, are about equally likely. It's less even where the bounded search has several restrictions that leave few orders, or a pass has thousands of trials.
- In a shuffled pass of over 10,000 entries with no restriction, a spoiled trial swaps places with a random one that's waiting. With restrictions, it waits at the back until the shuffle that was put off. That comes early if going on would cost a breach or a later pass that any one restriction could be spared.

### Staircases and goals
- Blocks stop, and staircases don't, since dropping a finished one would unbalance its block. A block ends only between passes, and until then every staircase in it keeps moving.
- `until 8 reversals` counts only those made since the block was last entered.
- A spoiled trial doesn't end a streak. When it comes round again, it has its staircase's level at that time.
- A reversal is at the level of the trial that caused it, and its move already takes the next step size.
- A step that the range cuts short, even to nothing, still counts as a move in that direction. The summary warns of these, which doesn't change the exit code.
- Staircases may name each other in `from`, directly or through others. Whichever is shown first finds no threshold, and uses its own `start`.
- A threshold needs at least two reversals after those discarded, and is rounded to 6 decimals, with halves away from zero. A staircase with none, even one that was never shown, says so in the table and doesn't change the exit code.

### Responses and summaries
- A script that runs out stops the session, and the summary covers what was run. Responses that are left over are mentioned, and don't change the exit code.
- A script of a model observer's responses, with the same seed, gives the same trials.
- With `--sessions`, the design's order of restrictions is that of their lines, so an outer block's comes after an inner block's if it's written below it.
- With `--sessions`, a count in a sentence has commas, as in "1,200 of 5,000 sessions", and a seed or a number in a table has none. A lone session that goes wrong is "1 of 1 session".
- With `--sessions`, the worst seed is judged against the true level as it's printed. A bias is exact, even where it has more digits than a level may.
