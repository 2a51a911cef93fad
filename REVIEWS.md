# Reviews

## 2027-01-08, of 6312d42
No wrong answer and no panic was found. There's one bug, of speed, which only a very long pass meets.

### What was tried
- About 7,000 drawn designs with `from`, `per`, nested blocks, goals, restrictions and spoiled trials, against a model written for this review. Every level, start, reversal, breach, pass, threshold and exit code agreed.
- Looking ahead for a lone `at most`, against a full search, on 400 designs. Where a rare value falls in restricted passes of 40 to 1,000 trials.
- A summary of 200 sessions against its seeds run alone, and an observer's responses replayed as a script.
- Odd numbers and names, counts up to 2^63 - 1, the largest levels, blocks 1,000 deep, and the edges of `--seed` and `--sessions`.
- The example design cut at every byte, with a BOM and CR LF, and another given twice over, through a link and as its own script. The output piped back in, and a full disk.
- Passes of up to 1,000,000 trials, and staircases of up to 20,000 tracks that are all shown.

### Bugs
**1. Spoiled trials make a very long pass take minutes.** Run this with `--observer o`:

```
block main {
  show 1
  copies 1000000
}
observer o {
  threshold 0.3
  spread 0.05
  guess 50%
  spoil 4%
}
```

It should take seconds. README.md allows a pass of this size, and it has no restriction to meet. Without the `spoil` line it takes 0.3 s, and with `repeat` in place of `copies`, which gives the same 1,041,420 trials, 0.4 s.

The release build took 6 min 44 s, and its verdict was right. With `copies 100000` it took 3 s. No volunteer would sit through either, so this hurts only someone who simulates a very long run.

### For the owner to decide
These follow README.md or NOTES.md, or aren't ruled out by them, but could hurt a user.

1. **Two restrictions that can be met together are nearly always broken.** With `factor side: left right` and `factor cue: valid*3 invalid`, take a block with `cross side cue`, `show 1`, `copies 2`, `repeat 3`, `at most 1 in a row of side` and `at most 3 in a row of cue`. With nothing spoiled, 99 of seeds 1 to 100 break one. Yet both are met by alternating sides, with the invalid trials at 4, 8, 11, 15, 19, 23, 26, 30, 34, 38, 41 and 45. README.md warns that the search may miss, but a lab would give up a design that works. A single pass with `copies 50` misses in 11 of 50 seeds.
2. **A `#` inside a list of values drops the rest, with no warning.** `factor note: A C# D` runs with just `A` and `C`, and `factor colour: red #00ff00 blue` with just `red`. Both sessions "went as designed". Should a `#` that touches a word be refused?
3. **A start outside the range is moved to its end, with no warning.** With `range 0 1` and `from coarse plus 10`, the line is "fine starts at 1, from the threshold of coarse, 0.45". So a number in the wrong unit is easy to miss. This is the open question in NOTES.md.
4. **A restriction isn't checked between runs of an inner block.** With `at most 1 in a row of side` in a block that runs for each eye, the sides were right, left, left, right, and nothing was reported. The owner has settled this in NOTES.md. It matters only if the volunteer has no break there.
5. **`--sessions` is slow where restrictions conflict.** Cross two factors of two values, with `copies 10`, `repeat 5` and `at most 1 in a row` of each. No order meets both. 1,000 sessions of these 200 trials took 224 s, with nothing printed meanwhile, against 2 s for examples/contrast.trials, whose sessions are as long.
6. **A staircase with very many tracks is slow to show.** Three passes took 0.5 s with 5,000 tracks, and 9 s with 20,000. The limit is 1,000,000, which wasn't tried.

## 2027-01-08, of 53b18aa
A second review of the same code, of what the first didn't try. No new bug was found. The first review's bug and choices still stand.

### What was tried
- About 5,800 drawn blocks with one to three restrictions, `never` among them, against a full search at every trial. Some had spoiled trials, and some had blocks inside. No pass had a breach that it could have avoided, and a lone restriction always got the best ending. With several, 14 of 2,868 got a worse one (choice 4).
- How often the value changes at each place of a restricted pass of 40 to 600 trials, against the exact chances. The fairness of `blocks shuffled`, and whether neighboring seeds are alike.
- The observer's answers in 3,600,000 trials against its curve, with exceptions, lapses and spoiling. The true level against long staircases, for eight pairs of `down` and `up`.
- The example design on 300 seeds, against the program as it was before `from`.
- Keywords as names, names in other scripts, odd scripts of responses, repeated options, folders as files, and a closed output.
- Passes of up to 4,000 trials with several restrictions and `spoil 5%`, which took at most 14 s. 1,000 interleaved staircases, 20,000 blocks, 5,000 exceptions, an outer pass of 1,000,000 entries, and 1,000,000 tracks that are never shown.

### For the owner to decide
These follow README.md or NOTES.md, or aren't ruled out by them, but could hurt a user.

1. **With `order fixed`, weights and copies together put the rare value at the front.** With `factor cue: valid*3 invalid`, take a block with `cross cue`, `show 1`, `copies 20` and `order fixed`. Its first 40 trials alternate, and its last 40 are all valid. So the cue is 50% valid and then 100%, though the pass is balanced and "went as designed". With `repeat 20` in place of `copies 20`, every four trials have one invalid. NOTES.md says that copies are dealt out in rounds, and says nothing of weights. Should each round be one whole weighted copy?
2. **A script with no end prints nothing, and fills the memory.** `yes c | trials examples/quick.trials --responses -` is a natural way to ask for a volunteer who's always right. The session needs 20 responses, but after 3 s it had 2 GB and had printed nothing, and I stopped it. `echo 'c*1000'` works. Counting the responses that are left over needs the script's end, so should there be a limit on its size?
3. **`--sessions` doesn't show that `from` often had no threshold to take.** With the two staircases in sibling blocks under `blocks shuffled`, 57 of 100 sessions fell back on `start`. Their thresholds are pooled with the rest, under "Every session went as designed". The ticket asks for no new lines there, but a lab that reads only the summary won't learn of it.
4. **Two restrictions that can be met together are broken even in 8 trials.** This is the first review's choice 1, in a design small enough to search in full. With `factor side: left right` and `factor size: small large`, take `cross side size`, `show 1`, `repeat 2`, `at most 2 in a row of size` and `never side=left size=large then size=small`. With nothing spoiled, 163 of seeds 1 to 1,000 break one, and the others meet both.
5. **A rounded share can seem to contradict the verdict.** With `copies 44`, `repeat up to 1 until 80% correct` and the script `c*35 w*9`, the balance table says 80%, and the verdict "never reached 80% correct in a pass". Both are right, since it's 79.5%. Likewise, 199 of 200 is shown as 100%.
6. **Two allowed designs are slow, though far larger than a lab's.** A factor with `blank*500000` and 500,000 other values took 4 min, with nothing spoiled and no restriction, against 1.5 s for as many trials with even weights. With 5,000 of each it's instant. A pass of 2,000 trials with 1,000 `never` lines and `spoil 5%` took 56 s.
