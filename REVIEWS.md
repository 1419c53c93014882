# Reviews

## 2027-01-07, after `--first` was added
One small bug, in a line of text. I found no wrong finding, panic or long wait.

Below, the map is the one in the cases of `--first`: 80 tiles by 10, with ground in row 9, and in row 8
`S` at x 1, `C` at x 20 and x 50, and `F` at x 78. " / " separates a log's lines.

### What I tried
All of it was on the built program, in a pseudo-terminal.
- 1,000 random playtests, with ties, clocks set back, moves at the edges of their rule and positions far
  off the map, two thirds of them with `--first`. Every tester's ending, time, attempts and deaths, and
  every section's rate, matched a separate model written from README.md and NOTES.md. Random keys, in
  windows from 60 by 18 to 250 by 70, broke nothing.
- Odd values of `--first`, swapped arguments, odd file names, a link, a pipe, and resizing mid-comparison.
- Logs that are empty, pasted in twice, padded with NULs, in UTF-16, or have a byte-order mark, CRs or
  stray quotes. Maps with a byte-order mark or an emoji.
- 50 sessions of twenty minutes with 400 deaths each, on 250 sections: under a second to open, and
  0.4 s at most for a key. With 1,800 deaths each and 1,000 sections, a key takes up to 9 s, but that's
  no real playtest.

### Bug: a comparison's summary can cut a number in two
- **Input.** 100 logs of `0,pos,1.5,8.5 / 1,death,10,8.5 / 2,quit`, 100 of
  `0,pos,1.5,8.5 / 1,pos,78,8.5 / 2,finish` and 12 of `0,pos,1.5,8.5 / 1,pos,10,8.5`. In a window of 60
  by 18, press `c`.
- **Right answer.** "100 failed, 100 got past, 12 cut off" under the first attempts, or as much of that
  as fits in whole words. Part of a number reads as a smaller one, which is why the lists, the line
  under them and a hard jump's summary all stop between words.
- **What it did.** "100 failed, 100 got past, 1…". It takes over 200 testers and the narrowest window.

### For the owner to decide
These follow the rules as they're written, but could mislead a student. No log below is marked `!`.
1. **A restart from a pause menu can be drawn as travel, and make a false hard spot.** If a game logs no
   positions while it's paused, the step back is over 2 seconds long, so it isn't a move. Three logs of
   `0,pos,1.5,8.5 / 10,pos,40,8.5 / 15,pos,20.5,8.5 / 15.1,restart / 15.2,pos,20.5,8.5 / 30,pos,78.5,8.5
   / 30,finish` give a hard spot at the checkpoint, x 20, though everyone gave up at x 40. The rule is
   settled, but this case may not have been in mind, and SPEC.md says "never".
2. **Feet that sink into the ground at all hide every jump.** A physics engine may leave them a hair
   below the surface. Case 5 of `--first`, with y at 5.001 and 9.001 in place of 4.5 and 8.5, has no hard
   jump. It has a confusing spot instead, where all three "got past first time". README.md asks only for
   "a point within a tile of the tester's feet". Logging y upward does the same, if it stays on the map.
3. **Testers who quit without leaving the start "never got here".** Three logs of
   `0,pos,1.5,8.5 / 60,pos,1.6,8.5 / 61,quit` give "3 of 3 testers quit" at x 1, and under it "Nobody got
   here.", since idle attempts are left out.
4. **A limit reads like a crash.** With `--first 29`, a tester who finishes at 30 s gets "The log stops
   at x 60, with no finish or quit.", which isn't true of their file. Nothing tells them from a tester
   whose game did crash.
5. **A torn ending can count though it was after the limit.** With the columns `event,x,y,time`, a last
   line of `finish,,,250` that's torn to `finish,,,2` is a finish within `--first 20`, if the line before
   is within it. This goes with the open question in NOTES.md.
6. **Brief play after a death with no `restart` is lost.** `0,pos,1.5,8.5 / 10,death,25,8.5 /
   10.5,pos,20.5,8.5 / 14,pos,45,8.5 / 14,quit` is a quit at x 25 "after a death", and not at x 45.
7. **A restart with no line looks like being lost.** Two of them in one attempt, from x 40 back to x 20,
   give a confusing spot and "0 of 1 attempts fail".
8. **Dropping down on purpose makes a hard jump,** if three testers each do it once and come back.
9. **`ann.csv` and `./ann.csv` count as two testers,** as overlapping wildcards could give.
10. **An emoji of two code points, such as ☁️, is two tiles.** As scenery, it shifts the rest of its row.
    In README.md's map, one before the `C` moved that from x 8 to x 9, and a death to another section.
