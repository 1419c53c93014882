# Reviews

## 2027-01-07, after `--first` was added
One small bug, in a line of text. I found no wrong finding, panic or long wait.

Below, the map is the one in the cases of `--first`: 80 tiles by 10, with ground in row 9, and in row 8
`S` at x 1, `C` at x 20 and x 50, and `F` at x 78. " / " separates a log's lines.

### What I tried
All of it was on the built program, in a pseudo-terminal.
- 1,000 random playtests, with ties, clocks set back, moves at the edges of their rule and positions far
  off the map, two thirds of them with `--first`. Every tester's ending, time, attempts and deaths, and
  every section's rate, matched a separate model written from README.md and NOTES.md. Random keys, in
  windows from 60 by 18 to 250 by 70, broke nothing.
- Odd values of `--first`, swapped arguments, odd file names, a link, a pipe, and resizing mid-comparison.
- Logs that are empty, pasted in twice, padded with NULs, in UTF-16, or have a byte-order mark, CRs or
  stray quotes. Maps with a byte-order mark or an emoji.
- 50 sessions of twenty minutes with 400 deaths each, on 250 sections: under a second to open, and
  0.4 s at most for a key. With 1,800 deaths each and 1,000 sections, a key takes up to 9 s, but that's
  no real playtest.

### Bug: a comparison's summary can cut a number in two
- **Input.** 100 logs of `0,pos,1.5,8.5 / 1,death,10,8.5 / 2,quit`, 100 of
  `0,pos,1.5,8.5 / 1,pos,78,8.5 / 2,finish` and 12 of `0,pos,1.5,8.5 / 1,pos,10,8.5`. In a window of 60
  by 18, press `c`.
- **Right answer.** "100 failed, 100 got past, 12 cut off" under the first attempts, or as much of that
  as fits in whole words. Part of a number reads as a smaller one, which is why the lists, the line
  under them and a hard jump's summary all stop between words.
- **What it did.** "100 failed, 100 got past, 1…". It takes over 200 testers and the narrowest window.

### For the owner to decide
These follow the rules as they're written, but could mislead a student. No log below is marked `!`.
1. **A restart from a pause menu can be drawn as travel, and make a false hard spot.** If a game logs no
   positions while it's paused, the step back is over 2 seconds long, so it isn't a move. Three logs of
   `0,pos,1.5,8.5 / 10,pos,40,8.5 / 15,pos,20.5,8.5 / 15.1,restart / 15.2,pos,20.5,8.5 / 30,pos,78.5,8.5
   / 30,finish` give a hard spot at the checkpoint, x 20, though everyone gave up at x 40. The rule is
   settled, but this case may not have been in mind, and SPEC.md says "never".
2. **Feet that sink into the ground at all hide every jump.** A physics engine may leave them a hair
   below the surface. Case 5 of `--first`, with y at 5.001 and 9.001 in place of 4.5 and 8.5, has no hard
   jump. It has a confusing spot instead, where all three "got past first time". README.md asks only for
   "a point within a tile of the tester's feet". Logging y upward does the same, if it stays on the map.
3. **Testers who quit without leaving the start "never got here".** Three logs of
   `0,pos,1.5,8.5 / 60,pos,1.6,8.5 / 61,quit` give "3 of 3 testers quit" at x 1, and under it "Nobody got
   here.", since idle attempts are left out.
4. **A limit reads like a crash.** With `--first 29`, a tester who finishes at 30 s gets "The log stops
   at x 60, with no finish or quit.", which isn't true of their file. Nothing tells them from a tester
   whose game did crash.
5. **A torn ending can count though it was after the limit.** With the columns `event,x,y,time`, a last
   line of `finish,,,250` that's torn to `finish,,,2` is a finish within `--first 20`, if the line before
   is within it. This goes with the open question in NOTES.md.
6. **Brief play after a death with no `restart` is lost.** `0,pos,1.5,8.5 / 10,death,25,8.5 /
   10.5,pos,20.5,8.5 / 14,pos,45,8.5 / 14,quit` is a quit at x 25 "after a death", and not at x 45.
7. **A restart with no line looks like being lost.** Two of them in one attempt, from x 40 back to x 20,
   give a confusing spot and "0 of 1 attempts fail".
8. **Dropping down on purpose makes a hard jump,** if three testers each do it once and come back.
9. **`ann.csv` and `./ann.csv` count as two testers,** as overlapping wildcards could give.
10. **An emoji of two code points, such as ☁️, is two tiles.** As scenery, it shifts the rest of its row.
    In README.md's map, one before the `C` moved that from x 8 to x 9, and a death to another section.

## 2027-01-07, a second look at the same code
Two small bugs: an extra column can be read as the position, and a spot's tag can garble its
neighbors' numbers. I found no panic or long wait. The map and " / " are as in the review above.

### What I tried
All of it was on the built program, in a pseudo-terminal or tmux.
- 400 playtests by simulated players, who run, jump, fall and turn back under gravity, on random levels
  with pits, ditches and platforms. They logged 10 to 60 times a second, and half the maps had CR LF.
  Every number in every spot's row, and in the line under it, matched a separate model that follows
  README.md and NOTES.md. That was 421 hard spots, 228 hard jumps, 364 confusing spots and 471 quitting
  spots. These logs had no early or late restarts, and I didn't use `--first` on them.
- 16 colors, `NO_COLOR`, `TERM=dumb`, no terminal, a window that's too small, Ctrl-C, Ctrl-Z and `fg`,
  SIGTERM, SIGHUP, closing the terminal, and 300 keys at once.
- Times up to 999,999,999,999 s, long names, and crowded spots.
- Two hours at 240 positions a second, on a map of 20,000 by 500. It opens in under a second.

### Bug 1: an extra column named `X` or `Y` can be read as the position
- **Input.** A game also logs its gamepad's buttons, under the header `time,event,A,B,X,Y,x,y`. Three
  logs have the lines `0,pos,0,0,0,0,1.5,8.5 / 10,death,0,0,0,0,40,8.5 / 11,quit,0,0,0,0,,`.
- **Right answer.** A hard spot and a quitting spot at x 40, with section 2 at 100% and section 1 at 0%.
  README.md names the columns `x` and `y`, and says "Other columns are ignored". The same data under
  `time,event,x,y,A,B,X,Y` gives that answer. Refusing the header as unclear would be fair too.
- **What it did.** Both spots are at x 0, section 1 has "100% fail" and section 2 has "no rate". No log
  is marked `!`.

### Bug 2: the selected spot's tag can give its neighbors wrong numbers
- **Input.** A map like the one above but 600 tiles wide, with `C` at x 200 and x 400, and `F` at x 598.
  Thirteen logs are `0,pos,1.5,8.5 / 60,pos,X,8.5 / 61,quit`, where X is 20, 40 and so on to 180, and
  then 400, 415, 426 and 437. In a window of 80 by 24, press `k` to select spot 13.
- **Right answer.** The strip under the map has `Q13`, and each other tag is whole or left out. A tag's
  number is what ties a place on the map to its row in the list.
- **What it did.** `Q10Q11Q12` becomes `Q10Q1Q132`. Spot 11 now reads as spot 1, which is at x 20, and
  only its reverse video sets `Q13` apart from the `2` after it.

### For the owner to decide
These follow the rules as they're written, but could mislead a student. They add to the ten above.
1. **A death just past a checkpoint can halve a hard spot's rate,** if the game logs `restart` before it
   moves the tester. The move is under 4 tiles, so it's travel, and standing at the respawn isn't idle.
   Three logs of `0,pos,1.5,8.5 / 10,death,24,8.5 / 11,restart / 11.1,pos,24,8.5 / 11.2,pos,20.5,8.5 /
   15,quit` give "3 of 6 attempts fail" at the spot, "6 of 6" in section 2, and quits at x 20. With 24.5
   in place of 24, both are "3 of 3", and the quits are at the hard spot, "after a death". No log is
   marked `!`. A move to the right also counts as an attempt that came to the place of the death.
2. **Dying further into a wide pit counts as getting past.** With hazards at x 30–41, three testers die
   at x 31 and two at x 38, and all quit. The hard spot has "2 got past first time", and its comparison
   shows those two deaths under "Attempts that got past", though nobody crossed.
3. **A safe route can hide a deadly one above or below it,** since a hard spot goes by x alone. Three
   testers take the ground and all die at x 35, and 13 cross on a platform in row 5. There's no hard spot.
4. **The log to check can be hard to name.** `playtest_2027-01-07_ann.csv` and `…_bob.csv` are both
   listed as "playtest_2027-01-…". At 80 columns the top line cuts the name too, and the line under the
   list gives no name for a log that's marked `!` or cut off.
5. **A torn last line hides a log's worse warnings** at 80 columns. A log in pixels that's also torn has
   "Check this log: its last line is incomplete, and was left out; most positions…".
6. **Tab to the testers changes what's being compared.** In `--demo`, press Tab, Down, Down and `c` to
   compare section 3, and then Tab to pick a tester. It now compares spot 1, and no text says so.
7. **"100% fail" doesn't mean that nobody got through.** 200 of 201 attempts is rounded to 100%, and the
   strip under the map gives only that.
8. **An early `restart` line is refused if the game sets its clock back with the move.** Each is allowed
   alone. `0,pos,1.5,8.5 / 10,pos,40,8.5 / 10.1,restart / 10.2,pos,40,8.5 / 0,pos,20.5,8.5 / 9,quit` stops
   the program with "the time goes back, and there's no restart here".
