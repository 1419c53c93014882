# Where playtesters got stuck

This is a full-screen terminal program for looking at the playtest of a side-scrolling level. You give
it the level's tile map and a log of each tester's session. It draws everyone's path over the map, and
tells apart places that are **hard**, **hard jumps** that testers miss without dying, places that
**confuse** and places where people **quit**. You can zoom from the whole level to one jump, see the
failure rate between checkpoints, and compare first attempts with the ones that finally got past.

## Try it
Run these in the project's folder. The first builds the program, and the second opens the small
playtest in example/. For your own, give your map and then one log for each session.

    stet release
    out/main example/level.txt example/logs/*.csv

The program needs a window of 60 by 18, and looks best at 80 by 24 or more with 256 colors. There's
also a larger, made-up playtest with 16 testers, which `out/main --demo` opens.

The example's map has a start `S`, a pit of hazards, a checkpoint `C` and a finish `F`:

    ........................................
    ........................................
    .S................C...................F.
    ##########^^^###########################

It has three testers. Ann dies once and then finishes, and Cy's game crashes. Bob dies twice and quits,
as his log shows:

    time,event,x,y
    0.0,pos,1.5,2.5
    1.0,pos,7.5,2.5
    1.3,pos,9.0,1.0
    1.6,death,10.5,3.0
    2.6,restart
    2.7,pos,1.5,2.5
    3.9,pos,8.5,2.5
    4.2,pos,10.0,1.0
    4.5,death,12.0,3.0
    6.0,quit

In a window of 80 by 24, this appears, in color and with a few more empty rows:

     level  3 sessions: 1 finished, 1 quit, 1 cut off

                          ⡠⠣⡀
                     ⡠⢣⡠⠣⡠⠃ ⠣⡀
                    ⡠⠃⡠⢧⡠⠣⡀  ⠣⡀
      ██           ⡠⠃⡠⠃⡸⡧⡀⠣⡀  ⠣⡀        ██                                      ██
      █⠉⠉⠉⠉⠉⠉⠉⠉⠉⠉⠉⠉⠉⠉⠉⠉⠁⠱⡣⡀⠣⡀  ⠉⠉⠉⠉⠉⠉⠉⠉⠉⠉⠉⠉⠉⠉⠉⠉⠉⠉⠉⠉⠉?⠉?⠉⠉⠉⠉⠉⠉⠉⠉⠉?⠉?⠉⠉⠉⠉⠉~⠉⠉⠉⠉⠉⠉⠉⠉⠁
    █████████████████████××█Q███████████████████████████████████████████████████████
    ████████████████████████████████████████████████████████████████████████████████
       ▏section 1: 60% fail             ▏section 2: 0% fail
                       1 hard  2 quit               ─ 3 confusing ─
     attempts 1 2 3 4 5   × death  r restart  ? wander  Q quit  ~ cut off  v miss
     Trouble spots (3)  Sections (2)  Testers (3)
    ▸ 1 × hard      x 10–12    ■■■■···· 3 of 5 attempts fail, by 2 testers
      2 Q quit      x 12       ■■······ 1 of 3 testers quit, 1 after a death
      3 ? confusing x 24–31    ■■■■■■■■ 2 of 2 testers wander, for about 3.0s

     3 got here: 1 got past first time, 1 after retrying, and 1 didn't.
     ? help  q quit  ↑↓ select  Enter zoom to it  c compare  Tab list  t tester

Read it from the top:
- The first line counts the sessions by how they ended.
- The map has every path, colored by its traffic. That's the number of attempts through a place, each
  counted once however long it stayed. Here `×` marks the deaths in the pit, `Q` is where Bob quit,
  each `?` is where someone turned around, and `~` is where Cy's log stops.
- Under the map are each section's failure rate, a numbered tag for each trouble spot, and the legend.
- The list has the trouble spots from left to right. The pit, 10 to 12 tiles from the map's left edge,
  is hard, since 3 of the 5 attempts that came there failed. It's also where Bob quit. Nobody failed at
  x 24–31, but both testers who got there went back and forth, so it's confusing.
- The line under the list is about the selected row. Cy got past the pit first time, Ann got past after
  retrying, and Bob didn't.

Now press `c`. The first attempts at the pit are on the left. Those that got past are on the right, and
you can see that they took off later than the ones that failed. Press `q` to quit.

| Key | What it does |
|-|-|
| `n` `p` | Go to the next or previous row of the list |
| Tab | List trouble spots, sections or testers |
| Enter | Zoom to the selected row |
| `c` | Compare first attempts at the selected spot or section with successes, or first jumps at a hard jump |
| `t` `T` `a` | Show only the next tester, the previous one, or all of them again |
| `+` `-` `0` | Zoom in, zoom out, or see the whole level |
| Arrows, or `h` `j` `k` `l` | Select a row, or move around when zoomed in |
| Esc, `?`, `q` | Go back, show help, quit |

## What it finds
A **session** is one tester's time with the level. Its **ending** is a finish or a quit, and if its log
has neither, it was **cut off**, as by a crash.

An **attempt** runs from the start of the log, or from a restart, to the next death, restart or end of
the session, which is its **outcome**. It **fails** if that's a death, a quit or a **restart by hand**,
which is one with no death before it. An attempt is **idle**, and is left out, if it stays within one
tile's width and neither dies nor finishes.

Checkpoints cut the level into **sections**. A section's **failure rate** is the share of the attempts
that reached it which failed there. Attempts that were cut off there aren't counted.

There are four kinds of trouble spot:
- A spot is **hard** if 3 or more attempts end in a death or a restart by hand within 6 tiles. They must
  be at least a fifth of the attempts that came there, less any that were cut off without getting past.
- A **hard jump** is one that testers keep missing, though they land safely and walk back to try again.
  It takes 3 or more misses from one ledge, as "Jumps" explains below.
- A spot is **confusing** if testers wander there. A **backtrack** is a trip of 4 tiles or more to the
  left, which lasts until the tester comes 4 tiles back to the right. A **wander** is two or more
  backtracks in a row, in one attempt, each over some of the same ground as the one before. A spot's
  wanders have their middles within 12 tiles. They must be by at least a tenth of the testers who got
  that far, and by at least two unless only one did.
- Every quit is in a **quitting** spot, which groups it with others within 10 tiles.

## The map
One character is one tile, and the level runs from left to right. `S` is the start, `C` a checkpoint
and `F` the finish. `#` is ground, `=` a platform, `^` a hazard, and `.` or a space is air. Anything
else is scenery.

## The logs
Each session is a CSV file, whose name is the tester's. `time` is in seconds. `x` and `y` are in
tiles from the map's top left corner, so y runs down. Other columns are ignored, and may repeat.
A name in other capitals, such as `X`, is only used if no column has the exact one. If two columns fit
equally well, the program stops with exit status 1, and gives the log, the line and the name.

| Event | Log it |
|-|-|
| `pos` | Ten or more times a second, for smooth jumps |
| `death` | When the tester dies. Its x and y are optional |
| `restart` | Every time that they're put back, after a death or by their own choice |
| `finish` | When they complete the level |
| `quit` | When they leave. A log with neither this nor `finish` was cut off |

Logs whose paths differ are separate testers, even with one name or the same lines. If two logs are
given by the same text, the program stops with `stuck: PATH: given twice` and exit status 1.
Only the text is compared, so `ann.csv` and `./ann.csv` are two testers.

## The first minutes
`--first SECONDS` shows only the start of each session, for your logs or the demo. That tells you how
far people get in that time, and keeps the most stubborn tester from supplying most of the deaths.
SECONDS is a whole number from 1 to 86400, and anything else stops the program with exit status 2.
- Each session is timed from its own log's first line after the header. A clock that's set back at a
  restart counts as no time passing, and a line exactly at the limit is within it.
- Play after the limit is left out of the map, the lists and the comparison. No position is made up for
  the moment of the limit.
- A session that hasn't finished or quit by then is cut off, and is drawn and counted like any other
  that is. One that has is shown just as it is without the option.
- If a cut-off session's log has a line after the limit, the line under the list of testers reads
  `The first 29s end at x 60, and the log goes on.`, unless the log has a warning.
- Refusing a bad line, marking a log `!`, and finding a late death or a restart's move still go by the
  whole file.

The top line gives the limit, as in `level  first 300s of 16 sessions: 9 finished, 2 quit, 5 cut off`.
If that's too long for the window, the level's name is shortened first. To try it, run
`out/main --demo --first 30`.

## Jumps
A tester who misses a jump, lands safely and walks back to retry hasn't failed an attempt, and isn't
lost. These rules find such misses.
- A **ledge** is an unbroken row of ground or platform tiles with neither directly above. A position is
  on it if it's in one of its columns, from 1 tile above its top to a quarter of a tile below, inclusive.
- A **jump** runs, within one attempt, from a position on a ledge (its takeoff) to the next on any
  ledge (its landing), or else to the attempt's last. That must be right of the first ledge's columns.
- A ledge's **targets** are the ledges that begin after a gap of 1 to 8 columns to its right, and
  aren't more than 4 rows higher.
- A jump **falls short** if it lands 2 or more rows below both its ledge and some target.
- It's **missed** if it falls short, and the attempt is later on its ledge again.
- Otherwise it **got past** if it lands without falling short, or the attempt then finishes or goes
  more than 10 tiles beyond the ledge's right edge.
- Any other is **unsettled**. The missed ones and those that got past are **settled**.

A ledge with 3 or more misses, which are at least a fifth of its settled jumps, is a **hard jump**.
Every miss is counted in the section of its takeoff, and its landing is marked `v` on the map. The
backtrack that takes the tester back to the ledge is the miss's **walk back**, and isn't wandering.

A log can't show what a tester meant to do, so the rules have limits:
- Dropping down on purpose, say for a coin, and coming back is a miss if the drop falls short. A target
  counts even if a wall is in the way.
- A tester who falls short and goes on by a lower route has got past. One who falls short and then
  dies, restarts or stops nearby is unsettled. Neither is a miss.
- Any landing that isn't short has got past, even if the tester dies there or walks back. That covers a
  fall of one row, and any fall at a gap that's over 8 columns wide or 4 rows high.
- Jumps to the left or straight up aren't seen, nor are falls that end under the ledge. Only `#` and
  `=` make ledges, so a moving platform doesn't. Retrying any of these can still look confusing.
- Only one backtrack is excused for each miss, so a winding way back can still be a wander.
- Passing within a tile above a ledge counts as being on it. So a takeoff can be a little after the
  real one, and skimming a ledge is a landing.
- A game has to log a point that's on the ledge when the tester stands there, and often enough to catch
  them on each ledge. If it logs the head of a tall character, or feet that sink more than a quarter of
  a tile into the ground, jumps go unseen.
- A restart that's taken for travel, as described below, can pass for a jump or a return.

## Restarts and deaths
Games differ in when they log these, so the program allows some slack. A step that it takes for the
tester's own is **travel**, and is drawn and counted. Being put back by a restart shouldn't be.

A game may log `restart` a little before or after it moves the tester. A step of 4 tiles or more to
the left, between two positions in a row of one attempt, is the restart's **move** if both are within
2 seconds of the `restart` line that begins or follows that attempt. The positions between the move
and that line are left out of everything, and the old attempt keeps its outcome. A move that's
shorter, in another direction, further from its line, or has no `restart` line at all, is taken for
travel.

A game may also respawn the tester and then log the death. If a `restart` line comes while the tester is
alive, and a `death` line follows at most 0.25 seconds later with only `pos` lines between, that's a
**late death**. The restart is read as if it came just after the death, at the death's time, and its
move is looked for from there. Times are still worked out, and bad lines refused, by the lines as
written. So a real death that soon after a restart by hand is taken for the old attempt's. And a respawn
between the two lines is taken for travel, unless it's a move.

Positions between a death and the next restart are left out, since a log can't tell play from a
falling body. The log is marked `!`, with a warning that no restart was logged, if one of them comes
before the session's end and is all of these:
- more than 5 seconds after the `death` line
- 4 tiles or more to the left or right of that death
- more than 2 seconds before the next `restart` line, if there is one

So play that's briefer or nearer than that can be lost with no warning, and a body that drifts that
far for that long gets one.

## What's proved
Stet's prover has shown that the rules below hold for every input. These limits apply to all of them:
- The proofs start once the files have been read, and end at the findings, which are the attempts,
  rates, spots and comparisons. Reading the files, passing each log and `--first` on to the right
  session, and showing the findings are only tested.
- Putting a late death before its restart is part of reading. The rules are about the lines in that order.
- The proofs don't rule out a panic, which is the program stopping at an error of its own.
- A restart's move is only what's defined under "Restarts and deaths". A restart that's taken for
  travel can still be drawn, and count as a jump or a backtrack.
- Idle attempts are left out of every count of attempts.

These are the rules:
- **Restarts.** A restart's move leaves out just the positions between it and its `restart` line. That
  loses no death, restart or ending, and changes no attempt's outcome.
- **Attempts.** A session has all the attempts in its log, in order, up to its ending or the limit of
  `--first`. No attempt's path has a restart's line, a restart's move or a death inside it.
- **Endings.** A session's ending is its first `finish` or `quit`. If it has neither, or neither within
  the limit, it was cut off. Each session is counted once, under its ending. There are as many sessions
  as logs, and a playtest never opens if two logs are given by the same text.
- **The first minutes.** A session has no position, death, restart, finish or quit from after the
  limit. One that ends within the limit is just as it is without `--first`, and a limit changes no
  warning. The log is found to go on just if the session is cut off, and a line that's kept is after the
  limit. Working out the times from the file's lines, where the clock may be set back, is only tested.
- **Jumps.** A session's jumps, and whether each missed, got past or is unsettled, are just as the rules
  under "Jumps" say. A restart's line or move is never a jump, or a return to a ledge.
- **Wandering.** A session's wanders are just the runs of two or more backtracks over the same ground
  in one attempt. The walk back from a miss is in no wander, and breaks a run. A restart's line or move
  is never counted as backtracking.
- **Sections.** A failure rate is out of the attempts that reached the section, less any that were cut
  off there. An attempt that ends in a death, a restart by hand or a quit fails exactly one section, and
  no other attempt fails any. A quit is counted in the section where it was, a wander where its middle
  was, and a miss where it took off.
- **Hard spots.** In "N of M attempts fail", N is all the attempts that end in the spot in a death or a
  restart by hand. M is all that came there, less any that were cut off without getting past. N is at
  least 3 and at least a fifth of M, and the spot is at most 6 tiles wide. That no hard spot is missed
  is only tested.
- **Hard jumps.** In "N of M jumps miss", N is all the misses from the ledge, and M is all its jumps
  that missed or got past. Every ledge where N is at least 3 and at least a fifth of M is listed, and no
  other.
- **Quitting spots.** Every quit is in a quitting spot, which counts just the testers who quit in it. The
  end of a cut-off log is never a failure or a quit, though the deaths and wanders before it still count.
- **Confusing spots.** Someone really wandered in each one. How many did, and that no confusing spot is
  missed, are only tested.
- **Comparisons.** One side has each tester's first attempt to reach the place, and the other has their
  first to get past it, by the rules in NOTES.md. At a hard jump, they're jumps from its ledge.
- **The counts under the list.** Each tester with an attempt at a place, or a jump from a hard jump's
  ledge, is counted once. They got past first time, or after retrying, or else they count as cut off if
  their session was, and as "didn't" if it wasn't.
- **Lines on the map.** A line only joins two positions in a row of one attempt, and never strays
  outside the rectangle between them. That every line is drawn, and in the right place, is only
  tested.
- **Zooming to a place.** The view holds all of the area that it's asked to show, as far as that's on
  the map. This is checked on every zoom, by backing off until the area fits. Choosing the area, and how
  close the view gets, aren't proved.

## What's only tested
The first group is compared with plain models, which are slow and simple versions of the rules. These
tests start from the bytes of made-up logs, whose games jump, fall, and log their restarts early or late.
- Reading a log and timing its restarts, whether it's whole or cut off partway through a line.
- Which deaths are late, and that each gives the same session as if its restart had come right after it.
- Which of a log's lines are within a limit, however its clock is set back, and that the line under the
  list says that the log goes on just when its file does.
- Where each spot begins and ends, that no hard or confusing spot is missed, and a spot's other
  numbers: the testers at a hard spot, hard jump or confusing spot, those who got that far, the time
  spent wandering and the quits after a death.
- The line of counts under the list, at every spot and section.
- Every cell of the map and of the comparison's two pictures, after random zooms and moves. That
  includes never drawing a restart as travel. The model takes the view, the bare level, the scale of
  colors and the wanders from the program.

Other tests use generated cases. They cover a map's tiles, a log's notes and line breaks, choosing its
columns and ignoring the rest, and the warnings about deaths. They also check that zooming to a place
shows all that happened there, including a hard jump's misses, and that no count, rate, place or spot's
number is shown in part.

Only examples test a map's start, checkpoints and finish, refusing bad lines, a log's other warnings,
the keys, the scale of colors, a comparison's times and takeoffs, and the text of the top line, the
lists, the strips under the map, the legend and the help. The largest tests have 50 sessions of twenty
minutes at 60 positions a second.

The ranges of times and coordinates are checked as a log is read. Apart from that and zooming to a
place, no rule above rests on a check at run time.

NOTES.md has the rules that must always hold, and the finer ones that this page leaves out.
