# Where playtesters got stuck

A full-screen terminal viewer for the playtest of a side-scrolling level. It draws every tester's
path over the tile map, with traffic as color, and tells apart places that are **hard**, places that
**confuse** and places where people **quit**. You can zoom from the whole level to one jump, see the
failure rate between checkpoints, and compare first attempts with the ones that finally got past.

    stet release
    out/main --demo                   # a made-up playtest with 16 testers
    out/main level.txt logs/*.csv     # yours, with one log for each session

It needs a window of 60 by 18, and looks best at 80 by 24 or more with 256 colors.

| Key | What it does |
|-|-|
| `n` `p` | Jump to the next or previous row of the list |
| Tab | List trouble spots, sections or testers |
| Enter | Zoom to the selected row |
| `c` | Compare first attempts at the selected spot or section with successes |
| `t` `T` `a` | Show only the next tester, the previous one, or all of them again |
| `+` `-` `0` | Zoom in, zoom out, or see the whole level |
| Arrows, or `h` `j` `k` `l` | Select a row, or move around when zoomed in |
| Esc, `?`, `q` | Go back, show help, quit |

## The map
One character is one tile, and the level runs from left to right.

    .S......C.....==....F.
    ####..######^^^^######

`S` is the start, `C` a checkpoint and `F` the finish. `#` is ground, `=` a platform, `^` a hazard,
and `.` or a space is air. Anything else is scenery.

## The logs
Each session is a CSV file, whose name is the tester's. `time` is in seconds. `x` and `y` are in
tiles from the map's top left corner, so y runs down. Other columns are ignored.

    time,event,x,y
    0.0,pos,1.5,0.5
    0.4,pos,3.9,0.5
    0.8,death,5.1,1.9
    1.8,restart
    1.9,pos,1.5,0.5
    4.6,pos,20.2,0.5
    4.6,finish

| Event | Log it |
|-|-|
| `pos` | Ten or more times a second, for smooth jumps |
| `death` | When the tester dies. Its x and y are optional |
| `restart` | Every time that they're put back, after a death or by their own choice |
| `finish` | When they complete the level |
| `quit` | When they leave. A log with neither this nor `finish` was cut off |

A game may log `restart` a little before or after it moves the tester. A step of 4 tiles or more to
the left, between two positions in a row of one attempt, is the restart's **move** if both are within
2 seconds of the `restart` line that begins or follows that attempt. The positions between the move
and that line are left out of everything, and the old attempt keeps its outcome. A move that's
shorter, in another direction, further from its line, or has no `restart` line at all, is taken for
travel.

## What's proved
- An attempt's path is an unbroken run of the positions that are kept, with no restart's line,
  restart's move or death inside it, and a backtrack lies within one path. So neither the line nor
  the move is ever counted as backtracking.
- Looking for moves changes nothing in a log that has none.
- A section's failure rate is out of the attempts that reached it, less any whose log was cut off
  there. An attempt fails at most one section, and one that was cut off fails none.
- A session's ending is its first `finish` or `quit`, or else it was cut off. The three totals add up
  to the number of sessions.
- The attempts that are picked for a comparison are a tester's first to reach the place, and their
  first to get past it.

These start from the events that were read. The rest is only tested: reading the files and timing
their restarts, just which positions are left out around a move, leaving out idle attempts and play
after an ending, grouping backtracks and failures into trouble spots, deciding what counts as
reaching a spot or getting past it, and all that's on the screen. That includes never drawing a
restart as travel, which is checked against a plain model on generated logs. The largest test has 50
sessions of twenty minutes at 60 positions a second.

NOTES.md has the exact rules for attempts and trouble spots.
