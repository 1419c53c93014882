# Notes

## Rules that must always hold
1. A section's failure rate counts only the attempts that reached it. That leaves out attempts that
   ended before it, and attempts that began at a later checkpoint.
2. A restart is never drawn as travel, or counted as backtracking, a jump or a return to a ledge,
   whether its line is just before or just after its move.
3. Every session ends in exactly one of finishing, quitting or a cut-off log.
4. A crash isn't blamed on the level. A cut-off log is never a failure or a quit, and a cut-off attempt
   never changes a hard spot's "N of M attempts fail" unless it got past that spot.
5. A comparison shows each tester's real first attempt at a place, and the first that got past it. At
   a hard jump, those are jumps from its ledge.
6. Each tester who got to a place is in exactly one of the four counts under the list.
7. Every jump is exactly one of missed, got past or unsettled.
8. The walk back from a miss is never counted as wandering.
9. `--first` leaves out just the play after its limit. That is never drawn or counted, and a session
   that ends within the limit is shown just as it is without the option.
10. A warning, or a column that the program doesn't use, never changes a finding.
11. A late death gives the same findings as if its restart had been logged right after it.
12. No count, rate, place or spot's number is ever shown in part.

## Other rules
Reading
- Logs that are given twice are looked for before any file is read. The one that's named is the first
  to repeat an earlier one, which is `b` in `a b b a`.
- A tester's name is their file's, without its folder or its last extension. A name that's only an
  extension, such as `.cy`, is kept whole.
- Empty lines at the bottom of a map are left out, but a line of spaces is a row of air.
- A bad line stops the program, with its file and number. Time may only go back at a restart, and lines
  end in LF or CR LF.
- A log that stops inside quotes, in a row of several lines, is refused with its line. It looks just
  like a stray quote, which would otherwise hide all the play after it.
- Spaces around a column's name don't count, so `x` and ` x ` fit equally well.
- A last line with no line break is left out as torn, unless it's a `finish` or a `quit`. Then stray
  quotes in its other cells don't matter, and a time that may have lost its last digits is taken as it
  reads. If its time is missing, isn't valid or goes back, it has the time of the line before.
- A clock that's set back at a restart, on that line or the next, counts as no time passing toward a
  late death's 0.25 seconds and a move's 2 seconds, as it does toward `--first`.
- A position from the same instant as a restart is dropped if it comes just before it, or comes just
  after it and is within a tile of the one before. Either may be on the wrong side of the move.
- All that follows the first `finish` or `quit` is left out. But a `restart` line there can still have
  a move, and be the next `restart` line after a death.

Warnings
- A log is marked `!` in the list of testers if it's torn, has positions after its ending, has a death
  or finish while the tester is dead, has play after a death, has a death with no place before its
  ending, or is mostly off the map. It still counts.
- A death has no place if it has no x and y, and no position has been kept since the restart before it
  or the start of the log. It's left out of every count.
- Play after a death is measured from the last position if the death has no x and y.
- Positions that a move leaves out don't count toward a log being mostly off the map.

A late death, which README.md defines
- A tester is alive from the top of the log, and from each restart as it's read, until a `death` line.
- Each restart that qualifies moves. So in `restart / restart / death`, the first moves too if it came
  while the tester was alive and within 0.25 seconds of the death.
- Restarts are put in order first, then the positions from the instant of a restart are dropped, and
  then moves are looked for.
- If the restart is the log's first line, `--first` still counts from its time as written.

A restart's move, which README.md defines
- A death's x and y count as a position. If that's left out, the death is at the last one that's kept.
- A step that's near two restarts belongs to the nearer, measured to the step's far end, and to the
  earlier on a tie. If several steps belong to one restart, the rule applies to each.

The limit of `--first`, which README.md defines
- If the limit comes after a move and before its line, the attempt is cut off where it was before the
  move, unless it had already ended.
- Idle attempts, jumps and wanders go by the play within the limit alone. So a jump that falls short
  isn't a miss if its return is after the limit.
- A top line with a limit that's too long, counting the name of a tester who's shown alone, loses as
  much of the level's name as it has to, or all of it.

Attempts and sections
- A checkpoint is reached by coming to its column at any height. An attempt that begins up to 2 tiles
  short of a checkpoint began at that checkpoint.
- A quit or a cut-off log is placed at the end of the last attempt that isn't idle, or else at `S`. So
  a tester who dies, respawns and quits has quit where they died, and has failed once.
- A failure belongs to the furthest section that the attempt reached, even if it then turned back.
- Only a `finish` clears the last section. A section with no attempts to go by has no rate.

Jumps, which README.md defines
- A jump's return is the first position on its ledge after its landing.
- Any position after the takeoff counts as going more than 10 tiles beyond the ledge, even in mid-air.
- A miss counts however its attempt ends, even if the log is cut off. An idle attempt has no jumps.
- A miss's walk back is the first backtrack that begins from its takeoff on, and before its return.
  Two misses may have the same walk back, and a miss may have none.

Trouble spots, which README.md defines
- A route that really goes left twice over the same ground shows up as confusing.
- For each kind, the busiest stretch is grouped first, and the leftmost on a tie.
- A hard jump is listed by the middle of its ledge's last column.
- An attempt gets past a spot if it finishes, or goes more than 2 tiles beyond it and doesn't end in it.
  It also does if it clears a section whose closing checkpoint is to the right of the whole spot. A
  death in the spot after that still counts in its N.
- Beginning at a checkpoint clears no section. So only respawning beyond a spot isn't getting past it,
  even for a tester who then finishes.

The screen
- In the line under the list of spots or sections, a tester who never got past and whose session was
  cut off counts as cut off, even if they had failed there before. That count is left off the line if
  there are none. The line for one such tester is "ann was cut off after 1 try."
- At a hard jump, each jump from its ledge is a try, even if it's unsettled. A tester with none "never
  got here", even if they walked by below, and their comparison says "Nobody got here".
- A hard jump's comparison draws only the jumps, with no marks. It gives the median takeoff x of the
  first jumps that missed and of the first that got past, rounded down to a tenth.
- Zooming to a hard jump shows the takeoffs and landings of everyone's misses.
- A miss's mark is beneath any other.
- Showing one tester changes the paths, the marks and the comparison. Rates, spots and a section's
  misses are always everyone's.
- A comparison's time to cross a spot includes 2 tiles on each side of it. It runs until the attempt
  last leaves or ends, so it includes any trip away and back.
- The median of an even count is the larger of the two in the middle.
- A time is rounded down, to a tenth of a second if it's under a minute and otherwise to a second.
- A line of counts that doesn't fit stops between two words, and ends in `…`. So do the top line's
  counts, the tabs, and a comparison's titles and summaries. A name may be cut anywhere.
- The selected spot always has its tag under the map, and a tag that it would overlap is left out.
- The help is as wide as the window, so it hides whole lines.
- A death or quit outside the map is marked at its edge.
