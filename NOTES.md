# Notes

## Open questions about the spec
- **What do the map and the logs look like?** The spec gives no formats, so README.md defines them.
  Only a `quit` or `finish` line can tell those endings from a cut-off log, so games have to log both.
- **Is it a failure when an attempt stops without a death?** A restart by hand or a quit counts as
  one, since the tester didn't get through. A cut-off log says nothing about how the attempt went,
  so it's left out of both sides of that section's rate.

## Rules that must always hold
1. A section's failure rate counts only the attempts that reached it. That leaves out attempts that
   ended before it, and attempts that began at a later checkpoint.
2. A restart is never drawn as travel.
3. A restart is never counted as backtracking.
4. Every session ends in exactly one of finishing, quitting or a cut-off log.
5. A crash isn't blamed on the level: a cut-off log is never a failure or a quit.
6. A comparison shows each tester's real first attempt at a place, and the first that got past it.
