// A game may log a restart a little before or after it moves the tester back. That move is then a
// step between two positions of one attempt, and would pass for travel.
import ./log { Event }

// Whether no attempt in these events has a restart's move inside it.
pub spec fn has_no_move(events: [Event]) -> Bool {
  every spawn in 0..events.size {
    every at in spawn + 1..events.size { not is_move(events, spawn, at) }
  }
}

// Whether the attempt that begins at `spawn` steps 4 tiles or more to the left at `at`, within 2
// seconds of the restart that begins it or the one that follows it.
spec fn is_move(events: [Event], spawn: Int, at: Int) -> Bool {
  0 <= spawn < at < events.size
    and (spawn == 0 or events[spawn - 1] is :restart(_))
    and every i in spawn..at { events[i] is :position(_) }
    and events[at - 1] is :position(from)
    and events[at] is :position(to)
    and from.point.x - to.point.x >= 4000
    and ((spawn > 0 and events[spawn - 1] is :restart(before) and to.time - before.new_time <= 2000)
      or any line in at..events.size {
        events[line] is :restart(after)
          and after.old_time - from.time <= 2000
          and every i in at..line { events[i] is not :restart(_) }
      })
}
