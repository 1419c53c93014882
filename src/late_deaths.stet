// Some games respawn the tester, and only then log the death. Read as written, that would end one
// attempt in a restart by hand, and kill the next as it began.
import ./game_clock { Milliseconds, Restart, max_death_delay_milliseconds, time_between }
import ./log_lines { Line }

// Moves each such restart to just after its death. That may leave the death just after another
// restart, which then moves too, as it would if the log had been written that way.
pub fn put_in_order(edit lines: [Line]) {
  for at in 0..lines.size {
    written = lines[at].time
    var end = at
    while early_restart(lines[..=end]) is some(restart) {
      move_restart(edit lines, restart, end, written)
      end -= 1
    }
  }
}

// If the last of these lines is a late death, returns the place of its restart.
fn early_restart(lines: [Line]) -> Size? {
  if (try lines.last()).entry is not :death(_) { return none }
  at = try lines[..lines.size - 1].find_last_where(line => line.entry is not :pos(_))
  if lines[at].entry is :restart and is_brief(lines[at..]) and is_alive_after(lines[..at]) {
    at
  } else {
    none
  }
}

fn is_alive_after(lines: [Line]) -> Bool {
  lines.last_where(line => line.entry is :death(_) | :restart)?.entry is not some(:death(_))
}

fn is_brief(lines: [Line]) -> Bool {
  var elapsed = 0
  for at in 1..lines.size {
    elapsed += time_between(lines[at - 1].time, lines[at].time)
    if elapsed > max_death_delay_milliseconds { return false }
  }

  true
}

// The lines that the restart passes go on by the old clock, as game_clock explains, and it takes
// the time that's `written` on the death's line.
fn move_restart(edit lines: [Line], from: Size, to: Size, written: Milliseconds) {
  var time = Restart.new(lines.get(from - 1)?.time else 0, lines[from].time).old_time
  for at in from..to {
    time += time_between(lines[at].time, lines[at + 1].time)
    lines[at] = Line { time, entry: lines[at + 1].entry }
  }

  lines[to] = Line { time: written, entry: :restart }
}
