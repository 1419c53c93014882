// The clock that a log's times come from.
//
// Many games set their clock back when the level restarts. That counts as no time passing:
// - It's only allowed on a restart's line or the one after it, and log_lines refuses it elsewhere.
// - Either way it belongs to the restart, which keeps a reading of each clock. A time before the
//   restart is compared with the old one, and a time after it with the new one.
// - If late_deaths moves the restart, the change of clock moves with it. The lines that it passes
//   are then timed by the old clock, as if that had run on.

// The latest time that a line may give. It's wide enough for a clock that counts from 1970.
pub const max_milliseconds = 1_000_000_000_000_000

// How long after its restart a late death may come, and so how far the old clock may run on.
pub const max_death_delay_milliseconds = 250

pub type Milliseconds = Int where 0 <= it <= max_milliseconds + max_death_delay_milliseconds

// When a restart was logged, by the clock of the lines before it and of the lines after it.
pub data Restart { old_time: Milliseconds, new_time: Milliseconds } where new_time <= old_time

// How much time passes between two lines in a row.
pub fn time_between(earlier: Milliseconds, later: Milliseconds) -> Int { max(later - earlier, 0) }

// Takes the time on the line before a restart, and the time on its own.
pub fn Restart.new(previous_time: Milliseconds, time: Milliseconds) -> Restart {
  Restart { old_time: previous_time + time_between(previous_time, time), new_time: time }
}

// Takes the time on the line after the restart, if that's where the clock was set back.
pub fn Restart.set_back_to(edit self, time: Milliseconds) { @new_time = time }
