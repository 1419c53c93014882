import ./geometry { tile }
import ./scripts { events_from_script }

fn summary(script: Str) -> List<Text> {
  split(events_from_script(script))
    .map(attempt => "{attempt.path.map(sample => sample.point.x / tile)} {attempt.outcome.name}")
}

test "a death, a restart, an ending or the end of the log stops an attempt" {
  expect summary("1 5 death restart 1 7 restart 1 9 finish")
    == ["[1, 5] died", "[1, 7] restarted", "[1, 9] finished"]
  expect summary("1 5 quit") == ["[1, 5] quit"]
  expect summary("1 5") == ["[1, 5] cut_off"]
}

test "the way back from a death to its restart is in no attempt" {
  expect summary("1 9 death 7 4 death 2 restart 1 3") == ["[1, 9] died", "[1, 3] cut_off"]
}

test "a restart with no positions after it makes no attempt" {
  expect summary("restart restart 1 2 restart restart death quit") == ["[1, 2] restarted"]
  expect summary("").is_empty()
}

test "the first finish or quit is the ending, and with neither the log was cut off" {
  expect ending_of(events_from_script("1 finish quit")) == :finished
  expect ending_of(events_from_script("1 death quit finish")) == :quit
  expect ending_of(events_from_script(each("", "1 2", "1 death", "1 restart"))) == :cut_off
}
