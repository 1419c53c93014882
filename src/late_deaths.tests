import random
import ./erratic_logs { Choices, csv_of, made_up_lines }
import ./games
import ./late_death_model
import ./playtest { Playtest }
import ./screens { frame_after, said }
import ./scripts { wide_playtest_from_lines }

// The tester starts, does that, and runs on from the first checkpoint to the finish.
fn finishing_after(lines: Str) -> Playtest {
  wide_playtest_from_lines(["0,pos,1.5,8.5 / {lines} / 7,pos,30,8.5 / 16,pos,78.5,8.5 / 16,finish"])
}

fn deaths_in(playtest: Playtest) -> List<Int> {
  playtest.sessions[0].attempts
    .filter(attempt => attempt.outcome is :died)
    .map(attempt => attempt.last_point().x / 1000)
}

test "a death that's logged just after its restart doesn't lose the next attempt" {
  rest =
    each("4.06,death,40,8.5 / 4.1,pos,20.5,8.5", "4.06,pos,20.5,8.5 / 4.3,death / 4.4,pos,20.5,8.5")
  playtest = finishing_after("4,pos,40,8.5 / 4.05,restart / {rest}")
  expect said(playtest, "\t\tt").contains("▸ ann finished")
  expect playtest.sessions[0].attempts.size == 2 and deaths_in(playtest) == [40]
  expect said(playtest, "\t").contains("2 x 20–50 ■■■■···· 50% 1 of 2 attempts fail")
  expect said(playtest, "\t").contains("3 x 50–78 ········ 0% 0 of 1 attempts fail")
}

test "a death that's over a quarter of a second after a restart is the new attempt's" {
  playtest = finishing_after(
    "4,pos,40,8.5 / 4.05,restart / 4.06,pos,20.5,8.5 / 4.301,death / 4.4,pos,20.5,8.5"
  )
  expect said(playtest, "\t").contains("2 x 20–50 ■■■■■■■■ 100% 2 of 2 attempts fail")
  expect said(playtest, "\t\tt").contains("▸!ann finished")
}

test "a tester is alive again after a late death, so the next may be late too" {
  deaths: List<Text> =
    [2, 4, 6].map(t => "{t},pos,40,8.5 / {t}.05,restart / {t}.06,death,40,8.5 / {t}.1,pos,20.5,8.5")
  playtest = finishing_after(deaths.join(" / "))
  expect said(playtest).contains("hard x 40 ■■■■■■·· 3 of 4 attempts fail, by 1 tester ")
  expect playtest.sessions[0].warnings.is_empty()
}

test "a death just after two restarts is one failure, as it would be between them" {
  rest = each("4.1,restart / 4.2,death,40,8.5", "4.2,death,40,8.5 / 4.2,restart")
  playtest = finishing_after("4,pos,40,8.5 / 4.05,restart / {rest} / 4.3,pos,20.5,8.5")
  expect playtest.sessions[0].attempts.size == 2 and deaths_in(playtest) == [40]
}

test "of two restarts, only the one that's near enough to the death moves" {
  playtest = finishing_after(
    "4,pos,40,8.5 / 4.05,restart / 4.2,restart / 4.4,death,40,8.5 / 4.5,pos,20.5,8.5"
  )
  expect said(playtest, "\t\tt").contains("▸ ann finished 15.5s 3 attempts 1 death ")
  expect said(playtest, "\t").contains("2 x 20–50 ■■■■■··· 67% 2 of 3 attempts fail")
}

test "a respawn between a restart and its late death is travel, unless it's a move" {
  (x, marked) = each(("24.5", 24), ("24.4", 20))
  playtest = finishing_after(
    "4,pos,{x},8.5 / 4.05,restart / 4.06,pos,20.5,8.5 / 4.2,death / 4.3,pos,20.5,8.5"
  )
  rows = frame_after(playtest, "").text().lines().map(line => line.char_list())
  expect deaths_in(playtest) == [marked] and rows.filter_map(row => row.find('×')).first() == marked
}

test "a tester who dies again on respawning has died twice" {
  playtest = finishing_after(
    "4,death,40,8.5 / 5,restart / 5.1,death,20.5,8.5 / 6,restart / 6.1,pos,20.5,8.5"
  )
  expect playtest.sessions[0].attempts.size == 3 and deaths_in(playtest) == [40, 20]
  expect said(playtest, "\t").contains("2 x 20–50 ■■■■■··· 67% 2 of 3 attempts fail")
  expect playtest.sessions[0].warnings.is_empty()
}

// The pauses and places fall on both sides of each limit. A limit counts from the first line as
// written, so that's a position, which never moves.
const choices = Choices {
  start_x: 1000,
  kinds: [:pos, :pos, :pos, :pos, :death, :death, :restart, :restart, :restart, :quit],
  pauses: [0, 0, 1, 125, 250, 251, 1750],
  places: [20_000, 21_000, 22_000, 24_000, 40_000],
  setbacks: [3000],
  setback_chance: 0.2,
}

// What the game would have logged, had each restart waited for its death and set the clock back
// then.
fn logged_in_order(lines: [erratic_logs.Line]) -> List<erratic_logs.Line> {
  order = late_death_model.as_read(lines)
  var logged = List<erratic_logs.Line>()
  for at, (index, elapsed) in order {
    clock = if order[at..].any(((later, _)) => later < index) {
      logged[at - 1].clock + elapsed - logged[at - 1].elapsed
    } else {
      lines[order[..=at].map(((earlier, _)) => earlier).max() else index].clock
    }

    logged.push(erratic_logs.Line { ..lines[index], elapsed, clock })
  }

  logged
}

test "a late death gives the same session as if its restart had come right after it" (seed: u64) {
  var rng = random.new(seed), reordered = 0
  for _ in 0..50 {
    lines = made_up_lines(edit rng, choices, 14)
    (written, in_order) = (csv_of(lines), csv_of(logged_in_order(lines)))
    if written != in_order { reordered += 1 }
    expect games.gap_session_from_csv(written) == games.gap_session_from_csv(in_order)
    for limit in 1..=3 {
      expect games.gap_session_from_csv(written, limit)
        == games.gap_session_from_csv(in_order, limit)
    }
  }

  expect reordered > 0
}
