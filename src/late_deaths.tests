import random { Rng }
import ./games
import ./late_death_model
import ./playtest { Playtest }
import ./screens { frame_after, said }
import ./scripts { wide_playtest_from_lines }

// The tester starts, does that, and runs on from the first checkpoint to the finish.
fn finishing_after(lines: Str) -> Playtest {
  wide_playtest_from_lines(["0,pos,1.5,8.5 / {lines} / 7,pos,30,8.5 / 16,pos,78.5,8.5 / 16,finish"])
}

fn deaths_in(playtest: Playtest) -> List<Int> {
  playtest.sessions[0].attempts
    .filter(attempt => attempt.outcome is :died)
    .map(attempt => attempt.last_point().x / 1000)
}

test "a death that's logged just after its restart doesn't lose the next attempt" {
  rest =
    each("4.06,death,40,8.5 / 4.1,pos,20.5,8.5", "4.06,pos,20.5,8.5 / 4.3,death / 4.4,pos,20.5,8.5")
  playtest = finishing_after("4,pos,40,8.5 / 4.05,restart / {rest}")
  expect said(playtest, "\t\tt").contains("▸ ann finished")
  expect playtest.sessions[0].attempts.size == 2 and deaths_in(playtest) == [40]
  expect said(playtest, "\t").contains("2 x 20–50 ■■■■···· 50% 1 of 2 attempts fail")
  expect said(playtest, "\t").contains("3 x 50–78 ········ 0% 0 of 1 attempts fail")
}

test "a death that's over a quarter of a second after a restart is the new attempt's" {
  playtest = finishing_after(
    "4,pos,40,8.5 / 4.05,restart / 4.06,pos,20.5,8.5 / 4.301,death / 4.4,pos,20.5,8.5"
  )
  expect said(playtest, "\t").contains("2 x 20–50 ■■■■■■■■ 100% 2 of 2 attempts fail")
  expect said(playtest, "\t\tt").contains("▸!ann finished")
}

test "a tester is alive again after a late death, so the next may be late too" {
  deaths: List<Text> =
    [2, 4, 6].map(t => "{t},pos,40,8.5 / {t}.05,restart / {t}.06,death,40,8.5 / {t}.1,pos,20.5,8.5")
  playtest = finishing_after(deaths.join(" / "))
  expect said(playtest).contains("hard x 40 ■■■■■■·· 3 of 4 attempts fail, by 1 tester ")
  expect playtest.sessions[0].warnings.is_empty()
}

test "a death just after two restarts is one failure, as it would be between them" {
  rest = each("4.1,restart / 4.2,death,40,8.5", "4.2,death,40,8.5 / 4.2,restart")
  playtest = finishing_after("4,pos,40,8.5 / 4.05,restart / {rest} / 4.3,pos,20.5,8.5")
  expect playtest.sessions[0].attempts.size == 2 and deaths_in(playtest) == [40]
}

test "of two restarts, only the one that's near enough to the death moves" {
  playtest = finishing_after(
    "4,pos,40,8.5 / 4.05,restart / 4.2,restart / 4.4,death,40,8.5 / 4.5,pos,20.5,8.5"
  )
  expect said(playtest, "\t\tt").contains("▸ ann finished 15.5s 3 attempts 1 death ")
  expect said(playtest, "\t").contains("2 x 20–50 ■■■■■··· 67% 2 of 3 attempts fail")
}

test "a respawn between a restart and its late death is travel, unless it's a move" {
  (x, marked) = each(("24.5", 24), ("24.4", 20))
  playtest = finishing_after(
    "4,pos,{x},8.5 / 4.05,restart / 4.06,pos,20.5,8.5 / 4.2,death / 4.3,pos,20.5,8.5"
  )
  rows = frame_after(playtest, "").text().lines().map(line => line.char_list())
  expect deaths_in(playtest) == [marked] and rows.filter_map(row => row.find('×')).first() == marked
}

test "a tester who dies again on respawning has died twice" {
  playtest = finishing_after(
    "4,death,40,8.5 / 5,restart / 5.1,death,20.5,8.5 / 6,restart / 6.1,pos,20.5,8.5"
  )
  expect playtest.sessions[0].attempts.size == 3 and deaths_in(playtest) == [40, 20]
  expect said(playtest, "\t").contains("2 x 20–50 ■■■■■··· 67% 2 of 3 attempts fail")
  expect playtest.sessions[0].warnings.is_empty()
}

// `elapsed` is the time since the log began, and `clock` is the time that the line gives.
data Written { elapsed: Int, clock: Int, name: Text, place: Text }

// The pauses and places fall on both sides of each limit. The clock may be set back at a restart.
fn made_up_lines(edit rng: Rng) -> List<Written> {
  names = ["pos", "pos", "pos", "pos", "death", "death", "restart", "restart", "restart", "quit"]
  var lines: List<Written> = [Written { elapsed: 0, clock: 100_000, name: "pos", place: "1,8" }]
  for _ in 0..14 {
    (last, name) = (lines[lines.size - 1], names[rng.below(names.size)])
    goes_back = (name == "restart" or last.name == "restart") and rng.chance(0.2)
    change = if goes_back { -3000 } else { [0, 0, 1, 125, 250, 251, 1750][rng.below(7)] }
    has_place = name == "pos" or rng.chance(0.5)
    lines.push(Written {
      elapsed: last.elapsed + max(change, 0),
      clock: last.clock + change,
      name,
      place: if has_place { "{[20, 21, 22, 24, 40][rng.below(5)]},8" } else { "," },
    })
  }

  lines
}

// What the game would have logged, had each restart waited for its death and set the clock back
// then.
fn logged_in_order(lines: [Written]) -> List<Written> {
  order = late_death_model.as_read(lines.map(line => (line.elapsed, line.name)))
  var logged = List<Written>()
  for at, (index, elapsed) in order {
    clock = if order[at..].any(((later, _)) => later < index) {
      logged[at - 1].clock + elapsed - logged[at - 1].elapsed
    } else {
      lines[order[..=at].map(((earlier, _)) => earlier).max() else index].clock
    }

    logged.push(Written { ..lines[index], elapsed, clock })
  }

  logged
}

fn text_of(lines: [Written]) -> Text {
  rows: List<Text> = lines.map(line => "{F64(line.clock) / 1000.0},{line.name},{line.place}\n")
  "time,event,x,y\n{rows.join("")}"
}

test "a late death gives the same session as if its restart had come right after it" (seed: u64) {
  var rng = random.new(seed), reordered = 0
  for _ in 0..50 {
    lines = made_up_lines(edit rng)
    (written, in_order) = (text_of(lines), text_of(logged_in_order(lines)))
    if written != in_order { reordered += 1 }
    expect games.gap_session_from_csv(written) == games.gap_session_from_csv(in_order)
    for limit in 1..=3 {
      expect games.gap_session_from_csv(written, limit)
        == games.gap_session_from_csv(in_order, limit)
    }
  }

  expect reordered > 0
}
