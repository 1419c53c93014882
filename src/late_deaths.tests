import ./playtest { Playtest }
import ./screens { frame_after }
import ./scripts { playtest_from_logs }

// Returns the screen with one space between its words.
fn said(playtest: Playtest, keys: Str = "") -> Text {
  frame_after(playtest, keys).text().words().list().join(" ")
}

// The tester starts, does that, and runs on from the first checkpoint to the finish.
fn finishing_after(lines: Str) -> Playtest {
  playtest_from_logs(["0,pos,1.5,8.5 / {lines} / 7,pos,30,8.5 / 16,pos,78.5,8.5 / 16,finish"])
}

fn deaths_in(playtest: Playtest) -> List<Int> {
  playtest.sessions[0].attempts
    .filter(attempt => attempt.outcome is :died)
    .map(attempt => attempt.last_point().x / 1000)
}

test "a death that's logged just after its restart doesn't lose the next attempt" {
  rest =
    each("4.06,death,40,8.5 / 4.1,pos,20.5,8.5", "4.06,pos,20.5,8.5 / 4.3,death / 4.4,pos,20.5,8.5")
  playtest = finishing_after("4,pos,40,8.5 / 4.05,restart / {rest}")
  expect said(playtest, "\t\tt").contains("▸ ann finished")
  expect playtest.sessions[0].attempts.size == 2 and deaths_in(playtest) == [40]
  expect said(playtest, "\t").contains("2 x 20–50 ■■■■···· 50% 1 of 2 attempts fail")
  expect said(playtest, "\t").contains("3 x 50–78 ········ 0% 0 of 1 attempts fail")
}

test "a death that's over a quarter of a second after a restart is the new attempt's" {
  playtest = finishing_after(
    "4,pos,40,8.5 / 4.05,restart / 4.06,pos,20.5,8.5 / 4.301,death / 4.4,pos,20.5,8.5"
  )
  expect said(playtest, "\t").contains("2 x 20–50 ■■■■■■■■ 100% 2 of 2 attempts fail")
  expect said(playtest, "\t\tt").contains("▸!ann finished")
}

test "a tester is alive again after a late death, so the next may be late too" {
  deaths: List<Text> =
    [2, 4, 6].map(t => "{t},pos,40,8.5 / {t}.05,restart / {t}.06,death,40,8.5 / {t}.1,pos,20.5,8.5")
  playtest = finishing_after(deaths.join(" / "))
  expect said(playtest).contains("hard x 40 ■■■■■■·· 3 of 4 attempts fail, by 1 tester ")
  expect playtest.sessions[0].warnings.is_empty()
}

test "a tester who dies again on respawning has died twice" {
  playtest = finishing_after(
    "4,death,40,8.5 / 5,restart / 5.1,death,20.5,8.5 / 6,restart / 6.1,pos,20.5,8.5"
  )
  expect playtest.sessions[0].attempts.size == 3 and deaths_in(playtest) == [40, 20]
  expect said(playtest, "\t").contains("2 x 20–50 ■■■■■··· 67% 2 of 3 attempts fail")
  expect playtest.sessions[0].warnings.is_empty()
}
