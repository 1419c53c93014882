// Plays the gap level in several ways, and reads what the whole screen says of it.
import ./level { Level }
import ./playtest { Playtest }
import ./screens { frame_after, said }
import ./scripts { gap_level, gap_playtest_from_routes, playtest_from_routes, third_time_lucky }

fn three_testers() -> List<Str> { List.filled(3, third_time_lucky) }

test "testers who miss a jump and retry have found it hard, and aren't confused" {
  playtest = gap_playtest_from_routes(three_testers())
  expect playtest.spots.size == 1 and playtest.sessions.all(session => session.wanders.is_empty())
  expect said(playtest).contains("▸ 1 v hard jump x 29 ■■■■■··· 6 of 9 jumps miss, by 3 testers")
  expect said(playtest)
    .contains("3 got here: 0 got past first time, 3 after retrying, and 0 didn't.")
  expect said(playtest, "t").contains("t1 got past on try 3.")
  expect said(playtest, "c").contains("3 missed from x 28.0, 0 got past Median: try 3, from x 29.5")
  expect said(playtest, "ct").contains("Try 3, from x 29.5")
}

test "a hard jump takes three misses, and a fifth of the settled jumps" {
  expect gap_playtest_from_routes([third_time_lucky]).spots.is_empty()

  routes = ["START / MISS / MISS / MISS / MAKE / END"] + List.filled(12, "START / MAKE / END")
  expect said(gap_playtest_from_routes(routes[..12])).contains("3 of 15 jumps miss, by 1 tester ")

  easy = gap_playtest_from_routes(routes)
  expect easy.spots.is_empty() and said(easy, "\t").contains("0 of 13 attempts fail 3 misses")
  expect said(easy).count("v") == said(easy, "tt").count("v") + 1
}

test "an unsettled jump is a try, but is in neither side of the rate" {
  playtest = gap_playtest_from_routes(
    three_testers() + [
      "START / 28,4.5 / 32,8.5 / 40,8.5 / quit",
      "START / MISS / 28,4.5 / 32,8.5",
      "START / 28,4.5 / 32,8.5 / 40.1,8.5",
    ]
  )
  expect said(playtest).contains("7 of 11 jumps miss, by 4 testers")
  expect said(playtest)
    .contains("6 got here: 1 got past first time, 3 after retrying, 1 didn't, 1 cut off.")
  expect said(playtest, "TTT").contains("t4 didn't get past in 1 try.")
  expect said(playtest, "TT").contains("t5 was cut off after 2 tries.")
  expect said(playtest, "T").contains("t6 got past on try 1.")
  expect said(playtest, "c").contains("First jumps (6) Jumps that got past (4)")
  expect said(playtest, "c").contains("4 missed from x 28.0, 1 got past Median: try 3, from x 29.5")

  rows = frame_after(playtest, "cTTT").runs()
  key = rows[19].first_where(run => run.text.contains("unsettled")) else panic("it's in the legend")
  lines = rows[3..18]
    .flat_map(row => row)
    .filter(run => run.text.char_list().any(char => char is '⠁'..='⣿'))
  expect lines.size > 0 and lines.all(run => run.style.color == key.style.color)
}

test "a tester who walked by below never got to a hard jump" {
  playtest = gap_playtest_from_routes(three_testers() + ["START / END"])
  expect said(playtest).contains("3 got here")
    and said(playtest, "T").contains("t4 never got here.")
  expect said(playtest, "cT").contains("Nobody got here Nobody got past")
}

test "falling and restarting makes a hard spot, and no miss" {
  playtest =
    gap_playtest_from_routes(["START / {"26.5,4.5 / 32,8.5 / restart / ".repeat(3)}MAKE / END"])
  expect playtest.spots.size == 1 and playtest.sections.all(report => report.misses == 0)
  expect said(playtest).contains("× hard x 32 ■■■■■■·· 3 of 4 attempts fail")
}

fn expect_confusion(playtest: Playtest) {
  expect playtest.spots.size == 1 and playtest.sections.all(report => report.misses == 0)
  expect said(playtest).contains("? confusing x 24–32 ■■■■■■■■ 3 of 3 testers wander")
}

test "with nothing in reach to jump for, falling and walking back is confusing" {
  near = each(gap_level(38), gap_level(row: 1), gap_level(row: 7))
  expect said(playtest_from_routes(three_testers(), near)).contains("6 of 9 jumps miss")
  expect_confusion(
    playtest_from_routes(three_testers(), each(gap_level(39), gap_level(row: 0), gap_level(row: 8)))
  )
}

fn taking_off_at(y: Str) -> Playtest {
  route = third_time_lucky.replace("MISS", "28,{y} / 32,8.5 / 24,8.5")
  gap_playtest_from_routes(List.filled(3, route[..]))
}

test "a fall is only a miss if it began on the ledge" {
  expect said(taking_off_at(each("4", "5", "5.1"))).contains("6 of 9 jumps miss")
  expect_confusion(taking_off_at(each("3.9", "5.3")))
}

// The testers' feet are that many thousandths of a tile inside whatever they stand on.
fn sunk_by(depth: Str) -> Playtest {
  miss = "28,A / 32,B / 24,B"
  route = "1.5,B / {miss} / {miss} / 29.5,A / 35,A / 78.5,B / finish"
    .replace("A", "5.{depth}")
    .replace("B", "9.{depth}")
  gap_playtest_from_routes(List.filled(3, route[..]))
}

test "feet that rest a little inside the ground don't hide a hard jump" {
  playtest = sunk_by(each("001", "250"))
  expect playtest.spots.size == 1
  expect said(playtest).contains("hard jump x 29 ■■■■■··· 6 of 9 jumps miss, by 3 testers")
  expect_confusion(sunk_by("251"))
}

test "two ledges that end in one column are separate hard jumps" {
  upper = "28,1.5 / 33,8.5 / ".repeat(4)
  level = Level.read(
    "\n\n{" ".repeat(26)}====\n\n\n{" ".repeat(26)}====    ==\n\n\n.SF\n{"#".repeat(40)}"
  )
  screen = said(playtest_from_routes(["{upper}28,1.5 / MISS / MISS / MISS / MAKE"], level))
  expect screen.contains("x 29 ■■■■■■■■ 4 of 4 jumps")
    and screen.contains("x 29 ■■■■■■·· 3 of 4 jumps")
}

test "the legend and the help explain a miss" {
  playtest = gap_playtest_from_routes(three_testers())
  expect said(playtest).contains("~ cut off v miss")
  expect said(playtest, "?").contains("v miss a jump landed short")
}
