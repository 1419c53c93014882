// Limits playtests to their first seconds, and reads what the whole screen says of them.
import ./demo
import ./level { Level }
import ./playtest { Playtest }
import ./screens { frame_after, said }
import ./scripts { gap_level, session_from_lines, wide_level }
import ./time_limit { Seconds }

fn first(limit: Seconds, logs: [Str], name: Str = "ann", level: Level = wide_level()) -> Playtest {
  sessions = logs.map(lines => session_from_lines(lines, level, name, limit))
  Playtest.new("level", level, sessions, limit)
}

// These keys lead to each list, a zoom, the comparisons and one tester.
const tours = ["", "\t", "\t\t", "n", "c", "\tc", "t", "\t\tt"]

const ann = "0,pos,1.5,8.5 / 10,pos,30,8.5 / 20,pos,60,8.5 / 30,pos,78.5,8.5 / 30,finish"

test "a session that finishes at the limit has finished" {
  playtest = first(30, [ann])
  expect frame_after(playtest, "").text().lines()[0].trim()
    == "level  first 30s of 1 session: 1 finished, 0 quit, 0 cut off"
  expect said(playtest, "\t").count("0 of 1 attempts fail") == 3
}

test "a session that finishes after the limit is cut off at its last position within it" {
  playtest = first(29, [ann])
  expect said(playtest).contains("first 29s of 1 session: 0 finished, 0 quit, 1 cut off")
  expect said(playtest, "\t").contains("3 x 50–78 ········ - no attempts to go by 1 cut off")

  rows = frame_after(playtest, "").text().lines().map(line => line.char_list())
  expect rows.filter_map(row => row.find('~')).first() == 60
}

test "a tester who played on past the limit isn't told as a crash" {
  stopped = "0,pos,1.5,8.5 / 10,pos,30,8.5 / 20,pos,60,8.5"
  playtest = first(29, [ann, stopped, "{stopped} / 30,pos,70,8.5"])
  expect said(playtest).contains("0 finished, 0 quit, 3 cut off")
  expect said(playtest, each("\t\tt", "\t\tttt"))
    .contains("The first 29s end at x 60, and the log goes on.")
  expect said(playtest, "\t\ttt").contains("The log stops at x 60, with no finish or quit.")
}

test "the time on a log's first line makes no difference" {
  late = "1000,pos,1.5,8.5 / 1010,pos,30,8.5 / 1020,pos,60,8.5 / 1030,pos,78.5,8.5 / 1030,finish"
  (limit, keys) = (each(29, 30), each(tours))
  expect frame_after(first(limit, [late]), keys).text()
    == frame_after(first(limit, [ann]), keys).text()
}

const bob = "0,pos,1.5,8.5 / 10,death,40,8.5 / 11,restart / 12,pos,20.5,8.5 / 20,death,40,8.5 / "
  + "21,restart / 22,pos,20.5,8.5 / 30,death,40,8.5 / 31,restart / 32,pos,20.5,8.5 / "
  + "40,pos,35,8.5 / 45,quit"

test "a quit or a death after the limit makes no spot, and isn't a failure" {
  quit = first(45, [bob], "bob")
  expect said(quit).contains("quit x 35") and said(quit).contains("hard x 40")
  expect said(quit, "\t").contains("2 x 20–50 ■■■■■■■■ 100% 4 of 4 attempts fail")

  playing = first(44, [bob], "bob")
  expect playing.spots.size == 1 and said(playing).contains("hard x 40")
  expect said(playing, "t").contains("bob was cut off after 3 tries.")
  expect said(playing, "\t").contains("2 x 20–50 ■■■■■■■■ 100% 3 of 3 attempts fail 1 cut off")

  early = first(26, [bob], "bob")
  expect said(early).contains("No trouble spots were found.")
  expect said(early, "\t").contains("2 x 20–50 ■■■■■■■■ 100% 2 of 2 attempts fail")
}

test "the time before a clock is set back counts toward the limit" {
  cy = "0,pos,1.5,8.5 / 10,death,40,8.5 / 0,restart / 1,pos,20.5,8.5 / 8,pos,60,8.5 / "
    + "15,pos,78.5,8.5 / 15,finish"
  expect said(first(25, [cy], "cy"), "\t\tt").contains("cy finished the level.")
  screen = said(first(24, [cy], "cy"), "\t\tt")
  expect screen.contains("cy cut off") and screen.contains("The first 24s end at x 60,")
}

test "a jump is only a miss if its return is within the limit" {
  lines = "0,pos,1.5,8.5 / 3,pos,28,4.5 / 6,pos,32,8.5 / 9,pos,24,8.5 / 12,pos,28,4.5 / "
    + "15,pos,32,8.5 / 18,pos,24,8.5 / 21,pos,29.5,4.5 / 24,pos,35,4.5 / 27,pos,78.5,8.5 / "
    + "30,finish"
  (limit, misses) = each((21, 6), (20, 3))
  expect said(first(limit, [lines, lines, lines], level: gap_level()))
    .contains("hard jump x 29 ■■■■■■■■ {misses} of {misses} jumps miss, by 3 testers")
}

test "a log is marked for what's in it after the limit" {
  screen = said(first(5, ["{ann} / 40,pos,70,8.5"]), "\t\tt")
  expect screen.contains("!ann cut off") and screen.contains("play goes on after its finish")
}

test "a limit that nobody reaches changes only the top line" {
  (limited, whole) = (demo.playtest(86_400), demo.playtest())
  for keys in tours {
    expect frame_after(limited, keys).text().lines()[1..]
      == frame_after(whole, keys).text().lines()[1..]
  }
}
