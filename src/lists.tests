import ./games { Tester }
import ./log
import ./screens { frame_after }
import ./scripts {
  flat_playtest_from_scripts, gap_playtest_from_routes, third_time_lucky, wide_level,
  wide_playtest_from_lines,
}

fn troubled() -> Playtest {
  flat_playtest_from_scripts([
    "1 10 death restart 1 11 death restart 1 35 25 35 25 50 quit",
    "1 12 restart 1 34 26 34 26 60 finish restart 1",
    "1 5",
  ])
}

// Returns the rows with one space between their words.
fn rows_of(app: App, playtest: Playtest, rows: Int = 4) -> List<Text> {
  var frame = Frame.new((80, rows))
  draw(edit frame, app, playtest)
  frame.text()
    .lines()
    .filter(line => not line.is_blank())
    .map(line => line.words().list().join(" "))
}

test "each spot says what kind it is, and how many it affected" {
  expect rows_of(App { spot: 1 }, troubled()) == [
    "1 × hard x 10–12 ■■■■···· 3 of 5 attempts fail, by 2 testers",
    "▸ 2 ? confusing x 26–35 ■■■■■■■■ 2 of 2 testers wander, for about 3.0s",
    "3 Q quit x 50 ■■■■···· 1 of 2 testers quit",
  ]
}

test "each section has its rate, and the attempts that it's out of" {
  expect rows_of(App { listing: :sections }, troubled()) == [
    "▸ 1 x 1–20 ■■■■···· 60% 3 of 5 attempts fail 1 cut off",
    "2 x 20–40 ········ 0% 0 of 2 attempts fail 2 wanders",
    "3 x 40–60 ■■■■···· 50% 1 of 2 attempts fail 1 quit",
  ]
  expect rows_of(App { listing: :sections }, flat_playtest_from_scripts(["1 5 death"]))[1]
    == "2 x 20–40 ········ - no attempts to go by"
}

test "each tester has one ending" {
  expect rows_of(App { listing: :testers }, troubled()) == [
    "▸ Everyone",
    "t1 quit 7.0s 3 attempts 2 deaths 1 wander",
    "!t2 finished 6.0s 2 attempts 0 deaths 1 wander",
    "t3 cut off 1.0s 1 attempt 0 deaths 0 wanders",
  ]
}

test "a short list scrolls to the selected row" {
  expect rows_of(App { spot: 2 }, troubled(), 1)[0].starts_with("▸ 3")
}

test "it says so if there are no spots" {
  expect rows_of(App {}, flat_playtest_from_scripts(["1 60 finish"]))
    == ["No trouble spots were found."]
}

test "the details follow the selected place and tester" {
  playtest = troubled()
  expect details(App {}, playtest).text
    == " 2 got here: 0 got past first time, 2 after retrying, and 0 didn't."
  expect details(App { tester: 0 }, playtest).text == " t1 got past on try 3."
  expect details(App { tester: 0, spot: 2 }, playtest).text == " t1 didn't get past in 1 try."
  expect details(App { tester: 2 }, playtest).text == " t3 never got here."
  expect details(App { tester: 0, listing: :testers }, playtest).text == " t1 quit at x 50."
}

test "a doubtful log is pointed out" {
  expect tabs(App {}, troubled()).any(run => run.text == " ! 1 log to check")
  expect details(App { tester: 1, listing: :testers }, troubled()).text
    .contains("play goes on after")
}

test "a log with two warnings has both on its line" {
  torn = log.read("time,event,x,y\n0,pos,24,136\n5,pos,640,136\n6,po")
  playtest = Playtest.new("wide", wide_level(), [Session.new("ann", torn, wide_level())])
  expect frame_after(playtest, "\t\tt", (160, 40)).text().lines()[38].trim()
    == "Check this log: its last line is incomplete, and was left out; "
      + "most positions are off the map: x and y are in tiles, and y runs down."
}

test "a tester's time is in seconds until it's a whole minute" {
  (time, shown) = each(("59.999", "59.9s"), ("60", "1m00s"))
  playtest = wide_playtest_from_lines(["0,pos,1.5,8.5 / {time},pos,78.5,8.5 / {time},finish"])
  expect rows_of(App { listing: :testers }, playtest)[1].starts_with("ann finished {shown} ")
}

test "each ending has its own words, so that a crash isn't told as a quit" {
  playtest = flat_playtest_from_scripts(["1 60 finish", "1 9 quit", "1 12"])
  lines = List.filled_by(3, tester => details(App { tester, listing: :testers }, playtest).text)
  expect lines == [
    " t1 finished the level.",
    " t2 quit at x 9.",
    " The log stops at x 12, with no finish or quit.",
  ]
}

test "cut-off attempts don't shorten a section's bar" {
  expect rows_of(App { listing: :sections }, flat_playtest_from_scripts([
    "1 9 death", "1 9", "1 9",
  ]))[0] == "▸ 1 x 1–20 ■■■■■■■■ 100% 1 of 1 attempts fail 2 cut off"
}

test "a quitting spot says how many of its quits came after a death" {
  expect rows_of(App {}, flat_playtest_from_scripts([
    "1 15 death quit", "1 14 quit", "1 60 finish",
  ])) == ["▸ 1 Q quit x 14–15 ■■■■■··· 2 of 3 testers quit, 1 after a death"]
}

test "a tester's first time at a place needn't be their first attempt" {
  playtest = flat_playtest_from_scripts([
    "1 5 death restart 1 60 finish",
    "1 60 finish",
    "1 30 death restart 20 60 finish",
    "1 30 quit",
    "1 5",
  ])
  expect details(App { listing: :sections, section: 1 }, playtest).text
    == " 4 got here: 2 got past first time, 1 after retrying, and 1 didn't."
}

type ClassSize = Int where 1 <= it <= 30

const dies_and_quits = "0,pos,1.5,8.5 / 2,death,30,8.5 / 3,quit"

test "crashes don't hide a hard spot, and aren't blamed on it" {
  crashes = List.filled(13, "0,pos,1.5,8.5 / 2,pos,30,8.5")
  playtest = wide_playtest_from_lines(List.filled(3, dies_and_quits) + crashes)
  expect rows_of(App {}, playtest)[0]
    == "▸ 1 × hard x 30 ■■■■■■■■ 3 of 3 attempts fail, by 3 testers"
  expect details(each(App {}, App { listing: :sections, section: 1 }), playtest).text
    == " 16 got here: 0 got past first time, 0 after retrying, 3 didn't, 13 cut off."
  expect details(App { listing: :sections }, playtest).text
    == " 16 got here: 16 got past first time, 0 after retrying, and 0 didn't."
}

test "a crash after getting past still counts, and one after a death is counted apart" {
  playtest = wide_playtest_from_lines([
    dies_and_quits,
    dies_and_quits,
    "0,pos,1.5,8.5 / 2,death,30,8.5",
    "0,pos,1.5,8.5 / 2,pos,32,8.5",
    "0,pos,1.5,8.5 / 2,pos,32.1,8.5",
  ])
  expect rows_of(App {}, playtest)[0]
    == "▸ 1 × hard x 30 ■■■■■■·· 3 of 4 attempts fail, by 3 testers"
  expect details(App {}, playtest).text
    == " 5 got here: 1 got past first time, 0 after retrying, 2 didn't, 2 cut off."
}

test "a tester who's counted as cut off is told as cut off" {
  playtest = wide_playtest_from_lines(["0,pos,1.5,8.5 / 3,pos,30,8.5"])
  ann = App { listing: :sections, tester: 0 }
  expect details(App { ..ann, section: 1 }, playtest).text == " ann was cut off after 1 try."
  expect details(ann, playtest).text == " ann got past on try 1."

  crashes_elsewhere = flat_playtest_from_scripts(["1 10 death restart ".repeat(3) + "1 5"])
  expect details(App { tester: 0 }, crashes_elsewhere).text == " t1 was cut off after 3 tries."
}

// Which of the counts under the list a tester belongs in.
type Count = first_time | after_retrying | did_not | cut_off

fn count_for(tester: Tester, place: Place) -> Count? {
  tries = tester.tries_at(place).map(((_, verdict)) => verdict)
  if (try tries.first()) is :passed { return :first_time }
  if tries.has(:passed) { return :after_retrying }
  if tester.ending is :cut_off { :cut_off } else { :did_not }
}

fn line_for(testers: [Tester], place: Place) -> Text {
  counts = testers.filter_map(tester => count_for(tester, place))
  if counts.is_empty() { return " Nobody got here." }
  [first, later, did_not, cut_off] =
    Count.all.map(kind => counts.count(each => each == kind)) else panic("there are four")
  rest: Text = if cut_off == 0 {
    "and {did_not} didn't"
  } else {
    "{did_not} didn't, {cut_off} cut off"
  }

  " {counts.size} got here: {first} got past first time, {later} after retrying, {rest}."
}

test "each tester who got to a place is counted once, by what they really did there" (
  seed: u64,
  count: ClassSize,
) {
  testers = games.made_up_testers(seed, count)
  playtest = games.gap_playtest_from_testers(testers)
  at_spots = List.filled_by(playtest.spots.size, spot => App { spot })
  at_sections = List.filled_by(3, section => App { listing: :sections, section })
  for app in at_spots + at_sections {
    expect details(app, playtest).text == line_for(testers, app.place(playtest))
  }
}

test "a death with no place is left out, and its log is marked" {
  playtest = wide_playtest_from_lines([
    "0,pos,1.5,8.5 / 2,death,25,8.5 / 3,restart / 3.05,death / 4,restart / "
      + "4.1,pos,20.5,8.5 / 9,pos,78.5,8.5 / 9,finish",
  ])
  app = App { listing: :testers, tester: 0 }
  expect rows_of(app, playtest)[1] == "▸!ann finished 6.9s 2 attempts 1 death 0 wanders"
  expect details(app, playtest).text == " Check this log: a death with no position was left out."
}

test "a gamepad's X and Y buttons aren't taken for the position" {
  header = each("time,event,A,B,X,Y,x,y", "time,event,A,B,X,X,x,y", "Time,EVENT,A,A,C,D,X,Y")
  lines = "0,pos,0,0,0,0,1.5,8.5\n10,death,0,0,0,0,40,8.5\n11,quit,0,0,0,0,,\n"
  session = Session.new("ann", log.read("{header}\n{lines}"), wide_level())
  playtest = Playtest.new("wide", wide_level(), List.filled(3, session))
  expect rows_of(App {}, playtest) == [
    "▸ 1 × hard x 40 ■■■■■■■■ 3 of 3 attempts fail, by 3 testers",
    "2 Q quit x 40 ■■■■■■■■ 3 of 3 testers quit, 3 after a death",
  ]
  expect rows_of(App { listing: :sections }, playtest)[..2] == [
    "▸ 1 x 1–20 ········ 0% 0 of 3 attempts fail",
    "2 x 20–50 ■■■■■■■■ 100% 3 of 3 attempts fail 3 quit",
  ]
}

test "a section's misses come after its rate, if it has any" {
  expect rows_of(
    App { listing: :sections },
    gap_playtest_from_routes(List.filled(3, third_time_lucky)),
  )
    == [
      "▸ 1 x 1–20 ········ 0% 0 of 3 attempts fail",
      "2 x 20–50 ········ 0% 0 of 3 attempts fail 6 misses",
      "3 x 50–78 ········ 0% 0 of 3 attempts fail",
    ]

  lost = gap_playtest_from_routes(["START / MISS / 32,8.5 / 24,8.5 / 32,8.5 / 24,8.5 / MAKE / END"])
  expect rows_of(App { listing: :sections }, lost)[1].ends_with("fail 1 miss 1 wander")
}
