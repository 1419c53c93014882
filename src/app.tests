import random { Rng }
import ./geometry { Point }
import ./level { Level }
import ./level_map
import ./log
import ./scripts { flat_playtest_from_scripts, playtest_from_routes }

const screen = Screen { columns: 80, rows: 24 }

fn three_quits() -> Playtest {
  flat_playtest_from_scripts(["1 10 quit", "1 30 quit", "1 50 quit"])
}

fn after(playtest: Playtest, actions: [Action]) -> App {
  var app = App.new(playtest)
  for action in actions { app.apply(action, playtest, screen) }
  app
}

// Returns the tile in the middle of a zoomed view.
fn looking_at(actions: [Action]) -> Int? {
  app = after(three_quits(), actions)
  if app.is_zoomed() { app.camera.x / tile } else { none }
}

test "n and p start at the selected spot, and go round in both directions" {
  expect looking_at([:next]) == 10
  expect looking_at([:next, :next]) == 30
  expect looking_at([:next, :next, :next, :next]) == 10
  expect looking_at([:next, :previous]) == 50
}

test "on the whole level the arrows select, and zooming heads for the selection" {
  expect looking_at([:down, :right]) is none
  expect looking_at([:down, :right, each(Action.open, Action.zoom_in)]) == 50
  expect looking_at([:zoom_in]) == 10
}

test "sections and testers can be zoomed to as well" {
  expect looking_at([:next_list, :down, :open]) == 30
  expect looking_at([:next_list, :next_list, :previous]) == 50
}

test "testers are shown one at a time, and then all together" {
  playtest = three_quits()
  expect after(playtest, [:next_tester, :next_tester]).shown(playtest).map(each => each.name)
    == ["t2"]
  expect after(playtest, [:previous_tester, :next_tester]).shown(playtest).size == 3
  expect after(playtest, [:next_tester, :everyone]).shown(playtest).size == 3
}

test "with no trouble spots, the place is a section" {
  playtest = flat_playtest_from_scripts(["1 60 finish"])
  expect after(playtest, [:down, :next, :next]).place(playtest) is :section(_)
}

test "a comparison follows the selected place, and Esc leaves it a step at a time" {
  playtest = three_quits()
  expect looking_at([:compare, :next]) == 30
  expect looking_at([:compare, :next_list, :next_list, :next, :next]) == 10
  expect after(playtest, [:compare, :next]).mode() == :comparing
  expect after(playtest, [:compare, :back]).mode() == :zoomed
  expect after(playtest, [:compare, :back, :back]).mode() == :whole
  expect after(playtest, [:compare, :whole_level]).mode() == :whole
}

test "a spot that reaches far off the map doesn't zoom out past the level" {
  playtest = flat_playtest_from_scripts(["1 1000000000 1 1000000000 1"])
  expect playtest.spots.size == 1 and after(playtest, [:open]).camera.zoom == tile
}

// A level 80 tiles wide and 40 high, so that a close view has to choose its height.
fn tall_level() -> Level {
  Level.read("{"\n".repeat(10)}.S{".".repeat(76)}F.{"\n#".repeat(29)}")
}

fn tall_playtest(lines: Str) -> Playtest {
  Playtest.new("tall", tall_level(), [
    Session.new("ann", log.read("time,event,x,y\n{lines}"), tall_level()),
  ])
}

fn map_text(app: App, playtest: Playtest) -> Text {
  view = app.camera.viewport(playtest.level, app.layout(screen).map)
  level_map.draw(playtest.level, playtest.sessions, view).text()
}

test "zooming to a hard spot shows its deaths, at the bottom of the pit" {
  fall = "0,pos,1.5,10.5\n4,pos,28,10.5\n4.4,pos,30,7.7\n5,death,32,15.05\n6,restart\n"
  playtest = tall_playtest(fall.repeat(3))
  expect map_text(after(playtest, [:open]), playtest).contains("×")
}

test "zooming to a hard spot beside the map shows its deaths, at the edge" {
  fall = "0,pos,1.5,10.5\n1,pos,-4,11\n3,death,-8,35\n6,restart\n"
  playtest = tall_playtest(fall.repeat(3))
  expect map_text(after(playtest, [:open]), playtest).contains("×")
}

// Makes up a level of any shape, and testers who die and quit in it and all around it.
fn scattered_playtest(edit rng: Rng) -> Playtest {
  (columns, rows) = (3 + rng.below([30, 900][rng.below(2)]), 1 + rng.below(60))
  level = Level.read("S{".".repeat(columns - 2)}F{"\n#".repeat(rows - 1)}")
  var sessions = List<Session>()
  for _ in 0..3 {
    var text = "time,event,x,y\n"
    for event in ["pos", "pos", "death", "restart", "pos", "death", "quit"] {
      (x, y) = (F64(columns + 20) * rng.float() - 10.0, F64(rows + 4) * rng.float() - 2.0)
      text.add("{text.size},{event},{x},{y}\n")
    }

    sessions.push(Session.new("ann", log.read(text), level))
  }

  Playtest.new("scattered", level, sessions)
}

// Returns the positions at the selected place, or where the selected tester stopped.
fn points_to_show(app: App, playtest: Playtest) -> List<Point> {
  if app.tester is some(index) and not app.is_comparing {
    return [playtest.sessions[index].last_point]
  }

  span = app.place(playtest).span(playtest.level)
  playtest.sessions
    .flat_map(session => session.attempts)
    .flat_map(attempt => attempt.path.map(sample => sample.point))
    .filter(point => span.has(point.x))
}

test "zooming to a place shows all that happened there, in any level and window" (seed: u64) {
  var rng = random.new(seed)
  playtest = scattered_playtest(edit rng)
  window = Screen { columns: 60 + rng.below(60), rows: 18 + rng.below(30) }
  var app = App { listing: each(Listing.all), is_comparing: each(false, true) }
  for _ in 0..4 {
    app.apply(:next, playtest, window)
    view = app.camera.viewport(playtest.level, app.layout(window).map)
    for point in points_to_show(app, playtest) {
      // What's outside the map is marked at its edge.
      column = view.column_of(Int(point.x).clamp(0, playtest.level.width() - 1))
      row = view.row_of(Int(point.y).clamp(0, playtest.level.height() - 1))
      expect 0 <= column < view.pane.columns and 0 <= row < view.pane.rows
    }
  }
}

test "zooming to a hard jump shows its misses' takeoffs and landings, and its target" (seed: u64) {
  var rng = random.new(seed)

  // The ledge is x 0–99 in row 1, its target begins at x 108, and the floor may be far below.
  floor = 3 + rng.below(40)
  level = Level.read("SF\n{"=".repeat(100)}        ==={"\n".repeat(floor - 1)}{"#".repeat(300)}")
  spread = each(2, 100)
  places = List.filled_by(7, i => if i % 2 == 0 {
    (99 - rng.below(spread), 1)
  } else {
    (100 + rng.below(spread), floor)
  })

  playtest = playtest_from_routes(["0,1 / " + places.map(((x, y)) => "{x},{y}").join(" / ")], level)

  window = Screen { columns: 60 + rng.below(60), rows: 18 + rng.below(30) }
  var app = App.new(playtest)
  app.apply(each(Action.open, Action.next, Action.compare), playtest, window)
  expect app.place(playtest) is :ledge(_)
  view = app.camera.viewport(level, app.layout(window).map)
  for (x, y) in places[..6] + [(108, 1)] {
    expect 0 <= view.column_of(x * tile) < view.pane.columns
    expect 0 <= view.row_of(y * tile) < view.pane.rows
  }
}
