import ./level { Level }
import ./level_map
import ./log
import ./scripts { playtest_of }

const screen = Screen { columns: 80, rows: 24 }

fn three_quits() -> Playtest { playtest_of(["1 10 quit", "1 30 quit", "1 50 quit"]) }

fn after(playtest: Playtest, actions: [Action]) -> App {
  var app = App.new(playtest)
  for action in actions { app.apply(action, playtest, screen) }
  app
}

// Returns the tile in the middle of a zoomed view.
fn looking_at(actions: [Action]) -> Int? {
  app = after(three_quits(), actions)
  if app.is_zoomed() { app.camera.x / tile } else { none }
}

test "jumping starts at the selected spot, and goes round in both directions" {
  expect looking_at([:next]) == 10
  expect looking_at([:next, :next]) == 30
  expect looking_at([:next, :next, :next, :next]) == 10
  expect looking_at([:next, :previous]) == 50
}

test "on the whole level the arrows select, and zooming heads for the selection" {
  expect looking_at([:down, :right]) is none
  expect looking_at([:down, :right, each(Action.open, Action.zoom_in)]) == 50
  expect looking_at([:zoom_in]) == 10
}

test "sections and testers can be jumped to as well" {
  expect looking_at([:next_list, :down, :open]) == 30
  expect looking_at([:next_list, :next_list, :previous]) == 50
}

test "testers are shown one at a time, and then all together" {
  playtest = three_quits()
  expect after(playtest, [:next_tester, :next_tester]).shown(playtest).map(each => each.name)
    == ["t2"]
  expect after(playtest, [:previous_tester, :next_tester]).shown(playtest).size == 3
  expect after(playtest, [:next_tester, :everyone]).shown(playtest).size == 3
}

test "with no trouble spots, the place is a section" {
  playtest = playtest_of(["1 60 finish"])
  expect after(playtest, [:down, :next, :next]).place(playtest) is :section(_)
}

test "a comparison follows the selected place, and Esc leaves it a step at a time" {
  playtest = three_quits()
  expect looking_at([:compare, :next]) == 30
  expect looking_at([:compare, :next_list, :next_list, :next, :next]) == 10
  expect after(playtest, [:compare, :next]).mode() == :comparing
  expect after(playtest, [:compare, :back]).mode() == :zoomed
  expect after(playtest, [:compare, :back, :back]).mode() == :whole
  expect after(playtest, [:compare, :whole_level]).mode() == :whole
}

test "a spot that reaches far off the map doesn't zoom out past the level" {
  playtest = playtest_of(["1 1000000000 1 1000000000 1"])
  expect playtest.spots.size == 1 and after(playtest, [:open]).camera.zoom == tile
}

// A level 80 tiles wide and 40 high, so that a close view has to choose its height.
fn tall_level() -> Level {
  Level.read("{"\n".repeat(10)}.S{".".repeat(76)}F.{"\n#".repeat(29)}")
}

fn tall_playtest(lines: Str) -> Playtest {
  Playtest.new("tall", tall_level(), [
    Session.new("ann", log.read("time,event,x,y\n{lines}"), tall_level()),
  ])
}

fn map_text(app: App, playtest: Playtest) -> Text {
  view = app.camera.viewport(playtest.level, app.layout(screen).map)
  level_map.draw(playtest.level, playtest.sessions, view).text()
}

test "jumping to a hard spot shows its deaths, at the bottom of the pit" {
  fall = "0,pos,1.5,10.5\n4,pos,28,10.5\n4.4,pos,30,7.7\n5,death,32,15.05\n6,restart\n"
  playtest = tall_playtest(fall.repeat(3))
  expect map_text(after(playtest, [:open]), playtest).contains("×")
}

test "jumping to a hard spot beside the map shows its deaths, at the edge" {
  fall = "0,pos,1.5,10.5\n1,pos,-4,11\n3,death,-8,35\n6,restart\n"
  playtest = tall_playtest(fall.repeat(3))
  expect map_text(after(playtest, [:open]), playtest).contains("×")
}
