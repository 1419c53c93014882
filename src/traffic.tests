import ./camera { Pane }
import ./geometry { max_coordinate, tile }
import ./log { Event, Sample }
import ./restarts
import ./scripts { events_from_script, without_moves }

// One column for each tile, and one row for every two.
const near_start = Viewport {
  pane: Pane { columns: 12, rows: 2 },
  left: 0,
  top: 0,
  column_width: tile,
  row_height: 2 * tile,
}

fn traced(events: [Event]) -> Traffic {
  var traffic = Traffic.new(near_start)
  for attempt in attempts.split(restarts.leave_out_moves(events)) { traffic.add_attempt(attempt) }
  traffic
}

fn counts(events: [Event]) -> List<Size> {
  traffic = traced(events)
  List.filled_by(12, column => traffic.count_at(column, 1))
}

fn through(points: [(Int, Int)]) -> List<Event> {
  points.map(((x, y)) => Event.position(Sample { time: 0, point: Point { x, y } }))
}

test "samples are joined, and an attempt counts once wherever it goes" {
  expect counts(events_from_script("1 5 2 6 6 6 restart 4 9"))
    == [0, 1, 1, 1, 2, 2, 2, 1, 1, 1, 0, 0]
}

test "a restart isn't drawn as travel" {
  back = each("restart", "death restart", "death 7 5 restart", "2 restart", "restart 10")
  expect counts(events_from_script("8 10 {back} 1 2")) == [0, 1, 1, 0, 0, 0, 0, 0, 1, 1, 1, 0]
}

test "a slope is drawn in dots" {
  traffic = traced(through([(0, 0), (1500, 1500)]))
  expect traffic.dots_at(0, 0) == '⠑' and traffic.dots_at(1, 0) == '⢄'
  expect traffic.dots_at(2, 0) is none
}

test "a line between two far-off points is drawn where it crosses the view" {
  expect counts(through([(-max_coordinate, 1500), (max_coordinate, 1500)])) == List.filled(12, 1)
  diagonal = through([(-max_coordinate, -max_coordinate), (max_coordinate, max_coordinate)])
  expect counts(diagonal) == [0, 1, 0, 0, 0, 0, 0, 0, 0, 0, 0, 0]
}

type Column = Int where -2 <= it <= 14
type Step = move(Column) | death | restart

fn cover(edit expected: List<Size>, columns: [Int]) {
  (some(least), some(most)) = (columns.min(), columns.max()) else return
  for column in max(least, 0)..=min(most, 11) { expected[column] += 1 }
}

test "the traffic is just the ground that living testers covered" (steps: List<Step>) {
  var script = "", expected = List.filled(12, Size(0))
  var columns = List<Int>(), is_dead = false, has_restarted = false
  for step in steps {
    match step {
      :move(to) => {
        script.add(" {to}")
        if not is_dead { columns.push(to) }
      }
      :death | :restart => {
        cover(edit expected, without_moves(columns, has_restarted, step is :restart))
        columns.clear()
        (is_dead, has_restarted) = (step is :death, step is :restart)
        script.add(if is_dead { " death" } else { " restart" })
      }
    }
  }

  cover(edit expected, without_moves(columns, has_restarted, false))
  expect counts(events_from_script(script)) == expected
}
