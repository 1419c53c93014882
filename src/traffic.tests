import ./camera { Pane }
import ./geometry { max_coordinate, tile }
import ./log { Event, Sample }
import ./scripts { events_of }

// One column for each tile, and one row for every two.
const near_start = Viewport {
  pane: Pane { columns: 12, rows: 2 },
  left: 0,
  top: 0,
  column_width: tile,
  row_height: 2 * tile,
}

fn traced(events: [Event]) -> Traffic {
  var traffic = Traffic.new(near_start)
  for attempt in attempts.split(events) { traffic.add(attempt) }
  traffic
}

fn counts(events: [Event]) -> List<Size> {
  traffic = traced(events)
  List.filled_by(12, column => traffic.count_at(column, 1))
}

fn through(points: [(Int, Int)]) -> List<Event> {
  points.map(((x, y)) => Event.position(Sample { time: 0, point: Point { x, y } }))
}

test "samples are joined, and an attempt counts once wherever it goes" {
  expect counts(events_of("1 5 2 6 6 6 restart 4 9")) == [0, 1, 1, 1, 2, 2, 2, 1, 1, 1, 0, 0]
}

test "a restart isn't drawn as travel" {
  back = each("restart", "death restart", "death 7 5 restart")
  expect counts(events_of("8 10 {back} 1 2")) == [0, 1, 1, 0, 0, 0, 0, 0, 1, 1, 1, 0]
}

test "a slope is drawn in dots" {
  traffic = traced(through([(0, 0), (1500, 1500)]))
  expect traffic.dots_at(0, 0) == '⠑' and traffic.dots_at(1, 0) == '⢄'
  expect traffic.dots_at(2, 0) is none
}

test "a line between two far-off points is drawn where it crosses the view" {
  expect counts(through([(-max_coordinate, 1500), (max_coordinate, 1500)])) == List.filled(12, 1)
  diagonal = through([(-max_coordinate, -max_coordinate), (max_coordinate, max_coordinate)])
  expect counts(diagonal) == [0, 1, 0, 0, 0, 0, 0, 0, 0, 0, 0, 0]
}

type Column = Int where -2 <= it <= 14
type Step = move(Column) | death | restart

test "the traffic is just the ground that living testers covered" (steps: List<Step>) {
  var script = "", expected = List.filled(12, Size(0))
  var covered = Set<Int>(), previous: Int? = none, is_dead = false
  for step in steps {
    match step {
      :move(to) => {
        script.add(" {to}")
        if is_dead { continue }
        from = previous else to
        for column in max(min(from, to), 0)..=min(max(from, to), 11) {
          if not covered.has(column) { expected[column] += 1 }
          covered.add(column)
        }

        previous = to
      }
      :death | :restart => {
        is_dead = step is :death
        script.add(if is_dead { " death" } else { " restart" })
        (covered, previous) = (Set(), none)
      }
    }
  }

  expect counts(events_of(script)) == expected
}
