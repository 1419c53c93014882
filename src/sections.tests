import ./scripts { flat_level, flat_session_from_script, without_moves }

fn tallies(scripts: [Str]) -> List<Tally> {
  sessions = scripts.map(script => flat_session_from_script(script))
  sections_of(flat_level()).map(section => section.tally(sessions))
}

fn rates(scripts: [Str]) -> List<Int?> { tallies(scripts).map(tally => tally.failure_percent()) }

test "attempts that die early don't count toward a later section" {
  expect rates(["1 9 death restart 1 9 death restart 1 30 death"]) == [67, 100, none]
}

test "attempts from a checkpoint don't count toward an earlier section" {
  spawn = each(18, 20, 21)
  expect tallies(["1 30 death restart {spawn} 30 death restart {spawn} 60 finish"])
    == [Tally { passed: 1 }, Tally { passed: 1, failed: 2 }, Tally { passed: 1 }]
}

test "touching a checkpoint's column reaches its section" {
  expect rates(["1 19 death"]) == [100, none, none]
  expect rates(["1 20 death"]) == [0, 100, none]
}

test "a death behind a checkpoint fails the furthest section that was reached" {
  expect rates(["1 30 10 death"]) == [0, 100, none]
}

test "a restart by hand and a quit are failures, and a cut-off log isn't counted" {
  expect tallies(["1 9 restart 1 9 quit", "1 9", "1 25"])[0]
    == Tally { passed: 1, failed: 2, unknown: 1 }
  expect rates(["1 9"]) == [none, none, none]
}

test "only a finish clears the last section, even if the last position is short of the flag" {
  expect rates(["1 62 death"]) == [0, 0, 100]
  expect rates(["1 39 finish"]) == [0, 0, 0]
}

test "a place is in exactly one section" {
  x = each(-5000, 19_999, 20_000, 40_000, 99_000)
  expect sections_of(flat_level()).count(section => section.has(x)) == 1
}

type Column = Int where -3 <= it <= 65
type Step = move(Column) | death | restart | finish | quit

// Plays the log a line at a time, as a person with a pencil would, and returns each section's
// passes and failures.
fn model(steps: [Step]) -> List<(Int, Int)> {
  var counts = List.filled(3, (0, 0)), columns = List<Int>(), is_dead = false
  var has_restarted = false
  for step in steps {
    if step is :move(column) {
      if not is_dead { columns.push(column) }
      continue
    }

    score(edit counts, without_moves(columns, has_restarted, step is :restart), step)
    columns.clear()
    if step is :finish | :quit { return counts }
    (is_dead, has_restarted) = (step is :death, step is :restart)
  }

  score(edit counts, without_moves(columns, has_restarted, false), none)
  counts
}

fn score(edit counts: List<(Int, Int)>, columns: [Int], end: Step?) {
  (some(least), some(most)) = (columns.min(), columns.max()) else return
  if most - least <= 1 and end is not some(:death | :finish) { return }
  first = [18, 38].count(x => x <= columns[0])
  last = if end is some(:finish) { 3 } else { max(first, [20, 40].count(x => x <= most)) }
  for section in first..last { counts[section].0 += 1 }
  if last < 3 and end is not none { counts[last].1 += 1 }
}

test "the counts agree with a plain model" (steps: List<Step>) {
  words: List<Text> = steps.map(step => match step {
    :move(column) => "{column}"
    :death => "death"
    :restart => "restart"
    :finish => "finish"
    :quit => "quit"
  })

  expect tallies([words.join(" ")]).map(tally => (Int(tally.passed), Int(tally.failed)))
    == model(steps)
}
