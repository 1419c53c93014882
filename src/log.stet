// Reads one session's log, which is CSV with the columns time, event, x and y.
import ./csv_rows { BadLine, cell, torn_cell }
import ./game_clock { Milliseconds, Restart, max_milliseconds }
import ./geometry { Coordinate, Point, max_coordinate, tile }
import ./late_deaths

pub data Sample { time: Milliseconds, point: Point }

// Only a position has a place. Games differ on whether a restart's line has the place that the
// tester left or the one that they came back to, so neither is used.
pub type Event =
  | position(Sample)
  | death(Milliseconds)
  | restart(Restart)
  | finish(Milliseconds)
  | quit(Milliseconds)

pub data Log {
  // The time on the first line as written, which may be a restart that's read later.
  start: Milliseconds = 0,
  events: List<Event>,
  // Whether the file stopped partway through a line, which was left out.
  is_torn: Bool = false,
}

// A line after the header, with the time that it gives.
pub data Line { time: Milliseconds, entry: Entry }

pub type Entry = pos(Point) | death(Point?) | restart | finish | quit

// Where each column is in a row.
data Header { time: Size, event: Size, x: Size, y: Size, size: Size }

// What the lines so far leave for the next to follow.
type Trail { time: Milliseconds = 0, latest: Point? = none, is_at_restart: Bool = false }

type Parser { header: Header? = none, lines: List<Line> = [], trail: Trail = Trail {} }

pub fn read(bytes: [u8]) -> Log {
  whole_size = csv_rows.tail_start(bytes)
  var parser = Parser {}
  csv_rows.each_row(bytes[..whole_size], (row, line) => parser.add_row(row, line))
  tail = bytes[whole_size..].trim()
  is_torn = not tail.is_empty() and not parser.add_ending(tail)
  start = parser.lines.first()?.time else 0
  late_deaths.put_in_order(edit parser.lines)
  Log { start, events: events_from(parser.lines), is_torn }
}

fn Parser.add_row(edit self, row: [Text], line: Size) {
  if @header is some(header) {
    @add_line(header, row, line)
  } else {
    @header = read_header(row, line)
  }
}

// A last line needs no line break if it's a finish or a quit, since those words show that they're
// whole. Returns false for any other line.
fn Parser.add_ending(edit self, line: [u8]) -> Bool {
  header = @header else return false

  // The ending counts even if its time is torn or lost, and is no earlier than the line before it.
  written = thousandths(torn_cell(line, header.time), 0, max_milliseconds)
  time = max(written else @trail.time, @trail.time)
  match torn_cell(line, header.event) {
    "finish" => @lines.push(Line { time, entry: :finish })
    "quit" => @lines.push(Line { time, entry: :quit })
    else => return false
  }

  true
}

fn read_header(row: [Text], line: Size) -> Header {
  Header {
    time: find_column(row, "time", line),
    event: find_column(row, "event", line),
    x: find_column(row, "x", line),
    y: find_column(row, "y", line),
    size: row.size,
  }
}

// A title that differs in capitals only fits if none is exact.
fn find_column(row: [Text], name: Str, line: Size) -> Size {
  has_exact = row.any(title => title.trim() == name)
  fits = row.map(title => {
    if has_exact { title.trim() == name } else { title.trim().equals_no_case_ascii(name) }
  })

  if fits.count(fit => fit) > 1 {
    fail BadLine { line, reason: "the header has more than one {name}. Rename all but one" }
  }

  fits.find(true)
    else fail BadLine { line, reason: "the header has no {name}. Begin with time,event,x,y" }
}

fn Parser.add_line(edit self, header: Header, row: [Text], line: Size) {
  if row.size > header.size {
    fail BadLine { line, reason: "there are more cells than columns. Write 1.5 and not 1,5" }
  }

  time = thousandths(cell(row, header.time), 0, max_milliseconds)
    else fail BadLine { line, reason: "the time should be a number of seconds, from 0 up" }
  name = cell(row, header.event)

  if time < @trail.time and name != "restart" and not @trail.is_at_restart {
    fail BadLine { line, reason: "the time goes back, and there's no restart here" }
  }

  (x, y) = (cell(row, header.x), cell(row, header.y))
  entry: Entry = match name {
    "pos" => :pos(read_point(x, y, line))
    "death" if x.is_empty() and y.is_empty() => :death(none)
    "death" => :death(read_point(x, y, line))
    "restart" => :restart
    "finish" => :finish
    "quit" => :quit
    else => fail BadLine { line, reason: "the event should be pos, death, restart, finish or quit" }
  }

  _ = @trail.follow(Line { time, entry })
  @lines.push(Line { time, entry })
}

fn read_point(x: Str, y: Str, line: Size) -> Point {
  Point { x: coordinate(x, "x", line), y: coordinate(y, "y", line) }
}

fn coordinate(text: Str, name: Str, line: Size) -> Coordinate {
  thousandths(text, -max_coordinate, max_coordinate)
    else fail BadLine { line, reason: "{name} should be a number of tiles, within a billion of 0" }
}

fn thousandths(text: Str, low: Int, high: Int) -> Int? {
  number = try text.to_float()
  (number * 1000.0).round().to_int(low, high)
}

fn events_from(lines: [Line]) -> List<Event> {
  var events = List<Event>(), trail = Trail {}
  events.reserve(lines.size)
  for line in lines {
    (time, previous_time) = (line.time, trail.time)
    if not trail.follow(line) { continue }

    // If this line is a restart too, the change of clock is its own, and mustn't be in both.
    if time < previous_time and line.entry is not :restart { set_clock_back(edit events, time) }

    if line.point() is some(point) { events.push(:position(Sample { time, point })) }
    match line.entry {
      :pos(_) => {}
      :death(_) => events.push(:death(time))
      :restart => add_restart(edit events, previous_time, time)
      :finish => events.push(:finish(time))
      :quit => events.push(:quit(time))
    }
  }

  events
}

// This is only allowed at a restart, so any positions since are the old one, logged again.
fn set_clock_back(edit events: List<Event>, time: Milliseconds) {
  while events.last() is some(:position(_)) { _ = events.pop() }
  if edit events.last() is some(:restart(restart)) { restart.set_back_to(time) }
}

fn Line.point(self) -> Point? {
  if @entry is :pos(point) | :death(some(point)) { point } else { none }
}

// A game may log a restart, and then the old position once more before it moves the tester. Returns
// false for such a line, which leaves no trace.
fn Trail.follow(edit self, line: Line) -> Bool {
  if @is_at_restart and line.time == @time and line.entry is :pos(point) and @has_not_moved(point) {
    return false
  }

  (@time, @latest, @is_at_restart) = (line.time, line.point() else @latest, line.entry is :restart)
  true
}

fn Trail.has_not_moved(self, point: Point) -> Bool {
  @latest is some(before)
    and (point.x - before.x).abs() <= tile
    and (point.y - before.y).abs() <= tile
}

// Or, within one frame, it may move the tester and log their position before it logs the restart.
// So the last position is dropped if it's from that instant, or the move back would look like
// travel.
fn add_restart(edit events: List<Event>, previous_time: Milliseconds, time: Milliseconds) {
  if events.last() is some(:position(sample)) and sample.time == time { _ = events.pop() }
  events.push(:restart(Restart.new(previous_time, time)))
}
