// Reads one session's log, which is CSV with the columns time, event, x and y.
import csv
import ./geometry { Coordinate, Point, max_coordinate, tile }
import ./late_deaths

// Wide enough for a clock that counts from 1970.
const max_milliseconds = 1_000_000_000_000_000

// A late death may be timed by a clock that has since been set back, and so a little beyond that.
pub type Milliseconds = Int where 0 <= it <= max_milliseconds + late_deaths.max_delay_milliseconds

pub data Sample { time: Milliseconds, point: Point }

// When a restart was logged, by the clock of the lines before it and of the lines after it. They
// differ if the game set its clock back there, which counts as no time passing.
pub data Restart { old_time: Milliseconds, new_time: Milliseconds } where new_time <= old_time

// Only a position has a place. Games differ on whether a restart's line has the place that the
// tester left or the one that they came back to, so neither is used.
pub type Event =
  | position(Sample)
  | death(Milliseconds)
  | restart(Restart)
  | finish(Milliseconds)
  | quit(Milliseconds)

pub data Log {
  // The time on the first line as written, which may be a restart that's read later.
  start: Milliseconds = 0,
  events: List<Event>,
  // Whether the file stopped partway through a line, which was left out.
  is_torn: Bool = false,
}

pub data BadLine { line: Size, reason: Text }

// A line after the header, with the time that it gives.
pub data Line { time: Milliseconds, entry: Entry }

pub type Entry = pos(Point) | death(Point?) | restart | finish | quit

// Where each column is in a row.
data Header { time: Size, event: Size, x: Size, y: Size, size: Size }

// What the lines so far leave for the next to follow.
type Trail { time: Milliseconds = 0, latest: Point? = none, is_at_restart: Bool = false }

type Parser { header: Header? = none, lines: List<Line> = [], trail: Trail = Trail {} }

pub fn read(bytes: [u8]) -> Log {
  // A crash can stop a file anywhere, even inside a number that still reads as a smaller one.
  whole_size = tail_start(bytes)
  var parser = Parser {}
  parser.add_lines(bytes[..whole_size])
  tail = bytes[whole_size..].trim()
  is_torn = not tail.is_empty() and not parser.add_ending(tail)
  start = parser.lines.first()?.time else 0
  late_deaths.put_in_order(edit parser.lines)
  Log { start, events: events_from(parser.lines), is_torn }
}

// Returns where the last row begins if no line break ends it, and otherwise the log's size.
fn tail_start(bytes: [u8]) -> Size {
  start = if find_unquoted(bytes, '\n').last() is some(at) { at + 1 } else { 0 }

  // Several lines that don't make one row may have play in them, behind a stray quote or a bare CR.
  // So they're left for the CSV reader to refuse.
  tail = bytes[start..]
  last_break = tail.find_last('\n') else tail.trim_end().find_last('\r') else return start
  if only_row(tail.trim().utf8_lossy()) is none { start + last_break + 1 } else { start }
}

// Returns each place where that byte is outside quotes.
fn find_unquoted(bytes: [u8], wanted: u8) -> List<Size> {
  var places = List<Size>(), is_quoted = false
  for at, byte in bytes {
    if byte == '"' { is_quoted = not is_quoted }
    if byte == wanted and not is_quoted { places.push(at) }
  }

  places
}

fn only_row(text: Str) -> List<Text>? {
  rows = csv.rows(text, ',') catch _ { return none }
  if rows is [row] { row } else { none }
}

fn Parser.add_lines(edit self, bytes: [u8]) {
  // Bad UTF-8 is harmless in a column that isn't used, and is refused in any other.
  text = bytes.utf8_lossy()
  var reader = csv.reader(text, ',')
  loop {
    has_row = reader.next() catch e { fail BadLine { line: e.line, reason: "{e.kind.message()}" } }
    if not has_row { return }
    if reader.row.all(cell => cell.is_blank()) { continue }
    if @header is some(header) {
      @add_row(header, reader.row, reader.line)
    } else {
      @header = read_header(reader.row, reader.line)
    }
  }
}

// A last line needs no line break if it's a finish or a quit, since those words show that they're
// whole. Returns false for any other line.
fn Parser.add_ending(edit self, line: [u8]) -> Bool {
  header = @header else return false

  // The ending counts even if its time is torn or lost, and is no earlier than the line before it.
  written = thousandths(torn_cell(line, header.time), 0, max_milliseconds)
  time = max(written else @trail.time, @trail.time)
  match torn_cell(line, header.event) {
    "finish" => @lines.push(Line { time, entry: :finish })
    "quit" => @lines.push(Line { time, entry: :quit })
    else => return false
  }

  true
}

// Reads one cell by itself, since the others may be torn or have stray quotes. It may have lost its
// closing quote, and is empty if it can't be read.
fn torn_cell(line: [u8], column: Size) -> Text {
  var rest = line
  for _ in 0..column { rest = rest[(end_of_cell(rest) else return "") + 1..] }
  own = rest[..end_of_cell(rest) else rest.size]
  closing = if own.count(byte => byte == '"') % 2 == 1 { "\"" } else { "" }
  row = only_row("{own.utf8_lossy()}{closing}") else return ""
  cell(row, 0)
}

// Returns the place of the comma after the first cell.
fn end_of_cell(cells: [u8]) -> Size? {
  if cells.starts_with("\"") { find_unquoted(cells, ',').first() } else { cells.find(',') }
}

fn read_header(row: [Text], line: Size) -> Header {
  Header {
    time: find_column(row, "time", line),
    event: find_column(row, "event", line),
    x: find_column(row, "x", line),
    y: find_column(row, "y", line),
    size: row.size,
  }
}

// A title that differs in capitals only fits if none is exact.
fn find_column(row: [Text], name: Str, line: Size) -> Size {
  has_exact = row.any(title => title.trim() == name)
  fits = row.map(title => {
    if has_exact { title.trim() == name } else { title.trim().equals_no_case_ascii(name) }
  })

  if fits.count(fit => fit) > 1 {
    fail BadLine { line, reason: "the header has more than one {name}. Rename all but one" }
  }

  fits.find(true)
    else fail BadLine { line, reason: "the header has no {name}. Begin with time,event,x,y" }
}

// A row may stop after the last cell that it needs.
fn cell(row: [Text], column: Size) -> Str {
  if column < row.size { row[column].trim() } else { "" }
}

fn Parser.add_row(edit self, header: Header, row: [Text], line: Size) {
  if row.size > header.size {
    fail BadLine { line, reason: "there are more cells than columns. Write 1.5 and not 1,5" }
  }

  time = thousandths(cell(row, header.time), 0, max_milliseconds)
    else fail BadLine { line, reason: "the time should be a number of seconds, from 0 up" }
  name = cell(row, header.event)

  // Many games set their clock back when the level restarts.
  if time < @trail.time and name != "restart" and not @trail.is_at_restart {
    fail BadLine { line, reason: "the time goes back, and there's no restart here" }
  }

  (x, y) = (cell(row, header.x), cell(row, header.y))
  entry: Entry = match name {
    "pos" => :pos(read_point(x, y, line))
    "death" if x.is_empty() and y.is_empty() => :death(none)
    "death" => :death(read_point(x, y, line))
    "restart" => :restart
    "finish" => :finish
    "quit" => :quit
    else => fail BadLine { line, reason: "the event should be pos, death, restart, finish or quit" }
  }

  _ = @trail.follow(Line { time, entry })
  @lines.push(Line { time, entry })
}

fn read_point(x: Str, y: Str, line: Size) -> Point {
  Point { x: coordinate(x, "x", line), y: coordinate(y, "y", line) }
}

fn coordinate(text: Str, name: Str, line: Size) -> Coordinate {
  thousandths(text, -max_coordinate, max_coordinate)
    else fail BadLine { line, reason: "{name} should be a number of tiles, within a billion of 0" }
}

fn thousandths(text: Str, low: Int, high: Int) -> Int? {
  number = try text.to_float()
  (number * 1000.0).round().to_int(low, high)
}

fn events_from(lines: [Line]) -> List<Event> {
  var events = List<Event>(), trail = Trail {}
  events.reserve(lines.size)
  for line in lines {
    (time, previous_time) = (line.time, trail.time)
    if not trail.follow(line) { continue }

    // If this line is a restart too, the change of clock is its own, and mustn't be in both.
    if time < previous_time and line.entry is not :restart { set_clock_back(edit events, time) }

    if line.point() is some(point) { events.push(:position(Sample { time, point })) }
    match line.entry {
      :pos(_) => {}
      :death(_) => events.push(:death(time))
      :restart => add_restart(edit events, previous_time, time)
      :finish => events.push(:finish(time))
      :quit => events.push(:quit(time))
    }
  }

  events
}

// This is only allowed at a restart, so any positions since are the old one, logged again.
fn set_clock_back(edit events: List<Event>, time: Milliseconds) {
  while events.last() is some(:position(_)) { _ = events.pop() }
  if edit events.last() is some(:restart(restart)) { restart.new_time = time }
}

fn Line.point(self) -> Point? {
  if @entry is :pos(point) | :death(some(point)) { point } else { none }
}

// A game may log a restart, and then the old position once more before it moves the tester. Returns
// false for such a line, which leaves no trace.
fn Trail.follow(edit self, line: Line) -> Bool {
  if @is_at_restart and line.time == @time and line.entry is :pos(point) and @has_not_moved(point) {
    return false
  }

  (@time, @latest, @is_at_restart) = (line.time, line.point() else @latest, line.entry is :restart)
  true
}

fn Trail.has_not_moved(self, point: Point) -> Bool {
  @latest is some(before)
    and (point.x - before.x).abs() <= tile
    and (point.y - before.y).abs() <= tile
}

// Or, within one frame, it may move the tester and log their position before it logs the restart.
// So the last position is dropped if it's from that instant, or the move back would look like
// travel.
fn add_restart(edit events: List<Event>, previous_time: Milliseconds, time: Milliseconds) {
  if events.last() is some(:position(sample)) and sample.time == time { _ = events.pop() }
  events.push(:restart(Restart { old_time: max(previous_time, time), new_time: time }))
}
