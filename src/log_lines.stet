// Reads a log's lines as they're written, and refuses any that's bad. A log is CSV with the columns
// time, event, x and y.
import ./csv_rows { BadLine, cell, torn_cell }
import ./game_clock { Milliseconds, max_milliseconds }
import ./geometry { Coordinate, Point, max_coordinate, tile }

// A line after the header, with the time that it gives.
pub data Line { time: Milliseconds, entry: Entry }

pub type Entry = pos(Point) | death(Point?) | restart | finish | quit

pub fn Line.point(self) -> Point? {
  if @entry is :pos(point) | :death(some(point)) { point } else { none }
}

// What the lines so far leave for the next to follow.
//
// A log is followed twice. Here it's in the order that's written, to tell where the time may go
// back. In log.stet it's in the order that's read, to drop the repeats. A late death makes those
// orders differ, so neither answer will do for the other.
pub data Trail { time: Milliseconds = 0, latest: Point? = none, is_at_restart: Bool = false }

// A game may log a restart, and then in the same instant the old position once more, before it
// moves the tester. Such a line is no part of the trail.
pub fn Trail.is_repeat(self, line: Line) -> Bool {
  @is_at_restart
    and line.time == @time
    and line.entry is :pos(point)
    and @latest is some(before)
    and (point.x - before.x).abs() <= tile
    and (point.y - before.y).abs() <= tile
}

pub fn Trail.follow(edit self, line: Line) {
  (@time, @latest, @is_at_restart) = (line.time, line.point() else @latest, line.entry is :restart)
}

// Where each column is in a row.
data Header { time: Size, event: Size, x: Size, y: Size, size: Size }

type Parser { header: Header? = none, lines: List<Line> = [], trail: Trail = Trail {} }

// Returns the lines, and whether a torn one at the end was left out.
pub fn read(bytes: [u8]) -> (List<Line>, Bool) {
  whole_size = csv_rows.tail_start(bytes)
  var parser = Parser {}
  csv_rows.each_row(bytes[..whole_size], (row, line) => parser.add_row(row, line))
  tail = bytes[whole_size..].trim()
  is_torn = not tail.is_empty() and not parser.add_ending(tail)
  (take parser.lines, is_torn)
}

fn Parser.add_row(edit self, row: [Text], line: Size) {
  if @header is some(header) {
    @add_line(header, row, line)
  } else {
    @header = read_header(row, line)
  }
}

// A last line needs no line break if it's a finish or a quit, since those words show that they're
// whole. Returns false for any other line.
fn Parser.add_ending(edit self, line: [u8]) -> Bool {
  header = @header else return false

  // The ending counts even if its time is torn or lost, and is no earlier than the line before it.
  written = thousandths(torn_cell(line, header.time), 0, max_milliseconds)
  time = max(written else @trail.time, @trail.time)
  match torn_cell(line, header.event) {
    "finish" => @lines.push(Line { time, entry: :finish })
    "quit" => @lines.push(Line { time, entry: :quit })
    else => return false
  }

  true
}

fn read_header(row: [Text], line: Size) -> Header {
  Header {
    time: find_column(row, "time", line),
    event: find_column(row, "event", line),
    x: find_column(row, "x", line),
    y: find_column(row, "y", line),
    size: row.size,
  }
}

// A title that differs in capitals only fits if none is exact.
fn find_column(row: [Text], name: Str, line: Size) -> Size {
  has_exact = row.any(title => title.trim() == name)
  fits = row.map(title => {
    if has_exact { title.trim() == name } else { title.trim().equals_no_case_ascii(name) }
  })

  if fits.count(fit => fit) > 1 {
    fail BadLine { line, reason: "the header has more than one {name}. Rename all but one" }
  }

  fits.find(true)
    else fail BadLine { line, reason: "the header has no {name}. Begin with time,event,x,y" }
}

fn Parser.add_line(edit self, header: Header, row: [Text], line: Size) {
  if row.size > header.size {
    fail BadLine { line, reason: "there are more cells than columns. Write 1.5 and not 1,5" }
  }

  time = thousandths(cell(row, header.time), 0, max_milliseconds)
    else fail BadLine { line, reason: "the time should be a number of seconds, from 0 up" }
  name = cell(row, header.event)

  // A repeat of the old position doesn't count as the line after a restart.
  if time < @trail.time and name != "restart" and not @trail.is_at_restart {
    fail BadLine { line, reason: "the time goes back, and there's no restart here" }
  }

  (x, y) = (cell(row, header.x), cell(row, header.y))
  entry: Entry = match name {
    "pos" => :pos(read_point(x, y, line))
    "death" if x.is_empty() and y.is_empty() => :death(none)
    "death" => :death(read_point(x, y, line))
    "restart" => :restart
    "finish" => :finish
    "quit" => :quit
    else => fail BadLine { line, reason: "the event should be pos, death, restart, finish or quit" }
  }

  found = Line { time, entry }
  if not @trail.is_repeat(found) { @trail.follow(found) }
  @lines.push(found)
}

fn read_point(x: Str, y: Str, line: Size) -> Point {
  Point { x: coordinate(x, "x", line), y: coordinate(y, "y", line) }
}

fn coordinate(text: Str, name: Str, line: Size) -> Coordinate {
  thousandths(text, -max_coordinate, max_coordinate)
    else fail BadLine { line, reason: "{name} should be a number of tiles, within a billion of 0" }
}

fn thousandths(text: Str, low: Int, high: Int) -> Int? {
  number = try text.to_float()
  (number * 1000.0).round().to_int(low, high)
}
