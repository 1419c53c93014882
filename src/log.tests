// Tests the whole reader, from bytes to events, and so csv_rows, log_lines and game_clock too.
import random { Rng }
import ./csv_rows { BadLine }
import ./game_clock { max_milliseconds }
import ./geometry { Coordinate }

fn events_from_rows(lines: Str) -> List<Event> { read("time,event,x,y\n{lines}").events }

fn at(time: Milliseconds, x: Coordinate, y: Coordinate) -> Event {
  :position(Sample { time, point: Point { x, y } })
}

fn restart(time: Milliseconds) -> Event { :restart(Restart { old_time: time, new_time: time }) }

test "each kind of line is read" {
  events =
    events_from_rows("0,pos,1.5,-2\n0.5,death,3,4\n1,restart,9,9\n2,death\n3,finish,,\n4,quit\n")
  expect events == [
    at(0, 1500, -2000),
    at(500, 3000, 4000),
    :death(500),
    restart(1000),
    :death(2000),
    :finish(3000),
    :quit(4000),
  ]
}

test "columns are found by name, and others are ignored" {
  log = read("\u{feff}Y, X ,note,Event,time\r\n\r\n2, 1e-3,\"a, b\",pos,7\r\n,,,,\r\n")
  expect log == Log { start: 7000, events: [at(7000, 1, 2000)] }
}

// A column's title, and its cell in each of three lines.
data Column { title: Text, cells: List<Text> }

const used_columns: List<Column> = [
  Column { title: "time", cells: ["1", "2", "3"] },
  Column { title: "event", cells: ["pos", "death", "quit"] },
  Column { title: "x", cells: ["4", "5", ""] },
  Column { title: "y", cells: ["6", "7", ""] },
]

fn in_capitals(title: Str, edit rng: Rng) -> Text {
  letters = if rng.chance(0.5) { 1 } else { title.size }
  "{title[..letters].upper_ascii()}{title[letters..]}"
}

// Its cells could pass for those of a column that's used.
fn decoy(title: Str, edit rng: Rng) -> Column {
  cells: List<Text> = ["", "0", "99", "finish", "restart", `"1,""2"""`]
  Column { title, cells: List.filled_by(3, _ => cells[rng.below(cells.size)]) }
}

// The columns that are used, some in capitals, in any order among others that fit worse.
fn made_up_columns(edit rng: Rng) -> List<Column> {
  var columns = List<Column>()
  for used in used_columns {
    is_exact = rng.chance(0.7)
    title: Text = if is_exact { used.title } else { in_capitals(used.title, edit rng) }
    columns.push(Column { ..used, title: if rng.chance(0.2) { " {title} " } else { title } })

    var others: List<Text> = ["note", "", "{used.title}2"]
    if is_exact { others.push(in_capitals(used.title, edit rng)) }
    for _ in 0..rng.below(4) {
      columns.push(decoy(others[rng.below(others.size)], edit rng))
    }
  }

  rng.shuffle(edit columns)
  columns
}

// The last line has no line break.
fn text_of(columns: [Column]) -> Text {
  lines = List.filled_by(3, line => columns.map(column => column.cells[line]).join(","))
  "{columns.map(column => column.title).join(",")}\n{lines.join("\n")}"
}

test "a column that isn't used changes nothing, whatever its name, place and cells" (seed: u64) {
  var rng = random.new(seed), columns = made_up_columns(edit rng)
  expected = read(text_of(used_columns))
  expect read(text_of(columns)) == expected and read("{text_of(columns)}\n") == expected

  // An ending with no line break isn't refused for a stray quote, as any other line would be.
  for edit column in columns {
    if column.cells[2] == "0" { column.cells[2] = each(`said "too hard"`, `a 5" screen`) }
  }

  expect read(text_of(columns)) == expected
}

test "a column is never picked from two that fit equally well" (seed: u64) {
  var rng = random.new(seed), columns = made_up_columns(edit rng)
  used = each(used_columns)
  found = columns.first_where(column => column.cells == used.cells) else panic("it's there")
  is_exact = found.title.trim() == used.title
  twin = decoy(if is_exact { used.title } else { in_capitals(used.title, edit rng) }, edit rng)
  columns.insert(rng.below(columns.size + 1), twin)
  expect read(text_of(columns)) fails BadLine {
    line: 1,
    reason: "the header has more than one {used.title}. Rename all but one",
  }
}

test "a bad line is refused with its number" {
  bad = each(
    "x,pos,1,1",
    "-1,pos,1,1",
    "2,jump,1,1",
    "2,pos,1",
    "2,pos,NaN,1",
    "2,pos,1,1e10",
    "2,death,1,",
    "2,pos,1,5,2,5",
    "0.5,pos,1,1",
    "2,p\"os,1,1",
  )
  expect events_from_rows("1,pos,1,1\n{bad}\n") fails BadLine { line: 3, .. }
  expect read("0,pos,1,1\n") fails BadLine { line: 1, .. }
}

test "the clock may go back at a restart" {
  (time, old_time, new_time) = each((0, 9000, 0), (5, 9000, 1000), (10, 10_000, 1000))
  expected: List<Event> = [at(9000, 0, 0), :restart(Restart { old_time, new_time }), at(1000, 0, 0)]
  expect events_from_rows("9,pos,0,0\n{time},restart\n1,pos,0,0\n") == expected
}

test "a clock that's set back between two restarts is set back once" {
  expect events_from_rows("9,restart\n5,restart\n")
    == [restart(9000), :restart(Restart { old_time: 9000, new_time: 5000 })]
}

test "the time up to a death counts, though the clock is then set back" {
  expect events_from_rows("1,pos,0,0\n9,death\n0,restart\n")[2]
    == :restart(Restart { old_time: 9000, new_time: 0 })
}

test "a position from the instant of a restart is dropped, since it may be the respawn" {
  expect events_from_rows("1,pos,30,0\n2,pos,1,0\n2,restart\n")
    == [at(1000, 30_000, 0), restart(2000)]
  expect events_from_rows("2,death,30,0\n2,restart\n")
    == [at(2000, 30_000, 0), :death(2000), restart(2000)]
}

test "the old position is dropped if it's logged again in the instant of a restart" {
  before = "1,pos,30,0\n2,restart\n"
  expect events_from_rows("{before}2,pos,30.1,0\n3,pos,1,0\n")[1..]
    == [restart(2000), at(3000, 1000, 0)]
  expect events_from_rows("{before}2,pos,1,0\n")[1..] == [restart(2000), at(2000, 1000, 0)]
  expect events_from_rows("{before}3,pos,30,0\n")[1..] == [restart(2000), at(3000, 30_000, 0)]
}

test "the old position is one within a tile, both across and down" {
  before = "1,pos,30,5\n2,restart\n2,pos"
  expect events_from_rows("{before},{each("29,4", "31,6")}\n").size == 2
  expect events_from_rows("{before},{each("28.999,5", "31.001,5", "30,3.999", "30,6.001")}\n").size
    == 3
}

test "a late death is timed as it's written, whichever line sets the clock back" {
  late = each("0,restart\n0.2,death", "9,restart\n0,pos,1,0\n0.2,death")
  expect events_from_rows("9,pos,30,0\n{late}\n").last_items(2)
    == [:death(9200), :restart(Restart { old_time: 9200, new_time: 200 })]
  expect events_from_rows("9,restart\n5,death\n")
    == [:death(9000), :restart(Restart { old_time: 9000, new_time: 5000 })]

  latest = max_milliseconds / 1000
  expect events_from_rows("{latest},pos,30,0\n0,restart\n0.25,death\n")[1]
    == :death(max_milliseconds + 250)
  expect events_from_rows("{latest},pos,30,0\n0,restart\n0,restart\n0.25,death\n0.5,death\n")[3]
    == :death(500)
}

test "a late death doesn't change where the time may go back" {
  expect events_from_rows("9,restart\n9.1,death\n0,pos,1,0\n") fails BadLine { line: 4, .. }

  // As written, 39 repeats 40. As read, the 41 before it is kept, so it would seem to have moved.
  before = "8,pos,40,0\n9,restart\n9,pos,41,0\n9.1,death\n10,restart\n10,pos,39,0\n"
  expect events_from_rows("{before}0,pos,1,0\n").last_items(2)
    == [:restart(Restart { old_time: 10_000, new_time: 0 }), at(0, 1000, 0)]
}

test "a log that's cut off at any byte gives just its whole lines" {
  text = "time,event,x,y\n1,pos,12.5,34.5\n2,death,56.5,78.5\n3,restart\n4,pos,1,2\n"
  size = each(0..=text.size)
  whole = if text[..size].find_last('\n') is some(last) { text[..=last] } else { "" }
  expect read(text[..size]) == Log { ..read(whole), is_torn: whole.size < size }
}

test "an ending needs no line break, but has to be whole" {
  expect read("time,event,x,y\n1,quit") == Log { start: 1000, events: [:quit(1000)] }
  expect read("time,event,x,y\n1,finish,3,") == Log { start: 1000, events: [:finish(1000)] }
  expect read("time,event,x,y\n1,fini") == Log { events: [], is_torn: true }
}

test "an ending counts however much of a note after it is lost" {
  note = `,,,"too ""hard"", sorry"`
  expect read("time,event,x,y,note\n1,quit{note[..each(0..=note.size)]}")
    == Log { start: 1000, events: [:quit(1000)] }
}

test "an ending with no line break has its time, whichever column that's in" {
  last = each("quit,,,12", "quit,,,\"12", "quit,,,12,\"too ha")
  expect read("event,x,y,time,note\ndeath,,,9\n{last}").events == [:death(9000), :quit(12_000)]
}

test "an ending with no line break and a bad time has the time of the line before" {
  last = each("quit", "quit,,,", "quit,,,1", "quit,,,soon")
  expect read("event,x,y,time\ndeath,,,9\n{last}")
    == Log { start: 9000, events: [:death(9000), :quit(9000)] }
}

test "a stray quote doesn't make an ending of a torn line" {
  tail = each("1,po\"s", "1,pos,1,1,\"quit", "\"1,quit")
  expect read("time,event,x,y,note\n{tail}") == Log { events: [], is_torn: true }
}

test "no bytes make the reader panic" (bytes: List<u8>) {
  _ = read(concat(["time,event,x,y\n", bytes])) catch _ {}
}

test "a last line needs no line break after a note of several lines" {
  expect read("time,event,x,y,note\n1,pos,2,3\n5,quit,,,\"too hard\nsorry\"")
    == Log { start: 1000, events: [at(1000, 2000, 3000), :quit(5000)] }
}

type Piece = Int where 0 <= it <= 5

fn note_from(pieces: [Piece]) -> Text {
  pieces.first_items(4).map(piece => ["hard", "\"", ",", "\n", "\r\n", "9,finish"][piece]).join("")
}

fn quoted(note: Str) -> Text { "\"{note.replace("\"", "\"\"")}\"" }

test "notes change nothing, wherever the log stops" (notes: [List<Piece>; 3]) {
  line_break = each("\n", "\r\n")
  var noted = "time,event,x,y,note,level{line_break}", bare = copy noted
  for i, cells in ["1,pos,2,3", "2,death,4,5", "3,quit,,"] {
    rest = ",{quoted(note_from(notes[i]))},cave{line_break}"
    for size in 0..rest.size {
      // This is refused, since it can't be told from a stray quote.
      if rest[..size].has('\n') and rest[..size].count("\"") % 2 == 1 {
        expect read("{noted}{cells}{rest[..size]}") fails BadLine { .. }
      } else {
        expect read("{noted}{cells}{rest[..size]}") == read("{bare}{cells}")
      }
    }

    noted.add("{cells}{rest}")
    bare.add("{cells}{line_break}")
    expect read(noted) == read(bare)
  }
}

test "a quote that's never closed doesn't hide the lines after it" {
  last = each("3,quit", "3,quit\n", "3,quit,,,\"too hard\"")
  text = "time,event,x,y,note\n1,pos,1,1,\"oops\n2,death\n{last}"
  expect read(text) fails BadLine { line: 2, .. }
}

test "a log whose lines end in a bare CR is refused, and isn't taken for a crash" {
  expect read("time,event,x,y\r0,pos,1,1\r5,finish\r") fails BadLine { line: 1, .. }
}

test "an ending with no line break counts, though its note has quotes that aren't escaped" {
  expect read("time,event,x,y,note\n5,quit,,,said \"too hard\"")
    == Log { start: 5000, events: [:quit(5000)] }
}

test "a log that has its ending is never taken for cut off" (pieces: List<Piece>) {
  (word, ending) = each(("finish", Event.finish(3000)), ("quit", Event.quit(3000)))
  note: Text = if each(true, false) { quoted(note_from(pieces)) } else { note_from(pieces) }
  line_break = each("\n", "\r\n", "\r")
  lines: List<Text> = ["time,event,x,y,note", "1,pos,2,3", "3,{word},,,{note}"]
  text = "{lines.join(line_break)}{if each(true, false) { line_break } else { "" }}"

  // A careless log may be refused, but not for the rest of an ending's last line.
  log = read(text) catch BadLine { .. } {
    expect line_break == "\r" or text.ends_with("\n") or note.has('\n')
    return
  }

  expect log.events.first_items(2) == [at(1000, 2000, 3000), ending]
}
