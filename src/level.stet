// The tile map. A level runs from left to right, and its checkpoints cut it into sections.
import ./geometry { Coordinate, Point, tile }
import ./ledges { Ledge }

pub type Tile = air | solid | platform | hazard | start | checkpoint | finish | scenery

table tile_for(char: Char) -> Tile {
  ' ' or '.' => :air
  '#'        => :solid
  '='        => :platform
  '^'        => :hazard
  'S'        => :start
  'C'        => :checkpoint
  'F'        => :finish
  else       => :scenery
}

pub type Level {
  pub readonly rows: List<List<Tile>>,
  pub readonly columns: Size,
  pub readonly start: Point,
  // The left edge of each column that has a checkpoint, from left to right.
  pub readonly checkpoints: List<Coordinate>,
  pub readonly finish: Coordinate,
  // Each row's ledges, from left to right.
  pub readonly ledges: List<List<Ledge>>,
}
  // Sections would overlap otherwise, and an attempt could fail two.
  claim every i in 1..@checkpoints.size { @checkpoints[i - 1] < @checkpoints[i] }
  claim @ledges.size == @rows.size
  claim every row, found in @ledges { ledges.are_in_row(found, @rows, row) }

pub table MapProblem | message: Str {
  not_one_start      | "the map needs exactly one S, for the start"
  not_one_finish     | "the map needs an F, for the finish, in exactly one column"
  out_of_order       | "the map has to run from S on the left, through each C, to F on the right"
}

pub fn Level.read(text: Str) -> Level {
  var rows = text.lines().map(line => line.char_list().map(char => tile_for(char)))
  while rows.last() is some([]) { _ = rows.pop() }
  starts = corners_of(rows, :start)
  [corner] = starts else fail MapProblem.not_one_start
  finishes = left_edges_of(rows, :finish)
  [finish] = finishes else fail MapProblem.not_one_finish
  checkpoints = left_edges_of(rows, :checkpoint)
  if corner.x >= finish or not checkpoints.all(x => corner.x < x < finish) {
    fail MapProblem.out_of_order
  }

  Level {
    columns: rows.map(row => row.size).max() else panic("one row has the start"),
    start: Point { x: corner.x + tile / 2, y: corner.y + tile / 2 },
    ledges: List.filled_by(rows.size, row => ledges.in_row(rows, row)),
    rows,
    checkpoints,
    finish,
  }
}

fn corners_of(rows: [List<Tile>], wanted: Tile) -> List<Point> {
  var corners = List<Point>()
  for y, row in rows {
    for x, found in row {
      if found == wanted { corners.push(Point { x: x * tile, y: y * tile }) }
    }
  }

  corners
}

// A flag may be several tiles tall, so each column is listed once.
fn left_edges_of(rows: [List<Tile>], wanted: Tile) -> List<Coordinate> {
  var edges = corners_of(rows, wanted).map(corner => corner.x).sorted()
  edges.dedup()
  edges
}

pub fn Level.row_count(self) -> Size { @rows.size }

pub fn Level.width(self) -> Int { @columns * tile }

pub fn Level.height(self) -> Int { @rows.size * tile }

// There's air outside the map, and past the end of a short row.
pub fn Level.tile_at(self, column: Int, row: Int) -> Tile {
  if 0 <= row < @rows.size and 0 <= column < @rows[row].size { @rows[row][column] } else { :air }
}

pub fn Level.has(self, point: Point) -> Bool {
  0 <= point.x < @width() and 0 <= point.y < @height()
}

// A tester who fell out of the map is shown at its edge.
pub fn Level.nearest(self, x: Int, y: Int) -> Point {
  Point { x: x.clamp(0, @width() - 1), y: y.clamp(0, @height() - 1) }
}
