// Traces paths onto a grid of dots, two across and four down in each cell of the screen, and
// counts the paths that pass through each half of a cell.
//
// A line only ever joins two samples of one attempt, and no attempt has a restart's move in it,
// which is why a restart is never drawn.
import ./attempts { Attempt, Path }
import ./camera { Viewport }
import ./geometry { Point }

const dots_across = 2
const dots_down = 4

// Each dot's bit in a braille character, by row and then column.
const braille_bits: [[u8; 2]; 4] = [[0x01, 0x08], [0x02, 0x10], [0x04, 0x20], [0x40, 0x80]]

// `latest` is the number of the last path that was counted here.
data Pixel { count: Size = 0, latest: Size = 0 }

pub type Traffic { view: Viewport, dots: List<u8>, pixels: List<Pixel>, path_count: Size = 0 }

data Dot { x: Int, y: Int }

pub fn Traffic.new(view: Viewport) -> Traffic {
  cells = view.pane.columns * view.pane.rows
  Traffic { view, dots: List.filled(cells, u8(0)), pixels: List.filled(2 * cells, Pixel {}) }
}

pub fn Traffic.add_attempt(edit self, attempt: Attempt) {
  // It draws only this attempt's own path, so no line leads to another attempt.
  claim before Traffic.add_path(_, path) { path == attempt.path }
  claim never uses Traffic.add_line except [Traffic.add_path]

  if attempt.extent.overlaps(@view.span()) { @add_path(attempt.path) }
}

// The path is an attempt's or a jump's.
pub fn Traffic.add_path(edit self, path: Path) {
  // A line only joins two positions in a row.
  claim before Traffic.add_line(traffic, from, to) {
    any i in 1..path.size {
      from == traffic.dot_at(path[i - 1].point) and to == traffic.dot_at(path[i].point)
    }
  }

  @path_count += 1
  var previous = @dot_at(path[0].point)
  @visit(previous.x, previous.y)
  for at, sample in path {
    invariant previous == @dot_at(path[max(at - 1, 0)].point)

    dot = @dot_at(sample.point)
    if dot != previous { @add_line(previous, dot) }
    previous = dot
  }
}

fn Traffic.dot_at(self, point: Point) -> Dot {
  Dot {
    x: ((point.x - @view.left) * dots_across).floor_div(@view.column_width),
    y: ((point.y - @view.top) * dots_down).floor_div(@view.row_height),
  }
}

// Steps along the line's longer axis, and only inside the view, since its ends may be far outside.
fn Traffic.add_line(edit self, from: Dot, to: Dot) {
  // It stays in the box that its ends make.
  claim before Traffic.visit(_, x, y) {
    min(from.x, to.x) <= x <= max(from.x, to.x) and min(from.y, to.y) <= y <= max(from.y, to.y)
  }

  (run, rise) = (to.x - from.x, to.y - from.y)
  if run.abs() >= rise.abs() {
    for x in max(min(from.x, to.x), 0)..min(max(from.x, to.x) + 1, @width()) {
      @visit(x, from.y + share(rise, (x - from.x).abs(), run.abs()))
    }
  } else {
    for y in max(min(from.y, to.y), 0)..min(max(from.y, to.y) + 1, @height()) {
      @visit(from.x + share(run, (y - from.y).abs(), rise.abs()), y)
    }
  }
}

fn share(total: Int, part: Int, whole: Int) -> Int {
  claim if 0 <= part <= whole { min(total, 0) <= result <= max(total, 0) }

  total.mul_div(part, whole, :half_even) else panic("a part is no more than its whole")
}

fn Traffic.width(self) -> Int { @view.pane.columns * dots_across }

fn Traffic.height(self) -> Int { @view.pane.rows * dots_down }

fn Traffic.visit(edit self, x: Int, y: Int) {
  if not (0 <= x < @width() and 0 <= y < @height()) { return }
  (columns, column) = (@view.pane.columns, x / dots_across)
  @dots[y / dots_down * columns + column] |= braille_bits[y % dots_down][x % dots_across]

  // A path counts once, however long it lingers and however often its game logs.
  edit pixel = @pixels[y / 2 * columns + column]
  if pixel.latest != @path_count {
    pixel = Pixel { count: pixel.count + 1, latest: @path_count }
  }
}

pub fn Traffic.count_at(self, column: Int, pixel_row: Int) -> Size {
  @pixels[pixel_row * @view.pane.columns + column].count
}

// Returns the cell's dots as a braille character, or none if nobody came through it.
pub fn Traffic.dots_at(self, column: Int, row: Int) -> Char? {
  bits = @dots[row * @view.pane.columns + column]
  if bits == 0 { none } else { Char.of(0x2800 + u32(bits)) }
}
