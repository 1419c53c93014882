// Checks every cell of the maps on the screen against a plain drawing of what testers really did.
import random
import extra/term_ui as ui
import extra/tui { Color, Frame, Style }
import ./app { Action, App }
import ./camera { Viewport }
import ./comparison { Place }
import ./games { Play, Tester, made_up_testers, gap_playtest_from_testers }
import ./geometry { Point, tile }
import ./layout { Screen }
import ./level_map
import ./palette { Symbol }
import ./picture { Picture }
import ./playtest { Playtest }
import ./scripts { gap_level }
import ./sections { Verdict }
import ./side_by_side
import ./view

// A column and a row, of cells or of smaller things.
type Pair = (Int, Int)

// A cell is two blocks of color, or else a character.
type Cell = blocks(upper: Color, lower: Color) | glyph(Char, Color)

type Canvas = Map<Pair, Cell>

fn cell_of(char: Char, style: Style) -> Cell {
  match char {
    ' ' => :blocks(style.background, style.background)
    '█' => :blocks(style.color, style.color)
    '▀' => :blocks(style.color, style.background)
    '▄' => :blocks(style.background, style.color)
    else => :glyph(char, style.color)
  }
}

// Reads the map whose top left corner is at that cell of the frame.
fn canvas_at(frame: Frame, left: Int, top: Int, viewport: Viewport) -> Canvas {
  var canvas = Canvas()
  for row, runs in frame.runs()[top..top + viewport.pane.rows] {
    cells = runs.flat_map(run => run.text.char_list().map(char => cell_of(char, run.style)))
    for column in 0..viewport.pane.columns { canvas[(column, row)] = cells[left + column] }
  }

  canvas
}

fn bare_level(viewport: Viewport) -> Canvas {
  canvas_at(Picture.new(gap_level(), viewport).frame, 0, 0, viewport)
}

// A cell is two dots across and four down.
fn dot_of(point: Point, viewport: Viewport) -> Pair {
  (
    (2 * (point.x - viewport.left)).floor_div(viewport.column_width),
    (4 * (point.y - viewport.top)).floor_div(viewport.row_height),
  )
}

// Returns the whole number nearest to a fraction, and the even one on a tie.
fn nearest(numerator: Int, denominator: Int) -> Int {
  below = numerator.floor_div(denominator)
  twice_rest = 2 * numerator.floor_mod(denominator)
  is_up = twice_rest > denominator or (twice_rest == denominator and below % 2 != 0)
  if is_up { below + 1 } else { below }
}

// Walks each step of a play one dot at a time, in the view or out of it.
fn dots_of(play: Play, viewport: Viewport) -> List<Pair> {
  var dots: List<Pair> = [dot_of(play.points[0], viewport)]
  for point in play.points {
    (from, to) = (dots[dots.size - 1], dot_of(point, viewport))
    (across, down) = (to.0 - from.0, to.1 - from.1)
    length = max(across.abs(), down.abs())
    for i in 1..=length {
      dots.push((from.0 + nearest(across * i, length), from.1 + nearest(down * i, length)))
    }
  }

  dots
}

// How many plays pass through each half of a cell.
fn counts_of(plays: [Play], viewport: Viewport) -> Map<Pair, Int> {
  var counts = Map<Pair, Int>()
  for play in plays {
    halves = dots_of(play, viewport).map(((x, y)) => (x.floor_div(2), y.floor_div(2)))
    for half in Set.of(halves) { counts.increment(half) }
  }

  counts
}

// Unicode numbers a braille character's dots down the left, down the right, and then along the
// bottom.
const braille_order: [Pair; 8] = [(0, 0), (0, 1), (0, 2), (1, 0), (1, 1), (1, 2), (0, 3), (1, 3)]

fn add_lines(edit canvas: Canvas, plays: [Play], viewport: Viewport, color_at: fn(Pair) -> Color) {
  dots = Set.of(plays.flat_map(play => dots_of(play, viewport)))
  for (column, row) in Set.of(dots.map(((x, y)) => (x.floor_div(2), y.floor_div(4)))) {
    if not canvas.has((column, row)) { continue }
    var code = 0x2800
    for bit, (x, y) in braille_order {
      if dots.has((2 * column + x, 4 * row + y)) { code += 1 << bit }
    }

    char = Char.of(u32(code)) else panic("it's braille")
    canvas[(column, row)] = :glyph(char, color_at((column, row)))
  }
}

fn add_symbol(edit canvas: Canvas, symbol: Symbol, point: Point, viewport: Viewport) {
  on_map = Point { x: point.x.clamp(0, 80 * tile - 1), y: point.y.clamp(0, 10 * tile - 1) }
  (x, y) = dot_of(on_map, viewport)
  if edit canvas.get((x.floor_div(2), y.floor_div(4))) is some(cell) {
    cell = :glyph(symbol.glyph.char_list()[0], symbol.color)
  }
}

fn add_outcome(edit canvas: Canvas, play: Play, viewport: Viewport) {
  match play.outcome {
    :died => add_symbol(edit canvas, :death, play.end(), viewport)
    :restarted => add_symbol(edit canvas, :restart, play.end(), viewport)
    :quit => add_symbol(edit canvas, :quit, play.end(), viewport)
    :cut_off => add_symbol(edit canvas, :cut_off, play.end(), viewport)
    :finished => {}
  }
}

// The wanders' turns and the scale of colors are taken from the program, as they have their own
// checks.
fn main_map(testers: [Tester], app: App, playtest: Playtest, viewport: Viewport) -> Canvas {
  sessions = app.shown(playtest)
  scale = level_map.scale_for(gap_level(), sessions)
  plays = testers.flat_map(tester => tester.plays)
  counts = counts_of(plays, viewport)

  var canvas = bare_level(viewport)
  if viewport.column_width <= tile / 2 or not app.has_color {
    add_lines(edit canvas, plays, viewport, ((column, row)) => {
      scale.color(
        max(counts.get((column, 2 * row)) else 0, counts.get((column, 2 * row + 1)) else 0)
      )
    })
  } else {
    for (column, half), count in counts {
      edit cell = canvas.get((column, half.floor_div(2))) else continue
      :blocks(upper, lower) = edit cell else panic("a bare level is all blocks")
      if half % 2 == 0 { upper = scale.color(count) } else { lower = scale.color(count) }
    }
  }

  for leap in testers.flat_map(tester => tester.leaps()) {
    if leap.fate is :missed {
      add_symbol(edit canvas, :miss, leap.points[leap.points.size - 1], viewport)
    }
  }

  for tester in testers {
    if tester.ending is :cut_off {
      add_symbol(edit canvas, :cut_off, tester.last_seen(), viewport)
    }
  }

  for i, tester in testers {
    for wander in sessions[i].wanders {
      for turn in wander.turns { add_symbol(edit canvas, :turn, turn, viewport) }
    }

    for play in tester.plays {
      if play.outcome is :died | :restarted { add_outcome(edit canvas, play, viewport) }
    }
  }

  for tester in testers {
    if tester.ending is :quit { add_symbol(edit canvas, :quit, tester.last_seen(), viewport) }
  }

  canvas
}

// Failures are drawn last, in the colors that the legend gives.
fn side_map(tries: [(Play, Verdict)], place: Place, viewport: Viewport) -> Canvas {
  var canvas = bare_level(viewport)
  for (verdict, title) in [
    (Verdict.unknown, if place is :ledge(_) { "unsettled" } else { "cut off" }),
    (Verdict.passed, "got past"),
    (Verdict.failed, if place is :ledge(_) { "missed" } else { "failed" }),
  ] {
    key = side_by_side.legend(place).first_where(run => run.text.contains(title))?.style.color
      else panic("it's in the legend")
    add_lines(
      edit canvas,
      tries.filter(each => each.1 == verdict).map(each => each.0),
      viewport,
      _ => key,
    )
  }

  for (play, _) in tries { add_outcome(edit canvas, play, viewport) }
  canvas
}

fn rendered(take app: App, playtest: Playtest, screen: Screen) -> Frame {
  var terminal = ui.Session.new((screen.columns, screen.rows))
  terminal.render((edit provider) => with ui.View = edit provider { view.show(edit app, playtest) })
}

// Says where two canvases differ, since whole ones are too long to read.
fn differences(found: Canvas, expected: Canvas) -> List<(Pair, Cell?, Cell)> {
  expected.filter_map((at, cell) => if found.get(at) == some(cell) {
    none
  } else {
    (at, found.get(at), cell)
  })
}

fn check_screen(testers: [Tester], app: App, playtest: Playtest, screen: Screen) {
  frame = rendered(app, playtest, screen)
  viewport = app.camera.viewport(gap_level(), app.layout(screen).map)
  shown = if app.tester is some(index) { testers[index..=index] } else { testers[..] }
  if not app.is_comparing {
    found = canvas_at(frame, 0, if app.is_zoomed() { 2 } else { 1 }, viewport)
    expect differences(found, main_map(shown, app, playtest, viewport)) == []
    return
  }

  place = app.place(playtest)
  tries = firsts(shown, place, [:passed, :failed, :unknown])
  successes = firsts(shown, place, [:passed])
  left = canvas_at(frame, 0, 3, viewport)
  right = canvas_at(frame, screen.columns - viewport.pane.columns, 3, viewport)
  expect differences(left, side_map(tries, place, viewport)) == []
  expect differences(right, side_map(successes, place, viewport)) == []
}

// Each tester's first try that had one of those verdicts there.
fn firsts(testers: [Tester], place: Place, verdicts: [Verdict]) -> List<(Play, Verdict)> {
  var found = List<(Play, Verdict)>()
  for tester in testers {
    tries = tester.tries_at(place)
    found.push(tries.first_where(((_, verdict)) => verdicts.has(verdict)) else continue)
  }

  found
}

const moves: List<Action> = [
  :zoom_in,
  :zoom_in,
  :zoom_out,
  :left,
  :right,
  :up,
  :down,
  :next,
  :previous,
  :next_list,
  :next_tester,
  :everyone,
]

// Checks the screen after the first actions, and then after each few random ones.
fn look_around(seed: u64, first_actions: [Action]) {
  var rng = random.new(seed)
  testers = made_up_testers(seed, 3)
  playtest = gap_playtest_from_testers(testers)
  screen = Screen { columns: 60 + rng.below(30), rows: 18 + rng.below(10) }
  var app = App.new(playtest)
  app.has_color = rng.chance(0.8)
  for action in first_actions { app.apply(action, playtest, screen) }
  for _ in 0..6 {
    check_screen(testers, app, playtest, screen)
    for _ in 0..3 { app.apply(moves[rng.below(moves.size)], playtest, screen) }
  }
}

test "the map shows just what was played, at every zoom" (seed: u64) { look_around(seed, []) }

test "a comparison shows just each tester's first attempt and first success" (seed: u64) {
  look_around(seed, [:compare])
}
