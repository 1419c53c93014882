// Draws the level. Each cell of the screen has two pixels, one above the other.
import extra/tui { Color, Frame, Style }
import ./camera { Viewport }
import ./geometry { Point, Span, tile }
import ./heat { Scale }
import ./level { Level, Tile }
import ./palette { Symbol }
import ./traffic { Traffic }

pub type Picture { view: Viewport, pixels: List<Color>, pub readonly frame: Frame }

pub fn Picture.new(level: Level, view: Viewport) -> Picture {
  (columns, rows) = (view.pane.columns, view.pane.rows)
  pixels = List.filled_by(columns * rows * 2, at => {
    palette.tile_color(tile_in_pixel(level, view, at % columns, at / columns))
  })

  var picture = Picture { view, pixels, frame: Frame.new((columns, rows)) }
  picture.paint_pixels()
  picture
}

// From far away a pixel covers many tiles. It shows the one in its middle, unless another is a
// landmark that mustn't vanish.
fn tile_in_pixel(level: Level, view: Viewport, column: Int, pixel_row: Int) -> Tile {
  across = tiles_in(view.left + column * view.column_width, view.column_width)
  down = tiles_in(view.top + pixel_row * view.row_height / 2, view.row_height.ceil_div(2))
  for y in down.left..=down.right {
    for x in across.left..=across.right {
      found = level.tile_at(x, y)
      if found is :start | :checkpoint | :finish | :hazard { return found }
    }
  }

  level.tile_at(across.middle(), down.middle())
}

// Returns the tiles whose middles are in that stretch of one axis, or else the tile that it's in.
fn tiles_in(start: Int, length: Int) -> Span {
  first = (start + tile / 2 - 1).floor_div(tile)
  last = (start + length - tile / 2 - 1).floor_div(tile)
  middle = (start + length / 2).floor_div(tile)
  Span { left: min(first, middle), right: max(last, middle) }
}

fn Picture.halves(self, column: Int, row: Int) -> (Color, Color) {
  columns = @view.pane.columns
  (@pixels[2 * row * columns + column], @pixels[(2 * row + 1) * columns + column])
}

// The sky is always the background, so that the shapes survive on a terminal without colors.
fn Picture.paint_pixels(edit self) {
  for row in 0..@view.pane.rows {
    for column in 0..@view.pane.columns {
      (upper, lower) = @halves(column, row)
      if upper != palette.sky {
        glyph = if upper == lower { "█" } else { "▀" }
        @frame.put(column, row, glyph, Style { color: upper, background: lower })
      } else {
        glyph = if upper == lower { " " } else { "▄" }
        @frame.put(column, row, glyph, Style { color: lower, background: upper })
      }
    }
  }
}

// Colors each pixel that anyone came through.
pub fn Picture.add_heat(edit self, traffic: Traffic, scale: Scale) {
  columns = @view.pane.columns
  for at in 0..@pixels.size {
    count = traffic.count_at(at % columns, at / columns)
    if count > 0 { @pixels[at] = scale.color(count) }
  }

  @paint_pixels()
}

// Draws thin lines. `color_for` is given the number of attempts in a cell.
pub fn Picture.add_lines(edit self, traffic: Traffic, color_for: fn(Size) -> Color) {
  for row in 0..@view.pane.rows {
    for column in 0..@view.pane.columns {
      dots = traffic.dots_at(column, row) else continue
      count = max(traffic.count_at(column, 2 * row), traffic.count_at(column, 2 * row + 1))
      (upper, lower) = @halves(column, row)
      background = if upper == lower { upper } else { palette.sky }
      @frame.put(column, row, "{dots}", Style { color: color_for(count), background })
    }
  }
}

pub fn Picture.add_symbol(edit self, symbol: Symbol, point: Point, level: Level) {
  shown = level.nearest(point.x, point.y)
  @frame.put(@view.column_of(shown.x), @view.row_of(shown.y), symbol.glyph, Style {
    color: symbol.color,
    background: palette.sky,
    bold: true,
  })
}
