// The one-row strips that line up with the map.
import extra/tui { Frame, Style }
import ./camera { Viewport }
import ./geometry { Span }
import ./palette
import ./playtest { Playtest }
import ./spots { Spot }

fn blank(columns: Int) -> Frame {
  var frame = Frame.new((columns, 1))
  frame.put(0, 0, " ".repeat(columns), palette.plain)
  frame
}

// Returns the columns of the view that a span covers.
fn columns_of(span: Span, view: Viewport) -> Span? {
  if not span.overlaps(view.span()) { return none }
  Span {
    left: max(view.column_of(span.left), 0),
    right: min(view.column_of(span.right), view.pane.columns - 1),
  }
}

// Each section, with its failure rate.
pub fn section_strip(playtest: Playtest, view: Viewport) -> Frame {
  var frame = blank(view.pane.columns)
  for index, report in playtest.sections {
    span = report.section.span(playtest.level)
    columns = columns_of(span, view) else continue
    percent = report.tally.failure_percent()
    style = Style { ..palette.strong, background: palette.rate_color(percent), bold: false }
    label = section_label(index + 1, percent, columns.width() - 1)
    edge = if view.span().has(span.left) { "▏" } else { " " }
    frame.put(columns.left, 0, "{edge}{label.pad_end(columns.width())}", style)
  }

  frame
}

// Returns the longest wording that fits.
fn section_label(number: Int, percent: Int?, room: Int) -> Text {
  wordings: List<Text> = if percent is some(rate) {
    ["section {number}: {rate}% fail", "{number}: {rate}% fail", "{rate}%"]
  } else {
    ["section {number}: no rate", "{number}: no rate", "-"]
  }

  wordings.first_where(wording => wording.size <= room) else ""
}

data Tag { index: Size, column: Int, text: Text }

fn Tag.columns(self) -> Span {
  Span { left: @column, right: @column + @text.char_count() - 1 }
}

// A numbered tag for each trouble spot. They're spelled out if there's room for them all.
pub fn spot_strip(spots: [Spot], selected: Size?, view: Viewport) -> Frame {
  var frame = blank(view.pane.columns)
  for spot in spots {
    columns = columns_of(spot.span, view) else continue
    frame.put(columns.left, 0, "─".repeat(columns.width() + 1), spot_style(spot, false))
  }

  var tags = lay_out_tags(spots, view, is_brief: false)
  if tags.size < spots.count(spot => spot.span.overlaps(view.span())) {
    tags = lay_out_tags(spots, view, is_brief: true)
  }

  // The selected spot always has its tag, and any that it would cover part of are left out.
  if selected is some(index) and not tags.any(tag => tag.index == index) {
    if tag_for(spots, index, view, is_brief: true) is some(own) {
      tags.retain(tag => not tag.columns().overlaps(own.columns()))
      tags.push(own)
    }
  }

  for tag in tags {
    frame.put(tag.column, 0, tag.text, spot_style(spots[tag.index], selected == some(tag.index)))
  }

  frame
}

// A tag moves right to clear the one before it, but is left out if that would move it far.
fn lay_out_tags(spots: [Spot], view: Viewport, is_brief: Bool) -> List<Tag> {
  max_shift = if is_brief { 3 } else { 12 }
  var tags = List<Tag>(), free = 0
  for index in 0..spots.size {
    tag = tag_for(spots, index, view, is_brief) else continue
    (column, width) = (max(tag.column, free), tag.text.char_count())
    if column - tag.column > max_shift or column + width > view.pane.columns { continue }
    tags.push(Tag { ..tag, column })
    free = column + width
  }

  tags
}

fn tag_for(spots: [Spot], index: Size, view: Viewport, is_brief: Bool) -> Tag? {
  columns = try columns_of(spots[index].span, view)
  look = palette.look_of(spots[index].trouble)
  text: Text = if is_brief {
    "{look.symbol.glyph}{index + 1}"
  } else {
    " {index + 1} {look.title} "
  }

  width = text.char_count()
  Tag { index, column: (columns.middle() - width / 2).clamp(0, view.pane.columns - width), text }
}

fn spot_style(spot: Spot, is_selected: Bool) -> Style {
  Style {
    ..palette.strong,
    color: palette.look_of(spot.trouble).symbol.color,
    reverse: is_selected,
  }
}

// The whole level as a line, with the part that's in view lit up.
pub fn locator(playtest: Playtest, shown: Span, columns: Int) -> Frame {
  var frame = Frame.new((columns, 1))
  width = playtest.level.width()
  lit = Span { left: shown.left * columns / width, right: shown.right * columns / width }
  for column in 0..columns {
    frame.put(column, 0, if lit.has(column) { "━" } else { "─" }, locator_style(lit.has(column)))
  }

  for spot in playtest.spots {
    column = spot.middle.x * columns / width
    symbol = palette.look_of(spot.trouble).symbol
    frame.put(column, 0, symbol.glyph, Style {
      ..locator_style(lit.has(column)),
      color: symbol.color,
    })
  }

  frame
}

fn locator_style(is_lit: Bool) -> Style {
  if is_lit { palette.selected } else { palette.muted }
}
